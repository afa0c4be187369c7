// What each kind of call does when it meets a move whose mover has stopped.
import ./tests/model { Request, call_map, call_model, entries_of, remove_keys_from }
import ./tests/support {
  Numbers, fill_until_growing, growing_map, is_below, total_buckets, visited, whole_pass,
}

test "a mover that stops halfway holds nobody up, and loses nothing" {
  with Numbers = new<Int, Int>(Options { stripes: each(1, 64) }) {
    insert(Numbers, 1, 70)
    insert(Numbers, 3, 30)
    (ticket, value) = begin(1, 2)
    has_landed = each(false, true)
    if has_landed { expect arrive(ticket, 2, value) == :done(:landed) }
    var model = Map.of_pairs([(if has_landed { 2 } else { 1 }, 70), (3, 30)])
    match each(0..3) {
      0 => expect size(Numbers) == 2
      1 => expect visited() == entries_of(model)
      else => {}  // The request below is then the first to meet the move.
    }

    key = each(1, 2)
    request: Request = each(
      :get(key),
      :insert(key, 5),
      :insert_new(key, 5),
      :remove(key),
      :update(key, 5),
      :check(key, 5),
      :check(key, 6),
      :move(key, 4),
      :move(3, key),
      :move(key, 3 - key),
    )
    expect call_map(request) == call_model(edit model, request)
    for other in 1..=4 { expect get(Numbers, other) == model.get(other) }
  }
}

test "a call that meets other callers' moves migrates no more for that" {
  with Numbers = growing_map(each(1, 3)) {
    for key in [1, 3] { insert(Numbers, key, 0) }
    fill_until_growing(8)
    before = total_buckets()
    (ticket, value) = begin(1, 2)
    has_landed = each(false, true)
    if has_landed { expect arrive(ticket, 2, value) == :done(:landed) }

    request: Request? = each(
      none,
      some(:get(1)),
      some(:insert(1, 5)),
      some(:insert_new(1, 5)),
      some(:remove(1)),
      some(:update(1, 5)),
      some(:check(1, 5)),
      some(:check(1, 6)),
      some(:move(1, 1)),
      some(:move(1, 4)),
      some(:move(3, 1)),
      some(:move(3, 4)),
    )
    match request {
      some(on_key) => _ = call_map(on_key)
      none => if each(false, true) { _ = visited() } else { _ = size(Numbers) }
    }

    expect total_buckets() == before + Int(has_landed) + Int(request is not none)
  }
}

test "reading a key doesn't make its mover start again" {
  with Numbers = new<Int, Int>() {
    insert(Numbers, 1, 70)
    (ticket, value) = begin(1, 2)
    expect get(Numbers, 1) == 70
    expect arrive(ticket, 2, value) == :done(:landed)
  }
}

test "a move is decided at its first try whatever is read meanwhile, and each read is right" (
  to: SmallKey,
  early: List<Read>,
  late: List<Read>,
) {
  if to == 0 { return }  // `move` answers this one without a try.
  with Numbers = growing_map(each(1, 3)) {
    var model = Map.of_pairs([(0, 70), (1, 71), (2, 72)])
    for key, value in model { insert(Numbers, key, value) }
    (ticket, value) = begin(0, to)
    expect_reads(early, model)

    is_free = call_model(edit model, :move(0, to)) == :move(:moved)
    expect arrive(ticket, to, value) == :done(if is_free { :landed } else { :occupied })
    expect_reads(late, model)
  }
}

test "iteration ends a stopped move, whichever of its batches that's in" {
  with Numbers = new<Int, Int>(Options { stripes: 1 }) {
    for key in 0..1000 { insert(Numbers, key, key) }
    for key in 0..8 {
      (ticket, value) = begin(key, 1000 + key)
      expect arrive(ticket, 1000 + key, value) == :done(:landed)
      expect visited().map(((_, each)) => each).sorted() == List.filled_by(1000, n => n)
    }
  }
}

test "a read ends all the landed moves that it meets at once, and then reads again" {
  with Numbers = new<Int, Int>(Options { stripes: 1 }) {
    for key in 0..40 { insert(Numbers, key, key) }
    for key, (ticket, value) in List.filled_by(40, key => begin(key, 100 + key)) {
      if key % 2 == 0 { expect arrive(ticket, 100 + key, value) == :done(:landed) }
    }

    if each(false, true) {
      expect size(Numbers) == 40 and Numbers.stats.calls.size == 2
    } else {
      expect visited().map(((_, value)) => value).sorted() == List.filled_by(40, n => n)
      expect Numbers.batch_at.calls.size == 2
    }
  }
}

test "a stopped move doesn't shelter an expired entry, which is returned under just one key" {
  with Numbers = new<Int, Int>(Options { stripes: each(1, 64) }) {
    (from, to) = each((1, 2), (2, 1))
    stage = each("begun", "refused", "landed")
    for key in 10..10 + each(0, 1000) { insert(Numbers, key, 1) }
    if stage == "refused" { insert(Numbers, to, 1) }
    staying = visited()
    insert(Numbers, from, 0)
    (ticket, value) = begin(from, to)
    if stage != "begun" {
      expect arrive(ticket, to, value) == :done(if stage == "landed" { :landed } else { :occupied })
    }

    before = total_buckets()
    expect whole_pass(1, is_below(_, _, 1)) == [(if stage == "landed" { to } else { from }, 0)]

    // The mover wakes up, and can't bring the value back.
    if stage == "begun" { expect arrive(ticket, to, value) == :done(:called_off) }
    Numbers.end_move(ticket.source, ticket, stage == "landed")
    expect visited() == staying and total_buckets() == before
  }
}

test "a sweep doesn't remove a value that was refreshed after it moved, by its old entry" {
  with Numbers = new<Int, Int>(Options { stripes: each(1, 64) }) {
    insert(Numbers, 1, 0)
    (ticket, value) = begin(1, 2)
    expect arrive(ticket, 2, value) == :done(:landed)
    insert(Numbers, 2, 5)
    expect whole_pass(1, is_below(_, _, 1)).is_empty() and visited() == [(2, 5)]
  }
}

test "a sweep removes the neighbors of a live entry that's moving, and lets its move go on" {
  with Numbers = new<Int, Int>(Options { stripes: 1, max_load_percent: 800 }) {
    from = each(0..32)
    for key in 0..32 { insert(Numbers, key, Int(key == from)) }
    (ticket, value) = begin(from, 99)
    expect whole_pass(1, is_below(_, _, 1)).size == 31
    expect arrive(ticket, 99, value) == :done(:landed) and visited() == [(99, 1)]
  }
}

test "a list takes a value whose mover has stopped just once, under the key that it has" (
  keys: List<SmallKey>,
) {
  with Numbers = growing_map(each(1, 3)) {
    var model = Map.of_pairs([(0, 70), (1, 71), (2, 72)])
    for key, value in model { insert(Numbers, key, value) }
    (to, has_arrived) = (each(1, 3), each(false, true))
    (ticket, value) = begin(0, to)
    has_landed = has_arrived and call_model(edit model, :move(0, to)) == :move(:moved)
    if has_arrived {
      expect arrive(ticket, to, value) == :done(if has_landed { :landed } else { :occupied })
    }

    listed = keys.map(key => Int(key))
    expect remove_keys(Numbers, listed) == remove_keys_from(edit model, listed)
    expect visited() == entries_of(model)

    // The mover wakes up. It can't bring back a value that was taken, and otherwise goes on.
    if not has_arrived {
      expected: Arrival = match call_model(edit model, :move(0, to)) {
        :move(:moved) => :landed
        :move(:occupied) => :occupied
        else => :called_off
      }

      expect arrive(ticket, to, value) == :done(expected) and visited() == entries_of(model)
    }
  }
}
