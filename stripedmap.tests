// These play a mover by hand, so that it can stop between any two steps. They do so even within
// one stripe, where `move` takes a single step, since that puts all the moves in one place.
import cores
import ./tests/model { Request, call_map, call_model, entries_of, remove_keys_from }
import ./tests/support {
  Numbers, fill_until_growing, growing_map, is_below, total_buckets, visited, whole_pass,
}

fn begin(from: Int, to: Int) -> (Ticket, Int) {
  progress = until_done(Numbers, () => Numbers.depart(route_of(from), from, route_of(to)))
  :begun(ticket, value) = progress else panic("the key is there")
  (ticket, value)
}

fn arrive(ticket: Ticket, to: Int, value: Int) -> Attempt<Arrival> {
  var parcel: Int? = value
  Numbers.arrive(ticket.destination, ticket, to, edit parcel)
}

test "a mover that stops halfway holds nobody up, and loses nothing" {
  with Numbers = new<Int, Int>(Options { stripes: each(1, 64) }) {
    insert(Numbers, 1, 70)
    insert(Numbers, 3, 30)
    (ticket, value) = begin(1, 2)
    has_landed = each(false, true)
    if has_landed { expect arrive(ticket, 2, value) == :done(:landed) }
    var model = Map.of_pairs([(if has_landed { 2 } else { 1 }, 70), (3, 30)])
    match each(0..3) {
      0 => expect size(Numbers) == 2
      1 => expect visited() == entries_of(model)
      else => {}  // The request below is then the first to meet the move.
    }

    key = each(1, 2)
    request: Request = each(
      :get(key),
      :insert(key, 5),
      :insert_new(key, 5),
      :remove(key),
      :update(key, 5),
      :check(key, 5),
      :check(key, 6),
      :move(key, 4),
      :move(3, key),
      :move(key, 3 - key),
    )
    expect call_map(request) == call_model(edit model, request)
    for other in 1..=4 { expect get(Numbers, other) == model.get(other) }
  }
}

test "a mover that wakes up late can't land an old value, or end a later move" {
  with Numbers = new<Int, Int>(Options { stripes: each(1, 64) }) {
    insert(Numbers, 1, 70)
    (late, stale) = begin(1, 2)
    insert(Numbers, 1, 71)
    (ticket, value) = begin(1, 2)
    expect arrive(late, 2, stale) == :done(:called_off)
    Numbers.end_move(late.source, late, false)

    expect arrive(ticket, 2, value) == :done(:landed)
    _ = Numbers.decide_move(late.destination, late)
    expect get(Numbers, 1) is none and remove(Numbers, 2) == 71
    expect arrive(late, 2, stale) == :done(:called_off)

    insert(Numbers, 1, 72)
    _ = begin(1, 2)
    Numbers.end_move(ticket.source, ticket, true)
    expect get(Numbers, 1) == 72 and size(Numbers) == 1
  }
}

test "iteration ends a stopped move, whichever of its batches that's in" {
  with Numbers = new<Int, Int>(Options { stripes: 1 }) {
    for key in 0..1000 { insert(Numbers, key, key) }
    for key in 0..8 {
      (ticket, value) = begin(key, 1000 + key)
      expect arrive(ticket, 1000 + key, value) == :done(:landed)
      expect visited().map(((_, each)) => each).sorted() == List.filled_by(1000, n => n)
    }
  }
}

test "reading a key doesn't make its mover start again" {
  with Numbers = new<Int, Int>() {
    insert(Numbers, 1, 70)
    (ticket, value) = begin(1, 2)
    expect get(Numbers, 1) == 70
    expect arrive(ticket, 2, value) == :done(:landed)
  }
}

type SmallKey = Int where 0 <= it < 6
type Read = get(SmallKey) | size | stats | for_each | sweep

fn expect_reads(reads: [Read], model: Map<Int, Int>) {
  for each_read in reads {
    match each_read {
      :get(key) => expect get(Numbers, key) == model.get(key)
      :size => expect size(Numbers) == model.size
      :stats => expect stats(Numbers).sum(stripe => stripe.entries) == model.size
      :for_each => expect visited() == entries_of(model)
      :sweep => expect whole_pass(1, is_below(_, _, 0)).is_empty()
    }
  }
}

test "a move is decided at its first try whatever is read meanwhile, and each read is right" (
  to: SmallKey,
  early: List<Read>,
  late: List<Read>,
) {
  if to == 0 { return }  // `move` answers this one without a try.
  with Numbers = growing_map(each(1, 3)) {
    var model = Map.of_pairs([(0, 70), (1, 71), (2, 72)])
    for key, value in model { insert(Numbers, key, value) }
    (ticket, value) = begin(0, to)
    expect_reads(early, model)

    is_free = call_model(edit model, :move(0, to)) == :move(:moved)
    expect arrive(ticket, to, value) == :done(if is_free { :landed } else { :occupied })
    expect_reads(late, model)
  }
}

// `arrive` and `end` take a step for one of the moves that have begun, and a move may get no more.
type Step =
  | begin(SmallKey, SmallKey)
  | arrive(u8)
  | end(u8)
  | insert(SmallKey, u8)
  | remove(SmallKey)
  | move(SmallKey, SmallKey)
  | look(Read)

data Mover {
  from: Int,
  to: Int,
  ticket: Ticket,
  value: Int,
  is_disturbed: Bool = false,
  arrival: Arrival? = none,
}

fn disturb(edit movers: List<Mover>, keys: [Int]) {
  for edit mover in movers {
    if keys.has(mover.from) { mover.is_disturbed = true }
  }
}

test "however many moves are under way, only a call on its own key makes one start again" (
  steps: List<Step>,
) {
  with Numbers = growing_map(each(1, 2)) {
    var model = Map.of_pairs([(0, 70), (1, 71), (2, 72), (3, 73)]), movers = List<Mover>()
    for key, value in model { insert(Numbers, key, value) }

    // The first two steps make sure that there's a crowd.
    for step in [Step.begin(0, 4), Step.begin(1, 5)] + steps {
      match step {
        :begin(from, to) => if from != to and model.has(from) {
          disturb(edit movers, [from])
          (ticket, value) = begin(from, to)
          movers.push(Mover { from, to, ticket, value })
        }
        :arrive(which) => if movers[which % movers.size].arrival is none {
          edit mover = movers[which % movers.size]
          arrival = until_done(Numbers, () => arrive(mover.ticket, mover.to, mover.value))
          mover.arrival = arrival
          if arrival == :called_off {
            expect mover.is_disturbed
          } else {
            expect call_model(edit model, :move(mover.from, mover.to))
              == :move(if arrival == :landed { :moved } else { :occupied })
            disturb(edit movers, [mover.to])
          }
        }
        :end(which) => {
          mover = movers[which % movers.size]
          if mover.arrival is some(arrival) {
            Numbers.end_move(mover.ticket.source, mover.ticket, arrival == :landed)
          }
        }
        :insert(key, value) => expect_call(edit model, edit movers, :insert(key, value), [key])
        :remove(key) => expect_call(edit model, edit movers, :remove(key), [key])
        :move(from, to) => expect_call(edit model, edit movers, :move(from, to), [from, to])
        :look(what) => expect_reads([what], model)
      }
    }

    expect visited() == entries_of(model)
  }
}

fn expect_call(edit model: Map<Int, Int>, edit movers: List<Mover>, request: Request, keys: [Int]) {
  expect call_map(request) == call_model(edit model, request)
  disturb(edit movers, keys)
}

test "a stopped move doesn't shelter an expired entry, which is returned under just one key" {
  with Numbers = new<Int, Int>(Options { stripes: each(1, 64) }) {
    (from, to) = each((1, 2), (2, 1))
    stage = each("begun", "refused", "landed")
    for key in 10..10 + each(0, 1000) { insert(Numbers, key, 1) }
    if stage == "refused" { insert(Numbers, to, 1) }
    staying = visited()
    insert(Numbers, from, 0)
    (ticket, value) = begin(from, to)
    if stage != "begun" {
      expect arrive(ticket, to, value) == :done(if stage == "landed" { :landed } else { :occupied })
    }

    before = total_buckets()
    expect whole_pass(1, is_below(_, _, 1)) == [(if stage == "landed" { to } else { from }, 0)]

    // The mover wakes up, and can't bring the value back.
    if stage == "begun" { expect arrive(ticket, to, value) == :done(:called_off) }
    Numbers.end_move(ticket.source, ticket, stage == "landed")
    expect visited() == staying and total_buckets() == before
  }
}

test "a sweep doesn't remove a value that was refreshed after it moved, by its old entry" {
  with Numbers = new<Int, Int>(Options { stripes: each(1, 64) }) {
    insert(Numbers, 1, 0)
    (ticket, value) = begin(1, 2)
    expect arrive(ticket, 2, value) == :done(:landed)
    insert(Numbers, 2, 5)
    expect whole_pass(1, is_below(_, _, 1)).is_empty() and visited() == [(2, 5)]
  }
}

test "a sweep removes the neighbors of a live entry that's moving, and lets its move go on" {
  with Numbers = new<Int, Int>(Options { stripes: 1, max_load_percent: 800 }) {
    from = each(0..32)
    for key in 0..32 { insert(Numbers, key, Int(key == from)) }
    (ticket, value) = begin(from, 99)
    expect whole_pass(1, is_below(_, _, 1)).size == 31
    expect arrive(ticket, 99, value) == :done(:landed) and visited() == [(99, 1)]
  }
}

test "a list takes a value whose mover has stopped just once, under the key that it has" (
  keys: List<SmallKey>,
) {
  with Numbers = growing_map(each(1, 3)) {
    var model = Map.of_pairs([(0, 70), (1, 71), (2, 72)])
    for key, value in model { insert(Numbers, key, value) }
    (to, has_arrived) = (each(1, 3), each(false, true))
    (ticket, value) = begin(0, to)
    has_landed = has_arrived and call_model(edit model, :move(0, to)) == :move(:moved)
    if has_arrived {
      expect arrive(ticket, to, value) == :done(if has_landed { :landed } else { :occupied })
    }

    listed = keys.map(key => Int(key))
    expect remove_keys(Numbers, listed) == remove_keys_from(edit model, listed)
    expect visited() == entries_of(model)

    // The mover wakes up. It can't bring back a value that was taken, and otherwise goes on.
    if not has_arrived {
      expected: Arrival = match call_model(edit model, :move(0, to)) {
        :move(:moved) => :landed
        :move(:occupied) => :occupied
        else => :called_off
      }

      expect arrive(ticket, to, value) == :done(expected) and visited() == entries_of(model)
    }
  }
}

// All of these have the same hash.
data Twin { number: Int }

Twin is Hashable {
  fn hash_into(self, edit _hasher: Hasher) {}
}

locked port Twins = Stripe<Twin, Int>

test "a value can move between two keys that have the same hash" {
  with Twins = new<Twin, Int>() {
    for number in 0..9 { insert(Twins, Twin { number }, number) }
    from = Twin { number: each(0, 8) }
    expect move(Twins, from, Twin { number: 9 }) == :moved
    expect get(Twins, from) is none and get(Twins, Twin { number: 9 }) == from.number
    expect size(Twins) == 9
  }
}

test "stopped moves of keys with the same hash are told apart, and their gates are used again" {
  with Twins = new<Twin, Int>() {
    route = route_of(Twin { number: 0 })
    for _ in 0..3 {
      var tickets = List<Ticket>()
      for number in 0..5 {
        insert(Twins, Twin { number }, number)
        :done(:begun(ticket, _)) =
          Twins.depart(route, Twin { number }, route) else panic("nothing is in its way")
        tickets.push(ticket)
      }

      expect tickets.map(ticket => ticket.gate).sorted() == [0, 1, 2, 3, 4]
      for number in [3, 0, 4, 1, 2] {
        expect Twins.outcome_of(route, tickets[number]) is none
        expect remove(Twins, Twin { number }) == number
        expect Twins.outcome_of(route, tickets[number]) == false
      }
    }
  }
}

test "movers that overlap each take one try, if they have their keys to themselves" {
  with Numbers = growing_map(each(1, 2)) {
    for key in [-1, 0, 10, 20] { insert(Numbers, key, key) }
    _ = begin(-1, -2)
    _ = simulate(only: [], () => cores.map([0, 10, 20], first => {
      for key in first..first + 4 { expect move(Numbers, key, key + 1) == :moved }
      first
    }))

    expect Numbers.decide_move never called
    expect visited() == [(-1, -1), (4, 0), (14, 10), (24, 20)]
  }
}

test "a read ends all the landed moves that it meets at once, and then reads again" {
  with Numbers = new<Int, Int>(Options { stripes: 1 }) {
    for key in 0..40 { insert(Numbers, key, key) }
    for key, (ticket, value) in List.filled_by(40, key => begin(key, 100 + key)) {
      if key % 2 == 0 { expect arrive(ticket, 100 + key, value) == :done(:landed) }
    }

    if each(false, true) {
      expect size(Numbers) == 40 and Numbers.stats.calls.size == 2
    } else {
      expect visited().map(((_, value)) => value).sorted() == List.filled_by(40, n => n)
      expect Numbers.batch_at.calls.size == 2
    }
  }
}

test "a call that meets other callers' moves migrates no more for that" {
  with Numbers = growing_map(each(1, 3)) {
    for key in [1, 3] { insert(Numbers, key, 0) }
    fill_until_growing(8)
    before = total_buckets()
    (ticket, value) = begin(1, 2)
    has_landed = each(false, true)
    if has_landed { expect arrive(ticket, 2, value) == :done(:landed) }

    request: Request? = each(
      none,
      some(:get(1)),
      some(:insert(1, 5)),
      some(:insert_new(1, 5)),
      some(:remove(1)),
      some(:update(1, 5)),
      some(:check(1, 5)),
      some(:check(1, 6)),
      some(:move(1, 1)),
      some(:move(1, 4)),
      some(:move(3, 1)),
      some(:move(3, 4)),
    )
    match request {
      some(on_key) => _ = call_map(on_key)
      none => if each(false, true) { _ = visited() } else { _ = size(Numbers) }
    }

    expect total_buckets() == before + Int(has_landed) + Int(request is not none)
  }
}

test "a try at a move that's called off migrates nothing" {
  with Numbers = growing_map(each(1, 3)) {
    insert(Numbers, 1, 0)
    fill_until_growing(8)
    before = total_buckets()
    (ticket, value) = begin(1, 2)
    Numbers.end_move(ticket.source, ticket, Numbers.decide_move(ticket.destination, ticket))
    expect arrive(ticket, 2, value) == :done(:called_off)
    expect total_buckets() == before
  }
}

test "iteration holds a lock for only a short block, at any load" {
  max_load_percent = each(10, 75, 800, 3200, 25_600)

  // A block has up to 512 entries when a growth starts. With a quota of 1, as many again can come
  // before that ends.
  (quota, usual) = each((64, 512), (1, 1024))
  with Numbers = new<Int, Int>(Options { stripes: 1, max_load_percent, quota }) {
    for key in 0..5000 { insert(Numbers, key, 0) }
    var cursor: Cursor = 0
    while cursor < end_cursor {
      batch = Numbers.batch_at(0, cursor).answer
      expect batch.entries.size <= usual + usual / 4  // The rest is room for chance.
      cursor = batch.next
    }
  }
}
