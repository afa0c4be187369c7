// A task that's stopped in a call drops the values that the call had taken out, and no other.
import sim
import stripedmap { Options, Pass }
import tasks
import ./support { Files, Numbers, finish_pass, is_any, is_below, visited }

type Call =
  | get
  | insert
  | insert_new
  | remove
  | remove_keys
  | update
  | check_that_keeps
  | check_that_removes
  | move
  | for_each
  | sweep

fn touch(edit _contents: List<u8>) {}
fn answer(edit _contents: List<u8>, stays: Bool) -> Bool { stays }
fn is_named(name: Str, _contents: [u8], wanted: Str) -> Bool { name == wanted }

// Makes a call on one key, in a task with this much memory, and returns whether it was stopped.
fn is_stopped(call: Call, key: Str, memory: Int) -> Bool {
  sim.allow_panics(1)  // Reaching the limit counts as one.
  tasks.isolated(limits: tasks.Limits { memory }, () => {
    match call {
      :get => _ = stripedmap.get(Files, key)
      :insert => _ = stripedmap.insert(Files, key, [9])
      :insert_new => _ = stripedmap.insert_new(Files, key, [9])
      :remove => _ = stripedmap.remove(Files, key)
      :remove_keys => _ = stripedmap.remove_keys<Text, List<u8>>(Files, ["missing", key])
      :update => _ = stripedmap.update(Files, key, touch)
      :check_that_keeps => _ = stripedmap.check(Files, key, answer(_, true))
      :check_that_removes => _ = stripedmap.check(Files, key, answer(_, false))
      :move => _ = stripedmap.move(Files, key, "new")
      :for_each => stripedmap.for_each(Files, (_, _) => {})
      :sweep => {
        var pass = Pass.new()
        _ = stripedmap.sweep(Files, edit pass, Int.max_value(), is_named(_, _, key))
      }
    }

    false
  }) catch tasks.StopReport(_) {
    true
  }
}

test "a task that's stopped for a large value has dropped it just if its call took it out" {
  large = List.filled(50 << 20, u8(7))
  call: Call = each(:remove, :check_that_removes, :insert, :get)
  with Files = stripedmap.new<Text, List<u8>>() {
    stripedmap.insert(Files, "a", large)
    stripedmap.insert(Files, "b", [1])
    expect is_stopped(call, "a", 1 << 20)
    match call {
      :insert => expect stripedmap.get(Files, "a") == [9]
      :get => expect stripedmap.get(Files, "a") == large
      else => expect stripedmap.get(Files, "a") is none
    }

    expect stripedmap.get(Files, "b") == [1]
  }
}

// A value is this many times 100 KB, and so is a limit, so some calls are stopped and some aren't.
type Bulk = Int where 0 <= it <= 3

test "whichever call a task is stopped in, no value is lost but one that the call took out" (
  bulks: [Bulk; 3],
  room: Bulk,
) {
  (call, options) = (each(Call.all), Options { stripes: each(1, 64) })
  values = List.filled_by(3, n => List.filled(1 + bulks[n] * 100_000, u8(n)))
  with Files = stripedmap.new<Text, List<u8>>(options) {
    for n, value in values { stripedmap.insert(Files, "{n}", value) }
    was_stopped = is_stopped(call, "0", (64 << 10) + room * 100_000)

    own = ["0", "new"].filter_map(key => stripedmap.get(Files, key))
    match call {
      :insert => expect own == [[9]]
      :remove | :remove_keys | :check_that_removes | :sweep => expect own.is_empty()
      else => expect own == [values[0]]
    }

    expect was_stopped or call != :move or stripedmap.get(Files, "0") is none
    expect stripedmap.size(Files) == 2 + own.size
    for n in 1..3 { expect stripedmap.remove(Files, "{n}") == values[n] }
  }
}

test "a task that's stopped in a list drops only its first keys, and the list can be given again" {
  (count, listed) = (40_000, 30_000)
  keys = List.filled_by(listed, key => key)
  with Numbers = stripedmap.new<Int, Int>(Options { stripes: each(64, 1) }) {
    for key in 0..count { stripedmap.insert(Numbers, key, key) }

    // This is too little memory for all that the list removes.
    sim.allow_panics(1)
    expect tasks.isolated(limits: tasks.Limits { memory: 64 << 10 }, () => {
      stripedmap.remove_keys(Numbers, keys)
    }) fails tasks.StopReport { reason: :memory, .. }

    dropped = count - stripedmap.size(Numbers)
    expect 0 < dropped < listed
    expect stripedmap.remove_keys(Numbers, keys) == keys[dropped..].map(key => (key, key))
    expect visited() == List.filled_by(count - listed, n => (listed + n, listed + n))
  }
}

test "a task that's stopped in a slice drops only expired entries, and its pass can be taken again" {
  (count, limit) = (40_000, 30_000)
  with Numbers = stripedmap.new<Int, Int>(Options { stripes: each(64, 1) }) {
    for key in 0..count { stripedmap.insert(Numbers, key, key) }
    var pass = Pass.new()

    // This is too little memory for all that has expired.
    sim.allow_panics(1)
    expect tasks.isolated(limits: tasks.Limits { memory: 64 << 10 }, () => {
      var own = copy pass
      _ = stripedmap.sweep(Numbers, edit own, Int.max_value(), is_below(_, _, limit))
    }) fails tasks.StopReport { reason: :memory, .. }

    left = visited()
    expect count - limit < left.size < count and stripedmap.size(Numbers) == left.size
    expect finish_pass(edit pass, 1000, is_below(_, _, limit))
      == left.filter(((_, value)) => value < limit)
    expect visited() == List.filled_by(count - limit, n => (limit + n, limit + n))
  }
}

locked port Lists = stripedmap.Stripe<Int, List<Int>>

test "a thousand stopped movers lose nothing, and shelter nothing from a pass" {
  (count, length) = (2000, 5000)
  with Lists = stripedmap.new<Int, List<Int>>(Options { stripes: 2 }) {
    for key in 0..count { stripedmap.insert(Lists, key, List.filled(length, key)) }

    // This is too little memory for a copy, so each move to the other stripe is stopped halfway.
    sim.allow_panics(count)
    var stopped = 0
    for key in 0..count {
      tasks.isolated(limits: tasks.Limits { memory: 16 << 10 }, () => {
        _ = stripedmap.move(Lists, key, key + count)
      }) catch tasks.StopReport(_) {
        stopped += 1
      }
    }

    expect count / 3 < stopped < count * 2 / 3
    for key in 0..count {
      expect [key, key + count].filter_map(each => stripedmap.get(Lists, each))
        == [List.filled(length, key)]
    }

    var visits = 0, pass = Pass.new()
    stripedmap.for_each(Lists, (_, _) => visits += 1)
    expect visits == count and stripedmap.size(Lists) == count

    slice = stripedmap.sweep(Lists, edit pass, Int.max_value(), is_any<Int, List<Int>>)
    expect slice.is_finished and slice.removed.size == count and stripedmap.size(Lists) == 0
  }
}
