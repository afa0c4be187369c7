// Times a pass over a table of sessions, and a list of keys, while three threads refresh the live
// ones. It also times the slowest refresh, which shows how long those calls hold others up.
import cores
import random
import stripedmap { Options, Pass }

const session_count = 2_000_000

// Only an even session can have expired. The removal is over once the key -1 is there.
locked port Sessions = stripedmap.Stripe<Int, Int>

fn refresh(edit expires: Int) { expires += 1 }
fn has_expired(_id: Int, expires: Int) -> Bool { expires == 0 }

fn sweep_all(budget: stripedmap.Positive) -> Int {
  var pass = Pass.new(), slices = List<List<(Int, Int)>>()
  loop {
    slice = stripedmap.sweep(Sessions, edit pass, budget, has_expired)
    slices.push(slice.removed)
    if slice.is_finished { return slices.sum(each => each.size) }
  }
}

type Removal = pass(stripedmap.Positive) | list(List<Int>)

fn time_removal(removal: Removal) -> Text {
  start = Clock.monotonic()
  count = match removal {
    :pass(budget) => sweep_all(budget)
    :list(ids) => stripedmap.remove_keys(Sessions, ids).size
  }

  time = Clock.monotonic() - start
  stripedmap.insert(Sessions, -1, 1)
  "removed {count} in {time.ms()} ms"
}

fn keep_refreshing(seed: Int) -> Text {
  var rng = random.new(u64(seed)), slowest = 0s, calls = 0
  while calls % 100 != 0 or stripedmap.get(Sessions, -1) is none {
    start = Clock.monotonic()
    _ = stripedmap.update(Sessions, 2 * rng.below(session_count / 2) + 1, refresh)
    slowest = max(slowest, Clock.monotonic() - start)
    calls += 1
  }

  "{calls} refreshes, slowest {slowest.micros()} us"
}

fn time_beside_refreshes(options: Options, removal: Removal, is_half_expired: Bool) {
  with Sessions = stripedmap.new<Int, Int>(options) {
    for id in 0..session_count {
      stripedmap.insert(Sessions, id, if is_half_expired { id % 2 } else { 1 })
    }

    reports = cores.map([0, 1, 2, 3], thread => if thread == 0 {
      time_removal(removal)
    } else {
      keep_refreshing(thread)
    })

    title = match removal {
      :pass(budget) => "a budget of {budget}"
      :list(ids) => "a list of {ids.size}"
    }

    Console.print("{options.stripes.with_noun("stripe", "stripes")}, {title}")
    for report in reports { Console.print("  {report}") }
  }
}

fn main() {
  for options in [Options {}, Options { stripes: 1 }] {
    for is_half_expired in [true, false] {
      time_beside_refreshes(options, :pass(1000), is_half_expired)
      time_beside_refreshes(options, :pass(Int.max_value()), is_half_expired)
    }

    time_beside_refreshes(options, :list(List.filled_by(session_count / 2, n => 2 * n)), true)
  }
}
