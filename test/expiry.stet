// Checks the rules of expiry on real threads and at a real size.
import random
import stripedmap { Options, Pass }
import ./support/harness { Numbers, Tally, add, ensure, move_while_removing, on_threads, remaining }

fn is_below(_key: Int, value: Int, limit: Int) -> Bool { value < limit }

// Runs a whole pass, and calls `between` with the tally so far between each two slices.
fn run_pass_with(
  budget: stripedmap.Positive,
  take has_expired: fn(Int, Int) -> Bool,
  between: fn(edit Tally),
) -> Tally {
  var pass = Pass.new(), tally = Tally {}
  loop {
    slice = stripedmap.sweep(Numbers, edit pass, budget, has_expired)
    tally.removed.extend(slice.removed)
    tally.slices += 1
    if slice.is_finished { return tally }
    between(edit tally)
  }
}

// Runs a whole pass, in which the values below `limit` have expired.
fn run_pass(budget: stripedmap.Positive, limit: Int) -> Tally {
  run_pass_with(budget, is_below(_, _, limit), (edit _) => {})
}

// Three threads refresh drawn keys, while two more each run a pass.
fn refresh_while_sweeping(options: Options) {
  key_count = 100_000
  with Numbers = stripedmap.new<Int, Int>(options) {
    for key in 0..key_count { stripedmap.insert(Numbers, key, 0) }
    tallies = on_threads(5, thread => {
      if thread % 2 == 1 { return run_pass(100, 1) }
      var rng = random.new(u64(thread)), updates = 0
      for _ in 0..key_count {
        updates += Int(stripedmap.update(Numbers, rng.below(key_count), add(_, 1)))
      }

      Tally { updates }
    })

    (removed, left) = (tallies.flat_map(tally => tally.removed), remaining())
    ensure(removed.all(((_, value)) => value == 0), "only what has expired is removed")
    ensure(left.all(((_, value)) => value != 0), "a pass leaves nothing that had expired")
    ensure(
      (removed + left).map(((key, _)) => key).sorted() == List.filled_by(key_count, key => key),
      "each key is returned once, or else remains",
    )
    ensure(
      left.sum(((_, value)) => value) == tallies.sum(tally => tally.updates),
      "no refresh is lost",
    )
  }
}

fn has_value(_key: Int, value: Int, wanted: Int) -> Bool { value == wanted }

// Four threads each run a pass, and add keys between its first slices. Each pass looks for a value
// of its own, so that it can't make up for what another one misses.
fn grow_while_sweeping(options: Options) {
  (threads, expired, rounds, added) = (4, 25_000, 100, 1000)
  with Numbers = stripedmap.new<Int, Int>(options) {
    for key in 0..threads * expired { stripedmap.insert(Numbers, key, key % threads) }
    tallies = on_threads(threads, thread => {
      run_pass_with(1, has_value(_, _, thread), (edit tally) => {
        if tally.slices > rounds { return }
        for _ in 0..added {
          key = -1 - (tally.added.size * threads + thread)
          stripedmap.insert(Numbers, key, -1)
          tally.added.push(key)
        }
      })
    })

    ensure(
      tallies.all(tally => tally.added.size == rounds * added),
      "the map grows during each pass",
    )
    ensure(
      tallies.flat_map(tally => tally.removed).sorted()
        == List.filled_by(threads * expired, key => (key, key % threads)),
      "a pass returns all that had expired, however the map grows",
    )
    ensure(
      remaining().map(((key, _)) => key).sorted()
        == tallies.flat_map(tally => tally.added).sorted(),
      "a pass leaves all that was added",
    )
  }
}

// README.md gives this for the default options.
const most_over_budget = 1023

fn sweep_emptied_map() {
  (peak, budget) = (2_000_000, 1000)
  with Numbers = stripedmap.new<Int, Int>() {
    for key in 0..peak { stripedmap.insert(Numbers, key, 0) }
    for key in 10..peak { stripedmap.remove(Numbers, key) }
    buckets = stripedmap.stats(Numbers).sum(each => each.buckets)
    Tally { removed, slices, .. } = run_pass(budget, 0)
    ensure(removed.is_empty(), "only what has expired is removed")
    ensure(slices <= buckets / budget + 1, "a slice covers at least its budget")
    ensure(slices * (budget + most_over_budget) >= buckets, "empty buckets count toward a budget")
  }
}

fn main() {
  for stripes in [1, 64] { refresh_while_sweeping(Options { stripes }) }
  for stripes in [1, 2, 8] {
    with Numbers = stripedmap.new<Int, Int>(Options { stripes }) {
      move_while_removing(_ => run_pass(1, Int.max_value()).removed)
    }
  }

  for options in [Options {}, Options { stripes: 1 }, Options { stripes: 2, quota: 1 }] {
    grow_while_sweeping(options)
  }

  sweep_emptied_map()
}
