// The simulator switches between cores at each step on a stripe, in many different orders.
import concurrency_check { Timing }
import cores
import random
import stripedmap
import ./model { Request, call_map, call_model, choose_request }
import ./support {
  Few, Numbers, fill_until_growing, growing_map, is_below, total_buckets, visited, whole_pass,
}

test "calls that overlap take effect one at a time" (stripes: Few, seed: u64) {
  var rng = random.new(seed), first = Map<Int, Int>()
  plans = List.filled_by(3, _ => List.filled_by(6, _ => choose_request(4, n => rng.below(n))))
  with Numbers = growing_map(stripes) {
    for key in 0..2 {
      first[key] = key
      stripedmap.insert(Numbers, key, key)
    }

    var records = simulate(
      only: [],
      () => cores.map(
        plans,
        plan => plan.map(request => concurrency_check.call(request, Timing {}, call_map)),
      ),
    )
    records.push(
      List.filled_by(4, key => concurrency_check.call(Request.get(key), Timing {}, call_map))
    )
    calls = concurrency_check.merge(records)
    expect calls.all(call => call.result is not none)
    expect concurrency_check.find_violation(
      first,
      calls,
      (edit model, call) => call.result == call_model(edit model, call.request),
    ) is none
  }
}

test "calls that overlap migrate one quota each, however often they try again" (
  stripes: Few,
  seed: u64,
) {
  var rng = random.new(seed)
  plans = List.filled_by(3, _ => List.filled_by(5, _ => choose_request(3, n => rng.below(n))))
  with Numbers = growing_map(stripes) {
    for key in 0..2 { stripedmap.insert(Numbers, key, key) }
    fill_until_growing(20)
    before = total_buckets()
    _ = simulate(only: [], () => cores.map(plans, plan => plan.map(call_map)))
    expect total_buckets() == before + 15
  }
}

fn add(edit count: Int, more: Int) { count += more }

test "no update is lost while the map grows" (stripes: Few) {
  with Numbers = growing_map(stripes) {
    _ = simulate(only: [], () => cores.map([1, 10, 100], amount => {
      for key in 0..8 {
        _ = stripedmap.insert_new(Numbers, key, 0)
        expect stripedmap.update(Numbers, key, add(_, amount))
      }

      amount
    }))

    for key in 0..8 { expect stripedmap.get(Numbers, key) == 111 }
  }
}

// The keys below 4 that have values, and those values, at one instant.
fn snapshot() -> List<Int> {
  atomic Numbers {
    List.filled_by(4, key => key).filter_map(key => stripedmap.get(Numbers, key)).sorted()
  }
}

test "a moved value is never under both keys or neither" (stripes: Few) {
  // These chase each other around a ring, both ways, so they also meet head on.
  routes: List<List<(Int, Int)>> = [
    [(0, 2), (2, 1), (1, 3)],
    [(1, 0), (1, 2), (2, 0)],
    [(0, 1), (3, 0)],
  ]
  with Numbers = growing_map(stripes) {
    stripedmap.insert(Numbers, 0, 70)
    stripedmap.insert(Numbers, 1, 71)
    _ = simulate(only: [], () => cores.map([0, 1, 2, 3], caller => {
      if routes.get(caller) is some(route) {
        for (from, to) in route { _ = stripedmap.move(Numbers, from, to) }
      } else {
        for _ in 0..6 { expect snapshot() == [70, 71] }
      }

      caller
    }))

    expect snapshot() == [70, 71]
  }
}

test "iteration visits what stays exactly once, while others change the map" (
  stripes: Few,
  seed: u64,
) {
  var rng = random.new(seed)
  plans = List.filled_by(2, _ => List.filled_by(8, _ => choose_request(4, n => rng.below(n))))

  // The single stripe goes from one batch to two, when its growth ends during the test.
  count = if stripes == 1 { 1010 } else { 70 }
  staying = List.filled_by(count, n => (n - count, n))
  with Numbers = growing_map(stripes) {
    for key in 0..2 { stripedmap.insert(Numbers, key, key) }
    for (key, value) in staying { stripedmap.insert(Numbers, key, value) }
    _ = simulate(only: [], () => cores.map([0, 1, 2], caller => {
      if plans.get(caller) is some(plan) {
        for request in plan { _ = call_map(request) }
      } else {
        for _ in 0..2 { expect visited().filter(((key, _)) => key < 0) == staying }
      }

      caller
    }))
  }
}

// What one caller did in a race.
data Tally {
  removed: List<(Int, Int)> = [],
  moved: stripedmap.MoveResult? = none,
  updates: Int = 0,
}

test "a move and a pass have just three endings, and a refused move shelters nothing" (
  stripes: Few,
  is_reversed: Bool,
  is_occupied: Bool,
) {
  (a, b) = if is_reversed { (2, 1) } else { (1, 2) }
  with Numbers = growing_map(stripes) {
    stripedmap.insert(Numbers, a, 0)
    if is_occupied { stripedmap.insert(Numbers, b, 1) }
    tallies = simulate(only: [], () => cores.map([0, 1], caller => {
      if caller == 0 { return Tally { moved: stripedmap.move(Numbers, a, b) } }
      Tally { removed: whole_pass(1, is_below(_, _, 1)) }
    }))

    (moved, removed, left) = (tallies[0].moved, tallies[1].removed, visited())
    if is_occupied {
      expect moved is some(:occupied | :missing) and removed == [(a, 0)] and left == [(b, 1)]
    } else {
      expect (moved == :missing and removed == [(a, 0)] and left.is_empty())
        or (moved == :moved and removed == [(b, 0)] and left.is_empty())
        or (moved == :moved and removed.is_empty() and left == [(b, 0)])
    }
  }
}

// A value is its first key, and 100 more for each time that it's been refreshed.
fn is_fresh(edit value: Int) -> Bool { value >= 100 }

test "passes and checks hand each expired value to one caller, while others refresh and move them" (
  stripes: Few,
  seed: u64,
) {
  var rng = random.new(seed)
  plans = List.filled_by(2, _ => List.filled_by(6, _ => (rng.below(4), rng.below(6), rng.below(6))))
  with Numbers = growing_map(stripes) {
    // Nobody but the passes touches 6 and 7.
    first = [0, 1, 2, 3, 6, 7]
    for key in first { stripedmap.insert(Numbers, key, key) }
    tallies = simulate(only: [], () => cores.map([0, 1, 2, 3], caller => {
      plan = plans.get(caller) else return Tally { removed: whole_pass(1, is_below(_, _, 100)) }
      var tally = Tally {}
      for (kind, key, other) in plan {
        match kind {
          0 => tally.updates += Int(stripedmap.update(Numbers, key, add(_, 100)))
          1 => if stripedmap.check(Numbers, key, is_fresh) is :removed(value) {
            tally.removed.push((key, value))
          }
          else => _ = stripedmap.move(Numbers, key, other)
        }
      }

      tally
    }))

    (removed, left) = (tallies.flat_map(tally => tally.removed), visited())
    expect removed.all(((_, value)) => value < 100) and left.all(((key, _)) => key < 6)
    expect (removed + left).map(((_, value)) => value % 100).sorted() == first[..]
    expect left.sum(((_, value)) => value / 100) == tallies.sum(tally => tally.updates)
  }
}

test "a move and a list have just two endings, or three if the new key comes first" (
  stripes: Few,
  is_reversed: Bool,
  is_new_key_first: Bool,
) {
  (a, b) = if is_reversed { (2, 1) } else { (1, 2) }
  keys = if is_new_key_first { [b, a] } else { [a, b] }
  with Numbers = growing_map(stripes) {
    stripedmap.insert(Numbers, a, 7)
    tallies = simulate(only: [], () => cores.map([0, 1], caller => {
      if caller == 0 { return Tally { moved: stripedmap.move(Numbers, a, b) } }
      Tally { removed: stripedmap.remove_keys(Numbers, keys) }
    }))

    (moved, removed, left) = (tallies[0].moved, tallies[1].removed, visited())
    expect (moved == :missing and removed == [(a, 7)] and left.is_empty())
      or (moved == :moved and removed == [(b, 7)] and left.is_empty())
      or (is_new_key_first and moved == :moved and removed.is_empty() and left == [(b, 7)])
  }
}

// A value is its first key, and 100 more for each update.
test "lists hand each value to one caller with its updates, while others update and move them" (
  stripes: Few,
  seed: u64,
) {
  var rng = random.new(seed)
  plans = List.filled_by(2, _ => List.filled_by(6, _ => (rng.below(2), rng.below(6), rng.below(6))))
  lists = List.filled_by(2, _ => List.filled_by(4, _ => rng.below(5)))
  with Numbers = growing_map(stripes) {
    // Nobody touches 6.
    first = [0, 1, 2, 3, 6]
    for key in first { stripedmap.insert(Numbers, key, key) }
    fill_until_growing(20)
    before = total_buckets()
    tallies = simulate(only: [], () => cores.map([0, 1, 2, 3], caller => {
      if caller < 2 {
        return Tally { removed: stripedmap.remove_keys(Numbers, lists[caller]) }
      }

      var tally = Tally {}
      for (kind, key, other) in plans[caller - 2] {
        match kind {
          0 => tally.updates += Int(stripedmap.update(Numbers, key, add(_, 100)))
          else => _ = stripedmap.move(Numbers, key, other)
        }
      }

      tally
    }))

    for caller, list in lists {
      expect tallies[caller].removed.all(((key, _)) => list.has(key))
    }

    found = tallies.flat_map(tally => tally.removed) + visited().filter(((key, _)) => key < 100)
    expect found.map(((_, value)) => value % 100).sorted() == first[..]
    expect found.sum(((_, value)) => value / 100) == tallies.sum(tally => tally.updates)

    // Each of the two lists and the twelve other calls migrated one quota.
    expect total_buckets() == before + 14 and stripedmap.get(Numbers, 6) == 6
  }
}
