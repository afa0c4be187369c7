// What `for_each` visits, that it ends, and how much memory it takes.
import random
import stripedmap { Options }
import tasks
import ./model { call_map, choose_request }
import ./support { Numbers, Several, visited }

test "iteration visits what stays exactly once, while its visitor grows and churns the map" (
  stripes: Several,
  quota: Several,
  seed: u64,
) {
  // The single stripe takes several batches.
  count = if stripes == 1 { 800 } else { 150 }
  var rng = random.new(seed), visits = Map<Int, Int>()
  with Numbers = stripedmap.new<Int, Int>(Options { stripes, quota }) {
    // The negative keys stay. Gaps are left among them, for new keys to take.
    for n in 0..count {
      stripedmap.insert(Numbers, -1 - n, 0)
      stripedmap.insert(Numbers, n, 0)
    }

    for n in 0..count by 2 { stripedmap.remove(Numbers, n) }
    before = stripedmap.stats(Numbers).sum(each => each.buckets)
    var next_key = count + 50
    stripedmap.for_each(Numbers, (key, _) => {
      visits.increment(key)
      _ = call_map(choose_request(count + 50, n => rng.below(n)))
      stripedmap.insert(Numbers, -1 - rng.below(count), 1)
      for _ in 0..2 {
        stripedmap.insert(Numbers, next_key, 0)
        next_key += 1
      }
    })

    expect stripedmap.stats(Numbers).sum(each => each.buckets) > before
    for key in -count..0 { expect visits.get(key) == 1 }
  }
}

test "iteration ends however many keys its visitor adds" {
  set_time_limit(120s)
  (stripes, count, added) = each((1, 10_000, 5), (1, 2000, 40), (64, 500, 40), (64, 1, 500))
  with Numbers = stripedmap.new<Int, Int>(Options { stripes }) {
    for key in 0..count { stripedmap.insert(Numbers, key, 0) }

    // These are the first keys, and those that are added in the first `count` visits.
    var visits = List.filled(count + count * added, 0), next_key = count
    stripedmap.for_each(Numbers, (key, _) => {
      expect key < visits.size
      visits[key] += 1
      if next_key > 2 * visits.size { return }  // That's enough to tell, and keeps the test quick.
      for _ in 0..added {
        stripedmap.insert(Numbers, next_key, 0)
        next_key += 1
      }
    })

    expect visits[..count].all(n => n == 1) and visits.all(n => n <= 1)
  }
}

test "iteration doesn't copy ahead in a map that isn't gaining keys" {
  with Numbers = stripedmap.new<Int, Int>(Options { stripes: each(1, 64) }) {
    for key in 0..3000 { stripedmap.insert(Numbers, key, 0) }
    var visits = 0
    stripedmap.for_each(Numbers, (_, _) => {
      visits += 1
      if visits == 2000 {
        for key in 0..3000 { stripedmap.remove(Numbers, key) }
      }
    })

    expect visits < 2000 + 512
  }
}

test "iteration covers maps of about one batch, or two, even while they're growing" {
  count = each(0, 1, 63, 64, 65, 128, 129, 384, 385, 400, 447, 448, 769, 830)
  with Numbers = stripedmap.new<Int, Int>(Options { stripes: 1 }) {
    for key in 0..count { stripedmap.insert(Numbers, key, -key) }
    expect visited() == List.filled_by(count, key => (key, -key))
  }
}

data Found { value: Int }

test "iteration stops at its visitor's first failure" {
  with Numbers = stripedmap.new<Int, Int>() {
    for key in 0..9 { stripedmap.insert(Numbers, key, 7) }
    var visits = 0
    expect stripedmap.for_each(Numbers, (_, value) => {
      visits += 1
      fail Found { value }
    }) fails Found { value: 7 }

    expect visits == 1
  }
}

type Row = [Int; 28]

locked port Rows = stripedmap.Stripe<Int, Row>

// A Row with its key and hash.
const entry_size = 256

// Iterates a map that once had `peak` entries and now has `kept`, adding keys at each of those.
// Returns how many of them it visited. The limit on memory counts the room that a list reserves, as
// well as its items.
fn iterate_within(peak: Size, kept: Size, added: Size, room: Size) -> Int {
  with Rows = stripedmap.new<Int, Row>(Options { stripes: 1 }) {
    for key in 0..peak { stripedmap.insert(Rows, key, [0; 28]) }
    for key in kept..peak { stripedmap.remove(Rows, key) }
    tasks.isolated(limits: tasks.Limits { memory: room * entry_size }, () => {
      var visits = 0
      stripedmap.for_each(Rows, (key, row) => {
        if key < 0 { return }
        visits += 1
        for n in 0..added { stripedmap.insert(Rows, -1 - key * added - n, row) }
      })

      visits
    })
  }
}

test "iterating a map that was once large takes little memory, though its visitor adds keys" {
  expect iterate_within(peak: 30_000, kept: 400, added: 2, room: 4000) == 400
}

type Kept = Int where 0 <= it <= 500
type Added = Int where 0 <= it <= 4

test "iteration's memory goes by the keys that are added, and not by the table's size" (
  kept: Kept,
  added: Added,
) {
  set_time_limit(120s)

  // A list that's growing has room for up to three times its items.
  block = 1024
  expect iterate_within(each(500, 13_000), kept, added, room: 3 * (block + kept * added)) == kept
}
