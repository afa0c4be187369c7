// The maps, types and helpers that several files of tests share.
import stripedmap { Options }

pub locked port Numbers = stripedmap.Stripe<Int, Int>
pub locked port Words = stripedmap.Stripe<Text, Int>
pub locked port Files = stripedmap.Stripe<Text, List<u8>>

// Ranges for generated options. With few stripes, callers often meet in one.
pub type Few = Int where 1 <= it <= 3
pub type Several = Int where 1 <= it <= 5
pub type Load = Int where 10 <= it <= 400

// Stripes that grow from their first entry, as slowly as they can, so that most calls meet a
// growth.
pub fn growing_map(stripes: Few) -> List<stripedmap.Stripe<Int, Int>> {
  stripedmap.new<Int, Int>(Options { stripes, quota: 1, max_load_percent: 1 })
}

// Returns what an iteration visits, sorted.
pub fn visited() -> List<(Int, Int)> {
  var entries = List<(Int, Int)>()
  stripedmap.for_each(Numbers, (key, value) => entries.push((key, value)))
  entries.sorted()
}

pub fn is_below(_key: Int, value: Int, limit: Int) -> Bool { value < limit }

pub fn is_any<K, V>(_key: K, _value: V) -> Bool { true }

// Takes slices until a pass is finished, and returns what they removed, sorted.
pub fn finish_pass(
  edit pass: stripedmap.Pass,
  budget: stripedmap.Positive,
  take has_expired: fn(Int, Int) -> Bool,
) -> List<(Int, Int)> {
  var removed = List<(Int, Int)>()
  loop {
    slice = stripedmap.sweep(Numbers, edit pass, budget, has_expired)
    removed.extend(slice.removed)
    if slice.is_finished { return removed.sorted() }
  }
}

pub fn whole_pass(
  budget: stripedmap.Positive,
  take has_expired: fn(Int, Int) -> Bool,
) -> List<(Int, Int)> {
  var pass = stripedmap.Pass.new()
  finish_pass(edit pass, budget, has_expired)
}

pub fn total_buckets() -> Int { stripedmap.stats(Numbers).sum(each => each.buckets) }

// Leaves every stripe with at least `left` buckets still to migrate.
pub fn fill_until_growing(left: Int) {
  var key = 100
  while not stripedmap.stats(Numbers)
      .all(each => each.is_growing and each.buckets + left <= 1 << each.buckets.bit_width()) {
    stripedmap.insert(Numbers, key, 0)
    key += 1
  }
}
