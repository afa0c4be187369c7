import stripedmap { Options, Pass }
import ./model { Numbers, finish_pass, is_below, total_buckets, visited, whole_pass }

test "a pass returns each expired entry once, and migrates nothing" {
  with Numbers = stripedmap.new<Int, Int>() {
    for key in 0..10_000 { stripedmap.insert(Numbers, key, key) }
    before = stripedmap.stats(Numbers).map(each => each.buckets)
    var pass = Pass.new()
    expect finish_pass(edit pass, 100, is_below(_, _, 2500)) == List.filled_by(2500, n => (n, n))
    expect stripedmap.size(Numbers) == 7500
    expect stripedmap.stats(Numbers).map(each => each.buckets) == before

    extra = stripedmap.sweep(Numbers, edit pass, 100, is_below(_, _, 10_000))
    expect extra.removed.is_empty() and extra.is_finished
    expect visited() == List.filled_by(7500, n => (2500 + n, 2500 + n))
  }
}

test "the largest budget finishes a pass in one slice" {
  with Numbers = stripedmap.new<Int, Int>() {
    count = each(0, 10_000)
    for key in 0..count { stripedmap.insert(Numbers, key, key) }
    for expected in [count / 4, 0] {
      var pass = Pass.new()
      slice = stripedmap.sweep(Numbers, edit pass, Int.max_value(), is_below(_, _, 2500))
      expect slice.is_finished and slice.removed.size == expected
    }
  }
}

test "a pass misses nothing though the map grows between its slices" {
  with Numbers = stripedmap.new<Int, Int>(Options { stripes: 1, quota: 1 }) {
    for key in 0..5000 { stripedmap.insert(Numbers, key, 0) }
    var pass = Pass.new(), removed = List<(Int, Int)>()
    for round in 0..10 {
      slice = stripedmap.sweep(Numbers, edit pass, 1, is_below(_, _, 1))
      expect not slice.is_finished
      removed.extend(slice.removed)
      for n in 0..2000 { stripedmap.insert(Numbers, 5000 + round * 2000 + n, 1) }
    }

    removed.extend(finish_pass(edit pass, 1, is_below(_, _, 1)))
    expect removed.sorted() == List.filled_by(5000, key => (key, 0))
    expect visited() == List.filled_by(20_000, n => (5000 + n, 1))
  }
}

locked port Words = stripedmap.Stripe<Text, Int>

fn is_not_keep(key: Str, _value: Int) -> Bool { key != "keep" }

test "a pass tests and returns text keys just as they were stored" {
  keys: List<Text> = ["", "a".repeat(32), "a".repeat(33), "é", "keep"]
  with Words = stripedmap.new<Text, Int>(Options { stripes: each(64, 1) }) {
    for value, key in keys { stripedmap.insert(Words, key, value) }
    var pass = Pass.new()
    slice = stripedmap.sweep(Words, edit pass, Int.max_value(), is_not_keep)
    expect slice.removed.sorted() == List.filled_by(4, value => (keys[value], value))
    expect stripedmap.size(Words) == 1 and stripedmap.get(Words, "keep") == 4
  }
}

fn has_odd_key(key: Int, _value: Int) -> Bool { key % 2 == 1 }

test "an iteration's visitor can run a whole pass" {
  with Numbers = stripedmap.new<Int, Int>(Options { stripes: each(64, 1) }) {
    for key in 0..1000 { stripedmap.insert(Numbers, key, 0) }
    var visits = List<Int>(), removed = List<(Int, Int)>()
    stripedmap.for_each(Numbers, (key, _) => {
      if visits.is_empty() { removed = whole_pass(100, has_odd_key) }
      visits.push(key)
    })

    expect removed == List.filled_by(500, n => (2 * n + 1, 0))
    expect visits.filter(key => key % 2 == 0).sorted() == List.filled_by(500, n => 2 * n)
  }
}
