import cores
import random
import stripedmap { Options, Pass }
import tasks
import ./model { call_map, call_model, choose_request, entries_of }
import ./support {
  Few, Files, Numbers, Words, finish_pass, is_below, total_buckets, visited, whole_pass,
}

test "a pass returns each expired entry once, and migrates nothing" {
  with Numbers = stripedmap.new<Int, Int>() {
    for key in 0..10_000 { stripedmap.insert(Numbers, key, key) }
    before = stripedmap.stats(Numbers).map(each => each.buckets)
    var pass = Pass.new()
    expect finish_pass(edit pass, 100, is_below(_, _, 2500)) == List.filled_by(2500, n => (n, n))
    expect stripedmap.size(Numbers) == 7500
    expect stripedmap.stats(Numbers).map(each => each.buckets) == before

    extra = stripedmap.sweep(Numbers, edit pass, 100, is_below(_, _, 10_000))
    expect extra.removed.is_empty() and extra.is_finished
    expect visited() == List.filled_by(7500, n => (2500 + n, 2500 + n))
  }
}

test "the largest budget finishes a pass in one slice" {
  with Numbers = stripedmap.new<Int, Int>() {
    count = each(0, 10_000)
    for key in 0..count { stripedmap.insert(Numbers, key, key) }
    for expected in [count / 4, 0] {
      var pass = Pass.new()
      slice = stripedmap.sweep(Numbers, edit pass, Int.max_value(), is_below(_, _, 2500))
      expect slice.is_finished and slice.removed.size == expected
    }
  }
}

test "a pass misses nothing though the map grows between its slices" {
  with Numbers = stripedmap.new<Int, Int>(Options { stripes: 1, quota: 1 }) {
    for key in 0..5000 { stripedmap.insert(Numbers, key, 0) }
    var pass = Pass.new(), removed = List<(Int, Int)>()
    for round in 0..10 {
      slice = stripedmap.sweep(Numbers, edit pass, 1, is_below(_, _, 1))
      expect not slice.is_finished
      removed.extend(slice.removed)
      for n in 0..2000 { stripedmap.insert(Numbers, 5000 + round * 2000 + n, 1) }
    }

    removed.extend(finish_pass(edit pass, 1, is_below(_, _, 1)))
    expect removed.sorted() == List.filled_by(5000, key => (key, 0))
    expect visited() == List.filled_by(20_000, n => (5000 + n, 1))
  }
}

fn is_not_keep(key: Str, _value: Int) -> Bool { key != "keep" }

test "a pass tests and returns text keys just as they were stored" {
  keys: List<Text> = ["", "a".repeat(32), "a".repeat(33), "é", "keep"]
  with Words = stripedmap.new<Text, Int>(Options { stripes: each(64, 1) }) {
    for value, key in keys { stripedmap.insert(Words, key, value) }
    var pass = Pass.new()
    slice = stripedmap.sweep(Words, edit pass, Int.max_value(), is_not_keep)
    expect slice.removed.sorted() == List.filled_by(4, value => (keys[value], value))
    expect stripedmap.size(Words) == 1 and stripedmap.get(Words, "keep") == 4
  }
}

fn has_odd_key(key: Int, _value: Int) -> Bool { key % 2 == 1 }

test "an iteration's visitor can run a whole pass" {
  with Numbers = stripedmap.new<Int, Int>(Options { stripes: each(64, 1) }) {
    for key in 0..1000 { stripedmap.insert(Numbers, key, 0) }
    var visits = List<Int>(), removed = List<(Int, Int)>()
    stripedmap.for_each(Numbers, (key, _) => {
      if visits.is_empty() { removed = whole_pass(100, has_odd_key) }
      visits.push(key)
    })

    expect removed == List.filled_by(500, n => (2 * n + 1, 0))
    expect visits.filter(key => key % 2 == 0).sorted() == List.filled_by(500, n => 2 * n)
  }
}

// The model doesn't know which part of the map a slice covers. So it takes the slice's word for
// which entries went, and holds it to their values, the slice's own test and what a whole pass
// owes.
test "passes agree with a Map, whatever budgets, tests and calls come between their slices" (
  stripes: Few,
  quota: Few,
  seed: u64,
) {
  var rng = random.new(seed), model = Map<Int, Int>()

  // This load gives short blocks. Every test finds a value below 64 expired.
  with Numbers = stripedmap.new<Int, Int>(Options { stripes, quota, max_load_percent: 800 }) {
    var passes = [Pass.new(), Pass.new()], owed = [Set<Int>(), Set<Int>()]
    for round in 0..30 {
      for _ in 0..60 {
        key = rng.below(4000)
        request = if rng.below(4) == 0 {
          choose_request(4000, n => rng.below(n))
        } else {
          :insert(key, u8(rng.below(256)))
        }

        expect call_map(request) == call_model(edit model, request)
        for edit keys in owed { keys.retain(each => (model.get(each) else 64) < 64) }
      }

      (which, limit, before) = (round % 2, 64 + rng.below(32), total_buckets())
      slice =
        stripedmap.sweep(Numbers, edit passes[which], 1 + rng.below(80), is_below(_, _, limit))
      for (key, value) in slice.removed { expect model.swap_remove(key) == value and value < limit }
      expect stripedmap.size(Numbers) == model.size and total_buckets() == before
      for edit keys in owed { keys.retain(key => model.has(key)) }
      if slice.is_finished {
        expect owed[which].is_empty()
        passes[which] = Pass.new()
        owed[which] = Set.of(model.keys().filter(key => (model.get(key) else 64) < 64))
      }
    }

    expect visited() == entries_of(model)
  }
}

// Every bucket is covered once if the map doesn't grow, so the number of slices shows their sizes.
test "a slice covers its budget, and goes over by no more than README.md says" {
  (options, most_over) = each(
    (Options {}, 1023),
    (Options { stripes: 1 }, 1023),
    (Options { stripes: 2, max_load_percent: 1, quota: 100 }, 16_383),
    (Options { stripes: 1, max_load_percent: 1600 }, 102_400 / 1600),
    (Options { stripes: 3, max_load_percent: Int.max_value() }, 1),
  )
  with Numbers = stripedmap.new<Int, Int>(options) {
    for key in 0..3500 { stripedmap.insert(Numbers, key, 0) }
    for key in 10..3500 { stripedmap.remove(Numbers, key) }
    for budget in [1, 7, 1000, 20_000] {
      var pass = Pass.new(), slices = 1
      while not stripedmap.sweep(Numbers, edit pass, budget, is_below(_, _, 0)).is_finished {
        slices += 1
      }

      expect (slices - 1) * budget < total_buckets() <= slices * (budget + most_over)
    }
  }
}

fn is_plain<T: Plain + Copy>(_value: T) -> Bool { true }

test "a pass is a plain value that can go on in another thread" {
  with Numbers = stripedmap.new<Int, Int>() {
    for key in 0..1000 { stripedmap.insert(Numbers, key, 0) }
    var pass = Pass.new()
    first = stripedmap.sweep(Numbers, edit pass, 500, is_below(_, _, 1))
    expect is_plain(pass) and not first.is_finished
    rest = cores.map([pass, pass], given => {
      var own = copy given
      finish_pass(edit own, 100, is_below(_, _, 1))
    })

    expect (first.removed + rest[0] + rest[1]).sorted() == List.filled_by(1000, key => (key, 0))
  }
}

test "a pass from another map removes only what has expired, and nothing once it's finished" {
  var passes = List<(Pass, Bool)>()
  with Numbers = stripedmap.new<Int, Int>(Options { stripes: each(1, 5) }) {
    for key in 0..5000 { stripedmap.insert(Numbers, key, 0) }
    var pass = Pass.new(), is_finished = false
    while not is_finished {
      is_finished = stripedmap.sweep(Numbers, edit pass, 1, is_below(_, _, 0)).is_finished
      passes.push((pass, is_finished))
    }
  }

  (stripes, count) = each((1, 0), (1, 1000), (2, 100), (64, 100))
  for (foreign, was_finished) in passes {
    with Numbers = stripedmap.new<Int, Int>(Options { stripes }) {
      for key in 0..count { stripedmap.insert(Numbers, key, key % 2) }
      var pass = copy foreign
      removed = finish_pass(edit pass, 1, is_below(_, _, 1))
      expect removed.all(((_, value)) => value == 0) and (removed.is_empty() or not was_finished)
      expect (removed + visited()).sorted() == List.filled_by(count, key => (key, key % 2))
    }
  }
}

fn is_empty_file(_name: Str, contents: [u8]) -> Bool { contents.is_empty() }

test "a sweep doesn't copy the values that stay" {
  size = 1 << 20
  with Files = stripedmap.new<Text, List<u8>>(Options { stripes: 1, max_load_percent: 800 }) {
    // These are enough to make a chain, and some names are too long to pack.
    for n in 0..8 {
      stripedmap.insert(Files, "a".repeat(n * 8), List.filled(size, u8(0)))
    }

    stripedmap.insert(Files, "empty", [])
    removed = tasks.isolated(limits: tasks.Limits { memory: size / 2 }, () => {
      var pass = Pass.new()
      stripedmap.sweep(Files, edit pass, Int.max_value(), is_empty_file).removed
    })

    expect removed == [("empty", [])]
  }
}
