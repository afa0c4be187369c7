import random
import stripedmap { Options }
import tasks
import ./model { call_map, call_model, choose_request, entries_of, remove_keys_from }
import ./support { Few, Files, Load, Numbers, Words, fill_until_growing, total_buckets, visited }

test "a list returns what it removed in its own order, and passes over a missing key" {
  with Words = stripedmap.new<Text, Int>() {
    for (key, value) in [("a", 1), ("b", 2), ("c", 3)] { stripedmap.insert(Words, key, value) }
    expect stripedmap.remove_keys(Words, ["c", "z", "a"]) == [("c", 3), ("a", 1)]
    expect stripedmap.size(Words) == 1 and stripedmap.get(Words, "b") == 2
  }
}

test "a list may be empty, or name a key twice" {
  with Words = stripedmap.new<Text, Int>() {
    stripedmap.insert(Words, "a", 1)
    stripedmap.insert(Words, "b", 2)
    expect stripedmap.remove_keys(Words, []).is_empty()
    expect stripedmap.remove_keys(Words, ["z", "z"]).is_empty()
    expect stripedmap.size(Words) == 2
    expect stripedmap.remove_keys(Words, ["a", "b", "a"]) == [("a", 1), ("b", 2)]
    expect stripedmap.size(Words) == 0
  }
}

test "a list's text keys are returned just as they were given" {
  keys: List<Text> = ["", "a".repeat(32), "a".repeat(33), "é", "keep"]
  with Words = stripedmap.new<Text, Int>(Options { stripes: each(64, 1) }) {
    for value, key in keys { stripedmap.insert(Words, key, value) }
    expect stripedmap.remove_keys(Words, keys[..4].reversed())
      == [(keys[3], 3), (keys[2], 2), (keys[1], 1), (keys[0], 0)]
    expect stripedmap.size(Words) == 1 and stripedmap.get(Words, "keep") == 4
  }
}

test "lists agree with a Map and keep to the quota, whatever calls come between them" (
  stripes: Few,
  quota: Few,
  load: Load,
  seed: u64,
) {
  var rng = random.new(seed), model = Map<Int, Int>()
  with Numbers = stripedmap.new<Int, Int>(Options { stripes, quota, max_load_percent: load }) {
    for round in 0..20 {
      key_count = 4 + 5 * round
      for _ in 0..20 {
        request = choose_request(key_count, n => rng.below(n))
        expect call_map(request) == call_model(edit model, request)
      }

      (keys, before) = (List.filled_by(rng.below(12), _ => rng.below(key_count)), total_buckets())
      expect stripedmap.remove_keys(Numbers, keys) == remove_keys_from(edit model, keys)
      expect visited() == entries_of(model) and total_buckets() - before <= quota
    }
  }
}

test "a list migrates one quota however long it is, and an empty one migrates nothing" {
  options = Options { stripes: each(1, 3), quota: 2, max_load_percent: 1 }
  with Numbers = stripedmap.new<Int, Int>(options) {
    fill_until_growing(8)

    // The keys from 100 on are there, so a list may start with a missing one or not.
    (first, count, before) = (each(99, 100), each(0, 1, 2, 1000), total_buckets())
    stripedmap.remove_keys(Numbers, List.filled_by(count, n => first + n))
    expect total_buckets() == before + if count == 0 { 0 } else { options.quota }
  }
}

test "an iteration's visitor can remove a list" {
  with Numbers = stripedmap.new<Int, Int>(Options { stripes: each(64, 1) }) {
    for key in 0..1000 { stripedmap.insert(Numbers, key, key) }
    var visits = List<Int>(), removed = List<(Int, Int)>()
    stripedmap.for_each(Numbers, (key, _) => {
      visits.push(key)
      if key < 500 {
        removed.extend(stripedmap.remove_keys(Numbers, [key, key + 500]))
      }
    })

    expect removed.sorted() == List.filled_by(1000, key => (key, key))
    expect visits.filter(key => key < 500).sorted() == List.filled_by(500, key => key)
    expect stripedmap.size(Numbers) == 0
  }
}

// As with `remove`, a value that's removed counts toward the memory of the task that gets it.
test "a list takes room for what it returns, and not for a copy or for the missing keys" {
  size = 1 << 20
  names: List<Text> = List.filled_by(50_000, n => "{n}")
  with Files = stripedmap.new<Text, List<u8>>() {
    stripedmap.insert(Files, names[each(0, 1)], List.filled(size, u8(0)))
    sizes = tasks.isolated(
      limits: tasks.Limits { memory: size + size / 2 },
      () => stripedmap.remove_keys(Files, names).map(((_, contents)) => contents.size),
    )
    expect sizes == [size]
  }
}
