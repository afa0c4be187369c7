// When a stripe grows and by how much, and that one caller's answers are right meanwhile.
import random
import stripedmap { Options }
import ./model { call_map, call_model, choose_request, entries_of }
import ./support { Load, Numbers, Several, is_below, visited, whole_pass }

test "it agrees with a Map, and grows by the rules" (
  stripes: Several,
  quota: Several,
  load: Load,
  seed: u64,
) {
  var rng = random.new(seed), model = Map<Int, Int>()
  with Numbers = stripedmap.new<Int, Int>(Options { stripes, quota, max_load_percent: load }) {
    for step in 0..200 {
      request = choose_request(4 + step / 2, n => rng.below(n))
      before = stripedmap.stats(Numbers)
      expect call_map(request) == call_model(edit model, request)
      expect stripedmap.size(Numbers) == model.size

      after = stripedmap.stats(Numbers)
      expect after.sum(each => each.buckets) - before.sum(each => each.buckets) <= quota
      for index, was in before {
        if not was.is_growing and after[index].buckets > was.buckets {
          expect after[index].entries * 100 > load * was.buckets
        }
      }
    }

    expect visited() == entries_of(model)
    for key in 0..104 { expect stripedmap.get(Numbers, key) == model.get(key) }
  }
}

// The rule of growth, written plainly. Returns a stripe's buckets after a call that helps it.
fn plain_growth(buckets: Int, entries: Int, options: Options) -> Int {
  is_due = not buckets.is_power_of_two() or entries * 100 > options.max_load_percent * buckets
  if is_due { min(buckets + options.quota, 1 << buckets.bit_width()) } else { buckets }
}

test "a stripe has just the buckets that the plain rule gives it" (
  quota: Several,
  load: Load,
  seed: u64,
) {
  options = Options { stripes: 1, quota: quota * quota, max_load_percent: load }
  var rng = random.new(seed), model = Map<Int, Int>(), buckets = 4
  with Numbers = stripedmap.new<Int, Int>(options) {
    for step in 0..400 {
      request = choose_request(4 + step, n => rng.below(n))
      expect call_map(request) == call_model(edit model, request)
      buckets = plain_growth(buckets, model.size, options)
      expect stripedmap.stats(Numbers)[0].buckets == buckets
    }

    expect visited() == entries_of(model)
  }
}

test "every kind of call helps a growth along, even one that finds nothing" {
  with Numbers = stripedmap.new<Int, Int>(Options { stripes: 1, quota: 2, max_load_percent: 100 }) {
    for key in 0..9 { stripedmap.insert(Numbers, key, 0) }
    expect stripedmap.stats(Numbers)[0].buckets == 10

    key = each(0, 99)
    _ = call_map(
      each(
        :get(key),
        :insert(key, 1),
        :insert_new(key, 1),
        :remove(key),
        :update(key, 1),
        :check(key, 1),
        :check(key, 2),
        :move(key, 0),
        :move(key, 50),
      )
    )
    expect stripedmap.stats(Numbers)[0].buckets == 12
  }
}

fn buckets_and_growth() -> (Int, Bool) {
  stripe = stripedmap.stats(Numbers)[0]
  (stripe.buckets, stripe.is_growing)
}

test "a growth starts past the load, goes on only with calls on keys, and is never undone" {
  with Numbers = stripedmap.new<Int, Int>(Options { stripes: 1, quota: 1, max_load_percent: 100 }) {
    for key in 1..=4 { stripedmap.insert(Numbers, key, key) }
    expect buckets_and_growth() == (4, false)
    stripedmap.insert(Numbers, 5, 5)
    expect buckets_and_growth() == (5, true)

    expect stripedmap.size(Numbers) == 5 and visited().size == 5
    expect whole_pass(1, is_below(_, _, 0)).is_empty()
    expect buckets_and_growth() == (5, true)

    for expected in [(6, true), (7, true), (8, false), (8, false)] {
      expect stripedmap.get(Numbers, 9) is none
      expect buckets_and_growth() == expected
    }

    for key in 1..=5 { expect stripedmap.remove(Numbers, key) == key }
    expect buckets_and_growth() == (8, false)
  }
}

test "a move within a stripe that's just at its load doesn't start a growth" {
  with Numbers = stripedmap.new<Int, Int>(Options { stripes: 1, max_load_percent: 100 }) {
    for key in 0..4 { stripedmap.insert(Numbers, key, 0) }
    expect stripedmap.move(Numbers, 0, 9) == :moved
    expect stripedmap.stats(Numbers)[0].buckets == 4
  }
}
