import random
import stripedmap { Options }
import ./model { call_map, call_model, choose_request, entries_of }
import ./support { Load, Numbers, Several, Words, visited }

test "it agrees with a Map, and grows by the rules" (
  stripes: Several,
  quota: Several,
  load: Load,
  seed: u64,
) {
  var rng = random.new(seed), model = Map<Int, Int>()
  with Numbers = stripedmap.new<Int, Int>(Options { stripes, quota, max_load_percent: load }) {
    for step in 0..200 {
      request = choose_request(4 + step / 2, n => rng.below(n))
      before = stripedmap.stats(Numbers)
      expect call_map(request) == call_model(edit model, request)
      expect stripedmap.size(Numbers) == model.size

      after = stripedmap.stats(Numbers)
      expect after.sum(each => each.buckets) - before.sum(each => each.buckets) <= quota
      for index, was in before {
        if not was.is_growing and after[index].buckets > was.buckets {
          expect after[index].entries * 100 > load * was.buckets
        }
      }
    }

    expect visited() == entries_of(model)
    for key in 0..104 { expect stripedmap.get(Numbers, key) == model.get(key) }
  }
}

// The rule of growth, written plainly. Returns a stripe's buckets after a call that helps it.
fn plain_growth(buckets: Int, entries: Int, options: Options) -> Int {
  is_due = not buckets.is_power_of_two() or entries * 100 > options.max_load_percent * buckets
  if is_due { min(buckets + options.quota, 1 << buckets.bit_width()) } else { buckets }
}

test "a stripe has just the buckets that the plain rule gives it" (
  quota: Several,
  load: Load,
  seed: u64,
) {
  options = Options { stripes: 1, quota: quota * quota, max_load_percent: load }
  var rng = random.new(seed), model = Map<Int, Int>(), buckets = 4
  with Numbers = stripedmap.new<Int, Int>(options) {
    for step in 0..400 {
      request = choose_request(4 + step, n => rng.below(n))
      expect call_map(request) == call_model(edit model, request)
      buckets = plain_growth(buckets, model.size, options)
      expect stripedmap.stats(Numbers)[0].buckets == buckets
    }

    expect visited() == entries_of(model)
  }
}

test "every kind of call helps a growth along, even one that finds nothing" {
  with Numbers = stripedmap.new<Int, Int>(Options { stripes: 1, quota: 2, max_load_percent: 100 }) {
    for key in 0..9 { stripedmap.insert(Numbers, key, 0) }
    expect stripedmap.stats(Numbers)[0].buckets == 10

    key = each(0, 99)
    _ = call_map(
      each(
        :get(key),
        :insert(key, 1),
        :insert_new(key, 1),
        :remove(key),
        :update(key, 1),
        :check(key, 1),
        :check(key, 2),
        :move(key, 0),
        :move(key, 50),
      )
    )
    expect stripedmap.stats(Numbers)[0].buckets == 12
  }
}

test "a move within a stripe that's just at its load doesn't start a growth" {
  with Numbers = stripedmap.new<Int, Int>(Options { stripes: 1, max_load_percent: 100 }) {
    for key in 0..4 { stripedmap.insert(Numbers, key, 0) }
    expect stripedmap.move(Numbers, 0, 9) == :moved
    expect stripedmap.stats(Numbers)[0].buckets == 4
  }
}

test "iteration visits what stays exactly once, while its visitor grows and churns the map" (
  stripes: Several,
  quota: Several,
  seed: u64,
) {
  // The single stripe takes several batches.
  count = if stripes == 1 { 800 } else { 150 }
  var rng = random.new(seed), visits = Map<Int, Int>()
  with Numbers = stripedmap.new<Int, Int>(Options { stripes, quota }) {
    // The negative keys stay. Gaps are left among them, for new keys to take.
    for n in 0..count {
      stripedmap.insert(Numbers, -1 - n, 0)
      stripedmap.insert(Numbers, n, 0)
    }

    for n in 0..count by 2 { stripedmap.remove(Numbers, n) }
    before = stripedmap.stats(Numbers).sum(each => each.buckets)
    var next_key = count + 50
    stripedmap.for_each(Numbers, (key, _) => {
      visits.increment(key)
      _ = call_map(choose_request(count + 50, n => rng.below(n)))
      stripedmap.insert(Numbers, -1 - rng.below(count), 1)
      for _ in 0..2 {
        stripedmap.insert(Numbers, next_key, 0)
        next_key += 1
      }
    })

    expect stripedmap.stats(Numbers).sum(each => each.buckets) > before
    for key in -count..0 { expect visits.get(key) == 1 }
  }
}

test "iteration ends however many keys its visitor adds" {
  set_time_limit(120s)
  (stripes, count, added) = each((1, 10_000, 5), (1, 2000, 40), (64, 500, 40), (64, 1, 500))
  with Numbers = stripedmap.new<Int, Int>(Options { stripes }) {
    for key in 0..count { stripedmap.insert(Numbers, key, 0) }

    // These are the first keys, and those that are added in the first `count` visits.
    var visits = List.filled(count + count * added, 0), next_key = count
    stripedmap.for_each(Numbers, (key, _) => {
      expect key < visits.size
      visits[key] += 1
      if next_key > 2 * visits.size { return }  // That's enough to tell, and keeps the test quick.
      for _ in 0..added {
        stripedmap.insert(Numbers, next_key, 0)
        next_key += 1
      }
    })

    expect visits[..count].all(n => n == 1) and visits.all(n => n <= 1)
  }
}

test "iteration doesn't copy ahead in a map that isn't gaining keys" {
  with Numbers = stripedmap.new<Int, Int>(Options { stripes: each(1, 64) }) {
    for key in 0..3000 { stripedmap.insert(Numbers, key, 0) }
    var visits = 0
    stripedmap.for_each(Numbers, (_, _) => {
      visits += 1
      if visits == 2000 {
        for key in 0..3000 { stripedmap.remove(Numbers, key) }
      }
    })

    expect visits < 2000 + 512
  }
}

test "iteration covers maps of about one batch, or two, even while they're growing" {
  count = each(0, 1, 63, 64, 65, 128, 129, 384, 385, 400, 447, 448, 769, 830)
  with Numbers = stripedmap.new<Int, Int>(Options { stripes: 1 }) {
    for key in 0..count { stripedmap.insert(Numbers, key, -key) }
    expect visited() == List.filled_by(count, key => (key, -key))
  }
}

data Found { value: Int }

test "iteration stops at its visitor's first failure" {
  with Numbers = stripedmap.new<Int, Int>() {
    for key in 0..9 { stripedmap.insert(Numbers, key, 7) }
    var visits = 0
    expect stripedmap.for_each(Numbers, (_, value) => {
      visits += 1
      fail Found { value }
    }) fails Found { value: 7 }

    expect visits == 1
  }
}

data Seat { row: Int, name: Text }

Seat is stripedmap.Hashable {
  fn hash_into(self, edit hasher: stripedmap.Hasher) {
    hasher.add(@row)
    hasher.add(@name)
  }
}

locked port Guests = stripedmap.Stripe<Seat, List<Text>>

fn invite(edit guests: List<Text>, name: Str) { guests.push(name) }

test "keys and values can be a caller's own types" {
  with Guests = stripedmap.new<Seat, List<Text>>() {
    seat = Seat { row: 3, name: "window" }
    stripedmap.insert(Guests, seat, ["Ann"])
    expect stripedmap.update(Guests, seat, invite(_, "Bo"))
    expect not stripedmap.update(Guests, Seat { ..seat, row: 4 }, invite(_, "Cy"))
    expect stripedmap.remove(Guests, seat) == ["Ann", "Bo"]
    stripedmap.insert(Guests, seat, ["Di"])
    expect stripedmap.remove_keys(Guests, [Seat { ..seat, row: 4 }, seat]) == [(seat, ["Di"])]
  }
}

// These start alike, and some end in a zero byte or in a character of several bytes.
fn texts_of_every_size() -> List<Text> {
  List
    .filled_by(41, size => "a".repeat(size))
    .flat_map(start => [start, "{start}\u{0}", "{start}ÿ", "{start}\u{10ffff}"])
}

test "text keys agree with a Map, whether or not they're short enough to pack" (
  more: List<Text>,
  seed: u64,
) {
  keys = texts_of_every_size() + more
  var rng = random.new(seed), model = Map<Text, Int>()
  with Words = stripedmap.new<Text, Int>(Options { stripes: 2, max_load_percent: 100 }) {
    for step in 0..400 {
      (key, other) = (keys[rng.below(keys.size)], keys[rng.below(keys.size)])
      match rng.below(4) {
        0 => expect stripedmap.remove(Words, key) == model.swap_remove(key)
        1 => {
          can_move = model.has(key) and not model.has(other)
          expect (stripedmap.move(Words, key, other) == :moved) == can_move
          if can_move and model.swap_remove(key) is some(value) { model[other] = value }
        }
        else => {
          expect stripedmap.insert(Words, key, step) == model.get(key)
          model[key] = step
        }
      }
    }

    for key in keys { expect stripedmap.get(Words, key) == model.get(key) }

    var entries = List<(Text, Int)>()
    stripedmap.for_each(Words, (key, value) => entries.push((key, value)))
    expect entries.sorted() == model.map((key, value) => (key, value)).sorted()
  }
}

type Name = Text where it.size > 0

locked port Names = stripedmap.Stripe<Name, Int>
locked port Sizes = stripedmap.Stripe<Size, Int>

test "a key can be of a refined type" {
  with Names = stripedmap.new<Name, Int>(), Sizes = stripedmap.new<Size, Int>() {
    stripedmap.insert<Name, Int>(Names, "Ann", 1)
    stripedmap.for_each(
      Names,
      (name, value) => stripedmap.insert<Size, Int>(Sizes, name.size, value),
    )
    expect stripedmap.get<Size, Int>(Sizes, 3) == 1
    expect stripedmap.remove_keys<Name, Int>(Names, ["Bo", "Ann"]) == [("Ann", 1)]
    expect stripedmap.remove_keys<Size, Int>(Sizes, [2, 3]) == [(3, 1)]
  }
}
