// The kinds of key that a map can have.
import random
import stripedmap { Options }
import ./support { Words, is_any }

data Booth { row: Int, name: Text }

Booth is stripedmap.Hashable {
  fn hash_into(self, edit hasher: stripedmap.Hasher) {
    hasher.add(@row)
    hasher.add(@name)
  }
}

locked port Guests = stripedmap.Stripe<Booth, List<Text>>

fn invite(edit guests: List<Text>, name: Str) { guests.push(name) }

test "keys and values can be a caller's own types" {
  with Guests = stripedmap.new<Booth, List<Text>>() {
    booth = Booth { row: 3, name: "window" }
    stripedmap.insert(Guests, booth, ["Ann"])
    expect stripedmap.update(Guests, booth, invite(_, "Bo"))
    expect not stripedmap.update(Guests, Booth { ..booth, row: 4 }, invite(_, "Cy"))
    expect stripedmap.remove(Guests, booth) == ["Ann", "Bo"]
    stripedmap.insert(Guests, booth, ["Di"])
    expect stripedmap.remove_keys(Guests, [Booth { ..booth, row: 4 }, booth]) == [(booth, ["Di"])]
  }
}

// These start alike, and some end in a zero byte or in a character of several bytes.
fn texts_of_every_size() -> List<Text> {
  List
    .filled_by(41, size => "a".repeat(size))
    .flat_map(start => [start, "{start}\u{0}", "{start}ÿ", "{start}\u{10ffff}"])
}

test "text keys agree with a Map, whether or not they're short enough to pack" (
  more: List<Text>,
  seed: u64,
) {
  keys = texts_of_every_size() + more
  var rng = random.new(seed), model = Map<Text, Int>()
  with Words = stripedmap.new<Text, Int>(Options { stripes: 2, max_load_percent: 100 }) {
    for step in 0..400 {
      (key, other) = (keys[rng.below(keys.size)], keys[rng.below(keys.size)])
      match rng.below(4) {
        0 => expect stripedmap.remove(Words, key) == model.swap_remove(key)
        1 => {
          can_move = model.has(key) and not model.has(other)
          expect (stripedmap.move(Words, key, other) == :moved) == can_move
          if can_move and model.swap_remove(key) is some(value) { model[other] = value }
        }
        else => {
          expect stripedmap.insert(Words, key, step) == model.get(key)
          model[key] = step
        }
      }
    }

    for key in keys { expect stripedmap.get(Words, key) == model.get(key) }

    var entries = List<(Text, Int)>()
    stripedmap.for_each(Words, (key, value) => entries.push((key, value)))
    expect entries.sorted() == model.map((key, value) => (key, value)).sorted()
  }
}

type Name = Text where it.size > 0

locked port Names = stripedmap.Stripe<Name, Int>
locked port Sizes = stripedmap.Stripe<Size, Int>

test "a key can be of a refined type" {
  with Names = stripedmap.new<Name, Int>(), Sizes = stripedmap.new<Size, Int>() {
    stripedmap.insert<Name, Int>(Names, "Ann", 1)
    stripedmap.for_each(
      Names,
      (name, value) => stripedmap.insert<Size, Int>(Sizes, name.size, value),
    )
    expect stripedmap.get<Size, Int>(Sizes, 3) == 1
    expect stripedmap.remove_keys<Name, Int>(Names, ["Bo", "Ann"]) == [("Ann", 1)]
    expect stripedmap.remove_keys<Size, Int>(Sizes, [2, 3]) == [(3, 1)]
  }
}

type AnyCase { name: Text }

AnyCase is Equal {
  fn equals(self, other: AnyCase) -> Bool { @name.equals_no_case_ascii(other.name) }
}

AnyCase is stripedmap.Hashable {
  fn hash_into(self, edit hasher: stripedmap.Hasher) { hasher.add(@name.lower_ascii()) }
}

locked port People = stripedmap.Stripe<AnyCase, Int>

test "equal keys are one key, which iteration spells as it was stored and a list as it was given" {
  with People = stripedmap.new<AnyCase, Int>(Options { stripes: each(1, 64) }) {
    stripedmap.insert(People, AnyCase { name: "Ann" }, 1)
    expect stripedmap.insert(People, AnyCase { name: "ANN" }, 2) == 1
    expect stripedmap.move(People, AnyCase { name: "ann" }, AnyCase { name: "ANN" }) == :occupied

    var entries = List<(Text, Int)>()
    stripedmap.for_each(People, (key, value) => entries.push((key.name, value)))
    expect entries == [("Ann", 2)]

    removed = stripedmap.remove_keys(People, [AnyCase { name: "aNN" }])
    expect removed.map(((key, value)) => (key.name, value)) == [("aNN", 2)]
  }
}

data Spot { x: F64 }

Spot is stripedmap.Hashable {
  fn hash_into(self, edit hasher: stripedmap.Hasher) {
    hasher.add(if @x == 0.0 { 0 } else { @x.bits() })
  }
}

locked port Spots = stripedmap.Stripe<Spot, Int>

test "a value that's moved to a key with a NaN in it can be removed only by a sweep" {
  (from, nan) = (Spot { x: 1.5 }, Spot { x: 0.0 / 0.0 })
  with Spots = stripedmap.new<Spot, Int>(Options { stripes: each(1, 64) }) {
    stripedmap.insert(Spots, from, 7)
    expect stripedmap.move(Spots, from, nan) == :moved
    expect stripedmap.get(Spots, from) is none and stripedmap.get(Spots, nan) is none
    expect stripedmap.remove(Spots, nan) is none and stripedmap.size(Spots) == 1

    var pass = stripedmap.Pass.new()
    slice = stripedmap.sweep(Spots, edit pass, Int.max_value(), is_any<Spot, Int>)
    expect slice.is_finished and slice.removed.map(((_, value)) => value) == [7]
    expect stripedmap.size(Spots) == 0
  }
}
