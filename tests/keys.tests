// The kinds of key that a map can have.
import random
import stripedmap { Options }
import ./support { Words }

data Seat { row: Int, name: Text }

Seat is stripedmap.Hashable {
  fn hash_into(self, edit hasher: stripedmap.Hasher) {
    hasher.add(@row)
    hasher.add(@name)
  }
}

locked port Guests = stripedmap.Stripe<Seat, List<Text>>

fn invite(edit guests: List<Text>, name: Str) { guests.push(name) }

test "keys and values can be a caller's own types" {
  with Guests = stripedmap.new<Seat, List<Text>>() {
    seat = Seat { row: 3, name: "window" }
    stripedmap.insert(Guests, seat, ["Ann"])
    expect stripedmap.update(Guests, seat, invite(_, "Bo"))
    expect not stripedmap.update(Guests, Seat { ..seat, row: 4 }, invite(_, "Cy"))
    expect stripedmap.remove(Guests, seat) == ["Ann", "Bo"]
    stripedmap.insert(Guests, seat, ["Di"])
    expect stripedmap.remove_keys(Guests, [Seat { ..seat, row: 4 }, seat]) == [(seat, ["Di"])]
  }
}

// These start alike, and some end in a zero byte or in a character of several bytes.
fn texts_of_every_size() -> List<Text> {
  List
    .filled_by(41, size => "a".repeat(size))
    .flat_map(start => [start, "{start}\u{0}", "{start}ÿ", "{start}\u{10ffff}"])
}

test "text keys agree with a Map, whether or not they're short enough to pack" (
  more: List<Text>,
  seed: u64,
) {
  keys = texts_of_every_size() + more
  var rng = random.new(seed), model = Map<Text, Int>()
  with Words = stripedmap.new<Text, Int>(Options { stripes: 2, max_load_percent: 100 }) {
    for step in 0..400 {
      (key, other) = (keys[rng.below(keys.size)], keys[rng.below(keys.size)])
      match rng.below(4) {
        0 => expect stripedmap.remove(Words, key) == model.swap_remove(key)
        1 => {
          can_move = model.has(key) and not model.has(other)
          expect (stripedmap.move(Words, key, other) == :moved) == can_move
          if can_move and model.swap_remove(key) is some(value) { model[other] = value }
        }
        else => {
          expect stripedmap.insert(Words, key, step) == model.get(key)
          model[key] = step
        }
      }
    }

    for key in keys { expect stripedmap.get(Words, key) == model.get(key) }

    var entries = List<(Text, Int)>()
    stripedmap.for_each(Words, (key, value) => entries.push((key, value)))
    expect entries.sorted() == model.map((key, value) => (key, value)).sorted()
  }
}

type Name = Text where it.size > 0

locked port Names = stripedmap.Stripe<Name, Int>
locked port Sizes = stripedmap.Stripe<Size, Int>

test "a key can be of a refined type" {
  with Names = stripedmap.new<Name, Int>(), Sizes = stripedmap.new<Size, Int>() {
    stripedmap.insert<Name, Int>(Names, "Ann", 1)
    stripedmap.for_each(
      Names,
      (name, value) => stripedmap.insert<Size, Int>(Sizes, name.size, value),
    )
    expect stripedmap.get<Size, Int>(Sizes, 3) == 1
    expect stripedmap.remove_keys<Name, Int>(Names, ["Bo", "Ann"]) == [("Ann", 1)]
    expect stripedmap.remove_keys<Size, Int>(Sizes, [2, 3]) == [(3, 1)]
  }
}
