import random
import stripedmap { Options }
import ./model { Numbers, call_map, call_model, choose_request }

type Few = Int where 1 <= it <= 5
type Load = Int where 10 <= it <= 400

test "it agrees with a Map, and grows by the rules" (
  stripes: Few,
  quota: Few,
  load: Load,
  seed: u64,
) {
  var rng = random.new(seed), model = Map<Int, Int>()
  with Numbers = stripedmap.new<Int, Int>(Options { stripes, quota, max_load_percent: load }) {
    for step in 0..200 {
      request = choose_request(4 + step / 2, n => rng.below(n))
      before = stripedmap.stats(Numbers)
      expect call_map(request) == call_model(edit model, request)
      expect stripedmap.size(Numbers) == model.size

      after = stripedmap.stats(Numbers)
      expect after.sum(each => each.buckets) - before.sum(each => each.buckets) <= quota
      for index, was in before {
        if not was.is_growing and after[index].buckets > was.buckets {
          expect after[index].entries * 100 > load * was.buckets
        }
      }
    }

    for key in 0..104 { expect stripedmap.get(Numbers, key) == model.get(key) }
  }
}

test "every kind of call helps a growth along, even one that finds nothing" {
  with Numbers = stripedmap.new<Int, Int>(Options { stripes: 1, quota: 2, max_load_percent: 100 }) {
    for key in 0..9 { stripedmap.insert(Numbers, key, 0) }
    expect stripedmap.stats(Numbers)[0].buckets == 10

    key = each(0, 99)
    _ = call_map(
      each(
        :get(key),
        :insert(key, 1),
        :insert_new(key, 1),
        :remove(key),
        :update(key, 1),
        :move(key, 0),
        :move(key, 50),
      )
    )
    expect stripedmap.stats(Numbers)[0].buckets == 12
  }
}

test "a move within a stripe that's just at its load doesn't start a growth" {
  with Numbers = stripedmap.new<Int, Int>(Options { stripes: 1, max_load_percent: 100 }) {
    for key in 0..4 { stripedmap.insert(Numbers, key, 0) }
    expect stripedmap.move(Numbers, 0, 9) == :moved
    expect stripedmap.stats(Numbers)[0].buckets == 4
  }
}

data Seat { row: Int, name: Text }

Seat is stripedmap.Hashable {
  fn hash_into(self, edit hasher: stripedmap.Hasher) {
    hasher.add(@row)
    hasher.add(@name)
  }
}

locked port Guests = stripedmap.Stripe<Seat, List<Text>>

fn invite(edit guests: List<Text>, name: Str) { guests.push(name) }

test "keys and values can be a caller's own types" {
  with Guests = stripedmap.new<Seat, List<Text>>() {
    seat = Seat { row: 3, name: "window" }
    stripedmap.insert(Guests, seat, ["Ann"])
    expect stripedmap.update(Guests, seat, invite(_, "Bo"))
    expect not stripedmap.update(Guests, Seat { ..seat, row: 4 }, invite(_, "Cy"))
    expect stripedmap.remove(Guests, seat) == ["Ann", "Bo"]
  }
}
