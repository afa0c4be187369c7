// A stripe is visited in the order of its buckets, which shows what they depend on.
import stripedmap { Options }
import ./support { Numbers }

// Gives zeros, but for a 1 at one position in all that's drawn.
shared type OneByte { position: Int, drawn: Int = 0 }

OneByte is Random {
  forward below

  fn bytes(edit self, count: Int) -> List<u8> {
    bytes = List.filled_by(count, at => u8(@drawn + at == @position))
    @drawn += count
    bytes
  }
}

fn order_of_keys() -> List<Int> {
  var keys = List<Int>()
  with Numbers = stripedmap.new<Int, Int>(Options { stripes: 1 }) {
    for key in 0..100 { stripedmap.insert(Numbers, key, 0) }
    stripedmap.for_each(Numbers, (key, _) => keys.push(key))
  }

  keys
}

test "which keys share a bucket depends on each of 16 random bytes" {
  var orders = Set<List<Int>>()
  for position in -1..16 {
    with Random = OneByte { position } { orders.add(order_of_keys()) }
  }

  expect orders.size == 17
}

test "each map has a secret of its own" {
  first = order_of_keys()
  expect order_of_keys() != first
}
