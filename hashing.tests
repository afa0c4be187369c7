const secret: Secret = [7; 16]

data Booth { row: Int, name: Text }

Booth is Hashable {
  fn hash_into(self, edit hasher: Hasher) {
    hasher.add(@row)
    hasher.add(@name)
  }
}

// Whether 6,400 numbers fall about equally on their 64 remainders.
fn is_even(number_at: fn(Int) -> Int) -> Bool {
  var counts = [0; 64]
  for n in 0..6400 { counts[number_at(n) % 64] += 1 }
  counts.all(count => 50 <= count <= 150)
}

test "keys that follow a pattern spread over the stripes" {
  expect is_even(n => route_of(n * 64))
  expect is_even(n => route_of(u64(n) << 40))
  expect is_even(n => route_of(Text("session-{n}")))
  expect is_even(n => route_of(Booth { row: n / 80, name: "{n % 80}" }))
}

test "a text's stripe depends on each of its bytes" {
  size = each(2, 7, 8, 9, 16, 17, 31, 32, 33, 48)
  for at in 0..size - 1 {
    (before, after) = ("x".repeat(at), "x".repeat(size - at - 2))
    expect is_even(n => route_of(Text("{before}{Char(u8(n / 80))}{Char(u8(n % 80))}{after}")))
  }
}

test "the keys of one stripe spread over its buckets" {
  keys = List.filled_by(30_000, n => n).filter(n => route_of(n) % 4 == 0)
  expect is_even(n => hash_of(keys[n], secret))
}

test "a key's bucket depends on the secret, and on each of its parts" {
  booth = Booth { row: 1, name: "a" }
  expect hash_of(booth, secret) != hash_of(booth, [8; 16])
  expect hash_of(booth, secret) != hash_of(Booth { ..booth, row: 2 }, secret)
  expect hash_of(booth, secret) != hash_of(Booth { ..booth, name: "b" }, secret)
}

test "a text is packed if it fits, and unpacks as it was" (text: Text, earlier: Text?) {
  packed = text.to_packed_key()
  expect (packed is none) == (text.size > 32)

  var key = earlier
  if packed is some(bytes) {
    Text.from_packed_key(bytes, edit key)
    expect key == text
  }
}

test "a key's bucket depends on every byte of the secret" {
  var other = secret
  other[each(0..16)] ^= 1
  expect hash_of(5, other) != hash_of(5, secret)
  expect hash_of(Text("ann"), other) != hash_of(Text("ann"), secret)
}
