test locate {
  0           => (0, 0)
  1           => (1, 0)
  2           => (2, 0)
  3           => (2, 1)
  4           => (3, 0)
  0xffff_ffff => (32, 0x7fff_ffff)
}

test "items keep their indexes as segments are added" {
  var list = Segmented<Int>.new()
  for n in 0..1000 { list.push(n) }
  for n in 0..1000 { list.edit_at(n, (edit item) => item *= 3) }
  expect list.size == 1000
  for n in 0..1000 { expect list.at(n) == 3 * n }
}

test "each segment doubles the room" {
  var list = Segmented<Int>.new()
  for n in 0..1000 { list.push(n) }
  expect list.segments.map(items => items.size) == [1, 1, 2, 4, 8, 16, 32, 64, 128, 256, 488]
}
