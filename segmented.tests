import sim
import tasks

test locate {
  0           => (0, 0)
  1           => (1, 0)
  2           => (2, 0)
  3           => (2, 1)
  4           => (3, 0)
  0xffff_ffff => (32, 0x7fff_ffff)
}

test "items keep their indexes as segments are added" {
  var list = Segmented<Int>.new()
  for n in 0..1000 { list.push(n) }
  for n in 0..1000 { list.edit_at(n, (edit item) => item *= 3) }
  expect list.size == 1000
  for n in 0..1000 { expect list.at(n) == 3 * n }
}

test "each segment doubles the room" {
  var list = Segmented<Int>.new()
  for n in 0..1000 { list.push(n) }
  expect list.segments.map(items => items.size) == [1, 1, 2, 4, 8, 16, 32, 64, 128, 256, 488]
}

// A List doesn't tell how much room it has, but a limit on memory counts that room.
fn fill_within(count: Size, room: Size) -> Size {
  tasks.isolated(limits: tasks.Limits { memory: room * 8 }, () => {
    var list = Segmented<Int>.new()
    for n in 0..count { list.push(n) }
    list.size
  })
}

test "a segment has all its room from its first item, and never outgrows that" {
  sim.allow_panics(1)  // Reaching the limit counts as one.
  full = each(1 << 16, 1 << 19)
  expect fill_within(full / 2 + 1, room: full - full / 8) fails tasks.StopReport {
    reason: :memory,
    ..,
  }

  expect fill_within(full, room: full + full / 8) == full
}
