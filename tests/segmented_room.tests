// This isn't in segmented.tests, since `stet test --coverage` tries a module's claims on the calls
// in its own tests, and a limit on memory leaves no room for that.
import sim
import tasks
import ../segmented { Segmented }

// A List doesn't tell how much room it has, but a limit on memory counts that room.
fn fill_within(count: Size, room: Size) -> Size {
  tasks.isolated(limits: tasks.Limits { memory: room * 8 }, () => {
    var list = Segmented<Int>.new()
    for n in 0..count { list.push(n) }
    list.size
  })
}

test "a segment has all its room from its first item, and never outgrows that" {
  sim.allow_panics(1)  // Reaching the limit counts as one.
  full = each(1 << 16, 1 << 19)
  expect fill_within(full / 2 + 1, room: full - full / 8) fails tasks.StopReport {
    reason: :memory,
    ..,
  }

  expect fill_within(full, room: full + full / 8) == full
}
