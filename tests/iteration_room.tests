// A limit on memory counts the room that a list reserves, as well as its items.
import stripedmap { Options }
import tasks

type Row = [Int; 28]

locked port Rows = stripedmap.Stripe<Int, Row>

// A Row with its key and hash.
const entry_size = 256

// Iterates a map that once had `peak` entries and now has `kept`, adding keys at each of those.
// Returns how many of them it visited.
fn iterate_within(peak: Size, kept: Size, added: Size, room: Size) -> Int {
  with Rows = stripedmap.new<Int, Row>(Options { stripes: 1 }) {
    for key in 0..peak { stripedmap.insert(Rows, key, [0; 28]) }
    for key in kept..peak { stripedmap.remove(Rows, key) }
    tasks.isolated(limits: tasks.Limits { memory: room * entry_size }, () => {
      var visits = 0
      stripedmap.for_each(Rows, (key, row) => {
        if key < 0 { return }
        visits += 1
        for n in 0..added { stripedmap.insert(Rows, -1 - key * added - n, row) }
      })

      visits
    })
  }
}

test "iterating a map that was once large takes little memory, though its visitor adds keys" {
  expect iterate_within(peak: 30_000, kept: 400, added: 2, room: 4000) == 400
}

type Kept = Int where 0 <= it <= 500
type Added = Int where 0 <= it <= 4

test "iteration's memory goes by the keys that are added, and not by the table's size" (
  kept: Kept,
  added: Added,
) {
  set_time_limit(120s)

  // A list that's growing has room for up to three times its items.
  block = 1024
  expect iterate_within(each(500, 13_000), kept, added, room: 3 * (block + kept * added)) == kept
}
