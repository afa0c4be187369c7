// Checks the rules of removing a list of keys, on real threads and at a real size.
import stripedmap { Options }
import tasks
import ./support/harness { Numbers, Tally, add, ensure, move_while_removing, on_threads, remaining }

fn remove_a_million() {
  with Numbers = stripedmap.new<Int, Int>() {
    for key in 0..10 { stripedmap.insert(Numbers, key, key) }
    removed = stripedmap.remove_keys(Numbers, List.filled_by(1_000_000, n => 999_999 - n))
    ensure(removed == List.filled_by(10, n => (9 - n, 9 - n)), "missing keys are passed over")
    ensure(stripedmap.size(Numbers) == 0, "a list leaves none of its keys")
  }
}

// Four threads list all but the last ten keys, two in rising order and two in falling order.
fn race_lists(options: Options, listed: Size) {
  entries = List.filled_by(listed + 10, key => (key, key))
  rising = List.filled_by(listed, key => key)
  lists = [rising, rising.reversed()]
  with Numbers = stripedmap.new<Int, Int>(options) {
    for (key, value) in entries { stripedmap.insert(Numbers, key, value) }
    tallies = on_threads(4, thread => {
      removed = stripedmap.remove_keys(Numbers, lists[thread % 2])
      Tally { removed: if thread % 2 == 0 { removed } else { removed.reversed() } }
    })

    // The answers to the falling lists were turned round.
    ensure(tallies.all(tally => tally.removed.is_sorted()), "an answer is in its own list's order")
    ensure(
      tallies.flat_map(tally => tally.removed).sorted() == entries[..listed],
      "each listed key is returned to just one thread",
    )
    ensure(remaining().sorted() == entries[listed..], "a key that isn't listed stays")
  }
}

// Three threads count on one key until it's missing, and a fourth removes it once it has got going.
fn update_until_removed(head_start: Int) {
  (a, z) = (1, 26)
  with Numbers = stripedmap.new<Int, Int>() {
    stripedmap.insert(Numbers, a, 0)
    tallies = on_threads(4, thread => {
      if thread == 0 {
        while stripedmap.get(Numbers, a) is some(count) and count < head_start {}
        return Tally { removed: stripedmap.remove_keys(Numbers, [z, a]) }
      }

      var updates = 0
      while stripedmap.update(Numbers, a, add(_, 1)) { updates += 1 }
      Tally { updates }
    })

    ensure(
      tallies.flat_map(tally => tally.removed) == [(a, tallies.sum(tally => tally.updates))],
      "a value is returned with every update that was made to it",
    )
  }
}

locked port Ledger = Answers { record, count }

// The answers that a task has dealt with, which are kept outside it.
type Answers { count: Size = 0 }

fn Answers.record(edit self, answer: [(Int, Int)]) {
  for (key, value) in answer {
    if key != @count or value != key { panic("the answers come in the list's order") }
    @count += 1
  }
}

fn Answers.count(self) -> Size { @count }

fn stop_a_list_in_parts() {
  (key_count, listed, part_size) = (3_000_000, 1_000_000, 10_000)
  keys = List.filled_by(listed, key => key)
  with Numbers = stripedmap.new<Int, Int>(), Ledger = Answers {} {
    for key in 0..key_count { stripedmap.insert(Numbers, key, key) }
    tasks.isolated(limits: tasks.Limits { cpu: :total(20ms) }, () => {
      for part in keys.chunks(part_size) { Ledger.record(stripedmap.remove_keys(Numbers, part)) }
    }) catch tasks.StopReport(_) {}

    (recorded, gone) = (Ledger.count(), key_count - stripedmap.size(Numbers))
    ensure(gone < listed, "the task is stopped partway")
    ensure(
      recorded % part_size == 0 and recorded <= gone <= recorded + part_size,
      "a stopped task loses only keys of the part that it was in",
    )
    for key in gone..key_count {
      ensure(stripedmap.get(Numbers, key) == key, "a key that hadn't had its turn stays")
    }
  }
}

fn main() {
  stop_a_list_in_parts()
  remove_a_million()
  for _ in 0..100 { race_lists(Options {}, 90) }

  // These lists are long enough that the threads are sure to overlap.
  for stripes in [1, 64] { race_lists(Options { stripes }, 200_000) }
  for round in 0..100 { update_until_removed(100 * round) }
  for stripes in [1, 2, 8] {
    with Numbers = stripedmap.new<Int, Int>(Options { stripes }) {
      move_while_removing(keys => stripedmap.remove_keys(Numbers, keys))
    }
  }
}
