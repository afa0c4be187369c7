// What the scripts that race real threads have in common.
import cores
import random
import stripedmap

pub locked port Numbers = stripedmap.Stripe<Int, Int>

pub type Broken { rule: Text }

pub Broken is Shown {
  fn text(self) -> Text { "broken rule: {@rule}" }
}

pub fn ensure(is_kept: Bool, rule: Str) {
  if not is_kept { fail Broken { rule } }
}

pub fn add(edit count: Int, more: Int) { count += more }

// What one thread did.
pub data Tally {
  added: List<Int> = [],
  removed: List<(Int, Int)> = [],
  slices: Int = 0,
  updates: Int = 0,
}

locked port Tallies = TallyList { push, all }

type TallyList { tallies: List<Tally> = [] }

fn TallyList.push(edit self, take tally: Tally) { @tallies.push(tally) }
fn TallyList.all(self) -> List<Tally> { @tallies }

// Unlike `cores.map`, this runs all the threads at once even if there are fewer cores.
pub fn on_threads(count: Int, work: concurrent fn(Int) -> Tally) -> List<Tally> {
  with Tallies = TallyList {} {
    cores.each(count, thread => Tallies.push(work(thread)))
    Tallies.all()
  }
}

pub fn remaining() -> List<(Int, Int)> {
  var entries = List<(Int, Int)>()
  stripedmap.for_each(Numbers, (key, value) => entries.push((key, value)))
  entries
}

// Two threads keep adding values and moving them among a few keys, while two more keep calling
// `remove`. That's given three of those keys, and returns what it removed. The map starts empty.
pub fn move_while_removing(remove: concurrent fn([Int]) -> List<(Int, Int)>) {
  (rounds, key_count) = (50_000, 8)
  tallies = on_threads(4, thread => {
    var rng = random.new(u64(thread)), tally = Tally {}
    for round in 0..rounds {
      keys = List.filled_by(3, _ => rng.below(key_count))
      if thread < 2 {
        value = 2 * round + thread
        if stripedmap.insert_new(Numbers, rng.below(key_count), value) { tally.added.push(value) }
        for key in keys { _ = stripedmap.move(Numbers, key, rng.below(key_count)) }
      } else {
        tally.removed.extend(remove(keys))
      }
    }

    tally
  })

  found = (tallies.flat_map(tally => tally.removed) + remaining()).map(((_, value)) => value)
  ensure(
    found.sorted() == tallies.flat_map(tally => tally.added).sorted(),
    "a value is returned once, or else remains, even if it was being moved",
  )
}
