// What the scripts that race real threads have in common.
import cores
import stripedmap

pub locked port Numbers = stripedmap.Stripe<Int, Int>

pub type Broken { rule: Text }

pub Broken is Shown {
  fn text(self) -> Text { "broken rule: {@rule}" }
}

pub fn ensure(is_kept: Bool, rule: Str) {
  if not is_kept { fail Broken { rule } }
}

pub fn add(edit count: Int, more: Int) { count += more }

// What one thread did.
pub data Tally {
  added: List<Int> = [],
  removed: List<(Int, Int)> = [],
  slices: Int = 0,
  updates: Int = 0,
}

locked port Tallies = TallyList { push, all }

type TallyList { tallies: List<Tally> = [] }

fn TallyList.push(edit self, take tally: Tally) { @tallies.push(tally) }
fn TallyList.all(self) -> List<Tally> { @tallies }

// Unlike `cores.map`, this runs all the threads at once even if there are fewer cores.
pub fn on_threads(count: Int, work: concurrent fn(Int) -> Tally) -> List<Tally> {
  with Tallies = TallyList {} {
    cores.each(count, thread => Tallies.push(work(thread)))
    Tallies.all()
  }
}

pub fn remaining() -> List<(Int, Int)> {
  var entries = List<(Int, Int)>()
  stripedmap.for_each(Numbers, (key, value) => entries.push((key, value)))
  entries
}
