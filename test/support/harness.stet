// What the scripts that race real threads on one map have in common.
import cores
import stripedmap

pub locked port Numbers = stripedmap.Stripe<Int, Int>

pub type Broken { rule: Text }

pub Broken is Shown {
  fn text(self) -> Text { "broken rule: {@rule}" }
}

pub fn check(is_kept: Bool, rule: Str) {
  if not is_kept { fail Broken { rule } }
}

pub fn add(edit count: Int, more: Int) { count += more }

// What one thread did.
pub data Part {
  added: List<Int> = [],
  removed: List<(Int, Int)> = [],
  slices: Int = 0,
  updates: Int = 0,
}

locked port Parts = PartList { push, all }

type PartList { parts: List<Part> = [] }

fn PartList.push(edit self, take part: Part) { @parts.push(part) }
fn PartList.all(self) -> List<Part> { @parts }

// Unlike `cores.map`, this runs all the threads at once even if there are fewer cores.
pub fn on_threads(count: Int, work: concurrent fn(Int) -> Part) -> List<Part> {
  with Parts = PartList {} {
    cores.each(count, thread => Parts.push(work(thread)))
    Parts.all()
  }
}

pub fn remaining() -> List<(Int, Int)> {
  var entries = List<(Int, Int)>()
  stripedmap.for_each(Numbers, (key, value) => entries.push((key, value)))
  entries
}
