// What each call should do, written from the spec on a plain Map, and how to make the real call.
import stripedmap
import ./support { Numbers }

pub type Request =
  | get(Int)
  | insert(Int, u8)
  | insert_new(Int, u8)
  | remove(Int)
  | update(Int, u8)
  | check(Int, u8)
  | move(Int, Int)

pub type Reply =
  | value(Int?)
  | flag(Bool)
  | check(stripedmap.CheckResult<Int>)
  | move(stripedmap.MoveResult)

// Two of these give different results in the other order, so a test notices a wrong order too.
pub fn scramble(edit value: Int, by: Int) { value = (value * 3 + by) % 1_000_003 }

// About half of all values stay.
fn scramble_and_keep_even(edit value: Int, by: Int) -> Bool {
  scramble(edit value, by)
  value % 2 == 0
}

pub fn call_model(edit model: Map<Int, Int>, request: Request) -> Reply {
  match request {
    :get(key) => :value(model.get(key))
    :insert(key, value) => {
      previous = model.swap_remove(key)
      model[key] = value
      :value(previous)
    }
    :insert_new(key, value) => {
      if model.has(key) { return :flag(false) }
      model[key] = value
      :flag(true)
    }
    :remove(key) => :value(model.swap_remove(key))
    :update(key, by) => {
      edit value = model.get(key) else return :flag(false)
      scramble(edit value, by)
      :flag(true)
    }
    :check(key, by) => {
      var value = model.swap_remove(key) else return :check(:missing)
      if not scramble_and_keep_even(edit value, by) { return :check(:removed(value)) }
      model[key] = value
      :check(:kept(value))
    }
    :move(from, to) => {
      value = model.get(from) else return :move(:missing)
      if model.has(to) { return :move(:occupied) }
      model[to] = value
      _ = model.swap_remove(from)
      :move(:moved)
    }
  }
}

// Removes the keys one after another.
pub fn remove_keys_from(edit model: Map<Int, Int>, keys: [Int]) -> List<(Int, Int)> {
  var removed = List<(Int, Int)>()
  for key in keys {
    if model.swap_remove(key) is some(value) { removed.push((key, value)) }
  }

  removed
}

pub fn call_map(request: Request) -> Reply {
  match request {
    :get(key) => :value(stripedmap.get(Numbers, key))
    :insert(key, value) => :value(stripedmap.insert(Numbers, key, Int(value)))
    :insert_new(key, value) => :flag(stripedmap.insert_new(Numbers, key, Int(value)))
    :remove(key) => :value(stripedmap.remove(Numbers, key))
    :update(key, by) => :flag(stripedmap.update(Numbers, key, scramble(_, Int(by))))
    :check(key, by) => :check(stripedmap.check(Numbers, key, scramble_and_keep_even(_, Int(by))))
    :move(from, to) => :move(stripedmap.move(Numbers, from, to))
  }
}

pub fn entries_of(model: Map<Int, Int>) -> List<(Int, Int)> {
  model.map((key, value) => (key, value)).sorted()
}

// Makes a request on the keys below `key_count`, where `below(n)` chooses a number under n.
pub fn choose_request(key_count: Int, below: fn(Int) -> Int) -> Request {
  key = below(key_count)
  match below(11) {
    0 => :get(key)
    1 | 2 => :insert(key, u8(below(256)))
    3 => :insert_new(key, u8(below(256)))
    4 => :remove(key)
    5 => :update(key, u8(below(256)))
    6 => :check(key, u8(below(256)))
    else => :move(key, below(key_count))
  }
}
