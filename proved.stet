// Proofs about whole calls, which take several locked steps. A claim has to name its port, so these
// make the real calls on one of their own. Nothing provides it, so they hold whatever each step
// answers, and so whatever other threads do between the steps. Users can't import this file.
import ./buckets { Cursor, end_cursor }
import ./stripedmap { Stripe }

pub locked port Steps = Stripe<Int, Int>

pub type Call = get | insert(Int) | insert_new(Int) | remove | update(Int) | check(Int) | move(Int)

// Whether a step may have migrated. Each step claims that with any other answer it hasn't.
spec fn has_helped() -> Bool {
  Steps.help_grow called
    or Steps.insert returned :done(_)
    or Steps.insert_new returned :done(_)
    or Steps.remove returned :done(_)
    or Steps.update returned :done(_)
    or Steps.check returned :done(_)
    or Steps.begin_move returned :done(none)
    or Steps.arrive returned :done(:landed | :occupied)
}

// A call migrates in one of its steps at most, however many moves it meets.
pub fn call_on_key(call: Call, key: Int) {
  claim before Steps.help_grow { not has_helped() }
  claim before Steps.insert { not has_helped() }
  claim before Steps.insert_new { not has_helped() }
  claim before Steps.remove { not has_helped() }
  claim before Steps.update { not has_helped() }
  claim before Steps.check { not has_helped() }
  claim before Steps.begin_move { not has_helped() }
  claim before Steps.arrive { not has_helped() }

  // A new kind of step has to be listed here, and above too if it can migrate.
  claim never uses Steps except [
    Steps.help_grow,
    Steps.insert,
    Steps.insert_new,
    Steps.remove,
    Steps.update,
    Steps.check,
    Steps.begin_move,
    Steps.arrive,
    Steps.get,
    Steps.outcome_of,
    Steps.decide_move,
    Steps.end_move,
  ]

  match call {
    :get => _ = stripedmap.get(Steps, key)
    :insert(value) => _ = stripedmap.insert(Steps, key, value)
    :insert_new(value) => _ = stripedmap.insert_new(Steps, key, value)
    :remove => _ = stripedmap.remove(Steps, key)
    :update(value) => _ = stripedmap.update(Steps, key, set(_, value))
    :check(cost) => _ = stripedmap.check(Steps, key, spend(_, cost))
    :move(to) => _ = stripedmap.move(Steps, key, to)
  }
}

fn set(edit value: Int, to: Int) { value = to }

fn spend(edit value: Int, cost: Int) -> Bool {
  value -= cost
  value > 0
}

// Reading a key takes no step that can call a move off.
pub fn look_at_key(key: Int) {
  claim never uses Steps except [Steps.get, Steps.help_grow, Steps.outcome_of, Steps.end_move]

  _ = stripedmap.get(Steps, key)
}

// Counting and iterating take no step that can migrate, or call a move off.
pub fn look_at_all() {
  claim never uses Steps except [
    Steps.count_stripes,
    Steps.count_entries,
    Steps.stats,
    Steps.batch_at,
    Steps.outcome_of,
    Steps.end_move,
  ]

  _ = stripedmap.size(Steps)
  _ = stripedmap.stats(Steps)
  stripedmap.for_each(Steps, (_, _) => {})
}

// Follows a cursor through a stripe, as `for_each` does, and counts how often it meets a key. Each
// step finds the stripe in the next of `states`, which is whatever other threads have made of it.
pub fn meets_key_once(states: [Stripe<Int, Int>], key: Int) -> ProofOnly<Bool> {
  proved require every at in 1..states.size { states[at].can_follow(states[at - 1]) }
  proved require every state in states { state.value_of(key) is not none }

  // A key that's present throughout is met exactly once, however the stripe grows.
  claim result

  var cursor: Cursor = 0
  spec var met = 0
  for at, state in states {
    invariant if at == 0 {
      cursor == 0 and met == 0
    } else {
      states[at - 1].is_between_blocks(cursor)
        and met == Int(states[at - 1].position_of(key) < cursor)
    }

    batch = state.batch_at(0, cursor).answer
    spec met += batch.entries.count(entry => entry.name() == state.name(key))
    cursor = batch.next
    if cursor == end_cursor { return proof_only(met == 1) }
  }

  proof_only(met <= 1)
}

// An importer's proofs take in this package's at its own types. These show that they carry over to
// a key with several parts or a refined one, and to values whose `==` isn't `identical`.
pub data Seat { row: Int, name: Text }

pub Seat is stripedmap.Hashable {
  fn hash_into(self, edit hasher: stripedmap.Hasher) {
    hasher.add(@row)
    hasher.add(@name)
  }
}

pub type Player = Text where it.size > 0

pub locked port Prices = Stripe<Seat, Map<Text, F64>>
pub locked port Scores = Stripe<Player, F64>

fn raise(edit score: F64, by: F64) { score += by }

pub fn use_other_types(seat: Seat, player: Player) -> Int {
  claim result >= 0

  with Prices = stripedmap.new<Seat, Map<Text, F64>>(), Scores = stripedmap.new<Player, F64>() {
    stripedmap.insert(Prices, seat, Map<Text, F64>())
    stripedmap.insert<Player, F64>(Scores, player, 1.0)
    _ = stripedmap.update<Player, F64>(Scores, player, raise(_, 1.0))
    stripedmap.size(Prices) + stripedmap.size(Scores)
  }
}
