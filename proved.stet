// Proofs about whole calls, which take several locked steps. A claim has to name its port, so these
// make the real calls on one of their own. Nothing provides it, so they hold whatever each step
// answers, and so whatever other threads do between the steps. Users can't import this file.
import ./buckets { Cursor, end_cursor }
import ./departures { Ticket }
import ./hashing { route_of }
import ./slots { Expiry }
import ./stripedmap { Pass, Positive, Stripe }

pub locked port Steps = Stripe<Int, Int>

pub type Call = get | insert(Int) | insert_new(Int) | remove | update(Int) | check(Int) | move(Int)

// Whether a step may have migrated. Each step claims that with any other answer it hasn't.
spec fn has_helped() -> Bool {
  Steps.help_grow called
    or Steps.insert returned :done(_)
    or Steps.insert_new returned :done(_)
    or Steps.remove returned :done(_)
    or Steps.update returned :done(_)
    or Steps.check returned :done(_)
    or Steps.try_move returned :done(:over(_))
    or Steps.arrive returned :done(:landed | :occupied)
}

// Whether a step on this key has met a move. Each step claims that the move is of that key.
spec fn has_met(key: Int, ticket: Ticket) -> Bool {
  Steps.insert(key: key) returned :blocked(ticket)
    or Steps.insert_new(key: key) returned :blocked(ticket)
    or Steps.remove(key: key) returned :blocked(ticket)
    or Steps.update(key: key) returned :blocked(ticket)
    or Steps.check(key: key) returned :blocked(ticket)
}

// A call migrates in one of its steps at most, however many moves it meets.
pub fn call_on_key(call: Call, key: Int) {
  claim before Steps.help_grow { not has_helped() }
  claim before Steps.insert { not has_helped() }
  claim before Steps.insert_new { not has_helped() }
  claim before Steps.remove { not has_helped() }
  claim before Steps.update { not has_helped() }
  claim before Steps.check { not has_helped() }
  claim before Steps.try_move { not has_helped() }
  claim before Steps.arrive { not has_helped() }

  // It calls off only a move of a key that it names.
  claim before Steps.decide_move(_, ticket) {
    if call is :move(to) {
      Steps.try_move(from: key, to: to) returned :blocked(ticket)
        or Steps.arrive(key: to) returned :blocked(ticket)
    } else {
      has_met(key, ticket)
    }
  }

  // A new kind of step has to be listed here, and above too if it can migrate.
  claim never uses Steps except [
    Steps.help_grow,
    Steps.insert,
    Steps.insert_new,
    Steps.remove,
    Steps.update,
    Steps.check,
    Steps.try_move,
    Steps.arrive,
    Steps.get,
    Steps.outcome_of,
    Steps.decide_move,
    Steps.end_move,
  ]

  match call {
    :get => _ = stripedmap.get(Steps, key)
    :insert(value) => _ = stripedmap.insert(Steps, key, value)
    :insert_new(value) => _ = stripedmap.insert_new(Steps, key, value)
    :remove => _ = stripedmap.remove(Steps, key)
    :update(value) => _ = stripedmap.update(Steps, key, set(_, value))
    :check(cost) => _ = stripedmap.check(Steps, key, spend(_, cost))
    :move(to) => _ = stripedmap.move(Steps, key, to)
  }
}

fn set(edit value: Int, to: Int) { value = to }

fn spend(edit value: Int, cost: Int) -> Bool {
  value -= cost
  value > 0
}

pub fn remove_list(keys: [Int]) -> List<(Int, Int)> {
  // However long the list, it migrates in one step at most, since only `remove` of these can.
  claim before Steps.remove { not has_helped() }
  claim never uses Steps except [
    Steps.remove,
    Steps.remove_without_migrating,
    Steps.decide_move,
    Steps.end_move,
  ]

  // It removes no key that isn't listed, and passes over none that is.
  claim before Steps.remove(route, key) { keys.has(key) and route == route_of(key) }
  claim before Steps.remove_without_migrating(route, key) {
    keys.has(key) and route == route_of(key)
  }

  claim every key in keys {
    Steps.remove(key: key) returned :done(_)
      or Steps.remove_without_migrating(key: key) returned :done(_)
  }

  // It calls off only a move of a key that it's removing.
  claim before Steps.decide_move(_, ticket) {
    Steps.remove returned :blocked(ticket)
      or Steps.remove_without_migrating returned :blocked(ticket)
  }

  // It returns each value that its steps removed, under its key, and nothing else.
  claim every Steps.remove(_, key) returned answer {
    if answer is :done(some(value)) { result.has((key, value)) }
  }

  claim every Steps.remove_without_migrating(_, key) returned answer {
    if answer is :done(some(value)) { result.has((key, value)) }
  }

  claim every (key, value) in result {
    Steps.remove(key: key) returned :done(some(value))
      or Steps.remove_without_migrating(key: key) returned :done(some(value))
  }

  stripedmap.remove_keys(Steps, keys)
}

// Reading a key takes no step that can call a move off.
pub fn look_at_key(key: Int) {
  claim never uses Steps except [Steps.get, Steps.help_grow, Steps.outcome_of, Steps.end_move]

  _ = stripedmap.get(Steps, key)
}

// Counting and iterating take no step that can migrate, or call a move off.
pub fn look_at_all() {
  claim never uses Steps except [
    Steps.count_stripes,
    Steps.count_entries,
    Steps.stats,
    Steps.batch_at,
    Steps.outcome_of,
    Steps.end_move,
  ]

  _ = stripedmap.size(Steps)
  _ = stripedmap.stats(Steps)
  stripedmap.for_each(Steps, (_, _) => {})
}

// Follows a cursor through a stripe, as `for_each` does, and counts how often it meets a key. Each
// step finds the stripe in the next of `states`, which is whatever other threads have made of it.
pub fn meets_key_once(states: [Stripe<Int, Int>], key: Int) -> ProofOnly<Bool> {
  proved require every at in 1..states.size { states[at].can_follow(states[at - 1]) }
  proved require every state in states { state.value_of(key) is not none }

  // A key that's present throughout is met exactly once, however the stripe grows.
  claim result

  var cursor: Cursor = 0
  spec var met = 0
  for at, state in states {
    invariant if at == 0 {
      cursor == 0 and met == 0
    } else {
      states[at - 1].is_between_blocks(cursor)
        and met == Int(states[at - 1].position_of(key) < cursor)
    }

    batch = state.batch_at(0, cursor).answer
    spec met += batch.entries.count(entry => entry.name() == state.name(key))
    cursor = batch.next
    if cursor == end_cursor { return proof_only(met == 1) }
  }

  proof_only(met <= 1)
}

fn is_below(_key: Int, value: Int, limit: Int) -> Bool { value < limit }

pub fn take_slice(edit pass: Pass, budget: Positive, limit: Int) {
  // A sweep takes no step that can migrate.
  claim never uses Steps except [
    Steps.count_stripes,
    Steps.sweep_at,
    Steps.decide_move,
    Steps.end_move,
  ]

  // It calls off only a move that was in its way, which is one of an expired entry.
  claim before Steps.decide_move(_, ticket) {
    last Steps.sweep_at returned :blocked(met) and met == ticket
  }

  _ = stripedmap.sweep(Steps, edit pass, budget, is_below(_, _, limit))
}

// Follows a cursor through a stripe, as a pass does, until it removes a key. Each step finds the
// stripe in the next of `states`, and is taken again if it's blocked.
pub fn removes_expired_key(states: [Stripe<Int, Int>], key: Int, limit: Int) -> ProofOnly<Bool> {
  proved require every at in 1..states.size { states[at].can_follow(states[at - 1]) }
  proved require every state in states { state.value_of(key) is some(value) and value < limit }

  // The cursor can't reach the end and leave an expired key behind, however the stripe grows.
  claim result

  var cursor: Cursor = 0
  for at, state in states {
    invariant if at == 0 {
      cursor == 0
    } else {
      states[at - 1].is_between_blocks(cursor) and cursor <= states[at - 1].position_of(key)
    }

    var stripe = copy state
    :done(swept) =
      stripe.sweep_at(0, cursor, Expiry { has_expired: is_below(_, _, limit) }) else continue
    if swept.removed.any(entry => entry.slot.has_key(key, none)) { return proof_only(true) }
    cursor = swept.next
    if cursor == end_cursor { return proof_only(false) }
  }

  proof_only(true)
}

// An importer that has claims of its own repeats some of this package's proofs, at its own types.
// One with no claims repeats none. The rest of this file shows that the proofs carry over to a key
// with several parts or a refined one, and to values whose `==` isn't `identical`.
pub data Booth { row: Int, name: Text }

pub Booth is stripedmap.Hashable {
  fn hash_into(self, edit hasher: stripedmap.Hasher) {
    hasher.add(@row)
    hasher.add(@name)
  }
}

pub type Player = Text where it.size > 0

pub locked port Prices = Stripe<Booth, Map<Text, F64>>
pub locked port Scores = Stripe<Player, F64>
pub locked port Tokens = Stripe<Text, Int>

fn raise(edit score: F64, by: F64) { score += by }

fn lower(edit score: F64, by: F64) -> Bool {
  score -= by
  score > 0.0
}

fn is_unsold(booth: Booth, prices: Map<Text, F64>) -> Bool { prices.size < booth.row }
fn has_lost(_player: Player, score: F64) -> Bool { score < 0.0 }

// This one may panic, as an importer's may.
fn is_stale(token: Str, uses_left: Int, now: Int) -> Bool { uses_left + token.size < now }

pub fn use_other_types(booth: Booth, player: Player, now: Int) -> Int {
  // This isn't a rule of the map. It stands for an importer's own claim about code that uses one.
  claim result >= 0

  with Prices = stripedmap.new<Booth, Map<Text, F64>>(),
      Scores = stripedmap.new<Player, F64>(),
      Tokens = stripedmap.new<Text, Int>() {
    stripedmap.insert(Prices, booth, Map<Text, F64>())
    stripedmap.insert<Player, F64>(Scores, player, 1.0)
    _ = stripedmap.update<Player, F64>(Scores, player, raise(_, 1.0))
    _ = stripedmap.check<Player, F64>(Scores, player, lower(_, 1.0))
    stripedmap.remove_keys(Prices, [booth])
    stripedmap.remove_keys<Player, F64>(Scores, [player])
    stripedmap.remove_keys(Tokens, ["a", "b"])
    var passes = [Pass.new(); 3]
    _ = stripedmap.sweep(Prices, edit passes[0], 1, is_unsold)
    _ = stripedmap.sweep<Player, F64>(Scores, edit passes[1], 1, has_lost)
    _ = stripedmap.sweep(Tokens, edit passes[2], 1, is_stale(_, _, now))
    stripedmap.size(Prices) + stripedmap.size(Scores)
  }
}
