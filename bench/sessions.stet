// Times a busy server's table of sessions. Four threads grow it from empty, and then make a mix of
// calls on random keys, with a full iteration after each quarter of those.
//
//     sessions text|int [SESSIONS] [slowest]
//
// Reading the clock slows a call down, so single calls are only timed if `slowest` is given.
import cores
import random
import splitmix
import stripedmap { Hashable, Stripe }

const threads: List<Int> = [0, 1, 2, 3]
const rounds = 4
const calls_per_session = 10

data Session { user: Int, expires: Int, requests: Int }

locked port ByToken = Stripe<Text, Session>
locked port ById = Stripe<Int, Session>

data Load { sessions: Int, times_calls: Bool }

type Usage {}

Usage is Shown {
  fn text(self) -> Text { "usage: sessions text|int [SESSIONS] [slowest]" }
}

fn count_request(edit session: Session, now: Int) {
  session.requests += 1
  session.expires = now
}

fn write_id(edit key: Int, number: Int) { key = number }

// A server has just read the token from a request, so it's made here and not kept in a long list.
fn write_token(edit key: Text, number: Int) {
  var digits = [u8(0); 32], state = u64(number)
  for at in 0..32 by 8 {
    // These are eight random letters from a to p.
    letters = (splitmix.next(edit state) & 0x0f0f_0f0f_0f0f_0f0f) +% 0x6161_6161_6161_6161
    digits[..].store_le64(at, letters)
  }

  key.clear()
  key.add(digits[..].utf8() else panic("it's ASCII"))
}

// What one thread saw. `hits` counts the calls that found their key.
type Tally { hits: Int = 0, slowest: Duration = 0s, over_100us: Int = 0, over_1ms: Int = 0 }

inline fn Tally.record(edit self, load: Load, call: fn() -> Bool) {
  start = if load.times_calls { Clock.monotonic() } else { none }
  @hits += Int(call())
  started = start else return
  time = Clock.monotonic() - started
  @slowest = max(@slowest, time)
  @over_100us += Int(time > 100us)
  @over_1ms += Int(time > 1ms)
}

fn describe(load: Load, tallies: [Tally]) -> Text {
  hits = "{tallies.sum(each => each.hits)} hits"
  if not load.times_calls { return hits }

  slowest = tallies.map(each => each.slowest).max() else 0s
  over_100us = tallies.sum(each => each.over_100us)
  over_1ms = tallies.sum(each => each.over_1ms)
  "{hits}, slowest {slowest}, {over_100us} over 100us, {over_1ms} over 1ms"
}

fn grow<K: Hashable>(
  map: port Stripe<K, Session>,
  load: Load,
  thread: Int,
  take key: K,
  write_key: fn(edit K, Int),
) -> Tally {
  var tally = Tally {}
  for number in thread..load.sessions by threads.size {
    write_key(edit key, 2 * number)
    session = Session { user: number, expires: 0, requests: 0 }
    tally.record(load, () => stripedmap.insert(map, key, session) is not none)
  }

  tally
}

fn serve<K: Hashable>(
  map: port Stripe<K, Session>,
  load: Load,
  seed: Int,
  take key: K,
  write_key: fn(edit K, Int),
) -> Tally {
  var tally = Tally {}, rng = random.new(u64(seed)), other = copy key
  for now in 0..load.sessions * calls_per_session / (rounds * threads.size) {
    write_key(edit key, rng.below(2 * load.sessions))
    kind = rng.below(100)
    if kind >= 97 { write_key(edit other, rng.below(2 * load.sessions)) }
    tally.record(load, () => match kind {
      0..=59 => stripedmap.get(map, key) is some(session) and session.user >= 0
      60..=84 => stripedmap.update(map, key, count_request(_, now))
      85..=91 => {
        session = Session { user: now, expires: now, requests: 0 }
        stripedmap.insert(map, key, session) is not none
      }
      92..=96 => stripedmap.remove(map, key) is not none
      else => stripedmap.move(map, key, other) is not :missing
    })
  }

  tally
}

fn run<K: Hashable>(
  map: port Stripe<K, Session>,
  load: Load,
  key: K,
  write_key: concurrent fn(edit K, Int),
) {
  start = Clock.monotonic()
  grown = cores.map(threads, thread => grow(map, load, thread, key, write_key))
  Console.print("grow     {(Clock.monotonic() - start).ms()} ms, {describe(load, grown)}")

  var served = List<Tally>(), serving = 0s, iterating = 0s, visits = 0, requests = 0
  for round in 0..rounds {
    round_start = Clock.monotonic()
    served.append(
      cores.map(threads, thread => serve(map, load, round * threads.size + thread, key, write_key))
    )
    calls_end = Clock.monotonic()
    stripedmap.for_each(map, (_, session) => {
      visits += 1
      requests += session.requests
    })

    serving += calls_end - round_start
    iterating += Clock.monotonic() - calls_end
  }

  Console.print("calls    {serving.ms()} ms, {describe(load, served)}")
  Console.print("iterate  {iterating.ms()} ms, {visits} visits, {requests} requests")
  Console.print("total    {(Clock.monotonic() - start).ms()} ms")
}

fn main() {
  var load = Load { sessions: 2_000_000, times_calls: false }, has_tokens: Bool? = none
  for arg in Env.args() {
    match arg {
      "text" => has_tokens = true
      "int" => has_tokens = false
      "slowest" => load.times_calls = true
      else => load.sessions = Size.of(arg.to_int() else -1) else fail Usage {}
    }
  }

  if has_tokens else fail Usage {} {
    with ByToken = stripedmap.new<Text, Session>() { run(ByToken, load, Text(""), write_token) }
  } else {
    with ById = stripedmap.new<Int, Session>() { run(ById, load, 0, write_id) }
  }
}
