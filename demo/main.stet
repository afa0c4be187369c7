// Four threads share one table of sessions. They all count requests on the same sessions while the
// table grows, and then they race to give each session a new token. Later, the sessions that have
// been idle for too long expire. Times are in minutes since the start.
import cores
import stripedmap

const session_count = 1000
const max_idle_minutes = 30
const threads: List<Int> = [0, 1, 2, 3]

data Session { user: Text, requests: Int = 0, last_seen: Int = 0 }

locked port Sessions = stripedmap.Stripe<Text, Session>

fn count_requests(edit session: Session, count: Int) { session.requests += count }

// Returns how many of the sessions this thread was the first to open.
fn serve_requests() -> Int {
  var opened = 0
  for n in 0..session_count {
    if stripedmap.insert_new(Sessions, "old-{n}", Session { user: "user {n}" }) { opened += 1 }
    if not stripedmap.update(Sessions, "old-{n}", count_requests(_, 1)) { panic("it's open") }
  }

  opened
}

// Returns how many of the tokens this thread was the first to renew.
fn renew_tokens() -> Int {
  var renewed = 0
  for n in 0..session_count {
    if stripedmap.move(Sessions, "old-{n}", "new-{n}") == :moved { renewed += 1 }
  }

  renewed
}

fn Session.is_idle(self, now: Int) -> Bool { now - @last_seen > max_idle_minutes }

// Refreshes a session unless it has expired, and returns whether it stays.
fn resume(edit session: Session, now: Int) -> Bool {
  if session.is_idle(now) { return false }
  session.last_seen = now
  true
}

fn come_back(token: Str, now: Int) {
  match stripedmap.check(Sessions, token, resume(_, now)) {
    :kept(session) => Console.print("{session.user} is back at minute {session.last_seen}")
    :removed(session) => Console.print("{session.user} was away too long")
    :missing => Console.print("{token} has no session")
  }
}

fn has_expired(_token: Str, session: Session, now: Int) -> Bool { session.is_idle(now) }

// Returns how many sessions a whole pass removed. A server could take one slice on each tick.
fn expire_sessions(now: Int) -> Int {
  var pass = stripedmap.Pass.new(), expired = 0
  loop {
    slice = stripedmap.sweep(Sessions, edit pass, 100, has_expired(_, _, now))
    expired += slice.removed.size
    if slice.is_finished { return expired }
  }
}

fn main() {
  with Sessions = stripedmap.new<Text, Session>() {
    Console.print("{cores.map(threads, _ => serve_requests()).sum()} sessions opened")
    Console.print("{cores.map(threads, _ => renew_tokens()).sum()} tokens renewed")

    var requests = 0
    stripedmap.for_each(Sessions, (_, session) => requests += session.requests)
    Console.print("{requests} requests counted")

    if stripedmap.remove(Sessions, "new-7") is some(session) {
      Console.print("{session.user} signed out, which leaves {stripedmap.size(Sessions)}")
    }

    come_back("new-1", 20)
    come_back("new-2", 40)
    expired = expire_sessions(40)
    Console.print("{expired} sessions expired, which leaves {stripedmap.size(Sessions)}")
    come_back("new-1", 45)
    come_back("new-3", 45)
  }
}
