// Four threads share one table of sessions. They all count requests on the same sessions while the
// table grows, and then they race to give each session a new token.
import cores
import stripedmap

const session_count = 1000
const threads: List<Int> = [0, 1, 2, 3]

data Session { user: Text, requests: Int = 0 }

locked port Sessions = stripedmap.Stripe<Text, Session>

fn count_requests(edit session: Session, count: Int) { session.requests += count }

// Returns how many of the sessions this thread was the first to open.
fn serve_requests() -> Int {
  var opened = 0
  for n in 0..session_count {
    if stripedmap.insert_new(Sessions, "old-{n}", Session { user: "user {n}" }) { opened += 1 }
    if not stripedmap.update(Sessions, "old-{n}", count_requests(_, 1)) { panic("it's open") }
  }

  opened
}

// Returns how many of the tokens this thread was the first to renew.
fn renew_tokens() -> Int {
  var renewed = 0
  for n in 0..session_count {
    if stripedmap.move(Sessions, "old-{n}", "new-{n}") == :moved { renewed += 1 }
  }

  renewed
}

fn main() {
  with Sessions = stripedmap.new<Text, Session>() {
    Console.print("{cores.map(threads, _ => serve_requests()).sum()} sessions opened")
    Console.print("{cores.map(threads, _ => renew_tokens()).sum()} tokens renewed")

    var requests = 0
    stripedmap.for_each(Sessions, (_, session) => requests += session.requests)
    Console.print("{requests} requests counted")

    if stripedmap.remove(Sessions, "new-7") is some(session) {
      Console.print("{session.user} signed out, which leaves {stripedmap.size(Sessions)}")
    }
  }
}
