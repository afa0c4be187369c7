// Checks that moves of unrelated keys don't hold each other up, on real threads and at a real size.
import cores
import stripedmap { Options }
import tasks
import ./support/harness { ensure }

locked port Lists = stripedmap.Stripe<Int, List<Int>>

const mover_count = 64
const move_count = 20

fn value_of(mover: Int) -> List<Int> { List.filled(100_000, mover) }

fn first_key(mover: Int) -> Int { 1_000_000 * mover }

// This is too little memory for a copy, so a move to another stripe is stopped halfway.
fn is_move_stopped(from: Int, to: Int) -> Bool {
  tasks.isolated(limits: tasks.Limits { memory: 64 << 10 }, () => {
    _ = stripedmap.move(Lists, from, to)
    false
  }) catch tasks.StopReport(_) {
    true
  }
}

// Moves each mover's value up a key at a time, and returns how long all the moves took.
fn time_moves(options: Options, threads: Int, has_stopped_mover: Bool) -> Duration {
  with Lists = stripedmap.new<Int, List<Int>>(options) {
    for mover in 0..mover_count { stripedmap.insert(Lists, first_key(mover), value_of(mover)) }
    if has_stopped_mover {
      stripedmap.insert(Lists, -1, value_of(-1))
      ensure(
        is_move_stopped(-1, -2) == (options.stripes > 1),
        "only a move within a stripe is one step",
      )
    }

    start = Clock.monotonic()
    cores.each(threads, thread => {
      for mover in thread..mover_count by threads {
        for key in first_key(mover)..first_key(mover) + move_count {
          ensure(stripedmap.move(Lists, key, key + 1) == :moved, "a value moves to a free key")
        }
      }
    })

    time = Clock.monotonic() - start
    ensure(stripedmap.size(Lists) == mover_count + Int(has_stopped_mover), "a move adds no entry")
    for mover in 0..mover_count {
      ensure(
        stripedmap.get(Lists, first_key(mover) + move_count) == value_of(mover),
        "a moved value is unchanged",
      )
    }

    if has_stopped_mover {
      ensure(
        [-1, -2].filter_map(key => stripedmap.get(Lists, key)) == [value_of(-1)],
        "a stopped mover's value is under exactly one of its keys",
      )
    }

    time
  }
}

fn main() {
  for (stripes, has_stopped_mover) in [(1, false), (1, true), (2, false), (2, true)] {
    options = Options { stripes }

    // Other scripts run beside this one, so the limit goes up if the machine is slow or busy.
    alone = time_moves(options, 1, has_stopped_mover)
    crowded = time_moves(options, mover_count, has_stopped_mover)
    Console.print("{stripes.with_noun("stripe", "stripes")}: {alone} alone, {crowded} in a crowd")
    ensure(crowded < max(1s, alone * 20), "moves of unrelated keys finish promptly")
  }
}
