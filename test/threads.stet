// Checks the rules on real threads and at a real size, which the simulator's runs are too small
// for.
import cores
import random
import stripedmap { Options }
import ./support/harness { Numbers, add, ensure }

locked port Purses = stripedmap.Stripe<Text, List<Int>>

// Three threads count on the same new keys, while a fourth iterates.
fn grow_under_load(options: Options, key_count: Int) {
  staying = 1000
  with Numbers = stripedmap.new<Int, Int>(options) {
    for n in 0..staying { stripedmap.insert(Numbers, -1 - n, n) }
    cores.each(4, thread => {
      if thread < 3 {
        for key in 0..key_count {
          _ = stripedmap.insert_new(Numbers, key, 0)
          ensure(stripedmap.update(Numbers, key, add(_, 1)), "a key stays once it's inserted")
        }

        return
      }

      for _ in 0..100 {
        var visits = List.filled(staying, 0)
        stripedmap.for_each(Numbers, (key, value) => if key < 0 { visits[value] += 1 })
        ensure(visits.all(count => count == 1), "iteration visits what stays exactly once")
      }
    })

    ensure(stripedmap.size(Numbers) == key_count + staying, "no key is added twice")
    for key in 0..key_count {
      ensure(stripedmap.get(Numbers, key) == 3, "no update is lost")
    }
  }
}

const purse_count = 4
const name_count = 8

// A purse is its number and its coins.
fn add_coin(edit purse: List<Int>) { purse[1] += 1 }

// Returns every purse at one instant.
fn all_purses() -> List<List<Int>> {
  var purses = List<List<Int>>()
  atomic Purses {
    stripedmap.for_each(Purses, (_, purse) => purses.push(purse))
  }

  purses.sorted()
}

// Four threads move a few purses among a few names, and add coins, so they often meet a move.
fn fight_over_moves(options: Options) {
  with Purses = stripedmap.new<Text, List<Int>>(options) {
    for n in 0..purse_count { stripedmap.insert(Purses, "name {n}", [n, 0]) }
    coins = cores.map([1, 2, 3, 4], seed => {
      var rng = random.new(u64(seed)), added = 0
      for round in 0..100_000 {
        _ = stripedmap.move(Purses, "name {rng.below(name_count)}", "name {rng.below(name_count)}")
        added += Int(stripedmap.update(Purses, "name {rng.below(name_count)}", add_coin(_)))
        if round % 100 == 0 {
          ensure(
            all_purses().map(purse => purse[0]) == List.filled_by(purse_count, n => n),
            "a moved value is never under both keys or neither",
          )
        }
      }

      added
    })

    ensure(all_purses().sum(purse => purse[1]) == coins.sum(), "a move loses no update")
  }
}

fn main() {
  grow_under_load(Options {}, 1_000_000)
  grow_under_load(Options { stripes: 1, quota: 1 }, 100_000)
  for stripes in [1, 2, 64] { fight_over_moves(Options { stripes }) }
}
