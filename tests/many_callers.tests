// The simulator switches between cores at each step on a stripe, in many different orders.
import concurrency_check { Timing }
import cores
import random
import stripedmap { Options }
import ./model { Numbers, Request, call_map, call_model, choose_request }

type Few = Int where 1 <= it <= 3

// Stripes that grow from their first entry, as slowly as they can, so that most calls meet a
// growth.
fn growing_map(stripes: Few) -> List<stripedmap.Stripe<Int, Int>> {
  stripedmap.new<Int, Int>(Options { stripes, quota: 1, max_load_percent: 1 })
}

test "calls that overlap take effect one at a time" (stripes: Few, seed: u64) {
  var rng = random.new(seed), first = Map<Int, Int>()
  plans = List.filled_by(3, _ => List.filled_by(6, _ => choose_request(4, n => rng.below(n))))
  with Numbers = growing_map(stripes) {
    for key in 0..2 {
      first[key] = key
      stripedmap.insert(Numbers, key, key)
    }

    var records = simulate(
      only: [],
      () => cores.map(
        plans,
        plan => plan.map(request => concurrency_check.call(request, Timing {}, call_map)),
      ),
    )
    records.push(
      List.filled_by(4, key => concurrency_check.call(Request.get(key), Timing {}, call_map))
    )
    calls = concurrency_check.merge(records)
    expect calls.all(call => call.result is not none)
    expect concurrency_check.find_violation(
      first,
      calls,
      (edit model, call) => call.result == call_model(edit model, call.request),
    ) is none
  }
}

fn add(edit count: Int, more: Int) { count += more }

test "no update is lost while the map grows" (stripes: Few) {
  with Numbers = growing_map(stripes) {
    _ = simulate(only: [], () => cores.map([1, 10, 100], amount => {
      for key in 0..8 {
        _ = stripedmap.insert_new(Numbers, key, 0)
        expect stripedmap.update(Numbers, key, add(_, amount))
      }

      amount
    }))

    for key in 0..8 { expect stripedmap.get(Numbers, key) == 111 }
  }
}
