// A hash map that many threads share. Its buckets are divided among separately locked stripes, and
// when a stripe fills, each call that passes through it migrates a few of its buckets.
//
//     locked port Visits = stripedmap.Stripe<Text, Int>
//
//     with Visits = stripedmap.new<Text, Int>() {
//       cores.each(4, core => stripedmap.insert(Visits, "core {core}", 0))
//     }
//
// Each call on a key takes effect at one instant, and migrates at most `Options.quota` buckets. If
// a task is stopped in a call, the values that the call had taken out are dropped with it.

pub module

// In all of this package's modules, a function with a `proved require` is `internal`. If it were
// `pub`, every importer's release would have to prove that again, for its own types and functions.

part stripe, retries, moves

import ./buckets {
  Buckets, Cursor, Policy, end_cursor, has_changed, lists_each_key_once, sweeps_each_key, value_in,
}
import ./chains { CacheLine, cache_line }
import ./departures { Departures, Ticket }
import ./groups { Groups }
import ./hashing { Secret, hash_of, route_of }
import ./slots { Change, Entry, Expiry, Name, name_of }

// Int, u64 and Text are keys already. For a type of your own, add each part that `==` compares:
//
//     Booth is stripedmap.Hashable {
//       fn hash_into(self, edit hasher: stripedmap.Hasher) {
//         hasher.add(@row)
//         hasher.add(@name)
//       }
//     }
pub trait Hashable = hashing.Hashable
pub type Hasher = hashing.Hasher

// The runtime has at most 128 different locks for one port, so more stripes would gain nothing.
pub type StripeCount = Int where 1 <= it <= 128
pub type Positive = buckets.Positive

// - `max_load_percent`: a stripe starts to grow once it has more entries than this for each 100 of
// its buckets.
// - `quota`: the most buckets that one call migrates. Growth keeps up with inserts if this is at
// least 100 / max_load_percent.
pub data Options { stripes: StripeCount = 64, max_load_percent: Positive = 75, quota: Positive = 8 }

// Returns the stripes of an empty map. Give the whole list to a `with`, as it is.
pub fn new<K: Hashable, V: Copy + Owned>(options: Options = Options {}) -> List<Stripe<K, V>>
    uses Random {
  // Every byte of the secret is random, so nobody can work out which keys share a bucket.
  claim any Random.bytes(_) returned drawn {
    drawn.size == 16 and every stripe in result { stripe.secret[..] == drawn }
  }

  // The limits that each step is proved to keep are the ones that were chosen.
  claim result.size == options.stripes
  claim every stripe in result {
    stripe.policy.quota == options.quota
      and stripe.policy.max_load_percent == options.max_load_percent
  }

  var secret = [u8(0); 16]
  secret[..].copy_from(Random.bytes(16))
  policy = Policy { max_load_percent: options.max_load_percent, quota: options.quota }
  List.filled_by(options.stripes, index => Stripe<K, V> {
    index,
    secret,
    policy,
    buckets: Buckets.new(policy),
    leaving: Departures.new(),
    receipts: List.filled(options.stripes, [Receipt {}]),
  })
}

// Returns a copy of a key's value. To change the value, use `update`, since another thread could
// get in between a `get` and an `insert`.
pub fn get<K: Hashable, V: Copy + Owned>(map: port Stripe<K, V>, key: K) -> V? {
  route = route_of(key)
  lookup = read_past_moves(map, () => map.get(route, key))
  if lookup.needs_help { map.help_grow(route) }
  lookup.value
}

// Stores a value, and returns the one that it replaced.
pub fn insert<K: Hashable, V: Copy + Owned>(
  map: port Stripe<K, V>,
  key: K,
  take value: V,
) -> ignorable V? {
  var parcel: V? = value
  until_done(map, () => map.insert(route_of(key), key, edit parcel))
}

// Stores a value unless the key already has one, and returns whether it did.
pub fn insert_new<K: Hashable, V: Copy + Owned>(
  map: port Stripe<K, V>,
  key: K,
  take value: V,
) -> Bool {
  var parcel: V? = value
  until_done(map, () => map.insert_new(route_of(key), key, edit parcel))
}

// Removes a key, and returns its value.
pub fn remove<K: Hashable, V: Copy + Owned>(map: port Stripe<K, V>, key: K) -> ignorable V? {
  until_done(map, () => map.remove(route_of(key), key))
}

// Removes each key in turn, and returns those that were there with their values, in the list's
// order. Each goes at an instant of its own, so other calls may come between two keys, and a value
// that's moved to a key that has had its turn stays. However long the list, this holds a lock for
// one key at a time, and migrates at most one quota. A task that may be stopped should give a long
// list in parts, and deal with each answer before the next.
pub fn remove_keys<K: Hashable, V: Copy + Owned>(
  map: port Stripe<K, V>,
  keys: [K],
) -> ignorable List<(K, V)> {
  var removed = List<(K, V)>()
  for index, key in keys {
    // The quota is for the whole call, so only the first key helps its stripe grow.
    found = if index == 0 {
      remove(map, key)
    } else {
      until_done(map, () => map.remove_without_migrating(route_of(key), key))
    }

    if take found is some(value) { removed.push((key, value)) }
  }

  removed
}

// Changes a key's value in place, and returns whether the key was there. `change` is a named
// function with any of its other arguments filled in, as in `add_visits(_, 3)`. It runs once, with
// the stripe locked, so keep it short. A panic in it ends the process. Its arguments are copied for
// each call, so keep a large one in a `Frozen`.
pub fn update<K: Hashable, V: Copy + Owned>(
  map: port Stripe<K, V>,
  key: K,
  take change: fn(edit V),
) -> Bool {
  stored = Change { apply: change }
  until_done(map, () => map.update(route_of(key), key, stored))
}

// `kept` has a copy of the changed value, and `removed` has the changed value itself.
pub type CheckResult<V> = missing | kept(V) | removed(V)

// Asks `stays` whether a key's entry stays, and if not, removes it at the same instant. `stays` may
// change the value in place. As in `update`, it's a named function that runs once, with the stripe
// locked, and a panic in it ends the process. Its arguments are copied too. It doesn't run if the
// key is missing.
pub fn check<K: Hashable, V: Copy + Owned>(
  map: port Stripe<K, V>,
  key: K,
  take stays: fn(edit V) -> Bool,
) -> CheckResult<V> {
  stored = Change { apply: stays }
  until_done(map, () => map.check(route_of(key), key, stored))
}

// `missing` means that `from` had no value, and `occupied` that both keys had one.
pub type MoveResult = moved | missing | occupied

// Moves a value to a key that has none. At every instant it's under exactly one of the two keys.
// Unless the result is `:moved`, nothing changes. The value is copied unless the keys share a
// stripe, so keep a large one in a `Frozen`.
pub fn move<K: Hashable, V: Copy + Owned>(map: port Stripe<K, V>, from: K, to: K) -> MoveResult {
  // A move onto the same key changes nothing, so it only has to read.
  if from == to {
    return if get(map, from) is none { :missing } else { :occupied }
  }

  (source, destination) = (route_of(from), route_of(to))
  loop {
    progress = until_done(map, () => map.try_move(source, from, destination, to))
    (ticket, value) = match take progress {
      :over(result) => return result
      :begun(ticket, value) => (ticket, value)
    }

    var parcel: V? = value
    arrival = until_done(map, () => map.arrive(destination, ticket, to, edit parcel))
    map.end_move(source, ticket, arrival is :landed)
    match arrival {
      :landed => return :moved
      :occupied => return :occupied
      :called_off => continue
    }
  }
}

// Calls `visit` with copies of the entries, in no particular order, and stops if it fails. No lock
// is held meanwhile, so `visit` may wait or change the map. Iteration itself migrates nothing.
//
// An entry that's present throughout is visited exactly once, with a value that it had during this
// call. This isn't a snapshot: a key that's added, removed or moved meanwhile may be missed, and
// one that's removed and added again may be visited again.
//
// It ends however many keys `visit` adds. If it finds more entries than the map had at the start,
// it copies all the rest, still a block at a time, before it visits any of them.
pub fn for_each<K: Hashable, V: Copy + Owned, E>(map: port Stripe<K, V>, visit: fn(K, V) fails E)
    fails E {
  stripe_count = map.count_stripes(0)
  var expected = 0
  for stripe in 0..stripe_count { expected += map.count_entries(stripe) }

  var scratch: K? = none, postponed = List<Entry<K, V>>()
  for stripe in 0..stripe_count {
    var cursor: Cursor = 0
    while cursor < end_cursor {
      Batch { entries, next } = read_past_moves(map, () => map.batch_at(stripe, cursor))
      cursor = next
      expected -= entries.size
      if expected < 0 {
        postponed.append(entries)
      } else {
        for entry in entries { entry.slot.visit(edit scratch, visit) }
      }
    }
  }

  for entry in take postponed { entry.slot.visit(edit scratch, visit) }
}

// How far a sweep of one map has got. It holds nothing of the map's, so it may wait, go on in
// another thread or be dropped.
pub type Pass { stripe: Size = 0, cursor: Cursor = 0, is_finished: Bool = false }

pub fn Pass.new() -> Pass { Pass {} }

// The keys and values that one slice removed, in no particular order, and whether its pass is over.
pub data SweepResult<K, V> { removed: List<(K, V)>, is_finished: Bool }

// Takes the next slice of a pass, and removes the entries there that have expired. The slice covers
// at least `budget` buckets, unless it finishes the pass, and README.md says how many more it may.
// It holds a lock for one short block at a time, whatever the budget, and migrates nothing.
//
// An entry is tested and removed at one instant. `has_expired` is a named function with any of its
// other arguments filled in, as in `is_idle(_, _, now)`. It runs with the stripe locked, so keep it
// short. A panic in it ends the process. Its arguments are copied for each slice, so keep a large
// one in a `Frozen`.
//
// A finished pass has removed every entry that was there and expired from its start, unless another
// call changed, moved or removed it first. One that's added or moved may be left for the next pass.
pub fn sweep<K: Hashable, V: Copy + Owned>(
  map: port Stripe<K, V>,
  edit pass: Pass,
  budget: Positive,
  take has_expired: fn(K, V) -> Bool,
) -> SweepResult<K, V> {
  expiry = Expiry { has_expired }
  stripe_count = map.count_stripes(0)
  var removed = List<(K, V)>(), covered = 0
  while not pass.is_finished and covered < budget {
    swept = until_done(map, () => map.sweep_at(pass.stripe, pass.cursor, expiry))
    covered += swept.buckets
    pass.go_on_from(swept.next, stripe_count)
    for entry in take swept.removed { removed.push(entry.slot.into_key_and_value()) }
  }

  SweepResult { removed, is_finished: pass.is_finished }
}

fn Pass.go_on_from(edit self, next: Cursor, stripe_count: Size) {
  if next < end_cursor {
    @cursor = next
  } else if @stripe + 1 < stripe_count {
    self = Pass { stripe: @stripe + 1 }
  } else {
    @is_finished = true
  }
}

// Returns how full each stripe is. It looks at one stripe at a time, and migrates nothing.
pub fn stats<K: Hashable, V: Copy + Owned>(map: port Stripe<K, V>) -> List<Stats> {
  List.filled_by(map.count_stripes(0), index => read_past_moves(map, () => map.stats(index)))
}

// Returns the number of entries. That's exact unless other threads change the map meanwhile.
pub fn size<K: Hashable, V: Copy + Owned>(map: port Stripe<K, V>) -> Int {
  stats(map).sum(each => each.entries)
}
