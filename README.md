# stripedmap
A hash map that many threads share. Its buckets are divided among separately locked stripes. When a stripe fills, each call that passes through it migrates a few buckets and leaves forwarding marks, so nobody waits for a whole rehash.

Add it with `stet add DIR local/stripedmap`, where DIR is this folder, and write `may use Random`, indented, below its entry in your package.stet. That's for the hash's secret. Then make a locked port for each map, and provide it around the call that starts your threads.

```stet
import cores
import local/stripedmap

locked port Visits = stripedmap.Stripe<Text, Int>

fn add(edit count: Int, more: Int) { count += more }

fn main() {
  with Visits = stripedmap.new<Text, Int>() {
    stripedmap.insert(Visits, "guest", 0)
    cores.each(4, _ => {
      if not stripedmap.update(Visits, "guest", add(_, 10)) { Console.print("the guest has left") }
    })

    if stripedmap.move(Visits, "guest", "ann") == :moved {
      stripedmap.for_each(Visits, (name, count) => Console.print("{name}: {count}"))
    }
  }
}
```

It prints:

```text
ann: 40
```

demo/main.stet is a longer example, with a table of sessions that expire. `stet run demo/main.stet` runs it.

| Call | What it does |
|-|-|
| `new(options)` | Makes an empty map. The `Options` are `stripes` (64), `max_load_percent` (75) and `quota` (8), which is the most buckets that one call migrates. |
| `get(map, key)` | Returns a copy of the value. |
| `insert(map, key, value)` | Stores the value, and returns the one that it replaced. |
| `insert_new(map, key, value)` | Stores it only if the key has none, and says whether it did. |
| `remove(map, key)` | Takes the value out and returns it. |
| `remove_keys(map, keys)` | Removes each key of a list in turn. Returns the keys that were there with their values, in the list's order. |
| `update(map, key, change)` | Changes the value in place, and says whether the key was there. `change` is a named function, which runs with the stripe locked. **A panic in it ends the process.** |
| `check(map, key, stays)` | Like `update`, but `stays` also says whether the entry stays, and if not it's removed at the same instant. Returns `:missing`, `:kept(copy)` or `:removed(value)`, with the value as changed. **A panic in `stays` ends the process.** |
| `move(map, from, to)` | Moves a value to a free key atomically. Returns `:moved`, or else `:missing` or `:occupied` with nothing changed. |
| `for_each(map, visit)` | Visits copies of the entries with no lock held, so `visit` may change the map. It isn't a snapshot, unless you put it inside `atomic Visits { … }`, which holds up every other caller. |
| `sweep(map, edit pass, budget, has_expired)` | Takes the next slice of a pass, which `Pass.new()` starts, and removes the expired entries there. Returns their keys and values as `removed`, and `is_finished`. **A panic in `has_expired` ends the process.** |
| `size(map)`, `stats(map)` | Count the entries, or each stripe's entries and buckets, one stripe at a time. |

A key is an Int, a u64, a Text or a type of yours that's `Hashable`, as stripedmap.stet shows. Buckets are picked by SipHash with a random secret, so keys may come from outside. A key has to equal itself: a value that's stored or moved under a key with a NaN in it can't be looked up, and only a sweep can remove it. A value is anything that can be copied.

A map has 1 to 128 stripes. The load is judged for each stripe, so the first one starts to grow before the whole map is past the load. A stripe holds at least 2^32 - 1 entries, and one that has no more room ends the process, as running out of memory does. A map never shrinks. A removed entry's room is reused, and memory is freed when the map's `with` ends.

## Removing a list of keys
```stet
import local/stripedmap

// Each session's value is the name of its device.
locked port Devices = stripedmap.Stripe<Text, Text>

fn sign_out_everywhere(tokens: [Text]) {
  // If this task is stopped, it loses at most the sessions of one part.
  for part in tokens.chunks(1000) {
    for (_, device) in stripedmap.remove_keys(Devices, part) {
      Console.print("signed out of {device}")
    }
  }
}

fn main() {
  with Devices = stripedmap.new<Text, Text>() {
    stripedmap.insert(Devices, "7f3a", "a phone")
    sign_out_everywhere(["7f3a", "c210"])
  }
}
```

It prints:

```text
signed out of a phone
```

- **It gives the same values, and leaves the same entries,** as removing the keys one after another. A missing key is passed over, so one that's listed twice is returned once, unless it's stored again in between.
- **Each key goes at an instant of its own,** so other calls may come between two keys. A value that's moved meanwhile to a key that has had its turn stays.
- **A task that may be stopped should give a long list in parts,** and deal with each answer before the next, as the sample does. A server's request is stopped after 250 ms of processor time by default, which is too little for a million keys. "Stopped tasks" below says what it loses.
- **It holds up other callers only briefly.** However long the list, the call holds a lock for one key at a time, and migrates at most one quota in all. An iteration's visitor may call it.

## Expiry
Iterating and then removing would throw out a session that's refreshed in between. `check` and `sweep` test an entry and remove it at one instant, so they never do.

```stet
import local/stripedmap

// Each session's value is the time when it expires.
locked port Sessions = stripedmap.Stripe<Text, Moment>

fn renew(edit expires: Moment, now: Moment) -> Bool {
  if expires <= now { return false }
  expires = now + 30m
  true
}

fn resume_session(token: Str) -> Bool {
  stripedmap.check(Sessions, token, renew(_, Clock.now())) is :kept(_)
}

fn has_expired(_token: Str, expires: Moment, now: Moment) -> Bool { expires <= now }

fn expire_sessions() {
  var pass = stripedmap.Pass.new()
  loop {
    slice = stripedmap.sweep(Sessions, edit pass, 1000, has_expired(_, _, Clock.now()))
    for (token, _) in slice.removed { Console.print("{token} has expired") }
    if slice.is_finished { return }
  }
}

fn main() {
  with Sessions = stripedmap.new<Text, Moment>() {
    stripedmap.insert(Sessions, "7f3a", Clock.now() + 10m)
    stripedmap.insert(Sessions, "c210", Clock.now() - 10m)
    if resume_session("7f3a") { Console.print("7f3a is renewed") }
    expire_sessions()
  }
}
```

It prints:

```text
7f3a is renewed
c210 has expired
```

- **A pass** is a small plain value that holds nothing of the map's. Between slices it may wait, go on in another thread or be dropped, and the budget and the test may change. Several may run at once, also beside an iteration or from its visitor. A pass is for one map, and on another it may miss entries.
- **A finished pass** has removed every entry that was there and expired from its start, unless another call changed, moved or removed it first. One that's added or moved meanwhile may be left for the next pass. A further slice does nothing.
- **The budget** is a number of buckets, empty or not, and is at least 1. A slice covers at least that many, unless it finishes the pass. **With the default options it goes over by at most 1,023 buckets.** With any options, it goes over by at most 102,400 / `max_load_percent`, or 1 if that's more, and never by more than 16,383. However large the budget, it holds a lock for only one block of buckets at a time.
- **A function's arguments are copied for each call,** which for a sweep is each slice. That's so for `update` and `check` too. It costs nothing for a time or a number, but a set of a million names takes some 30 ms to copy, so a pass of a few hundred slices takes seconds. Making the function once, before the loop, helps only in some builds. Keep a large argument in a `Frozen`, which is shared and not copied:

```stet
import local/stripedmap

locked port Visits = stripedmap.Stripe<Text, Int>

fn is_banned(name: Str, _visits: Int, banned: Frozen<Set<Text>>) -> Bool { banned.value.has(name) }

fn remove_banned(banned: Frozen<Set<Text>>) {
  var pass = stripedmap.Pass.new()
  loop {
    slice = stripedmap.sweep(Visits, edit pass, 1000, is_banned(_, _, banned))
    for (name, _) in slice.removed { Console.print("{name} is banned") }
    if slice.is_finished { return }
  }
}

fn main() {
  // Freeze it once, and not for each call.
  banned = Frozen.of(Set<Text>.of(["eve", "mallory"]))
  with Visits = stripedmap.new<Text, Int>() {
    stripedmap.insert(Visits, "eve", 3)
    remove_banned(banned)
  }
}
```

It prints:

```text
eve is banned
```

## Stopped tasks
A task can be stopped by a limit on its processor time or its memory, as a server's requests are. **If a task is stopped in a call, the values that the call had taken out of the map are dropped with it, and no other value is lost.** The calls that take values out are `remove`, `remove_keys`, `sweep`, a `check` that says the entry goes, and an `insert` that replaces a value. A task that's stopped in any other call, even halfway through a `move`, loses nothing of the map's.

A value that's returned counts toward the task's memory, so a single large one can stop it. An answer that the task hasn't dealt with yet goes with it too. So where a task may be stopped, give a long list in parts and a sweep a small budget, and leave it room for the largest value.

## How it works
- **Growth** (buckets.stet). A stripe doubles in place, by splitting its buckets in order. Its lists grow by segments (segmented.stet), so nothing large is ever copied, cleared or freed.
- **A search** usually waits for one cache miss. Neighboring buckets share a group (groups.stet), which holds their first five entries itself, and only the rest are in a chain (chains.stet). A Text key of up to 32 bytes is stored there too (slots.stet), unless its type is a refined one.
- **Iteration and sweeps** go through the hashes a block at a time, in an order that growth doesn't change. So a pass only has to keep a stripe and a cursor.
- **A move** (moves.stet) within one stripe is a single step, and copies nothing. One to another stripe marks the old entry, stores a copy under the new key, and drops the old entry. Nobody who meets the mark waits for the mover, so a thread that's stopped halfway loses nothing and blocks nobody. If the copy has landed, they finish the move. If it hasn't, a reader uses the old entry and lets the move go on. A change to that entry, a check of it, a sweep that finds it expired or another move from or onto its key calls the move off, and it starts again. Any number of entries may be leaving a stripe at once (departures.stet), so a move whose two keys nobody else touches takes one try.

## What's proved
A call is made of steps, each of which holds one stripe's lock. The rules below are proved at any size and partway through any growth. Most are about a single step. A sentence marked proved.stet is about several, whatever other threads do in between.
- **No step loses an entry.** A step that gets, inserts, updates or removes a key answers as a plain map would, and changes no other key. Migration changes no entry, and a forwarding mark always leads to the key's bucket.
- **A move within a stripe** takes the value from one key and gives it to the other in one step, and changes no other key. It's refused, with no entry changed, just if the first key is missing or the second is in use.
- **The parts of a move to another stripe.** Its first step marks the entry and copies its value. No step changes a marked entry until the move ends, and a step that returns its value says which move it's in. The copy lands only under a key that's free, and only once: after a try has landed, been refused or been called off, it can't land. Ending the move drops the old entry just if it's told that the copy landed, and ending it again changes nothing.
- **Reads.** `get`, `for_each`, `size` and `stats` never take the step that calls a move off (proved.stet).
- **Moves of other keys.** A step on a key is blocked only by a move of that key, or for a move's first step, of one of its two. A call on a key, a move or a list calls off only a move that has blocked it (proved.stet).
- **Iteration's step** reads one block of a stripe, and gets each entry there once, and nothing else. Reading a stripe's blocks in order meets a key that's there throughout exactly once, however the stripe changes between blocks (proved.stet).
- **A check** keeps or removes an entry as its function says of the value that the key has in that step. It returns the changed value, and changes no other key.
- **A sweep's step** removes just the entries in its block that the test finds expired in that step. It returns each of them once, and changes no other key. Sweeping all of a stripe's blocks in order can't leave behind a key that's there and expired throughout, however the stripe changes between blocks (proved.stet).
- **Sweeping migrates nothing,** and calls off a move only if it has found that entry expired (proved.stet).
- **A list of keys.** `remove_keys` tries to remove every key on its list, and no other key. Its answer has each value that it removed, with its key, and no other value (proved.stet).
- **The load.** Growth starts only when the stripe holds more entries than the chosen load allows, not counting any that are on their way out.
- **The quota.** A step migrates no more buckets than the quota, and no other bucket's entries leave their group. A whole call migrates in one step at most, whatever moves it meets and however long its list, and `for_each`, `size` and `stats` in none (proved.stet).

It's also proved that `new` gives each stripe the chosen load and quota, and a secret of 16 random bytes.

The proofs have these limits.
- They cover the calls that return, so they don't rule out a panic or an endless loop.
- They're for the types and functions that this package's own programs use. The sentences marked proved.stet are for maps from Int to Int, with a sweep for the values below any limit. The rest also cover Text, a record and a refined type as keys, and several types of value.
- They don't cover a key with a NaN in it, and nothing checks that your own `hash_into` treats equal keys alike.

If your program has no claims, its `stet release` repeats none of these proofs, whatever its types and functions. If it has any, its release repeats those about how the table is laid out, so it doesn't prove all of these rules for your map.

## What's only tested
Apart from the rules above, nothing is proved of how steps are put together into calls. That's tested against a plain Map, with overlapping callers in simulation (tests/), and on real threads (test/).
- A call goes to its key's stripe and takes effect at one instant, so no update is lost between threads.
- The steps of a move are taken in the right order, so a value is never under both keys or neither, even if its mover stops halfway. One whose keys nobody else touches takes one try. Whoever ends a move says rightly whether its copy landed. A reader uses a marked entry only if it was still there at some point in the call, and lets that move go on.
- `for_each` reads every block of every stripe in order, and gives its visitor each entry that it reads. It ends however many keys its visitor adds: n keys and k more at each visit make at most n + kn visits, and its memory goes by the keys that are added.
- A pass of `sweep` goes through every block of every stripe in order, and returns all that its steps removed. A value that `sweep` or `check` removes goes to just one caller and is then under no key, even if it was being moved. A move that's refused or stopped shelters nothing.
- `remove_keys` removes and answers in its list's order. Each value goes to just one caller, once, with every update, and is then under no key, even if it was being moved. It doesn't copy the values.
- A slice covers its budget, and goes over by no more than is said above. It doesn't copy the values that stay, and a pass from another map does no harm.
- A stopped task loses only what its call had taken out, which for a list or a slice is only listed or expired entries. A pass can be taken again from where the stopped slice began.
- A panic in the function of an `update`, a `check` or a `sweep` ends the process (test/panics.sh).
- The keys that `for_each` gives, and that `sweep` tests and returns, are the ones that were stored, and `size` and `stats` report the right counts.
- Every call on a key helps a growth along, so the map does grow once it's past the load.
- Which keys share a bucket depends on every byte of the secret.
- A program that imports the package is released, whatever it sweeps with (test/releases.sh). With claims of its own, that's tried for a float and a set in the key (slow/releases_with_claims.sh).
- The samples in this file run, and print just what they show. Those of a long list and a large argument are tried at a real size (test/readme.sh).
- No call copies a whole table. A segment has all its room from the start, and iteration's blocks stay short at a high load.

Many indexes and counts are checked at run time. The time that a call takes is only measured, and there's no fixed limit on how often a call tries again when threads fight over a key that's being moved, by changing, moving or expiring it.

## Speed
These times are from four cores where a cache miss costs 150 ns.

`stet build bench/sessions.stet -o tmp/sessions && tmp/sessions text` times a busy server's table of sessions, and `int` does so with ids as keys. Four threads grow it to two million sessions, and then make twenty million mixed calls, with four full iterations.

| Keys | Time | Peak memory | Slowest call |
|-|-:|-:|-:|
| Ints | 2.6 s | 138 MB | 2 ms |
| Texts of 32 bytes | 3.2 s | 210 MB | 2 ms |

The same calls on a map that stores nothing take 1.0 s with Ints, and their slowest takes 1.7 ms, so that's mostly the machine pausing a thread. A program that calls `cores.use_huge_pages()` saves another tenth of the time, for a fifth more memory and more calls that take over 0.1 ms.

bench/main.stet times each kind of call beside a `Map` behind one lock, with 4 million Int keys in random order. The rates are in millions of calls a second.

| | insert | get | update | move | remove | slowest insert |
|-|-:|-:|-:|-:|-:|-:|
| This map, 4 threads | 7.1 | 14.0 | 11.0 | 3.6 | 10.5 | |
| One lock, 4 threads | 6.2 | 12.0 | 4.2 | 2.4 | 3.5 | |
| This map, 1 thread | 3.1 | 4.7 | 4.4 | 2.6 | 4.5 | 0.3 ms |
| One lock, 1 thread | 13.9 | 14.1 | 9.2 | 3.4 | 6.0 | 29 ms |

So use it where several threads share a table, or where a pause for a rehash would hurt. With one thread, a plain `Map` is faster. Values are moved as the map grows, and a group has room for five even when it's empty, so keep a very large one in a `Frozen`.

bench/expiry.stet times a pass over two million sessions with Int keys, while three threads refresh the live ones. It takes 25 ms if none has expired, and 60 ms if half have. With a budget of 1,000 or the largest one, the slowest refresh takes under 0.4 ms, or 1 ms if the map has one stripe. It also times a list of a million of those keys, which takes 0.5 s, or 0.8 s with one stripe. The slowest refresh meanwhile takes 1 to 4 ms.

test/crowded_moves.stet has 64 threads each move an 800 KB value of their own 20 times. That takes under 10 ms with one stripe, and up to 0.4 s with two, where values are copied with a lock held and the threads queue for it. `size`, `for_each` and `sweep` take a lock for each move that they meet, so among such a crowd in two stripes `size` took up to 0.8 s, and a slice up to 3.5 s if those values had expired. Keep such values in a `Frozen`, or use more stripes.

package.counts is a profile of the package's branches, which saves 2 to 6%. After changing the busiest code, take it again with `stet build bench/sessions.stet --profile --for-package -- sh -c 'tmp/sessions int; tmp/sessions text'`.
