# stripedmap
This is a hash map for Stet programs in which many threads share one table, such as a server's sessions. The table is divided into *stripes*, each with its own lock, so threads seldom wait for each other. When a stripe fills, each call that passes through it *migrates* a few of its buckets to the larger table, so nobody waits for a whole rehash.

Use it where several threads change one table, or where a pause for a rehash would hurt. A plain `Map` is better if only one thread uses the table, since it's simpler and often several times as fast. It's also better if you need the entries in the order that they were added.

## Getting started
These commands make a program that uses the package. DIR is the folder that this file is in. The last one lets the package draw a random secret for its hash.

```sh
stet new visits tool empty
cd visits
stet add DIR local/stripedmap
echo '  may use Random' >>package.stet
```

Put this in src/main.stet, and run it with `stet run`. Each map is a locked port, which you provide around the call that starts your threads. Here four threads add to a guest's count, and then the count moves to the guest's real name.

```stet
import cores
import local/stripedmap

locked port Visits = stripedmap.Stripe<Text, Int>

fn add(edit count: Int, more: Int) { count += more }

fn main() {
  with Visits = stripedmap.new<Text, Int>() {
    stripedmap.insert(Visits, "guest", 0)
    cores.each(4, _ => {
      if not stripedmap.update(Visits, "guest", add(_, 10)) { Console.print("the guest has left") }
    })

    if stripedmap.move(Visits, "guest", "ann") == :moved {
      stripedmap.for_each(Visits, (name, count) => Console.print("{name}: {count}"))
    }
  }
}
```

It prints:

```text
ann: 40
```

For a longer example, with a table of sessions that expire, run `stet run demo/main.stet` in this folder.

## What's proved and what's only tested
The map makes six promises, which come from SPEC.md. What's proved holds at any size, and partway through any growth. The tests compare the map with a plain `Map`, and race its callers in simulation and on real threads.

1. **No update is lost.** It's proved that while a call holds a stripe's lock, it gets, inserts, updates or removes its key as a plain map would, and changes no other key. It's also proved that growth changes no entry. It's only tested that each call goes to the right stripe, and takes effect at one instant when threads overlap.
2. **A moved value is never under both keys or neither.** If the two keys share a stripe, it's proved that the value leaves one as it reaches the other. For a move between stripes, the promise itself is only tested, even if the moving thread is stopped halfway. What's proved there is that the value can't change while it's moving, and that each try stores it at most once, and only under a free key.
3. **Iteration returns every entry that was present throughout exactly once.** It's proved that reading a stripe from start to finish meets such an entry exactly once, however the stripe grows meanwhile, and meets nothing that isn't stored. It's only tested that `for_each` reads every stripe in that way, and gives your function all that it reads.
4. **Growth starts only past the chosen load.** This is proved for each stripe. It's only tested that every call on a key helps a growth along, so that the map does grow.
5. **No call migrates more than its quota.** This is proved for every call, however often it has to try again and however long its list of keys.
6. **The slowest call stays short.** This isn't proved. It's tested that the table grows without being copied, and that iteration holds a lock for only a small part of a stripe. The times under "Speed" are only measured.

These other rules are proved too.
- `check` and `sweep` remove an entry only for the value that it has at that instant. Sweeping a stripe from start to finish leaves no entry that was there and expired throughout. It's only tested that a pass covers every stripe, keeps to its budget and returns all that it removed.
- `remove_keys` tries every key on its list and no other, and returns just the values that it removed. The order of its answer is only tested.
- `get`, `for_each`, `size` and `stats` never make a move start again. Any other call does so only for a move of a key that it names, or of an entry that it finds expired.
- `sweep`, `for_each`, `size` and `stats` migrate nothing.
- `new` gives each stripe the chosen load and quota, and a secret of 16 random bytes. It's only tested that a key's bucket depends on all of them.

Nothing else on this page is proved. For instance, it's only tested that `size` counts rightly, that a removed value goes to just one caller, and that a stopped task loses no more than is said below.

The proofs have these limits.
- They cover the calls that return, so they don't rule out a panic or an endless loop. Many indexes and counts are checked at run time.
- They're for the types and functions that this package's own programs use. Those about a whole call or a whole stripe (proved.stet) are for maps from Int to Int, with a sweep for the values below any limit. The rest also cover Text, a record and a refined type as keys, and several types of value.
- They don't cover a key with a NaN in it, and nothing checks that your own `hash_into` treats equal keys alike.
- Releasing your program doesn't prove these rules for your map. If your program has no claims, `stet release` repeats none of the proofs. If it has any, it repeats those about how the table is laid out.

## The calls
| Call | What it does |
|-|-|
| `new(options)` | Makes an empty map. The `Options` are `stripes` (64), `max_load_percent` (75), which is the most entries for each 100 buckets, and `quota` (8), which is the most buckets that one call migrates. |
| `get(map, key)` | Returns a copy of the value. |
| `insert(map, key, value)` | Stores the value, and returns the one that it replaced. |
| `insert_new(map, key, value)` | Stores it only if the key has none, and says whether it did. |
| `remove(map, key)` | Takes the value out and returns it. |
| `remove_keys(map, keys)` | Removes each key of a list in turn. Returns the keys that were there with their values, in the list's order. |
| `update(map, key, change)` | Changes the value in place with a named function, and says whether the key was there. |
| `check(map, key, stays)` | Is like `update`, but `stays` also says whether the entry stays, and if not it's removed at the same instant. Returns `:missing`, `:kept(copy)` or `:removed(value)`, with the value as changed. |
| `move(map, from, to)` | Moves a value to a free key atomically. Returns `:moved`, or else `:missing` or `:occupied` with nothing changed. |
| `for_each(map, visit)` | Visits copies of the entries with no lock held, so `visit` may make any call on the map. |
| `sweep(map, edit pass, budget, has_expired)` | Takes the next slice of a pass over the map, and removes the expired entries there. Returns their keys and values as `removed`, and `is_finished`. |
| `size(map)`, `stats(map)` | Count the entries, or each stripe's entries and buckets. |

A key is an Int, a u64, a Text or a type of yours that's `Hashable`, as stripedmap.stet shows. Buckets are picked by SipHash with a random secret, so keys may come from outside. A value is anything that can be copied.

## Limits and warnings
- **A panic in the function of an `update`, a `check` or a `sweep` ends the process,** since it runs with a stripe locked.
- **A stopped task drops the values that its call had taken out of the map.** No other value is lost. See "Stopped tasks".
- **`for_each`, `size` and `stats` aren't snapshots,** unless you put them inside `atomic Visits { … }`, which holds up every other caller.
- **A key has to equal itself.** A value that's stored or moved under a key with a NaN in it can't be looked up, and only a sweep can remove it.
- **Keep a very large value in a `Frozen`.** A move between stripes copies it with a lock held, growth moves it, and the table keeps spare room for values. Do the same for a function's large argument, as "Large arguments" shows.
- **A call may try again without limit** when threads fight over a key that's being moved, by changing, moving or expiring it.
- **A map has 1 to 128 stripes.** The load is judged for each, so the first one starts to grow before the whole map is past the load. A stripe holds at least 2^32 - 1 entries, and one that has no more room ends the process, as running out of memory does.
- **A map never shrinks.** A removed entry's room is reused, and memory is freed when the map's `with` ends.

## Removing a list of keys
```stet
import local/stripedmap

// Each session's value is the name of its device.
locked port Devices = stripedmap.Stripe<Text, Text>

fn sign_out_everywhere(tokens: [Text]) {
  // If this task is stopped, it loses at most the sessions of one part.
  for part in tokens.chunks(1000) {
    for (_, device) in stripedmap.remove_keys(Devices, part) {
      Console.print("signed out of {device}")
    }
  }
}

fn main() {
  with Devices = stripedmap.new<Text, Text>() {
    stripedmap.insert(Devices, "7f3a", "a phone")
    sign_out_everywhere(["7f3a", "c210"])
  }
}
```

It prints:

```text
signed out of a phone
```

`remove_keys` gives the same values, and leaves the same entries, as removing the keys one after another, and doesn't copy the values. A missing key is passed over, so one that's listed twice is returned once, unless it's stored again in between. However long the list, the call holds a lock for one key at a time, so other calls may come between two keys. A value that's moved meanwhile to a key that has had its turn stays.

## Expiry
Iterating and then removing would throw out a session that's refreshed in between. `check` and `sweep` test an entry and remove it at one instant, so they never do.

```stet
import local/stripedmap

// Each session's value is the time when it expires.
locked port Sessions = stripedmap.Stripe<Text, Moment>

fn renew(edit expires: Moment, now: Moment) -> Bool {
  if expires <= now { return false }
  expires = now + 30m
  true
}

fn resume_session(token: Str) -> Bool {
  stripedmap.check(Sessions, token, renew(_, Clock.now())) is :kept(_)
}

fn has_expired(_token: Str, expires: Moment, now: Moment) -> Bool { expires <= now }

fn expire_sessions() {
  var pass = stripedmap.Pass.new()
  loop {
    slice = stripedmap.sweep(Sessions, edit pass, 1000, has_expired(_, _, Clock.now()))
    for (token, _) in slice.removed { Console.print("{token} has expired") }
    if slice.is_finished { return }
  }
}

fn main() {
  with Sessions = stripedmap.new<Text, Moment>() {
    stripedmap.insert(Sessions, "7f3a", Clock.now() + 10m)
    stripedmap.insert(Sessions, "c210", Clock.now() - 10m)
    if resume_session("7f3a") { Console.print("7f3a is renewed") }
    expire_sessions()
  }
}
```

It prints:

```text
7f3a is renewed
c210 has expired
```

- **A pass** is a small plain value that holds nothing of the map's. Between slices it may wait, go on in another thread or be dropped, and the budget and the test may change. Several may run at once, also beside an iteration. On another map a pass may miss entries, but does no other harm.
- **A finished pass** has removed every entry that was there and expired from its start, unless another call changed, moved or removed it first. One that's added or moved meanwhile may be left for the next pass. A further slice does nothing, on any map.
- **The budget** is a number of buckets, empty or not, and is at least 1. A slice covers at least that many, unless it finishes the pass. With the default options it goes over by at most 1,023 buckets. With any options, it goes over by at most 102,400 / `max_load_percent`, or 1 if that's more, and never by more than 16,383. However large the budget, it holds each lock only briefly.

## Large arguments
The arguments of your function are copied for each `update`, each `check` and each slice of a sweep. That costs nothing for a time or a number, but a set of a million names takes some 30 ms to copy, so a pass of a few hundred slices takes seconds. Making the function once, before the loop, helps only in some builds. Keep a large argument in a `Frozen`, which is shared and not copied.

```stet
import local/stripedmap

locked port Visits = stripedmap.Stripe<Text, Int>

fn is_banned(name: Str, _visits: Int, banned: Frozen<Set<Text>>) -> Bool { banned.value.has(name) }

fn remove_banned(banned: Frozen<Set<Text>>) {
  var pass = stripedmap.Pass.new()
  loop {
    slice = stripedmap.sweep(Visits, edit pass, 1000, is_banned(_, _, banned))
    for (name, _) in slice.removed { Console.print("{name} is banned") }
    if slice.is_finished { return }
  }
}

fn main() {
  // Freeze it once, and not for each call.
  banned = Frozen.of(Set<Text>.of(["eve", "mallory"]))
  with Visits = stripedmap.new<Text, Int>() {
    stripedmap.insert(Visits, "eve", 3)
    remove_banned(banned)
  }
}
```

It prints:

```text
eve is banned
```

## Stopped tasks
A task can be stopped by a limit on its processor time or its memory. A server's request is stopped after 250 ms of processor time by default, which is too little for a list of a million keys.

If a task is stopped in a call, the values that the call had taken out of the map are dropped with it. The calls that take values out are `remove`, `remove_keys`, `sweep`, a `check` that says the entry goes, and an `insert` that replaces a value. A task that's stopped in any other call, even halfway through a `move`, loses nothing of the map's. A pass can be taken again from where its stopped slice began.

A value that's returned counts toward the task's memory, so a single large one can stop it. An answer that the task hasn't dealt with yet goes with it too. **So where a task may be stopped, give a long list in parts and a sweep a small budget,** deal with each answer before the next, and leave the task room for the largest value.

## Speed
These rates are in millions of calls a second, with 4 million Int keys in random order (bench/main.stet). They're from four cores where a cache miss costs 150 ns.

| | insert | get | update | move | remove | slowest insert |
|-|-:|-:|-:|-:|-:|-:|
| This map, 4 threads | 7.1 | 14.0 | 11.0 | 3.6 | 10.5 | |
| A `Map` behind one lock, 4 threads | 6.2 | 12.0 | 4.2 | 2.4 | 3.5 | |
| This map, 1 thread | 3.1 | 4.7 | 4.4 | 2.6 | 4.5 | 0.3 ms |
| A `Map` behind one lock, 1 thread | 13.9 | 14.1 | 9.2 | 3.4 | 6.0 | 29 ms |

- **A busy table** (bench/sessions.stet). Four threads add two million sessions, and make twenty million mixed calls. That takes 2.6 s and 138 MB with Int keys, or 3.2 s and 210 MB with Texts of 32 bytes. The slowest call takes 2 ms, which is mostly the machine pausing a thread. Calling `cores.use_huge_pages()` saves a tenth of the time, for a fifth more memory and more calls that take over 0.1 ms.
- **Expiry** (bench/expiry.stet). A pass over two million sessions takes 25 to 60 ms, and another thread's slowest call meanwhile takes up to 1 ms. A list of a million keys takes 0.5 to 0.8 s, and the slowest call up to 4 ms.
- **A crowd of movers** (test/crowded_moves.stet). When 64 threads each move an 800 KB value 20 times, that takes under 10 ms with one stripe, and up to 0.4 s with two. `size`, `for_each` and `sweep` take a lock for each move that they meet. So among such a crowd in two stripes, `size` took up to 0.8 s, and a slice up to 3.5 s if those values had expired. Keep such values in a `Frozen`, or use more stripes.

## Working on the package
Start reading at stripedmap.stet, which has the public calls. Each call is made of steps that hold one stripe's lock (stripe.stet, moves.stet and retries.stet). Below those is one stripe's table (buckets.stet). Each file's first comment says how its piece works. NOTES.md lists the rules that must always hold.

| Where | What's there | What runs it |
|-|-|-|
| NAME.tests | Tests of the insides of NAME.stet | `stet test` |
| tests/ | Tests by subject, nearly all through the public calls, with the slow model and the helpers that they share | `stet test` |
| test/ | Scripts that need a built program, for real threads, real sizes, panics, releases and this page's samples | `stet test --scripts` |
| slow/ | Scripts that take minutes | You do, from this folder, after changing a claim or the code under one |
| proved.stet, proofs/ | The claims about whole calls, and the steps of the longer proofs | `stet prove` |
| bench/ | Benchmarks | `stet build bench/sessions.stet -o tmp/sessions && tmp/sessions text` |

package.counts is a profile of the package's branches, which saves 2 to 6%. After changing the busiest code, take it again with `stet build bench/sessions.stet --profile --for-package -- sh -c 'tmp/sessions int; tmp/sessions text'`.
