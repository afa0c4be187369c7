# Reviews
Both bugs below have since been fixed, and the points for the owner settled. README.md says what holds now.

## 2027-01-07, of 41cc300
One bug, which stops a release. No lost value or wrong answer was found.

### Bug: a program that sweeps a map with a float in its key can't be released
Add the package to a new program as README.md says, and run `stet release` with this as src/main.stet:

```stet
import local/stripedmap

data Spot { x: F64 }

Spot is stripedmap.Hashable {
  fn hash_into(self, edit hasher: stripedmap.Hasher) {
    hasher.add(if @x == 0.0 { 0 } else { @x.bits() })
  }
}

locked port Sessions = stripedmap.Stripe<Spot, Int>

fn has_expired(_key: Spot, value: Int) -> Bool { value < 0 }

fn count_expired() -> Int {
  with Sessions = stripedmap.new<Spot, Int>() {
    var pass = stripedmap.Pass.new()
    stripedmap.sweep(Sessions, edit pass, 1000, has_expired).removed.size
  }
}

fn main() { Console.print("{count_expired()}") }
```

**The right answer** is a release that prints 0. The program has no claim and makes no NaN. README.md allows any `Hashable` key, and even says that a sweep is the way to remove one with a NaN in it.

**What it did.** `stet build` passes and `stet run` prints 0, but the release is refused, with a message that doesn't mention the key:

```
deps/local.stripedmap/buckets.stet:165: not proved: its proof doesn't get past `Expiry.verdict_on`, and Stet can't say why.
release: FAILED: the claim at deps/local.stripedmap/buckets.stet:165 isn't proved.
```

With a claim in the program, `stet prove` fails in the same way. A program that makes every call but `sweep` with this key is released. With `where x.is_finite()` on the key, the sweep's proof passes.

### For the owner to decide
Both are known gaps that could hurt a user.
- **A move can be kept trying for seconds,** though SPEC.md says that the slowest operation must stay short. With 64 threads on four cores, each moving its own 800 KB value in a map of one stripe, the slowest move took 5 s in one run and 8 s in another. With 16 threads, or 64 stripes, it took under 0.5 s, and with four threads 10 ms.
- **A stopped task loses what it removed,** so those sessions are never closed. README.md says so of `sweep` and `remove_keys`, but it's true of a plain `remove` too. A task with a limit of 1 MB removed a value of 50 MB and was stopped for it, so the value left the map and nobody got it.

### What was tried
All of it ran in programs that import the package.
- Every call against a plain model, at 48 choices of options from the smallest to the largest. Keys included extreme Ints, texts on both sides of 32 bytes, a variant, a refined type and a hash with only three values. Values included optionals, `()` and `Frozen`.
- Four and sixteen real threads that mixed moves, updates, checks, sweeps, lists and iteration on a few keys during growth. Every value and update was accounted for, and counts inside `atomic` were exact.
- Movers stopped at arbitrary points by a limit on CPU time, and `get`, `for_each` and `move` stopped by one on memory. Nothing was lost or left locked.
- 60 million keys in one stripe, where the slowest insert took 1 ms, and then one list of them all. A list from a visitor, at each of a million keys.
- A list of one key 30 million times, and endless passes and iterations over one stripe, beside other callers. Their slowest call took 23 ms, with every core busy.
- A turnover of 24 million text keys between threads, which stayed at about 40 MB.
- A value moved to a NaN key, which only a sweep removed, as README.md says.
- `stet release` of README.md's samples, and of programs with other keys, values and functions, such as a recursive value and a test with a loop. Only the one above failed.

## 2027-01-07, a second review, of f8ee3f6
One more bug that stops a release. No wrong answer was found, and no value was lost by a call that returned. The code hasn't changed since the first review, so its bug is still open too.

### Bug: whether a program that sweeps can be released depends on the name of its key's type
Add the package to a new program as README.md says, and run `stet release` with this as src/main.stet:

```stet
import local/stripedmap

data Team { members: Set<Int> }

Team is stripedmap.Hashable {
  fn hash_into(self, edit hasher: stripedmap.Hasher) {
    for m in @members.keys().sorted() { hasher.add(m) }
  }
}

fn is_closed(k: Team, _v: Int) -> Bool { k.members == Set.of([1, 2]) }
locked port Sessions = stripedmap.Stripe<Team, Int>

fn main() {
  with Sessions = stripedmap.new<Team, Int>() {
    var pass = stripedmap.Pass.new()
    Console.print("{stripedmap.sweep(Sessions, edit pass, 1000, is_closed).removed.size}")
  }
}
```

**The right answer** is a release that prints 0. The program has no claim, and its key is `Hashable` and equals itself. README.md warns only of a key that can hold a NaN, and this one has no float.

**What it did.** `stet run` prints 0, but the release is refused:

```
deps/local.stripedmap/slots.stet:75: not proved: no proof was found. The search reached its limit where the function ends at line 79, …
  This is for `Slot.has_expired<Team, Int>`.
release: FAILED: the claim at deps/local.stripedmap/slots.stet:75 isn't proved.
```

With `Team` renamed to `Room`, and no other change, it's released. Named `Group`, it's refused. It's narrow: every refusal had a Set in the key, and a test that builds a Set to compare it with. With `k.members.has(7)` as the test, it's released.

### For the owner to decide
- **In a server with the default limits, a long list loses sessions.** It's settled that a stopped task drops what it had removed, but README.md also says that a list "may be of any length", and a request is stopped after 250 ms of CPU time. On a map of three million text keys, a request gave `remove_keys` a million of them, as after a leak of tokens. It got a 500, and 343,534 sessions were gone without being returned, so they could never be closed. A list of 100,000 took 60 ms and was fine. README.md doesn't say to split a long list.
- **A sweep that's written as README.md shows can take minutes, if its test has a large argument.** The sample makes its test anew for each slice, which copies the arguments. With `is_banned(_, _, banned)`, a Set of a million names and a budget of 1,000, a pass over two million sessions took 163 s. With the Set in a `Frozen` it took 0.4 s, and making the test once before the loop avoids it too. `stet check` warns of the copy, so this isn't counted as a bug.
- **A stopped `check` or `insert` loses a value too,** as the first review found of `remove`. A task with a limit of 1 MB was stopped for the 48 MB value that it had removed or replaced, and nobody got that value.

### What was tried
All of it ran in programs that import the package.
- A real HTTP server on four cores, whose requests filled the map with three million keys while others updated one. No update was lost, and iteration, `size` and a pass counted rightly.
- Four cores running some 18,000 tasks that made every call on values with texts, lists and a `Frozen`, with a quarter of the tasks stopped by limits on memory or CPU time. No value was damaged, and twice as long a run took 15 MB. Four million inserts from tasks with a limit of 1 MB were never stopped for the map's growth.
- A stripe grown to its last doubling, of 2^32 buckets, with iteration partway and at the end, and then a pass and a `get` of each key.
- A key with an `==` of its own, which ignores case, against a plain model. That also ran as JavaScript and as Wasm.
- Arrays of up to 256 KB as values, and a list of 80 MB that's updated, moved and swept past.
- A move against threads that kept updating its key, and `get`, `update`, `size` and `for_each` against threads that kept moving, with values of up to 100 KB. None was starved: the slowest call on a key took 52 ms, with 16 threads on four cores.
- `stet release` of about 50 programs. Their keys included distinct, `Frozen` and recursive types, and their values included stored functions and types with claims. Only variants of the one above failed.
