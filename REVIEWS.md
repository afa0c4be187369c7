# Reviews

## 2027-01-07, of 41cc300
One bug, which stops a release. No lost value or wrong answer was found.

### Bug: a program that sweeps a map with a float in its key can't be released
Add the package to a new program as README.md says, and run `stet release` with this as src/main.stet:

```stet
import local/stripedmap

data Spot { x: F64 }

Spot is stripedmap.Hashable {
  fn hash_into(self, edit hasher: stripedmap.Hasher) {
    hasher.add(if @x == 0.0 { 0 } else { @x.bits() })
  }
}

locked port Sessions = stripedmap.Stripe<Spot, Int>

fn has_expired(_key: Spot, value: Int) -> Bool { value < 0 }

fn count_expired() -> Int {
  with Sessions = stripedmap.new<Spot, Int>() {
    var pass = stripedmap.Pass.new()
    stripedmap.sweep(Sessions, edit pass, 1000, has_expired).removed.size
  }
}

fn main() { Console.print("{count_expired()}") }
```

**The right answer** is a release that prints 0. The program has no claim and makes no NaN. README.md allows any `Hashable` key, and even says that a sweep is the way to remove one with a NaN in it.

**What it did.** `stet build` passes and `stet run` prints 0, but the release is refused, with a message that doesn't mention the key:

```
deps/local.stripedmap/buckets.stet:165: not proved: its proof doesn't get past `Expiry.verdict_on`, and Stet can't say why.
release: FAILED: the claim at deps/local.stripedmap/buckets.stet:165 isn't proved.
```

With a claim in the program, `stet prove` fails in the same way. A program that makes every call but `sweep` with this key is released. With `where x.is_finite()` on the key, the sweep's proof passes.

### For the owner to decide
Both are known gaps that could hurt a user.
- **A move can be kept trying for seconds,** though SPEC.md says that the slowest operation must stay short. With 64 threads on four cores, each moving its own 800 KB value in a map of one stripe, the slowest move took 5 s in one run and 8 s in another. With 16 threads, or 64 stripes, it took under 0.5 s, and with four threads 10 ms.
- **A stopped task loses what it removed,** so those sessions are never closed. README.md says so of `sweep` and `remove_keys`, but it's true of a plain `remove` too. A task with a limit of 1 MB removed a value of 50 MB and was stopped for it, so the value left the map and nobody got it.

### What was tried
All of it ran in programs that import the package.
- Every call against a plain model, at 48 choices of options from the smallest to the largest. Keys included extreme Ints, texts on both sides of 32 bytes, a variant, a refined type and a hash with only three values. Values included optionals, `()` and `Frozen`.
- Four and sixteen real threads that mixed moves, updates, checks, sweeps, lists and iteration on a few keys during growth. Every value and update was accounted for, and counts inside `atomic` were exact.
- Movers stopped at arbitrary points by a limit on CPU time, and `get`, `for_each` and `move` stopped by one on memory. Nothing was lost or left locked.
- 60 million keys in one stripe, where the slowest insert took 1 ms, and then one list of them all. A list from a visitor, at each of a million keys.
- A list of one key 30 million times, and endless passes and iterations over one stripe, beside other callers. Their slowest call took 23 ms, with every core busy.
- A turnover of 24 million text keys between threads, which stayed at about 40 MB.
- A value moved to a NaN key, which only a sweep removed, as README.md says.
- `stet release` of README.md's samples, and of programs with other keys, values and functions, such as a recursive value and a test with a loop. Only the one above failed.
