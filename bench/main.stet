// Times the map beside a Map behind one lock. The argument is the number of keys.
import cores
import random
import stripedmap

locked port Striped = stripedmap.Stripe<Int, Int>
locked port OneLock = PlainMap { insert, get, increment, move, remove }

type PlainMap { entries: Map<Int, Int> = Map() }

fn PlainMap.insert(edit self, key: Int, value: Int) { @entries[key] = value }
fn PlainMap.get(self, key: Int) -> Int? { @entries.get(key) }

fn PlainMap.increment(edit self, key: Int) {
  if edit @entries.get(key) is some(value) { value += 1 }
}

fn PlainMap.remove(edit self, key: Int) -> Int? { @entries.swap_remove(key) }

fn PlainMap.move(edit self, from: Int, to: Int) {
  if not @entries.has(to) and @entries.swap_remove(from) is some(value) { @entries[to] = value }
}

type Job = insert | get | update | move | remove
type Usage {}

Usage is Shown {
  fn text(self) -> Text {
    "the only argument is the number of keys, which is at least 1"
  }
}

fn increment(edit value: Int) { value += 1 }

fn call_striped(job: Job, key: Int) {
  match job {
    :insert => _ = stripedmap.insert(Striped, key, 0)
    :get => _ = stripedmap.get(Striped, key) else panic("it was inserted")
    :update => _ = stripedmap.update(Striped, key, increment(_))
    :move => _ = stripedmap.move(Striped, key, ~key)
    :remove => _ = stripedmap.remove(Striped, ~key) else panic("it was moved")
  }
}

fn call_one_lock(job: Job, key: Int) {
  match job {
    :insert => OneLock.insert(key, 0)
    :get => _ = OneLock.get(key) else panic("it was inserted")
    :update => OneLock.increment(key)
    :move => OneLock.move(key, ~key)
    :remove => _ = OneLock.remove(~key) else panic("it was moved")
  }
}

// Each job takes the keys in another order, or both maps would read their entries in sequence. Gets
// and updates go round until there are enough to time.
fn keys_for(job: Job, count: Size) -> List<Int> {
  calls = if job is :get | :update { max(count, 4_000_000) } else { count }
  var keys = List.filled_by(calls, index => index % count), rng = random.new(u64(Int(job)))
  rng.shuffle(edit keys)
  keys
}

fn print_rates(name: Str, threads: Int, count: Int, call: concurrent fn(Job, Int)) {
  var line = "{name}, {threads.with_noun("thread", "threads")}".pad_end(22)
  for job in Job.all {
    keys = keys_for(job, count)
    start = Clock.monotonic()
    cores.each(threads, thread => {
      for index in thread..keys.size by threads { call(job, keys[index]) }
    })

    rate = F64(keys.size) / (Clock.monotonic() - start).float_seconds() / 1e6
    line.add(rate.to_fixed(1).pad_start(8))
  }

  Console.print(line)
}

fn print_slowest_inserts(name: Str, count: Int, call: fn(Job, Int)) {
  var slowest = 0s, slow_count = 0
  for key in 0..count {
    start = Clock.monotonic()
    call(:insert, key)
    time = Clock.monotonic() - start
    slowest = max(slowest, time)
    slow_count += Int(time > 1ms)
  }

  Console.print("{name}: the slowest insert took {slowest}, and {slow_count} took over 1ms")
}

fn main() {
  count = match Env.args() {
    [] => 4_000_000
    [arg] if arg.to_int() is some(n) and n >= 1 => n
    else => fail Usage {}
  }

  // These are nested so that no map is dropped until all have been timed. The allocator returns
  // freed memory to the system during some later call, which takes milliseconds.
  with Striped = stripedmap.new<Int, Int>() {
    print_slowest_inserts("striped", count, call_striped)
    with Striped = stripedmap.new<Int, Int>(stripedmap.Options { stripes: 1 }) {
      print_slowest_inserts("one stripe", count, call_striped)
      with OneLock = PlainMap {} { print_slowest_inserts("one lock", count, call_one_lock) }
    }
  }

  Console.print("million calls a second{Job.all.map(job => job.name.pad_start(8)).join("")}")
  for threads in [1, cores.count()] {
    with Striped = stripedmap.new<Int, Int>() {
      print_rates("striped", threads, count, call_striped)
    }

    with OneLock = PlainMap {} { print_rates("one lock", threads, count, call_one_lock) }
  }
}
