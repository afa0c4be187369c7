type SmallKey = Int where 0 <= it < 24
type SmallQuota = Int where 1 <= it <= 5
type Step = put(SmallKey, u8) | remove(SmallKey) | grow(SmallQuota)
type Spread = identity | scattered | colliding

fn Spread.hash(self, key: Size) -> u32 {
  match self {
    :identity => u32(key)
    :scattered => u32(key) *% 0x9e37_79b9
    :colliding => u32(key % 2) *% 0xffff_ffff
  }
}

fn lookup(chains: Chains<Int, Int>, hash: u32, key: Int) -> Int? {
  chains.value(try chains.find(hash, key))
}

test "it agrees with a Map, however the hashes fall" (spread: Spread, steps: List<Step>) {
  var chains = Chains<Int, Int>.new(), model = Map<Int, Int>()
  for step in steps {
    match step {
      :put(key, value) => {
        match chains.find(spread.hash(key), key) {
          some(slot) => chains.value(slot) = value
          none => chains.add(spread.hash(key), key, value)
        }

        model[key] = value
      }
      :remove(key) => {
        removed = chains.find(spread.hash(key), key).map(slot => chains.remove(slot))
        expect removed == model.swap_remove(key)
      }
      :grow(quota) => chains.help_grow(Policy { max_load_percent: 10, quota }, chains.size)
    }

    expect chains.size == model.size
    for key in 0..24 {
      expect lookup(chains, spread.hash(key), key) == model.get(key)
    }
  }
}

test "an entry can be removed from any place in its chain" {
  var chains = Chains<Int, Int>.new()
  for key in 0..3 { chains.add(5, key, key * 10) }
  gone = each(0..3)
  expect chains.remove(chains.find(5, gone) else panic("it was added")) == gone * 10
  for key in 0..3 {
    expect lookup(chains, 5, key) == if key == gone { none } else { key * 10 }
  }
}

test "a steady turnover of keys needs no more memory" {
  var chains = Chains<Int, Int>.new()
  for key in 0..1000 {
    chains.add(u32(key), key, key)
    if key >= 5 and chains.find(u32(key - 5), key - 5) is some(slot) { _ = chains.remove(slot) }
  }

  expect chains.nodes.size == 6
}

test "growth starts with the first entry past the load" {
  (max_load_percent, most) = each((24, 0), (25, 1), (75, 3), (99, 3), (100, 4), (250, 10))
  policy = Policy { max_load_percent, quota: 1 }
  var chains = Chains<Int, Int>.new()
  chains.help_grow(policy, most)
  expect chains.bucket_count() == 4 and not chains.is_growing()
  chains.help_grow(policy, most + 1)
  expect chains.bucket_count() == 5 and chains.is_growing()
}

test "each call marks the next run of buckets, and a growth finishes even if the load falls" {
  policy = Policy { max_load_percent: 75, quota: 3 }
  var chains = Chains<Int, Int>.new()
  chains.help_grow(policy, 4)
  expect List.filled_by(4, i => chains.buckets.at(i).depth > chains.depth)
    == [true, true, true, false]
  expect List.filled_by(8, hash => chains.bucket_of(u32(hash))) == [0, 1, 2, 3, 4, 5, 6, 3]
  chains.help_grow(policy, 0)
  expect chains.bucket_count() == 8 and not chains.is_growing()
}

test "the largest load and quota don't overflow" {
  var chains = Chains<Int, Int>.new()
  chains.help_grow(Policy { max_load_percent: Int.max_value(), quota: 1 }, 1 << 56)
  expect chains.bucket_count() == 4
  chains.help_grow(Policy { max_load_percent: 1, quota: Int.max_value() }, 1)
  expect chains.bucket_count() == 8
}

test "every key is found at every point of many growths" {
  policy = Policy { max_load_percent: each(50, 300), quota: each(1, 7) }
  var chains = Chains<Int, Int>.new()
  for added in 0..150 {
    chains.add(Spread.scattered.hash(added), added, -added)
    before = chains.bucket_count()
    chains.help_grow(policy, chains.size)
    expect chains.bucket_count() - before <= policy.quota
    for key in 0..=added {
      expect lookup(chains, Spread.scattered.hash(key), key) == -key
    }
  }

  expect chains.bucket_count() >= 50
}
