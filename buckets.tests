import ./groups { lane_count }

type SmallKey = Int where 0 <= it < 24
type SmallQuota = Int where 1 <= it <= 5
type Step = put(SmallKey, u8) | remove(SmallKey) | grow(SmallQuota)
type Spread = identity | scattered | colliding

const usual = Policy { max_load_percent: 75, quota: 8 }

// Returns a table whose groups have 2^bits buckets.
fn with_group_bits(bits: GroupBits) -> Buckets<Int, Int> {
  buckets = Buckets<Int, Int>.new(Policy { max_load_percent: 800 >> bits, quota: 100 })
  expect buckets.group_bits == bits
  buckets
}

fn Spread.hash(self, key: Size) -> u32 {
  match self {
    :identity => u32(key)
    :scattered => u32(key) *% 0x9e37_79b9
    :colliding => u32(key % 2) *% 0xffff_ffff
  }
}

fn lookup(buckets: Buckets<Int, Int>, hash: u32, key: Int) -> Int? {
  buckets.value(try buckets.find(hash, key))
}

test "it agrees with a Map, however the hashes fall" (
  spread: Spread,
  bits: GroupBits,
  steps: List<Step>,
) {
  var buckets = with_group_bits(bits), model = Map<Int, Int>()
  for step in steps {
    match step {
      :put(key, value) => {
        match buckets.find(spread.hash(key), key) {
          some(place) => expect buckets.replace_value(place, value) == model.get(key)
          none => buckets.add(spread.hash(key), key, value)
        }

        model[key] = value
      }
      :remove(key) => {
        removed = buckets.find(spread.hash(key), key).map(place => buckets.remove(place))
        expect removed == model.swap_remove(key)
      }
      :grow(quota) => buckets.help_grow(Policy { max_load_percent: 10, quota }, buckets.size)
    }

    expect buckets.size == model.size
    for key in 0..24 {
      expect lookup(buckets, spread.hash(key), key) == model.get(key)
    }
  }
}

test "an entry can be removed from any lane, or any place in a chain" {
  var buckets = Buckets<Int, Int>.new(usual)
  for key in 0..lane_count + 3 { buckets.add(5, key, key * 10) }
  gone = each(0..lane_count + 3)
  expect buckets.remove(buckets.find(5, gone) else panic("it was added")) == gone * 10
  for key in 0..lane_count + 3 {
    expect lookup(buckets, 5, key) == if key == gone { none } else { key * 10 }
  }
}

test "a steady turnover of keys needs no more memory" {
  var buckets = Buckets<Int, Int>.new(usual)
  for key in 0..1000 {
    buckets.add(u32(key), key, key)
    oldest = key - lane_count - 5
    if oldest >= 0 and buckets.find(u32(oldest), oldest) is some(place) {
      _ = buckets.remove(place)
    }
  }

  expect buckets.groups.chains.nodes.size == 6
}

test "growth starts with the first entry past the load" {
  (max_load_percent, most) = each((24, 0), (25, 1), (75, 3), (99, 3), (100, 4), (250, 10))
  policy = Policy { max_load_percent, quota: 1 }
  var buckets = Buckets<Int, Int>.new(usual)
  buckets.help_grow(policy, most)
  expect buckets.bucket_count == 4 and not buckets.is_growing()
  buckets.help_grow(policy, most + 1)
  expect buckets.bucket_count == 5 and buckets.is_growing()
}

test "each call marks the next run of buckets, and a growth finishes even if the load falls" {
  policy = Policy { max_load_percent: 75, quota: 3 }
  var buckets = with_group_bits(1)
  buckets.help_grow(policy, 4)
  expect List.filled_by(2, i => buckets.groups.mark(i))
    == [Mark { depth: 3 }, Mark { depth: 2, migrated: 1 }]
  expect List.filled_by(8, hash => buckets.group_of(u32(hash))) == [0, 0, 1, 1, 2, 2, 3, 1]
  buckets.help_grow(policy, 0)
  expect buckets.bucket_count == 8 and not buckets.is_growing()
}

test "the largest load and quota don't overflow" {
  var buckets = Buckets<Int, Int>.new(usual)
  buckets.help_grow(Policy { max_load_percent: Int.max_value(), quota: 1 }, 1 << 56)
  expect buckets.bucket_count == 4
  buckets.help_grow(Policy { max_load_percent: 1, quota: Int.max_value() }, 1)
  expect buckets.bucket_count == 8
}

test "every key is found at every point of many growths" {
  policy = Policy { max_load_percent: each(50, 300), quota: each(1, 7) }
  var buckets = with_group_bits(each(0, 3, 5))
  for added in 0..150 {
    buckets.add(Spread.scattered.hash(added), added, -added)
    before = buckets.bucket_count
    buckets.help_grow(policy, buckets.size)
    expect buckets.bucket_count - before <= policy.quota
    for key in 0..=added {
      expect lookup(buckets, Spread.scattered.hash(key), key) == -key
    }
  }

  expect buckets.bucket_count >= 50
}

test "groups are sized for the load that the table will really reach" {
  expect group_bits_for(usual) == 3
  expect group_bits_for(Policy { max_load_percent: 1, quota: 1 }) == 3
  expect group_bits_for(Policy { max_load_percent: 1, quota: 1000 }) == max_group_bits
  expect group_bits_for(Policy { max_load_percent: Int.max_value(), quota: 1 }) == 0
}

test "a block has at most about 512 entries, or one bucket, at any load" {
  (max_load_percent, bits) = each((1, 6), (800, 6), (801, 5), (3200, 4), (Int.max_value(), 0))
  expect block_bits_for(Policy { max_load_percent, quota: 8 }) == bits
}

test "a cursor meets each entry once, however the table grows between its blocks" (
  bits: GroupBits,
  block_bits: BlockBits,
  runs: List<u8>,
) {
  var buckets = with_group_bits(bits), met = List<Int>(), cursor: Cursor = 0, step = 0
  buckets.block_bits = block_bits
  for key in 0..200 { buckets.add(Spread.scattered.hash(key), key, -key) }
  while cursor < end_cursor {
    // These runs end anywhere in a group, and add up to several doublings.
    if runs.get(step) is some(run) {
      for _ in 0..if step == 0 { 24 } else { 1 } {
        buckets.help_grow(Policy { max_load_percent: 1, quota: Int(run) + 1 }, 10_000)
      }
    }

    keys = buckets.entries_at(cursor).map(entry => {
      :whole(key, _) = entry.slot else panic("an Int isn't packed")
      key
    })

    expect keys.all(key => buckets.is_in_block(cursor, Spread.scattered.hash(key)))
    met.extend(keys)
    cursor = buckets.next_cursor(cursor)
    step += 1
  }

  expect met.sorted() == List.filled_by(200, key => key)
}

fn is_in_mask(key: Int, _value: Int, mask: u64) -> Bool { (mask >> (key % 64)) & 1 == 1 }

test "sweeping each block removes just the expired entries, and counts every bucket once" (
  spread: Spread,
  bits: GroupBits,
  block_bits: BlockBits,
  runs: List<u8>,
  mask: u64,
) {
  var buckets = with_group_bits(bits), removed = List<Int>(), cursor: Cursor = 0, counted = 0
  buckets.block_bits = block_bits
  keys = List.filled_by(200, key => key)
  for key in keys { buckets.add(spread.hash(key), key, key) }
  for run in runs {
    buckets.help_grow(Policy { max_load_percent: 1, quota: Int(run) + 1 }, 10_000)
  }

  while cursor < end_cursor {
    for entry in buckets.sweep_at(cursor, Expiry { has_expired: is_in_mask(_, _, mask) }) {
      expect buckets.is_in_block(cursor, entry.hash)
      removed.push(entry.slot.value())
    }

    counted += buckets.count_buckets_at(cursor)
    cursor = buckets.next_cursor(cursor)
  }

  expect removed.sorted() == keys.filter(key => is_in_mask(key, key, mask))
  expect buckets.size == keys.size - removed.size and counted == buckets.bucket_count
  for key in keys {
    expect lookup(buckets, spread.hash(key), key) == if removed.has(key) { none } else { key }
  }
}

// The proofs about the quota and the load go by `bucket_count`, and this ties that to the entries.
test "the entries that have moved are just those in the buckets that were counted" (
  bits: GroupBits,
  quotas: List<SmallQuota>,
) {
  var buckets = with_group_bits(bits)
  for key in 0..40 { buckets.add(Spread.scattered.hash(key), key, key) }
  for quota in quotas {
    buckets.help_grow(Policy { max_load_percent: 1, quota: quota * quota }, 1000)
    expect buckets.groups.count() == buckets.bucket_count.ceil_div(1 << bits)

    doubled = 1 << buckets.bucket_count.bit_width()
    for key in 0..40 {
      hash = Spread.scattered.hash(key)
      wanted = Int(hash) % doubled
      bucket = if wanted < buckets.bucket_count { wanted } else { wanted - doubled / 2 }
      expect buckets.find(hash, key)?.group == bucket >> bits
    }
  }
}
