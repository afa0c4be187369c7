import ./groups { lane_count }

type SmallKey = Int where 0 <= it < 24
type SmallQuota = Int where 1 <= it <= 5
type Step = put(SmallKey, u8) | remove(SmallKey) | grow(SmallQuota)
type Spread = identity | scattered | colliding

const usual = Policy { max_load_percent: 75, quota: 8 }

// Returns a table whose groups have 2^bits buckets.
fn with_group_bits(bits: GroupBits) -> Buckets<Int, Int> {
  buckets = Buckets<Int, Int>.new(Policy { max_load_percent: 800 >> bits, quota: 100 })
  expect buckets.group_bits == bits
  buckets
}

fn Spread.hash(self, key: Size) -> u32 {
  match self {
    :identity => u32(key)
    :scattered => u32(key) *% 0x9e37_79b9
    :colliding => u32(key % 2) *% 0xffff_ffff
  }
}

fn lookup(buckets: Buckets<Int, Int>, hash: u32, key: Int) -> Int? {
  buckets.value(try buckets.find(hash, key))
}

test "it agrees with a Map, however the hashes fall" (
  spread: Spread,
  bits: GroupBits,
  steps: List<Step>,
) {
  var buckets = with_group_bits(bits), model = Map<Int, Int>()
  for step in steps {
    match step {
      :put(key, value) => {
        match buckets.find(spread.hash(key), key) {
          some(place) => expect buckets.replace_value(place, value) == model.get(key)
          none => buckets.add(spread.hash(key), key, value)
        }

        model[key] = value
      }
      :remove(key) => {
        removed = buckets.find(spread.hash(key), key).map(place => buckets.remove(place))
        expect removed == model.swap_remove(key)
      }
      :grow(quota) => buckets.help_grow(Policy { max_load_percent: 10, quota }, buckets.size)
    }

    expect buckets.size == model.size
    for key in 0..24 {
      expect lookup(buckets, spread.hash(key), key) == model.get(key)
    }
  }
}

test "an entry can be removed from any lane, or any place in a chain" {
  var buckets = Buckets<Int, Int>.new(usual)
  for key in 0..lane_count + 3 { buckets.add(5, key, key * 10) }
  gone = each(0..lane_count + 3)
  expect buckets.remove(buckets.find(5, gone) else panic("it was added")) == gone * 10
  for key in 0..lane_count + 3 {
    expect lookup(buckets, 5, key) == if key == gone { none } else { key * 10 }
  }
}

test "a steady turnover of keys needs no more memory" {
  var buckets = Buckets<Int, Int>.new(usual)
  for key in 0..1000 {
    buckets.add(u32(key), key, key)
    oldest = key - lane_count - 5
    if oldest >= 0 and buckets.find(u32(oldest), oldest) is some(place) {
      _ = buckets.remove(place)
    }
  }

  expect buckets.groups.chains.nodes.size == 6
}

test "groups are sized for the load that the table will really reach" {
  expect group_bits_for(usual) == 3
  expect group_bits_for(Policy { max_load_percent: 1, quota: 1 }) == 3
  expect group_bits_for(Policy { max_load_percent: 1, quota: 1000 }) == max_group_bits
  expect group_bits_for(Policy { max_load_percent: Int.max_value(), quota: 1 }) == 0
}

test "a block has at most about 512 entries, or one bucket, at any load" {
  (max_load_percent, bits) = each((1, 6), (800, 6), (801, 5), (3200, 4), (Int.max_value(), 0))
  expect block_bits_for(Policy { max_load_percent, quota: 8 }) == bits
}

test "a cursor meets each entry once, however the table grows between its blocks" (
  bits: GroupBits,
  block_bits: BlockBits,
  runs: List<u8>,
) {
  var buckets = with_group_bits(bits), met = List<Int>(), cursor: Cursor = 0, step = 0
  buckets.block_bits = block_bits
  for key in 0..200 { buckets.add(Spread.scattered.hash(key), key, -key) }
  while cursor < end_cursor {
    // These runs end anywhere in a group, and add up to several doublings.
    if runs.get(step) is some(run) {
      for _ in 0..if step == 0 { 24 } else { 1 } {
        buckets.help_grow(Policy { max_load_percent: 1, quota: Int(run) + 1 }, 10_000)
      }
    }

    keys = buckets.entries_at(cursor).map(entry => {
      :whole(key, _) = entry.slot else panic("an Int isn't packed")
      key
    })

    expect keys.all(key => buckets.is_in_block(cursor, Spread.scattered.hash(key)))
    met.extend(keys)
    cursor = buckets.next_cursor(cursor)
    step += 1
  }

  expect met.sorted() == List.filled_by(200, key => key)
}

fn is_in_mask(key: Int, _value: Int, mask: u64) -> Bool { (mask >> (key % 64)) & 1 == 1 }

test "sweeping each block removes just the expired entries, and counts every bucket once" (
  spread: Spread,
  bits: GroupBits,
  block_bits: BlockBits,
  runs: List<u8>,
  mask: u64,
) {
  var buckets = with_group_bits(bits), removed = List<Int>(), cursor: Cursor = 0, counted = 0
  buckets.block_bits = block_bits
  keys = List.filled_by(200, key => key)
  for key in keys { buckets.add(spread.hash(key), key, key) }
  for run in runs {
    buckets.help_grow(Policy { max_load_percent: 1, quota: Int(run) + 1 }, 10_000)
  }

  while cursor < end_cursor {
    for entry in buckets.sweep_at(cursor, Expiry { has_expired: is_in_mask(_, _, mask) }) {
      expect buckets.is_in_block(cursor, entry.hash)
      removed.push(entry.slot.value())
    }

    counted += buckets.count_buckets_at(cursor)
    cursor = buckets.next_cursor(cursor)
  }

  expect removed.sorted() == keys.filter(key => is_in_mask(key, key, mask))
  expect buckets.size == keys.size - removed.size and counted == buckets.bucket_count
  for key in keys {
    expect lookup(buckets, spread.hash(key), key) == if removed.has(key) { none } else { key }
  }
}
