import ./groups { lane_count }

type SmallKey = Int where 0 <= it < 24
type SmallQuota = Int where 1 <= it <= 5
type Step = put(SmallKey, u8) | remove(SmallKey) | grow(SmallQuota)
type Spread = identity | scattered | colliding

const usual = Policy { max_load_percent: 75, quota: 8 }

// Returns a table whose groups have 2^bits buckets.
fn with_group_bits(bits: GroupBits) -> Buckets<Int, Int> {
  buckets = Buckets<Int, Int>.new(Policy { max_load_percent: 800 >> bits, quota: 100 })
  expect buckets.group_bits == bits
  buckets
}

fn Spread.hash(self, key: Size) -> u32 {
  match self {
    :identity => u32(key)
    :scattered => u32(key) *% 0x9e37_79b9
    :colliding => u32(key % 2) *% 0xffff_ffff
  }
}

fn lookup(buckets: Buckets<Int, Int>, hash: u32, key: Int) -> Int? {
  buckets.value(try buckets.find(hash, key))
}

test "it agrees with a Map, however the hashes fall" (
  spread: Spread,
  bits: GroupBits,
  steps: List<Step>,
) {
  var buckets = with_group_bits(bits), model = Map<Int, Int>()
  for step in steps {
    match step {
      :put(key, value) => {
        match buckets.find(spread.hash(key), key) {
          some(place) => expect buckets.replace_value(place, value) == model.get(key)
          none => buckets.add(spread.hash(key), key, value)
        }

        model[key] = value
      }
      :remove(key) => {
        removed = buckets.find(spread.hash(key), key).map(place => buckets.remove(place))
        expect removed == model.swap_remove(key)
      }
      :grow(quota) => buckets.help_grow(Policy { max_load_percent: 10, quota }, buckets.size)
    }

    expect buckets.size == model.size
    for key in 0..24 {
      expect lookup(buckets, spread.hash(key), key) == model.get(key)
    }
  }
}

test "an entry can be removed from any lane, or any place in a chain" {
  var buckets = Buckets<Int, Int>.new(usual)
  for key in 0..lane_count + 3 { buckets.add(5, key, key * 10) }
  gone = each(0..lane_count + 3)
  expect buckets.remove(buckets.find(5, gone) else panic("it was added")) == gone * 10
  for key in 0..lane_count + 3 {
    expect lookup(buckets, 5, key) == if key == gone { none } else { key * 10 }
  }
}

test "a steady turnover of keys needs no more memory" {
  var buckets = Buckets<Int, Int>.new(usual)
  for key in 0..1000 {
    buckets.add(u32(key), key, key)
    oldest = key - lane_count - 5
    if oldest >= 0 and buckets.find(u32(oldest), oldest) is some(place) {
      _ = buckets.remove(place)
    }
  }

  expect buckets.groups.chains.nodes.size == 6
}

test "groups are sized for the load that the table will really reach" {
  expect group_bits_for(usual) == 3
  expect group_bits_for(Policy { max_load_percent: 1, quota: 1 }) == 3
  expect group_bits_for(Policy { max_load_percent: 1, quota: 1000 }) == max_group_bits
  expect group_bits_for(Policy { max_load_percent: Int.max_value(), quota: 1 }) == 0
}

test "a block has at most about 512 entries, or one bucket, at any load" {
  (max_load_percent, bits) = each((1, 6), (800, 6), (801, 5), (3200, 4), (Int.max_value(), 0))
  expect block_bits_for(Policy { max_load_percent, quota: 8 }) == bits
}
