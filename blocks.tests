test "a cursor meets each entry once, however the table grows between its blocks" (
  bits: GroupBits,
  block_bits: BlockBits,
  runs: List<u8>,
) {
  var buckets = with_group_bits(bits), met = List<Int>(), cursor: Cursor = 0, step = 0
  buckets.block_bits = block_bits
  for key in 0..200 { buckets.add(Spread.scattered.hash(key), key, -key) }
  while cursor < end_cursor {
    // These runs end anywhere in a group, and add up to several doublings.
    if runs.get(step) is some(run) {
      for _ in 0..if step == 0 { 24 } else { 1 } {
        buckets.help_grow(Policy { max_load_percent: 1, quota: Int(run) + 1 }, 10_000)
      }
    }

    keys = buckets.entries_at(cursor).map(entry => {
      :whole(key, _) = entry.slot else panic("an Int isn't packed")
      key
    })

    expect keys.all(key => buckets.is_in_block(cursor, Spread.scattered.hash(key)))
    met.extend(keys)
    cursor = buckets.next_cursor(cursor)
    step += 1
  }

  expect met.sorted() == List.filled_by(200, key => key)
}

fn is_in_mask(key: Int, _value: Int, mask: u64) -> Bool { (mask >> (key % 64)) & 1 == 1 }

test "sweeping each block removes just the expired entries, and counts every bucket once" (
  spread: Spread,
  bits: GroupBits,
  block_bits: BlockBits,
  runs: List<u8>,
  mask: u64,
) {
  var buckets = with_group_bits(bits), removed = List<Int>(), cursor: Cursor = 0, counted = 0
  buckets.block_bits = block_bits
  keys = List.filled_by(200, key => key)
  for key in keys { buckets.add(spread.hash(key), key, key) }
  for run in runs {
    buckets.help_grow(Policy { max_load_percent: 1, quota: Int(run) + 1 }, 10_000)
  }

  while cursor < end_cursor {
    for entry in buckets.sweep_at(cursor, Expiry { has_expired: is_in_mask(_, _, mask) }) {
      expect buckets.is_in_block(cursor, entry.hash)
      removed.push(entry.slot.value())
    }

    counted += buckets.count_buckets_at(cursor)
    cursor = buckets.next_cursor(cursor)
  }

  expect removed.sorted() == keys.filter(key => is_in_mask(key, key, mask))
  expect buckets.size == keys.size - removed.size and counted == buckets.bucket_count
  for key in keys {
    expect lookup(buckets, spread.hash(key), key) == if removed.has(key) { none } else { key }
  }
}
