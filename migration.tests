test "growth starts with the first entry past the load" {
  (max_load_percent, most) = each((24, 0), (25, 1), (75, 3), (99, 3), (100, 4), (250, 10))
  policy = Policy { max_load_percent, quota: 1 }
  var buckets = Buckets<Int, Int>.new(usual)
  buckets.help_grow(policy, most)
  expect buckets.bucket_count == 4 and not buckets.is_growing()
  buckets.help_grow(policy, most + 1)
  expect buckets.bucket_count == 5 and buckets.is_growing()
}

test "each call marks the next run of buckets, and a growth finishes even if the load falls" {
  policy = Policy { max_load_percent: 75, quota: 3 }
  var buckets = with_group_bits(1)
  buckets.help_grow(policy, 4)
  expect List.filled_by(2, i => buckets.groups.mark(i))
    == [Mark { depth: 3 }, Mark { depth: 2, migrated: 1 }]
  expect List.filled_by(8, hash => buckets.group_of(u32(hash))) == [0, 0, 1, 1, 2, 2, 3, 1]
  buckets.help_grow(policy, 0)
  expect buckets.bucket_count == 8 and not buckets.is_growing()
}

test "the largest load and quota don't overflow" {
  var buckets = Buckets<Int, Int>.new(usual)
  buckets.help_grow(Policy { max_load_percent: Int.max_value(), quota: 1 }, 1 << 56)
  expect buckets.bucket_count == 4
  buckets.help_grow(Policy { max_load_percent: 1, quota: Int.max_value() }, 1)
  expect buckets.bucket_count == 8
}

test "every key is found at every point of many growths" {
  policy = Policy { max_load_percent: each(50, 300), quota: each(1, 7) }
  var buckets = with_group_bits(each(0, 3, 5))
  for added in 0..150 {
    buckets.add(Spread.scattered.hash(added), added, -added)
    before = buckets.bucket_count
    buckets.help_grow(policy, buckets.size)
    expect buckets.bucket_count - before <= policy.quota
    for key in 0..=added {
      expect lookup(buckets, Spread.scattered.hash(key), key) == -key
    }
  }

  expect buckets.bucket_count >= 50
}

// The proofs about the quota and the load go by `bucket_count`, and this ties that to the entries.
test "the entries that have moved are just those in the buckets that were counted" (
  bits: GroupBits,
  quotas: List<SmallQuota>,
) {
  var buckets = with_group_bits(bits)
  for key in 0..40 { buckets.add(Spread.scattered.hash(key), key, key) }
  for quota in quotas {
    buckets.help_grow(Policy { max_load_percent: 1, quota: quota * quota }, 1000)
    expect buckets.groups.count() == buckets.bucket_count.ceil_div(1 << bits)

    doubled = 1 << buckets.bucket_count.bit_width()
    for key in 0..40 {
      hash = Spread.scattered.hash(key)
      wanted = Int(hash) % doubled
      bucket = if wanted < buckets.bucket_count { wanted } else { wanted - doubled / 2 }
      expect buckets.find(hash, key)?.group == bucket >> bits
    }
  }
}
