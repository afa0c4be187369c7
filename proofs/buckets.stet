// The steps of the proofs in buckets.stet.

part of buckets

spec fn groups_for(bucket_count: Size, bits: GroupBits) -> Int { ((bucket_count - 1) >> bits) + 1 }

spec fn is_shape(depth: Depth, bucket_count: Size) -> Bool {
  1 << depth <= bucket_count < 2 << depth and bucket_count <= 1 << max_depth
}

// The mark that a group should have.
spec fn mark_for(index: Int, depth: Depth, bucket_count: Size, bits: GroupBits) -> Mark {
  opaque
  migrated = bucket_count - (1 << depth) - (index << bits)
  if depth < max_depth and (index << bits >= 1 << depth or migrated >= 1 << bits) {
    Mark { depth: depth + 1 }
  } else {
    Mark { depth, migrated: u8(migrated.clamp(0, 255)) }
  }
}

proof fn starts_unmarked(bits: GroupBits) {
  claim (1 << first_depth).ceil_div(1 << bits) == groups_for(1 << first_depth, bits)
  claim every index in 0..groups_for(1 << first_depth, bits) {
    mark_for(index, first_depth, 1 << first_depth, bits) == Mark { depth: first_depth }
  }

  cases bits
}

proof fn mark_leads_to_bucket(hash: u32, depth: Depth, count: Size, bits: GroupBits) {
  require is_shape(depth, count)

  spec home = low_bits(hash, depth)
  claim 0 <= bucket_of(hash, count) < count
    and 0 <= bucket_of(hash, count) >> bits < groups_for(count, bits)
  claim bucket_of(hash, count)
    == if count == 1 << depth {
      home
    } else {
      follow(mark_for(home >> bits, depth, count, bits), hash, home, bits)
    }

  bucket_goes_by_home(hash, depth, count)
  mark_tells_depth(home, depth, count, bits)
}

// A hash goes by one more bit just if the bucket that it had before this growth has been migrated.
proof fn bucket_goes_by_home(hash: u32, depth: Depth, count: Size) {
  require is_shape(depth, count)

  spec home = low_bits(hash, depth)
  claim home < 1 << depth and 0 <= bucket_of(hash, count) < count
  claim bucket_of(hash, count)
    == if home + (1 << depth) < count { low_bits(hash, depth + 1) } else { home }

  cases depth
}

proof fn mark_tells_depth(home: Size, depth: Depth, count: Size, bits: GroupBits) {
  require is_shape(depth, count), home < 1 << depth

  spec mark = mark_for(home >> bits, depth, count, bits)
  claim mark.depth + Int(home & ((1 << bits) - 1) < mark.migrated)
    == depth + Int(home + (1 << depth) < count)

  cases bits
}

// What migrating takes, if the run is in one group and leaves `limit` buckets.
proof fn marks_a_run(depth: Depth, count: Size, limit: Size, bits: GroupBits) {
  spec low = (count - (1 << depth)) >> bits
  spec high = count >> bits
  spec new_depth = u8(depth + u8(limit == 2 << depth))

  require depth < max_depth, is_shape(depth, count)
  require count < limit <= min(2 << depth, (1 << depth) + ((low + 1) << bits))

  claim 0 <= low <= high <= groups_for(count, bits) and low < groups_for(count, bits)
  claim groups_for(limit, bits) == high + 1 >= groups_for(count, bits)
  claim every index in 0..=high {
    mark_for(index, new_depth, limit, bits)
      == if index == low {
        mark_after(depth, limit - (1 << depth) - (low << bits), bits)
      } else if index == high {
        Mark { depth: depth + 1 }
      } else {
        mark_for(index, depth, count, bits)
      }
  }

  claim high == low or mark_for(high, depth, count, bits) == Mark { depth: depth + 1 }

  cases bits
}
