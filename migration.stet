// How a stripe's table grows. It doubles in place, a run of buckets at a time. With n buckets,
// bucket i is migrated by moving the keys whose next bit of hash is set to a new bucket i + n, and
// leaving a forwarding mark in i's group. So there's never a large table to clear or an old one to
// free.

part of buckets

pub inline fn Buckets.is_growing(self) -> Bool {
  // A doubling has started and not finished.
  claim result == not @bucket_count.is_power_of_two()

  @bucket_count > 1 << @depth
}

// Whether `help_grow` has work to do, if `entries` entries count toward the load.
pub inline fn Buckets.needs_help(self, policy: Policy, entries: Size) -> Bool {
  is_past_load = i128(entries) * 100 > i128(policy.max_load_percent) * i128(@bucket_count)
  @is_growing() or (is_past_load and @depth < max_depth)
}

// Claims the next run of buckets and migrates it, if growth is under way or due.
pub inline fn Buckets.help_grow(edit self, policy: Policy, entries: Size) {
  spec before = old @bucket_count
  spec is_due = (old self).is_growing() or entries * 100 > policy.max_load_percent * before

  claim before <= @bucket_count <= before + policy.quota
  claim if not is_due { identical(self, old self) }
  claim if is_due and before < 1 << max_depth { @bucket_count > before }
  claim identical(@entries, old @entries)

  // The count is of real work. An entry leaves its group only if its bucket was counted, and no
  // more groups are gone through than that.
  claim every index, held in old @groups.contents {
    every entry in held {
      @groups.contents[index].count_of(entry) > 0
        or is_counted(bucket_of(entry.hash, before), before, @bucket_count)
    }
  }

  claim Groups.split.calls.size <= @bucket_count - before

  spec was = self
  if @needs_help(policy, entries) { @migrate_run(policy.quota) }
  proof only_counted_buckets_move(
    @entries, was.groups.contents, @groups.contents, was.depth, before, @bucket_count, @group_bits,
  )
}

fn Buckets.migrate_run(edit self, quota: Positive) {
  proved require @depth < max_depth
  claim @bucket_count == min(old @bucket_count + quota, 2 << old @depth)
  claim identical(@entries, old @entries)
  claim Groups.split.calls.size <= @bucket_count - old @bucket_count

  goal = @bucket_count + min(quota, (2 << @depth) - @bucket_count)
  while @bucket_count < goal { @migrate(goal) }
}

// Starts loading where a forwarding mark would lead, and the run that the caller will go on to
// migrate, so that those cache misses overlap with the search's own.
inline fn Buckets.prefetch_for_growth(self, hash: u32) {
  next_run = (@bucket_count - (1 << @depth)) >> @group_bits
  @groups.prefetch(low_bits(hash, @depth) >> @group_bits)
  @groups.prefetch(low_bits(hash, @depth + 1) >> @group_bits)
  @groups.prefetch(next_run)
  @groups.prefetch(@bucket_count >> @group_bits)
  @groups.prefetch_chain(next_run)
}

// Migrates the next buckets, until their group ends or the table has `goal` buckets.
fn Buckets.migrate(edit self, goal: Size) {
  proved require @depth < max_depth, @bucket_count < goal <= 2 << @depth
  claim old @bucket_count < @bucket_count <= goal
  claim Groups.split.calls.size <= 1
  claim identical(@entries, old @entries)

  (depth, bits) = (@depth, @group_bits)
  old_count = 1 << depth
  low = (@bucket_count - old_count) >> bits
  high = @bucket_count >> bits
  limit = min(goal, old_count + ((low + 1) << bits))
  proof marks_a_run(depth, @bucket_count, limit, bits)
  spec before = @groups.contents
  @groups.set_mark(low, mark_after(depth, limit - old_count - (low << bits), bits))

  // A table that's smaller than a group has both halves of a bucket in the same one.
  if high != low {
    if high == @groups.count() { @groups.add_group(Mark { depth: depth + 1 }) }
    @groups.split(low, high, hash => is_in_new_bucket(hash, depth, limit))
  }

  proof splits_a_run(@entries, before, @groups.contents, depth, @bucket_count, limit, bits)
  @bucket_count = limit
  if limit == 2 * old_count { @depth += 1 }

  // Doubling only splits blocks, so a cursor that was between two still is.
  proof stays_aligned((old self).block_depth(), @block_depth())
}

// Whether a hash is in a bucket that this growth has added, once the table has `limit` of them.
inline fn is_in_new_bucket(hash: u32, depth: Depth, limit: Size) -> Bool {
  1 << depth <= low_bits(hash, depth + 1) < limit
}

// The mark of a group whose first buckets have been migrated.
inline fn mark_after(depth: Depth, migrated: Int, bits: GroupBits) -> Mark {
  if migrated == 1 << min(depth, bits) {
    Mark { depth: depth + 1 }
  } else {
    Mark { depth, migrated: u8(migrated) }
  }
}

// The claims above are written in these terms.

// Whether a bucket is one of those that are migrated as the count goes from `before` to `after`.
spec fn is_counted(bucket: Int, before: Size, after: Size) -> Bool {
  old_count = (1 << before.bit_width()) >> 1
  before <= bucket + old_count < after
}
