// One stripe's hash table, which knows nothing of locks. The caller supplies hashes.
//
// Neighboring buckets share a group, and groups.stet stores their entries.
//
// The table doubles in place, a run of buckets at a time. With n buckets, bucket i is migrated by
// moving the keys whose next bit of hash is set to a new bucket i + n, and leaving a forwarding
// mark in i's group. So there's never a large table to clear or an old one to free.

part proofs/buckets

import ./groups { Depth, Groups, Mark, Place, max_depth }
import ./hashing { Hashable }
import ./slots { Entry, Slot }

// A new table has 2^first_depth buckets.
const first_depth = 2

// A group has at most 2^max_group_bits buckets.
const max_group_bits = 7

// Iteration reads a block of at most 2^max_block_bits neighboring groups at a time.
const max_block_bits = 6

type GroupBits = u8 where it <= max_group_bits
type BlockBits = u8 where it <= max_block_bits

pub type Positive = Int where it >= 1

// `max_load_percent` is the most entries for each 100 buckets before growth starts, and `quota` is
// the most buckets that one call migrates.
pub data Policy { max_load_percent: Positive, quota: Positive }

// `bucket_count` is 2^depth, and one more for each bucket that the current growth has migrated.
pub type Buckets<K: Hashable, V: Copy + Owned> {
  group_bits: GroupBits,
  block_bits: BlockBits,
  depth: Depth = first_depth,
  pub readonly bucket_count: Size = 1 << first_depth,
  groups: Groups<K, V>,

  // Any insert or removal writes this, so it follows the gap at the end of `groups`.
  pub readonly size: Size = 0,
}
  claim 1 << @depth <= @bucket_count < 2 << @depth and @bucket_count <= 1 << max_depth

  // There are groups for just that many buckets, and just the migrated ones are marked.
  claim @groups.marks.size == groups_for(@bucket_count, @group_bits)
  claim every index, mark in @groups.marks {
    mark == mark_for(index, @depth, @bucket_count, @group_bits)
  }

// The bucket that a hash belongs in. That's the one that it would have once the table had doubled,
// if that bucket exists yet.
pub spec fn bucket_of(hash: u32, bucket_count: Size) -> Int {
  opaque
  doubled = 1 << bucket_count.bit_width()
  wanted = Int(hash) & (doubled - 1)
  if wanted < bucket_count { wanted } else { wanted - (doubled >> 1) }
}

pub fn Buckets.new(policy: Policy) -> Buckets<K, V> {
  // When the table reaches the chosen load, a block has at most 512 entries on average, unless it's
  // a single bucket.
  spec block_size = 1 << (result.group_bits + result.block_bits)

  claim block_size == 1 or block_size * policy.max_load_percent <= 512 * 100

  group_bits = group_bits_for(policy)
  var groups = Groups<K, V>.new()
  for added in 0..(1 << first_depth).ceil_div(1 << group_bits) {
    invariant groups.marks.size == added
      and every mark in groups.marks { mark == Mark { depth: first_depth } }

    groups.add_group(Mark { depth: first_depth })
  }

  proof starts_unmarked(group_bits)
  Buckets { groups, group_bits, block_bits: block_bits_for(policy) }
}

// Gives a group as many buckets as leave it at most 8 entries, on average, when growth starts. The
// quota counts too, since a small one lets inserts outrun growth, up to 1 / quota entries a bucket.
fn group_bits_for(policy: Policy) -> GroupBits {
  load_percent = max(policy.max_load_percent, 100 / policy.quota)
  GroupBits((800 / load_percent / 2).bit_width().clamp(0, max_group_bits))
}

// At a load of over 8 entries a bucket, groups get longer, so a block has fewer of them. That keeps
// iteration from holding a lock for long.
fn block_bits_for(policy: Policy) -> BlockBits {
  BlockBits(max(0, max_block_bits - ((policy.max_load_percent - 1) / 800).bit_width()))
}

pub inline fn Buckets.find(self, hash: u32, key: K) -> Place? {
  claim if result is some(place) { @has_place(place) }

  if @is_growing() { @prefetch_for_growth(hash) }
  @groups.find(@group_of(hash), hash, key)
}

pub spec fn Buckets.has_place(self, place: Place) -> Bool { @groups.has_place(place) }

// Returns a copy of an entry's value.
pub inline fn Buckets.value(self, place: Place) -> V {
  proved require @has_place(place)

  @groups.value(place)
}

pub inline fn Buckets.edit_value(edit self, place: Place, change: fn(edit V)) {
  proved require @has_place(place)

  @groups.edit_value(place, change)
}

// Adds a key that `find` didn't find.
pub fn Buckets.add(edit self, hash: u32, key: K, take value: V) {
  @groups.put(@group_of(hash), Entry { hash, slot: Slot.new(key, value) })
  @size += 1
}

// Removes an entry, and returns its value.
pub fn Buckets.remove(edit self, place: Place) -> V {
  proved require @has_place(place)

  removed = @groups.remove(place)
  @size -= 1
  removed.slot.into_value()
}

// How far an iteration has got. It goes through the hashes in an order that doesn't depend on the
// table's size, so growth can't take an entry from one side of a cursor to the other. That's the
// order of a hash's block number with its bits reversed, in which the two halves of a block that
// splits are neighbors, and together take up the same range as the block did.
pub type Cursor = Int where 0 <= it <= 1 << 32

pub const end_cursor: Cursor = 1 << 32

// Returns the cursor that follows the block at `cursor`.
pub fn Buckets.next_cursor(self, cursor: Cursor) -> Cursor {
  cursor + (end_cursor >> @block_depth())
}

// Whether an entry with this hash is in the block at `cursor`.
pub fn Buckets.is_in_block(self, cursor: Cursor, hash: u32) -> Bool {
  cursor <= Int((hash >> (@group_bits + @block_bits)).reverse_bits()) < @next_cursor(cursor)
}

// Returns copies of the entries in the block at `cursor`.
pub fn Buckets.entries_at(self, cursor: Cursor) -> List<Entry<K, V>> {
  var entries = List<Entry<K, V>>()
  entries.reserve(min(@size, 6 << @block_bits))

  // The current growth may have started on the block's other half.
  block = Int(u32(cursor).reverse_bits())
  @copy_block(block, edit entries)
  @copy_block(block + (1 << @block_depth()), edit entries)
  entries
}

inline fn Buckets.copy_block(self, block: Size, edit out: List<Entry<K, V>>) {
  start = block << @block_bits
  end = min(start + (1 << @block_bits), @groups.count())
  if start < end { @groups.copy_entries(start, end, edit out) }
}

// There are 2^block_depth blocks, not counting those that the current growth has added.
fn Buckets.block_depth(self) -> Int { max(0, Int(@depth) - @group_bits - @block_bits) }

pub inline fn Buckets.is_growing(self) -> Bool {
  // A doubling has started and not finished.
  claim result == not @bucket_count.is_power_of_two()

  @bucket_count > 1 << @depth
}

// Whether `help_grow` has work to do, if `entries` entries count toward the load.
pub inline fn Buckets.needs_help(self, policy: Policy, entries: Size) -> Bool {
  is_past_load = i128(entries) * 100 > i128(policy.max_load_percent) * i128(@bucket_count)
  @is_growing() or (is_past_load and @depth < max_depth)
}

// Claims the next run of buckets and migrates it, if growth is under way or due.
pub inline fn Buckets.help_grow(edit self, policy: Policy, entries: Size) {
  spec before = old @bucket_count
  spec is_due = (old self).is_growing() or entries * 100 > policy.max_load_percent * before

  claim before <= @bucket_count <= before + policy.quota
  claim if not is_due { identical(self, old self) }
  claim if is_due and before < 1 << max_depth { @bucket_count > before }
  claim @size == old @size

  if @needs_help(policy, entries) { @migrate_run(policy.quota) }
}

fn Buckets.migrate_run(edit self, quota: Positive) {
  proved require @depth < max_depth
  claim @bucket_count == min(old @bucket_count + quota, 2 << old @depth)
  claim @size == old @size

  goal = @bucket_count + min(quota, (2 << @depth) - @bucket_count)
  while @bucket_count < goal {
    invariant @size == old @size and @bucket_count <= goal
    invariant @bucket_count == goal or @depth == old @depth

    @migrate(goal)
  }
}

// Starts loading where a forwarding mark would lead, and the run that the caller will go on to
// migrate, so that those cache misses overlap with the search's own.
inline fn Buckets.prefetch_for_growth(self, hash: u32) {
  next_run = (@bucket_count - (1 << @depth)) >> @group_bits
  @groups.prefetch(low_bits(hash, @depth) >> @group_bits)
  @groups.prefetch(low_bits(hash, @depth + 1) >> @group_bits)
  @groups.prefetch(next_run)
  @groups.prefetch(@bucket_count >> @group_bits)
  @groups.prefetch_chain(next_run)
}

// Migrates the next buckets, until their group ends or the table has `goal` buckets.
fn Buckets.migrate(edit self, goal: Size) {
  proved require @depth < max_depth, @bucket_count < goal <= 2 << @depth
  claim old @bucket_count < @bucket_count <= goal
  claim @size == old @size

  (depth, bits) = (@depth, @group_bits)
  old_count = 1 << depth
  low = (@bucket_count - old_count) >> bits
  high = @bucket_count >> bits
  limit = min(goal, old_count + ((low + 1) << bits))
  proof marks_a_run(depth, @bucket_count, limit, bits)
  @groups.set_mark(low, mark_after(depth, limit - old_count - (low << bits), bits))

  // A table that's smaller than a group has both halves of a bucket in the same one.
  if high != low {
    if high == @groups.count() { @groups.add_group(Mark { depth: depth + 1 }) }

    // The keys that leave are those in the new buckets.
    @groups.split(low, high, hash => old_count <= low_bits(hash, depth + 1) < limit)
  }

  @bucket_count = limit
  if limit == 2 * old_count { @depth += 1 }
}

// The mark of a group whose first buckets have been migrated.
inline fn mark_after(depth: Depth, migrated: Int, bits: GroupBits) -> Mark {
  if migrated == 1 << min(depth, bits) {
    Mark { depth: depth + 1 }
  } else {
    Mark { depth, migrated: u8(migrated) }
  }
}

// Returns the group for a hash, following a forwarding mark if there is one.
inline fn Buckets.group_of(self, hash: u32) -> Size {
  claim result == bucket_of(hash, @bucket_count) >> @group_bits and result < @groups.marks.size

  proof mark_leads_to_bucket(hash, @depth, @bucket_count, @group_bits)
  home = low_bits(hash, @depth)
  if not @is_growing() { return home >> @group_bits }
  follow(@groups.mark(home >> @group_bits), hash, home, @group_bits) >> @group_bits
}

// Returns a hash's bucket, given the one that it had before this growth and the mark there.
inline fn follow(mark: Mark, hash: u32, home: Size, bits: GroupBits) -> Size {
  is_migrated = home & ((1 << bits) - 1) < mark.migrated
  low_bits(hash, mark.depth + u8(is_migrated))
}

inline fn low_bits(hash: u32, count: Depth) -> Size { Int(hash) & ((1 << count) - 1) }
