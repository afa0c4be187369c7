// One stripe's hash table, which knows nothing of locks. The caller supplies hashes.
//
// Neighboring buckets share a group, and groups.stet stores their entries. This file finds, adds
// and removes one entry, migration.stet grows the table, and blocks.stet goes through all of it.

part migration, blocks, proofs/buckets

import ./chains { Seat, has_seat, item_at, with_item }
import ./groups {
  Depth, Groups, Mark, Place, count_in, is_split, is_swept, max_depth, swap_removed,
}
import ./hashing { Hashable }
import ./slots { Change, Entry, Expiry, Name, Slot, name_of }

// A new table has 2^first_depth buckets.
const first_depth = 2

// A group has at most 2^max_group_bits buckets.
const max_group_bits = 7

// Iteration and sweeps take a block of at most 2^max_block_bits neighboring groups at a time.
const max_block_bits = 6

type GroupBits = u8 where it <= max_group_bits
type BlockBits = u8 where it <= max_block_bits

pub type Positive = Int where it >= 1

// `max_load_percent` is the most entries for each 100 buckets before growth starts, and `quota` is
// the most buckets that one call migrates.
pub data Policy { max_load_percent: Positive, quota: Positive }

// `bucket_count` is 2^depth, and one more for each bucket that the current growth has migrated.
// `entries` is all that the table holds, in no particular order.
pub type Buckets<K: Hashable, V: Copy + Owned> {
  group_bits: GroupBits,
  block_bits: BlockBits,
  depth: Depth = first_depth,
  pub readonly bucket_count: Size = 1 << first_depth,
  groups: Groups<K, V>,

  // Any insert or removal writes this, so it follows the gap at the end of `groups`.
  pub readonly size: Size = 0,
  pub readonly entries: ProofOnly<List<Entry<K, V>>> = proof_only([]),
}
  claim 1 << @depth <= @bucket_count < 2 << @depth and @bucket_count <= 1 << max_depth

  // There are groups for just that many buckets, and just the migrated ones are marked.
  claim @groups.marks.size == groups_for(@bucket_count, @group_bits)
  claim every index, mark in @groups.marks {
    mark == mark_for(index, @depth, @bucket_count, @group_bits)
  }

  // Each entry is stored just once, in the group of the bucket that the count gives it.
  claim is_laid_out(@entries, @groups.contents, @bucket_count, @group_bits)
  claim @entries.size == @size and has_each_key_once(@entries)

  // No change makes an iteration miss a hash, or meet one again.
  claim every method { @keeps_cursors_of(old self) }

pub fn Buckets.new(policy: Policy) -> Buckets<K, V> {
  // When the table reaches the chosen load, a block has at most 512 entries on average, unless it's
  // a single bucket.
  spec block_size = 1 << (result.group_bits + result.block_bits)

  claim block_size == 1 or block_size * policy.max_load_percent <= 512 * 100
  claim result.entries.size == 0

  group_bits = group_bits_for(policy)
  var groups = Groups<K, V>.new()
  for added in 0..(1 << first_depth).ceil_div(1 << group_bits) {
    invariant groups.marks.size == added
      and every mark in groups.marks { mark == Mark { depth: first_depth } }

    groups.add_group(Mark { depth: first_depth })
  }

  Buckets { groups, group_bits, block_bits: block_bits_for(policy) }
}

// Gives a group as many buckets as leave it at most 8 entries, on average, when growth starts. The
// quota counts too, since a small one lets inserts outrun growth, up to 1 / quota entries a bucket.
fn group_bits_for(policy: Policy) -> GroupBits {
  load_percent = max(policy.max_load_percent, 100 / policy.quota)
  GroupBits((800 / load_percent / 2).bit_width().clamp(0, max_group_bits))
}

// At a load of over 8 entries a bucket, groups get longer, so a block has fewer of them. That keeps
// iteration from holding a lock for long.
fn block_bits_for(policy: Policy) -> BlockBits {
  BlockBits(max(0, max_block_bits - ((policy.max_load_percent - 1) / 800).bit_width()))
}

pub inline fn Buckets.find(self, hash: u32, key: K) -> Place? {
  claim if result is some(place) {
    @has_place(place)
      and @entry(place).is_for(hash, key)
      and identical(@entry(place).value(), value_in(@entries, name_of(hash, key)))
  } else {
    value_in(@entries, name_of(hash, key)) is none
  }

  if @is_growing() { @prefetch_for_growth(hash) }
  index = @group_of(hash)
  proof one_group_answers(
    @entries,
    @groups.contents,
    @bucket_count,
    @group_bits,
    name_of(hash, key),
  )
  @groups.find(index, hash, key)
}

// Returns a copy of an entry's value.
internal inline fn Buckets.value(self, place: Place) -> V {
  proved require @has_place(place)
  claim identical(some(result), @entry(place).value())

  @groups.value(place)
}

internal fn Buckets.has_expired(self, place: Place, expiry: Expiry<K, V>) -> Bool {
  proved require @has_place(place)

  // An importer's release may need this, so it has to hold even for a key with a NaN in it.
  spec own = @entry(place)
  claim (any entry in @entries { identical(entry, own) }) and every entry in @entries {
    if entry.name() == own.name() { result == expiry.applies_to(entry.slot) }
  }

  proof is_only_one_of_its_name(@entries, @entry(place))
  var scratch: K? = none
  @groups.has_expired(place, expiry, edit scratch)
}

// Stores a value in an entry, and returns the one that was there.
internal inline fn Buckets.replace_value(edit self, place: Place, take value: V) -> V {
  proved require @has_place(place)
  spec was = (old self).entry(place)
  claim identical(some(result), was.value())
  claim @bucket_count == old @bucket_count and @size == old @size
  claim has_changed(old @entries, @entries, was.name(), value)

  spec now = was.with_value(value)
  proof replaces_entry(
    @entries,
    @groups.contents,
    @bucket_count,
    @group_bits,
    @groups.seat(place),
    now,
  )
  @entries = proof_only(without(@entries, was) + [now])
  @groups.replace_value(place, value)
}

// Changes an entry's value in place, and returns what `change` does.
internal inline fn Buckets.update<K: Hashable, V: Copy + Owned, R: Plain>(
  edit self,
  place: Place,
  change: Change<V, R>,
) -> R {
  proved require @has_place(place)
  spec was = (old self).entry(place)
  claim @has_place(place) and @entry(place).is_updated(was, change, result)
  claim @bucket_count == old @bucket_count and @size == old @size
  claim has_changed(old @entries, @entries, was.name(), @entry(place).value())

  spec (before, seat) = (@groups.contents, @groups.seat(place))
  answer = @groups.update(place, change)
  spec now = @groups.entry(place)
  proof replaces_entry(@entries, before, @bucket_count, @group_bits, seat, now)
  @entries = proof_only(without(@entries, was) + [now])
  answer
}

// Adds a key that `find` didn't find.
internal fn Buckets.add(edit self, hash: u32, key: K, take value: V) {
  proved require value_in(@entries, name_of(hash, key)) is none
  claim @bucket_count == old @bucket_count and @size == old @size + 1
  claim has_changed(old @entries, @entries, name_of(hash, key), value)

  index = @group_of(hash)
  entry = Entry { hash, slot: Slot.new(key, value) }
  proof adds_entry(@entries, entry)
  @entries = proof_only(@entries + [entry])
  @groups.put(index, entry)
  @size += 1
}

// Removes an entry, and returns its value.
internal fn Buckets.remove(edit self, place: Place) -> V {
  proved require @has_place(place)
  spec was = (old self).entry(place)
  claim identical(some(result), was.value())
  claim @bucket_count == old @bucket_count and @size == old @size - 1
  claim has_changed(old @entries, @entries, was.name(), none)

  proof takes_entry(@entries, @groups.contents, @bucket_count, @group_bits, @groups.seat(place))
  proof drops_entry(@entries, was)
  @entries = proof_only(without(@entries, was))
  removed = @groups.remove(place)
  @size -= 1
  removed.slot.into_value()
}

// Returns the group for a hash, following a forwarding mark if there is one.
inline fn Buckets.group_of(self, hash: u32) -> Size {
  claim result == group_for(hash, @bucket_count, @group_bits) and result < @groups.marks.size

  proof mark_leads_to_bucket(hash, @depth, @bucket_count, @group_bits)
  home = low_bits(hash, @depth)
  if not @is_growing() { return home >> @group_bits }
  follow(@groups.mark(home >> @group_bits), hash, home, @group_bits) >> @group_bits
}

// Returns a hash's bucket, given the one that it had before this growth and the mark there.
inline fn follow(mark: Mark, hash: u32, home: Size, bits: GroupBits) -> Size {
  is_migrated = home & ((1 << bits) - 1) < mark.migrated
  low_bits(hash, mark.depth + u8(is_migrated))
}

inline fn low_bits(hash: u32, count: Depth) -> Size { Int(hash) & ((1 << count) - 1) }

// The claims above are written in these terms.

// Whether each group has just the entries whose buckets are in it.
spec fn is_laid_out<K: Hashable, V: Copy + Owned>(
  entries: [Entry<K, V>],
  groups: [[Entry<K, V>]],
  bucket_count: Size,
  bits: GroupBits,
) -> Bool {
  opaque
  every index, held in groups {
    every entry: Entry<K, V> {
      held.count_of(entry)
        == if group_for(entry.hash, bucket_count, bits) == index {
          entries.count_of(entry)
        } else {
          0
        }
    }
  }
}

spec fn group_for(hash: u32, bucket_count: Size, bits: GroupBits) -> Int {
  opaque
  bucket_of(hash, bucket_count) >> bits
}

spec fn has_each_key_once<K: Hashable, V: Copy + Owned>(entries: [Entry<K, V>]) -> Bool {
  opaque
  every i, one in entries {
    every j, other in entries { i == j or one.name() != other.name() }
  }
}

// What a look at every entry would find.
pub spec fn value_in<K: Hashable, V: Copy + Owned>(entries: [Entry<K, V>], name: Name<K>) -> V? {
  opaque
  at = entries.find_where(entry => entry.name() == name) else return none
  entries[at].value()
}

// Whether a name has been given a value, or none, and every other name has kept its own.
pub spec fn has_changed<K: Hashable, V: Copy + Owned>(
  before: [Entry<K, V>],
  after: [Entry<K, V>],
  name: Name<K>,
  value: V?,
) -> Bool {
  every other: Name<K> {
    identical(value_in(after, other), if other == name { value } else { value_in(before, other) })
  }
}

// The bucket that a hash belongs in. That's the one that it would have once the table had doubled,
// if that bucket exists yet.
spec fn bucket_of(hash: u32, bucket_count: Size) -> Int {
  opaque
  doubled = 1 << bucket_count.bit_width()
  wanted = Int(hash) & (doubled - 1)
  if wanted < bucket_count { wanted } else { wanted - (doubled >> 1) }
}

spec fn groups_for(bucket_count: Size, bits: GroupBits) -> Int { ((bucket_count - 1) >> bits) + 1 }

// The mark that a group should have.
spec fn mark_for(index: Int, depth: Depth, bucket_count: Size, bits: GroupBits) -> Mark {
  opaque
  migrated = bucket_count - (1 << depth) - (index << bits)
  if depth < max_depth and (index << bits >= 1 << depth or migrated >= 1 << bits) {
    Mark { depth: depth + 1 }
  } else {
    Mark { depth, migrated: u8(migrated.clamp(0, 255)) }
  }
}

pub spec fn Buckets.has_place(self, place: Place) -> Bool { @groups.has_place(place) }

pub spec fn Buckets.entry(self, place: Place) -> Entry<K, V> {
  require @has_place(place)

  @groups.entry(place)
}
