// One stripe's hash table, which knows nothing of locks. The caller supplies hashes.
//
// Neighboring buckets share a group, which holds their first few entries itself. A search can
// therefore ask for all the memory that it's likely to need at once, and waits for one cache miss.
// The entries that don't fit go in a chain of nodes.
//
// The table doubles in place, a run of buckets at a time. With n buckets, bucket i is migrated by
// moving the keys whose next bit of hash is set to a new bucket i + n, and leaving a forwarding
// mark in i's group. So there's never a large table to clear or an old one to free.
import ./hashing { Hashable }
import ./segmented { Segmented }
import ./slots { Slot }

// How many entries a group holds itself.
const lane_count = 5

// A new table has 2^first_depth buckets.
const first_depth = 2

// A hash has no more bits to tell buckets apart by.
const max_depth = 32

// A group has at most 2^max_group_bits buckets.
const max_group_bits = 7

// Iteration reads a block of at most 2^max_block_bits neighboring groups at a time.
const max_block_bits = 6

// It prefetches this many groups ahead.
const prefetch_distance = 4

type Depth = u8 where it <= max_depth
type GroupBits = u8 where it <= max_group_bits
type BlockBits = u8 where it <= max_block_bits
type LaneCount = u8 where it <= lane_count

// The index of a node.
type Link = u32

// Ends a chain, and the list of vacant nodes.
const no_link: Link = 0xffff_ffff

// Keeps the fields on either side of it in different cache lines.
pub type CacheLine = [u8; 64]

pub const cache_line: CacheLine = [0; 64]

pub type Positive = Int where it >= 1

// `max_load_percent` is the most entries for each 100 buckets before growth starts, and `quota` is
// the most buckets that one call migrates.
pub data Policy { max_load_percent: Positive, quota: Positive }

// The forwarding mark. The group's first `migrated` buckets go by `depth + 1` low bits of hash, and
// the rest by `depth`.
type Mark { depth: Depth, migrated: u8 = 0 }

// The first `used` lanes have entries, and there's a chain only if they all do. `filter` has the
// `filter_bit` of every hash in the chain, and may have stale ones. It lets most searches for an
// absent key end without a cache miss on a node.
type Group<K: Hashable, V: Copy + Owned> {
  hashes: [u32; lane_count] = [0; lane_count],
  chain: Link = no_link,
  filter: u32 = 0,
  used: LaneCount = 0,
  mark: Mark,
  lanes: [Slot<K, V>; lane_count],
}

// A vacant node's `next` is the next vacant one.
type Node<K: Hashable, V: Copy + Owned> { hash: u32, next: Link, entry: Slot<K, V> }

// Where `find` found an entry. That's good until the table next gains or loses one, or grows. `at`
// is a lane of the group, or else `lane_count` plus the index of a node.
pub type Place { group: Size, at: Size }

// `bucket_count` is 2^depth, and one more for each bucket that the current growth has migrated.
pub type Buckets<K: Hashable, V: Copy + Owned> {
  groups: Segmented<Group<K, V>>,
  group_bits: GroupBits,
  block_bits: BlockBits,
  depth: Depth = first_depth,
  pub readonly bucket_count: Size = 1 << first_depth,
  nodes: Segmented<Node<K, V>>,

  // Any insert or removal writes these, and a search shouldn't have to wait for their cache line.
  gap: CacheLine = cache_line,
  first_vacant: Link = no_link,
  pub readonly size: Size = 0,
}
  claim 1 << @depth <= @bucket_count < 2 << @depth

pub fn Buckets.new(policy: Policy) -> Buckets<K, V> {
  // When the table reaches the chosen load, a block has at most 512 entries on average, unless it's
  // a single bucket.
  spec block_size = 1 << (result.group_bits + result.block_bits)

  claim block_size == 1 or block_size * policy.max_load_percent <= 512 * 100

  group_bits = group_bits_for(policy)
  var groups = Segmented<Group<K, V>>.new()
  for _ in 0..(1 << first_depth).ceil_div(1 << group_bits) {
    groups.push(Group.new(Mark { depth: first_depth }))
  }

  Buckets { groups, group_bits, block_bits: block_bits_for(policy), nodes: Segmented.new() }
}

// Gives a group as many buckets as leave it at most 8 entries, on average, when growth starts. The
// quota counts too, since a small one lets inserts outrun growth, up to 1 / quota entries a bucket.
fn group_bits_for(policy: Policy) -> GroupBits {
  load_percent = max(policy.max_load_percent, 100 / policy.quota)
  GroupBits((800 / load_percent / 2).bit_width().clamp(0, max_group_bits))
}

// At a load of over 8 entries a bucket, groups get longer, so a block has fewer of them. That keeps
// iteration from holding a lock for long.
fn block_bits_for(policy: Policy) -> BlockBits {
  BlockBits(max(0, max_block_bits - ((policy.max_load_percent - 1) / 800).bit_width()))
}

pub inline fn Buckets.find(self, hash: u32, key: K) -> Place? {
  if @is_growing() { @prefetch_for_growth(hash) }
  index = @group_of(hash)
  @groups.prefetch(index)
  packed_key = key.to_packed_key()
  group = @groups.at(index)

  var candidates = group.lanes_with(hash)
  while candidates != 0 {
    lane = candidates.trailing_zeros()
    if group.lanes[lane].has_key(key, packed_key) { return Place { group: index, at: lane } }
    candidates &= candidates - 1
  }

  if group.filter & filter_bit(hash) == 0 { return none }
  var link = group.chain
  while link != no_link {
    @nodes.prefetch(link)  // A node may lie across two cache lines.
    node = @nodes.at(link)
    if node.hash == hash and node.entry.has_key(key, packed_key) {
      return Place { group: index, at: lane_count + Int(link) }
    }

    link = node.next
  }

  none
}

pub fn Buckets.value(self, place: Place) -> edit V {
  edit slot = if place.at < lane_count {
    @groups.at(place.group).lanes[place.at]
  } else {
    @nodes.at(place.at - lane_count).entry
  }

  slot.value()
}

// Adds a key that `find` didn't find.
pub fn Buckets.add(edit self, hash: u32, key: K, take value: V) {
  @put(@group_of(hash), hash, Slot.new(key, value))
  @size += 1
}

// Removes an entry, and returns its value.
pub fn Buckets.remove(edit self, place: Place) -> V {
  removed = if place.at < lane_count {
    @take_lane(place.group, place.at)
  } else {
    @take_node(place.group, u32(place.at - lane_count))
  }

  @size -= 1
  removed.into_value()
}

// Stores an entry in a group's next lane, or else in its chain.
inline fn Buckets.put(edit self, index: Size, hash: u32, take entry: Slot<K, V>) {
  edit group = @groups.at(index)
  if group.used < lane_count {
    group.push(hash, entry)
    return
  }

  node = Node { hash, next: group.chain, entry }
  if @first_vacant == no_link {
    if @nodes.size >= no_link { panic("a stripe can't chain more than 2^32 - 1 entries") }
    group.chain = u32(@nodes.size)
    @nodes.push(node)
  } else {
    group.chain = @first_vacant
    @first_vacant = replace(edit @nodes.at(@first_vacant), node).next
  }

  group.filter |= filter_bit(hash)
}

// Empties a lane, and closes the gap with an entry from the chain or the last lane.
fn Buckets.take_lane(edit self, index: Size, lane: Size) -> Slot<K, V> {
  taken = @groups.at(index).swap_remove(lane)
  first = @groups.at(index).chain
  if first != no_link {
    hash = @nodes.at(first).hash
    entry = @take_node(index, first)
    @groups.at(index).push(hash, entry)
  }

  taken
}

fn Buckets.take_node(edit self, index: Size, link: Link) -> Slot<K, V> {
  Node { next, entry, .. } = @vacate(link)
  edit group = @groups.at(index)
  if group.chain == link {
    group.chain = next
    if next == no_link { group.filter = 0 }
  } else {
    var previous = group.chain
    while @nodes.at(previous).next != link { previous = @nodes.at(previous).next }
    @nodes.at(previous).next = next
  }

  entry
}

// Frees a node for reuse, and returns what it held.
inline fn Buckets.vacate(edit self, link: Link) -> Node<K, V> {
  vacant = Node<K, V> { hash: 0, next: @first_vacant, entry: :vacant }
  @first_vacant = link
  replace(edit @nodes.at(link), vacant)
}

// How far an iteration has got. It goes through the hashes in an order that doesn't depend on the
// table's size, so growth can't take an entry from one side of a cursor to the other. That's the
// order of a hash's block number with its bits reversed, in which the two halves of a block that
// splits are neighbors, and together take up the same range as the block did.
pub type Cursor = Int where 0 <= it <= 1 << 32

pub const end_cursor: Cursor = 1 << 32

// Returns the cursor that follows the block at `cursor`.
pub fn Buckets.next_cursor(self, cursor: Cursor) -> Cursor {
  cursor + (end_cursor >> @block_depth())
}

// Whether an entry with this hash is in the block at `cursor`.
pub fn Buckets.is_in_block(self, cursor: Cursor, hash: u32) -> Bool {
  cursor <= Int((hash >> (@group_bits + @block_bits)).reverse_bits()) < @next_cursor(cursor)
}

// Returns copies of the entries in the block at `cursor`.
pub fn Buckets.entries_at(self, cursor: Cursor) -> List<Slot<K, V>> {
  var entries = List<Slot<K, V>>(), links = List<Link>()
  entries.reserve(min(@size, 6 << @block_bits))
  links.reserve(min(@nodes.size, 2 << @block_bits))

  // This goes round a second time if the current growth has started on the block's other half.
  first = Int(u32(cursor).reverse_bits()) << @block_bits
  for start in first..@groups.size by 1 << (@block_depth() + @block_bits) {
    end = min(start + (1 << @block_bits), @groups.size)
    for index in start..min(start + prefetch_distance, end) { @groups.prefetch(index) }
    for index in start..end {
      if index + prefetch_distance < end { @groups.prefetch(index + prefetch_distance) }
      group = @groups.at(index)
      @queue_node(edit links, group.chain)

      // `extend` would allocate, if an entry can own memory.
      for entry in group.lanes[..group.used] { entries.push(entry) }
    }
  }

  // The chains are followed side by side, so that their cache misses overlap.
  var done = 0
  while done < links.size {
    node = @nodes.at(links[done])
    @queue_node(edit links, node.next)
    entries.push(node.entry)
    done += 1
  }

  entries
}

inline fn Buckets.queue_node(self, edit links: List<Link>, link: Link) {
  if link == no_link { return }
  @nodes.prefetch(link)
  links.push(link)
}

// There are 2^block_depth blocks, not counting those that the current growth has added.
fn Buckets.block_depth(self) -> Int { max(0, Int(@depth) - @group_bits - @block_bits) }

pub inline fn Buckets.is_growing(self) -> Bool {
  // A doubling has started and not finished.
  claim result == not @bucket_count.is_power_of_two()

  @bucket_count > 1 << @depth
}

// Whether `help_grow` has work to do, if `entries` entries count toward the load.
pub inline fn Buckets.needs_help(self, policy: Policy, entries: Size) -> Bool {
  is_past_load = i128(entries) * 100 > i128(policy.max_load_percent) * i128(@bucket_count)
  @is_growing() or (is_past_load and @depth < max_depth)
}

// Claims the next run of buckets and migrates it, if growth is under way or due.
pub inline fn Buckets.help_grow(edit self, policy: Policy, entries: Size) {
  spec before = old @bucket_count
  spec is_due = (old self).is_growing() or entries * 100 > policy.max_load_percent * before

  claim before <= @bucket_count <= before + policy.quota
  claim if not is_due { identical(self, old self) }
  claim if is_due and before < 1 << max_depth { @bucket_count > before }
  claim @size == old @size

  if @needs_help(policy, entries) { @migrate_run(policy.quota) }
}

fn Buckets.migrate_run(edit self, quota: Positive) {
  old_count = 1 << @depth
  var start = @bucket_count - old_count
  end = start + min(quota, old_count - start)
  while start < end {
    group_end = min(end, ((start >> @group_bits) + 1) << @group_bits)
    @migrate(start, group_end)
    start = group_end
  }

  @bucket_count = old_count + end
  if end == old_count { @depth += 1 }
}

// Starts loading where a forwarding mark would lead, and the run that the caller will go on to
// migrate, so that those cache misses overlap with the search's own.
inline fn Buckets.prefetch_for_growth(self, hash: u32) {
  next_run = (@bucket_count - (1 << @depth)) >> @group_bits
  @groups.prefetch(low_bits(hash, @depth) >> @group_bits)
  @groups.prefetch(low_bits(hash, @depth + 1) >> @group_bits)
  @groups.prefetch(next_run)
  @groups.prefetch(@bucket_count >> @group_bits)
  @nodes.prefetch(@groups.at(next_run).chain)
}

// Migrates the buckets from `start` up to `end`, which are in one group.
fn Buckets.migrate(edit self, start: Size, end: Size) {
  old_count = 1 << @depth
  low = start >> @group_bits
  high = (start + old_count) >> @group_bits
  migrated = end - (low << @group_bits)
  is_last = migrated == min(old_count, 1 << @group_bits)
  @groups.at(low).mark = if is_last {
    Mark { depth: @depth + 1 }
  } else {
    Mark { depth: @depth, migrated: u8(migrated) }
  }

  // A table that's smaller than a group has both halves of a bucket in the same one.
  if high == low { return }
  if high == @groups.size { @groups.push(Group.new(Mark { depth: @depth + 1 })) }

  // The keys that leave are those in the new buckets, which are the ones below this.
  limit = old_count + end
  for lane in reverse 0..Int(@groups.at(low).used) {
    hash = @groups.at(low).hashes[lane]
    if old_count <= low_bits(hash, @depth + 1) < limit {
      @put(high, hash, @groups.at(low).swap_remove(lane))
    }
  }

  var link = replace(edit @groups.at(low).chain, no_link)
  @groups.at(low).filter = 0
  while link != no_link {
    Node { hash, next, entry } = @vacate(link)
    @put(if old_count <= low_bits(hash, @depth + 1) < limit { high } else { low }, hash, entry)
    link = next
  }
}

// Returns the group for a hash, following a forwarding mark if there is one.
inline fn Buckets.group_of(self, hash: u32) -> Size {
  home = low_bits(hash, @depth)
  if not @is_growing() { return home >> @group_bits }

  mark = @groups.at(home >> @group_bits).mark
  is_migrated = home & ((1 << @group_bits) - 1) < mark.migrated
  low_bits(hash, mark.depth + u8(is_migrated)) >> @group_bits
}

inline fn low_bits(hash: u32, count: Depth) -> Size { Int(hash) & ((1 << count) - 1) }

// This uses a hash's top bits, since the keys of one group share their low ones.
inline fn filter_bit(hash: u32) -> u32 { u32(1) << Int(hash >> 27) }

fn Group.new(mark: Mark) -> Group<K, V> { Group { mark, lanes: [Slot<K, V>.vacant; lane_count] } }

// Returns a bit for each lane in use that has this hash, without a branch.
inline fn Group.lanes_with(self, hash: u32) -> Int {
  var matches = 0
  for lane in 0..lane_count { matches |= Int(@hashes[lane] == hash) << lane }
  matches & ((1 << @used) - 1)
}

inline fn Group.push(edit self, hash: u32, take entry: Slot<K, V>) {
  @hashes[@used] = hash
  @lanes[@used] = entry
  @used += 1
}

// Takes the entry out of a lane, and moves the last lane's into the gap.
inline fn Group.swap_remove(edit self, lane: Size) -> Slot<K, V> {
  @used -= 1
  @hashes[lane] = @hashes[@used]
  @lanes[..].swap(lane, @used)
  replace(edit @lanes[@used], :vacant)
}
