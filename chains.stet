// One stripe's hash table, which knows nothing of locks. Each bucket has a chain of nodes, and an
// entry stays in the same node, called its slot, until it's removed. The caller supplies hashes.
//
// The table doubles in place, a run of buckets at a time. With n buckets, bucket i is migrated by
// moving the keys whose next bit of hash is set to a new bucket i + n, and leaving a forwarding
// mark in i. So there's never a large table to clear or an old one to free, and only links change.
import ./segmented { Segmented }

pub type Slot = u32

// Ends a chain, and the list of vacant slots.
const no_slot: Slot = 0xffff_ffff

// A new table has 2^first_depth buckets.
const first_depth = 2

// A hash has no more bits to tell buckets apart by.
const max_depth = 32

type Depth = u8 where it <= max_depth

pub type Positive = Int where it >= 1

// `max_load_percent` is the most entries for each 100 buckets before growth starts, and `quota` is
// the most buckets that one call migrates.
pub data Policy { max_load_percent: Positive, quota: Positive }

pub data Entry<K, V> { key: K, value: V }

// A node with no entry is vacant, and its `next` is then the next vacant slot.
type Node<K: Owned, V: Owned> { hash: u32, next: Slot, entry: Entry<K, V>? }

// `filter` has the `filter_bit` of every hash in the chain, and may have stale ones. It lets most
// searches for an absent key end without a cache miss on a node.
//
// `depth` is how many low bits of hash its keys share. Where that's more than the table's depth,
// it's the forwarding mark, which sends a search on by one more bit.
type Bucket { first: Slot = no_slot, filter: u16 = 0, depth: Depth }

// There are 2^depth buckets, and one more for each that the current growth has migrated.
pub type Chains<K: Owned + Equal, V: Owned> {
  depth: Depth = first_depth,
  buckets: Segmented<Bucket>,
  nodes: Segmented<Node<K, V>>,
  first_vacant: Slot = no_slot,
  pub readonly size: Size = 0,
}
  claim 1 << @depth <= @buckets.size < 2 << @depth

pub fn Chains.new() -> Chains<K, V> {
  var buckets = Segmented<Bucket>.new()
  for _ in 0..1 << first_depth { buckets.push(Bucket { depth: first_depth }) }
  Chains { buckets, nodes: Segmented.new() }
}

pub fn Chains.find(self, hash: u32, key: K) -> Slot? {
  bucket = @buckets.at(@bucket_of(hash))
  if bucket.filter & filter_bit(hash) == 0 { return none }

  var slot = bucket.first
  while slot != no_slot {
    node = @nodes.at(slot)
    if node.hash == hash and node.entry is some(entry) and entry.key == key { return slot }
    slot = node.next
  }

  none
}

// Returns the value in a slot that's in use.
pub fn Chains.value(self, slot: Slot) -> edit V {
  edit entry = @nodes.at(slot).entry else panic("the slot is in use")
  entry.value
}

// Adds a key that `find` didn't find.
pub fn Chains.add(edit self, hash: u32, take key: K, take value: V) {
  edit bucket = @buckets.at(@bucket_of(hash))
  node = Node { hash, next: bucket.first, entry: Entry { key, value } }
  var slot = @first_vacant
  if slot == no_slot {
    if @nodes.size >= no_slot { panic("a stripe can't hold more than 2^32 - 1 entries") }
    slot = u32(@nodes.size)
    @nodes.push(node)
  } else {
    @first_vacant = replace(edit @nodes.at(slot), node).next
  }

  bucket.link(slot, hash)
  @size += 1
}

// Removes the entry from a slot that's in use, and returns its value.
pub fn Chains.remove(edit self, slot: Slot) -> V {
  vacant = Node<K, V> { hash: 0, next: @first_vacant, entry: none }
  Node { hash, next, entry } = replace(edit @nodes.at(slot), vacant)
  @first_vacant = slot
  @size -= 1

  edit bucket = @buckets.at(@bucket_of(hash))
  if bucket.first == slot {
    bucket.first = next
    if next == no_slot { bucket.filter = 0 }
  } else {
    var previous = bucket.first
    while @nodes.at(previous).next != slot { previous = @nodes.at(previous).next }
    @nodes.at(previous).next = next
  }

  removed = take entry else panic("the slot is in use")
  removed.value
}

// Every entry is in a slot below this, which never goes down.
pub fn Chains.slot_count(self) -> Size { @nodes.size }

// Returns copies of the entries in the slots from `start` up to `end`.
pub fn Chains.entries_in<K: Owned + Equal + Copy, V: Owned + Copy>(
  self,
  start: Size,
  end: Size,
) -> List<Entry<K, V>> {
  require start <= end <= @slot_count()

  var entries = List<Entry<K, V>>()
  entries.reserve(end - start)
  for slot in start..end {
    if @nodes.at(slot).entry is some(entry) { entries.push(entry) }
  }

  entries
}

// This goes up by one for each bucket that's migrated.
pub fn Chains.bucket_count(self) -> Size { @buckets.size }

pub fn Chains.is_growing(self) -> Bool {
  // A doubling has started and not finished.
  claim result == not @buckets.size.is_power_of_two()

  @buckets.size > 1 << @depth
}

// Whether `help_grow` has work to do, if `entries` entries count toward the load.
pub inline fn Chains.needs_help(self, policy: Policy, entries: Size) -> Bool {
  is_past_load = i128(entries) * 100 > i128(policy.max_load_percent) * i128(@buckets.size)
  @is_growing() or (is_past_load and @depth < max_depth)
}

// Claims the next run of buckets and migrates it, if growth is under way or due.
pub fn Chains.help_grow(edit self, policy: Policy, entries: Size) {
  spec before = old @buckets.size
  spec is_due = (old self).is_growing() or entries * 100 > policy.max_load_percent * before

  claim before <= @buckets.size <= before + policy.quota
  claim if not is_due { identical(self, old self) }
  claim if is_due and before < 1 << max_depth { @buckets.size > before }
  claim @size == old @size

  if not @needs_help(policy, entries) { return }

  old_count = 1 << @depth
  start = @buckets.size - old_count
  end = start + min(policy.quota, old_count - start)

  // The run's first nodes are scattered, so their cache misses are made to overlap.
  for index in start..end {
    first = @buckets.at(index).first
    if first != no_slot { @nodes.prefetch(first) }
  }

  for index in start..end { @migrate(index) }
}

// Splits the first bucket that has no forwarding mark, between itself and a new last bucket.
fn Chains.migrate(edit self, index: Size) {
  claim @buckets.size == old @buckets.size + 1 and @size == old @size

  var halves = [Bucket { depth: @depth + 1 }; 2], slot = @buckets.at(index).first
  while slot != no_slot {
    edit node = @nodes.at(slot)
    edit half = halves[(Int(node.hash) >> @depth) & 1]
    next = replace(edit node.next, half.first)
    half.link(slot, node.hash)
    slot = next
  }

  @buckets.at(index) = halves[0]
  @buckets.push(halves[1])
  if @buckets.size == 2 << @depth { @depth += 1 }
}

// Returns the bucket for a hash, following a forwarding mark if there is one.
inline fn Chains.bucket_of(self, hash: u32) -> Size {
  home = low_bits(hash, @depth)
  if @is_growing() { low_bits(hash, @buckets.at(home).depth) } else { home }
}

inline fn low_bits(hash: u32, count: Depth) -> Size { Int(hash) & ((1 << count) - 1) }

// Puts a slot at the front of the chain. Its node has to point to the slot that was there.
inline fn Bucket.link(edit self, slot: Slot, hash: u32) {
  @first = slot
  @filter |= filter_bit(hash)
}

// This uses a hash's top bits, since the keys of one bucket share their low ones.
inline fn filter_bit(hash: u32) -> u16 { u16(1) << Int(hash >> 28) }
