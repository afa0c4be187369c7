// One stripe's hash table, which knows nothing of locks. Each bucket has a chain of nodes, and an
// entry stays in the same node, called its slot, until it's removed. The caller supplies hashes.
import ./segmented { Segmented }

pub type Slot = u32

// Ends a chain, and the list of vacant slots.
const no_slot: Slot = 0xffff_ffff

// A new table has 2^first_depth buckets.
const first_depth = 2

pub data Entry<K, V> { key: K, value: V }

// A node with no entry is vacant, and its `next` is then the next vacant slot.
type Node<K: Owned, V: Owned> { hash: u32, next: Slot, entry: Entry<K, V>? }

// `filter` has the `filter_bit` of every hash in the chain, and may have stale ones. It lets most
// searches for an absent key end without a cache miss on a node.
type Bucket { first: Slot = no_slot, filter: u16 = 0 }

pub type Chains<K: Owned + Equal, V: Owned> {
  buckets: Segmented<Bucket>,
  nodes: Segmented<Node<K, V>>,
  first_vacant: Slot = no_slot,
  pub readonly size: Size = 0,
}

pub fn Chains.new() -> Chains<K, V> {
  var buckets = Segmented<Bucket>.new()
  for _ in 0..1 << first_depth { buckets.push(Bucket {}) }
  Chains { buckets, nodes: Segmented.new() }
}

pub fn Chains.find(self, hash: u32, key: K) -> Slot? {
  bucket = @buckets.at(@bucket_of(hash))
  if bucket.filter & filter_bit(hash) == 0 { return none }

  var slot = bucket.first
  while slot != no_slot {
    node = @nodes.at(slot)
    if node.hash == hash and node.entry is some(entry) and entry.key == key { return slot }
    slot = node.next
  }

  none
}

// Returns the value in a slot that's in use.
pub fn Chains.value(self, slot: Slot) -> edit V {
  edit entry = @nodes.at(slot).entry else panic("the slot is in use")
  entry.value
}

// Adds a key that `find` didn't find.
pub fn Chains.add(edit self, hash: u32, take key: K, take value: V) {
  edit bucket = @buckets.at(@bucket_of(hash))
  node = Node { hash, next: bucket.first, entry: Entry { key, value } }
  var slot = @first_vacant
  if slot == no_slot {
    if @nodes.size >= no_slot { panic("a stripe can't hold more than 2^32 - 1 entries") }
    slot = u32(@nodes.size)
    @nodes.push(node)
  } else {
    @first_vacant = replace(edit @nodes.at(slot), node).next
  }

  bucket.link(slot, hash)
  @size += 1
}

// Removes the entry from a slot that's in use, and returns its value.
pub fn Chains.remove(edit self, slot: Slot) -> V {
  vacant = Node<K, V> { hash: 0, next: @first_vacant, entry: none }
  Node { hash, next, entry } = replace(edit @nodes.at(slot), vacant)
  @first_vacant = slot
  @size -= 1

  edit bucket = @buckets.at(@bucket_of(hash))
  if bucket.first == slot {
    bucket.first = next
    if next == no_slot { bucket.filter = 0 }
  } else {
    var previous = bucket.first
    while @nodes.at(previous).next != slot { previous = @nodes.at(previous).next }
    @nodes.at(previous).next = next
  }

  removed = take entry else panic("the slot is in use")
  removed.value
}

inline fn Chains.bucket_of(self, hash: u32) -> Size { Int(hash) & (@buckets.size - 1) }

// Puts a slot at the front of the chain. Its node has to point to the slot that was there.
inline fn Bucket.link(edit self, slot: Slot, hash: u32) {
  @first = slot
  @filter |= filter_bit(hash)
}

// This uses a hash's top bits, since the keys of one bucket share their low ones.
inline fn filter_bit(hash: u32) -> u16 { u16(1) << Int(hash >> 28) }
