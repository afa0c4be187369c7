// Linked lists of entries, which share one list of nodes. The caller keeps each chain's first link.
import ./hashing { Hashable }
import ./segmented { Segmented }
import ./slots { Entry, Slot }

// The index of a node.
pub type Link = u32

// Ends a chain, and the list of vacant nodes.
pub const no_link: Link = 0xffff_ffff

// Keeps the fields on either side of it in different cache lines.
pub type CacheLine = [u8; 64]

pub const cache_line: CacheLine = [0; 64]

// A vacant node's `next` is the next vacant one. With an Entry in it, a node would be 8 bytes more.
type Node<K: Hashable, V: Copy + Owned> { hash: u32, next: Link, slot: Slot<K, V> }

pub type Chains<K: Hashable, V: Copy + Owned> {
  pub readonly nodes: Segmented<Node<K, V>>,

  // A push or a pop writes this, and a search shouldn't have to wait for its cache line.
  gap: CacheLine = cache_line,
  first_vacant: Link = no_link,
}

pub fn Chains.new() -> Chains<K, V> { Chains { nodes: Segmented.new() } }

// `packed_key` is `key.to_packed_key()`.
pub inline fn Chains.find(self, first: Link, hash: u32, key: K, packed_key: K.Packed?) -> Link? {
  var link = first
  while link != no_link {
    @prefetch(link)  // A node may lie across two cache lines.
    node = @nodes.at(link)
    if node.hash == hash and node.slot.has_key(key, packed_key) { return link }
    link = node.next
  }

  none
}

pub inline fn Chains.prefetch(self, link: Link) { @nodes.prefetch(link) }

pub inline fn Chains.slot(self, link: Link) -> read Slot<K, V> { @nodes.at(link).slot }

pub inline fn Chains.edit_value(edit self, link: Link, change: fn(edit V)) {
  @nodes.edit_at(link, (edit node) => change(edit node.slot.value()))
}

// Stores an entry in a node, and returns the one that was there.
pub inline fn Chains.exchange(edit self, link: Link, take entry: Entry<K, V>) -> Entry<K, V> {
  node = Node { hash: entry.hash, next: @nodes.at(link).next, slot: entry.slot }
  Node { hash, slot, .. } = @nodes.exchange(link, node)
  Entry { hash, slot }
}

// Adds an entry at the start of a chain, and returns the chain's new first link.
pub inline fn Chains.push(edit self, first: Link, take entry: Entry<K, V>) -> Link {
  node = Node { hash: entry.hash, next: first, slot: entry.slot }
  var link = @first_vacant
  if link == no_link {
    if @nodes.size >= no_link { panic("a stripe can't chain more than 2^32 - 1 entries") }
    link = u32(@nodes.size)
    @nodes.push(node)
  } else {
    @first_vacant = @nodes.exchange(link, node).next
  }

  link
}

// Takes out a chain's first entry, and returns it with the chain's new first link.
pub inline fn Chains.pop(edit self, first: Link) -> (Entry<K, V>, Link) {
  vacant = Node<K, V> { hash: 0, next: @first_vacant, slot: :vacant }
  Node { hash, next, slot } = @nodes.exchange(first, vacant)
  @first_vacant = first
  (Entry { hash, slot }, next)
}

// Adds a link to the queue for `copy_entries`, unless it's the end of a chain.
pub inline fn Chains.enqueue(self, edit queue: List<Link>, link: Link) {
  if link == no_link { return }
  @prefetch(link)
  queue.push(link)
}

// Copies the entries of several chains. They're followed side by side, so that their cache misses
// overlap.
pub inline fn Chains.copy_entries(self, take firsts: List<Link>, edit out: List<Entry<K, V>>) {
  var queue = firsts, done = 0
  while done < queue.size {
    node = @nodes.at(queue[done])
    @enqueue(edit queue, node.next)
    out.push(Entry { hash: node.hash, slot: node.slot })
    done += 1
  }
}
