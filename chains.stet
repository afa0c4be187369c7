// Numbered chains of entries, which share one list of nodes. The caller keeps each chain's first
// link. Only proofs need a chain's number.

part proofs/chains

import ./hashing { Hashable }
import ./segmented { Segmented }
import ./slots { Change, Entry, Expiry, Slot }

// The index of a node.
pub type Link = u32

// Ends a chain, and the list of vacant nodes.
pub const no_link: Link = 0xffff_ffff

// Keeps the fields on either side of it in different cache lines.
pub type CacheLine = [u8; 64]

pub const cache_line: CacheLine = [0; 64]

// A vacant node's `next` is the next vacant one. With an Entry in it, a node would be 8 bytes more.
type Node<K: Hashable, V: Copy + Owned> { hash: u32, next: Link, slot: Slot<K, V> }

// Where an item is in a list of lists.
pub spec data Seat { list: Int, position: Int }

// The `list` of a vacant node's seat.
const no_chain = -1

// `entries` and `links` list each chain from its end to its start, so a push adds a last item.
pub type Chains<K: Hashable, V: Copy + Owned> {
  pub readonly nodes: Segmented<Node<K, V>>,

  // A push or a pop writes this, and a search shouldn't have to wait for its cache line.
  gap: CacheLine = cache_line,
  first_vacant: Link = no_link,

  pub readonly entries: ProofOnly<List<List<Entry<K, V>>>> = proof_only([]),
  pub readonly links: ProofOnly<List<List<Link>>> = proof_only([]),
  vacant: ProofOnly<List<Link>> = proof_only([]),
  pub readonly seats: ProofOnly<List<Seat>> = proof_only([]),
}
  claim @seats.size == @nodes.items.size <= no_link and @entries.size == @links.size
  claim every chain, links in @links { @entries[chain].size == links.size }

  // The nodes are linked in that order, and no node is in two places.
  claim every chain, links in @links {
    every position, link in links {
      link < @seats.size
        and @seats[link] == Seat { list: chain, position }
        and @nodes.items[link].next == link_below(links, position)
        and identical(@nodes.items[link].entry(), @entries[chain][position])
    }
  }

  claim @first_vacant == first_link(@vacant)
  claim every position, link in @vacant {
    link < @seats.size
      and @seats[link] == Seat { list: no_chain, position }
      and @nodes.items[link].next == link_below(@vacant, position)
  }

pub fn Chains.new() -> Chains<K, V> {
  claim result.links.size == 0

  Chains { nodes: Segmented.new() }
}

pub inline fn Chains.add_chain(edit self) {
  claim @links == old @links + [[]] and identical(@entries, old @entries + [[]])

  @links = proof_only(@links + [[]])
  @entries = proof_only(@entries + [[]])
}

// `packed_key` is `key.to_packed_key()`.
internal inline fn Chains.find(
  self,
  first: Link,
  hash: u32,
  key: K,
  packed_key: K.Packed?,
  chain: Size,
) -> Link? {
  proved require @starts_at(first, chain), packed_key == key.to_packed_key()
  claim if result is some(link) {
    @is_in_use(link) and @seats[link].list == chain and @entry(link).is_for(hash, key)
  } else {
    every entry in @entries[chain] { not entry.is_for(hash, key) }
  }

  var link = first
  spec var left = @links[chain].size
  while link != no_link {
    invariant 0 <= left <= @links[chain].size and link == link_below(@links[chain], left)
    invariant every position in left..@links[chain].size {
      not @entries[chain][position].is_for(hash, key)
    }

    @prefetch(link)  // A node may lie across two cache lines.
    node = @nodes.at(link)
    if node.hash == hash and node.slot.has_key(key, packed_key) { return link }
    link = node.next
    spec left -= 1
  }

  none
}

pub inline fn Chains.prefetch(self, link: Link) { @nodes.prefetch(link) }

internal inline fn Chains.value(self, link: Link) -> V {
  proved require @is_in_use(link)
  claim identical(some(result), @entry(link).value())

  @nodes.at(link).slot.value()
}

internal inline fn Chains.has_expired(
  self,
  link: Link,
  expiry: Expiry<K, V>,
  edit scratch: K?,
) -> Bool {
  proved require @is_in_use(link)
  claim result == expiry.applies_to(@entry(link).slot)

  @nodes.at(link).slot.has_expired(expiry, edit scratch)
}

// Returns a node's hash, and the link that follows it.
internal inline fn Chains.step(self, link: Link) -> (u32, Link) {
  proved require @is_in_use(link)
  spec seat = @seats[link]
  claim result == (@entry(link).hash, link_below(@links[seat.list], seat.position))

  node = @nodes.at(link)
  (node.hash, node.next)
}

internal inline fn Chains.replace_value(edit self, link: Link, take value: V) -> V {
  proved require @is_in_use(link)
  spec was = (old self).entry(link)
  claim identical(some(result), was.value()) and @links == old @links
  claim identical(@entries, with_item(old @entries, (old @seats)[link], was.with_value(value)))

  @entries = proof_only(with_item(@entries, @seats[link], was.with_value(value)))
  @nodes.give_to(link, value, (edit node, take given) => replace(edit node.slot.value(), given))
}

internal inline fn Chains.update<K: Hashable, V: Copy + Owned, R: Plain>(
  edit self,
  link: Link,
  change: Change<V, R>,
) -> R {
  proved require @is_in_use(link)
  claim @links == old @links and @seats == old @seats
  claim identical(@entries, with_item(old @entries, @seats[link], @entry(link)))
  claim @entry(link).is_updated((old self).entry(link), change, result)

  answer = @nodes.edit_at(link, (edit node) => change.apply(edit node.slot.value()))
  @entries = proof_only(with_item(@entries, @seats[link], @nodes.items[link].entry()))
  answer
}

// Stores an entry in a node, and returns the one that was there.
internal inline fn Chains.exchange(edit self, link: Link, take entry: Entry<K, V>) -> Entry<K, V> {
  proved require @is_in_use(link)
  claim @links == old @links
  claim identical(@entries, with_item(old @entries, (old @seats)[link], entry))
  claim identical(result, (old self).entry(link))

  @entries = proof_only(with_item(@entries, @seats[link], entry))
  node = Node { hash: entry.hash, next: @nodes.at(link).next, slot: entry.slot }
  Node { hash, slot, .. } = @nodes.exchange(link, node)
  Entry { hash, slot }
}

// Adds an entry at the start of a chain, and returns the chain's new first link.
internal inline fn Chains.push(
  edit self,
  first: Link,
  take entry: Entry<K, V>,
  chain: Size,
) -> Link {
  proved require @starts_at(first, chain)
  claim @links == (old @links).with_item_at(chain, (old @links)[chain] + [result])
  claim identical(@entries, (old @entries).with_item_at(chain, (old @entries)[chain] + [entry]))

  spec seat = Seat { list: chain, position: @links[chain].size }
  @entries = proof_only(@entries.with_item_at(chain, @entries[chain] + [entry]))
  node = Node { hash: entry.hash, next: first, slot: entry.slot }
  var link = @first_vacant
  if link == no_link {
    if @nodes.size >= no_link { panic("a stripe can't chain more than 2^32 - 1 entries") }
    link = u32(@nodes.size)
    @nodes.push(node)
    @seats = proof_only(@seats + [seat])
  } else {
    @first_vacant = @nodes.exchange(link, node).next
    @vacant = proof_only(@vacant[..@vacant.size - 1])
    @seats = proof_only(@seats.with_item_at(link, seat))
  }

  @links = proof_only(@links.with_item_at(chain, @links[chain] + [link]))
  link
}

// Takes out a chain's first entry, and returns it with the chain's new first link.
internal inline fn Chains.pop(edit self, first: Link, chain: Size) -> (Entry<K, V>, Link) {
  proved require @starts_at(first, chain), first != no_link
  spec top = (old @links)[chain].size - 1
  claim @links == (old @links).with_item_at(chain, (old @links)[chain][..top])
  claim identical(@entries, (old @entries).with_item_at(chain, (old @entries)[chain][..top]))
  claim identical(result.0, (old @entries)[chain][top]) and @starts_at(result.1, chain)

  vacant = Node<K, V> { hash: 0, next: @first_vacant, slot: :vacant }
  Node { hash, next, slot } = @nodes.exchange(first, vacant)
  @first_vacant = first
  @seats = proof_only(@seats.with_item_at(first, Seat { list: no_chain, position: @vacant.size }))
  @vacant = proof_only(@vacant + [first])
  @links = proof_only(@links.with_item_at(chain, @links[chain][..top]))
  @entries = proof_only(@entries.with_item_at(chain, @entries[chain][..top]))
  (Entry { hash, slot }, next)
}

// Adds a link to the queue for `copy_entries`, unless it's the end of a chain.
pub inline fn Chains.enqueue(self, edit queue: List<Link>, link: Link) {
  claim queue == if link == no_link { old queue } else { old queue + [link] }

  if link == no_link { return }
  @prefetch(link)
  queue.push(link)
}

// Copies the entries of several chains. They're followed side by side, so that their cache misses
// overlap.
internal inline fn Chains.copy_entries(self, take firsts: List<Link>, edit out: List<Entry<K, V>>) {
  proved require every link in firsts { @is_in_use(link) }
  claim every entry: Entry<K, V> {
    out.count_of(entry) == (old out).count_of(entry) + @count_in(firsts, entry)
  }

  spec (links, before) = (firsts, out)
  var queue = firsts, done = 0
  while done < queue.size {
    invariant 0 <= done <= queue.size and every link in queue { @is_in_use(link) }
    invariant every entry: Entry<K, V> {
      out.count_of(entry) + @count_in(queue[done..], entry)
        == before.count_of(entry) + @count_in(links, entry)
    }

    proof follows_link(self, queue, done)
    node = @nodes.at(queue[done])
    @enqueue(edit queue, node.next)
    out.push(Entry { hash: node.hash, slot: node.slot })
    done += 1
  }
}

// The claims above are written in these terms.

// The link that follows the node at a position.
pub spec fn link_below(links: [Link], position: Int) -> Link {
  if 0 < position <= links.size { links[position - 1] } else { no_link }
}

spec fn first_link(links: [Link]) -> Link { link_below(links, links.size) }

spec fn Node.entry(self) -> Entry<K, V> { Entry { hash: @hash, slot: @slot } }

pub spec fn Chains.is_in_use(self, link: Int) -> Bool {
  0 <= link < @seats.size
    and has_seat(@links, @seats[link])
    and item_at(@links, @seats[link]) == link
}

pub spec fn Chains.entry(self, link: Int) -> Entry<K, V> {
  require @is_in_use(link)

  item_at(@entries, @seats[link])
}

pub spec fn Chains.starts_at(self, first: Link, chain: Size) -> Bool {
  chain < @links.size and first == first_link(@links[chain])
}

// How often an entry is found by following each of these links to the end of its chain.
pub spec fn Chains.count_in(self, firsts: [Link], entry: Entry<K, V>) -> Int {
  firsts.sum(link => @entries_from(link).count_of(entry))
}

pub spec fn Chains.entries_from(self, link: Link) -> [Entry<K, V>] {
  opaque
  if not @is_in_use(link) { return [] }
  @entries[@seats[link].list][..@seats[link].position + 1]
}

pub spec fn has_seat<T: Exact>(lists: [[T]], seat: Seat) -> Bool {
  0 <= seat.list < lists.size and 0 <= seat.position < lists[seat.list].size
}

pub spec fn item_at<T: Exact>(lists: [[T]], seat: Seat) -> T {
  require has_seat(lists, seat)

  lists[seat.list][seat.position]
}

pub spec fn with_item<T: Exact>(lists: [[T]], seat: Seat, item: T) -> [[T]] {
  require has_seat(lists, seat)

  lists.with_item_at(seat.list, lists[seat.list].with_item_at(seat.position, item))
}
