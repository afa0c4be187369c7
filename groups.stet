// Numbered groups of entries. The caller decides which group an entry belongs in.
//
// A group holds its first few entries itself. A search can therefore ask for all the memory that
// it's likely to need at once, and waits for one cache miss. The rest go in a chain.
import ./chains { Chains, Link, no_link }
import ./hashing { Hashable }
import ./segmented { Segmented }
import ./slots { Entry, Slot }

// How many entries a group holds itself.
pub const lane_count = 5

// A hash has no more bits to tell buckets apart by.
pub const max_depth = 32

// Iteration prefetches this many groups ahead.
const prefetch_distance = 4

pub type Depth = u8 where it <= max_depth
type LaneCount = u8 where it <= lane_count

// The forwarding mark. The group's first `migrated` buckets go by `depth + 1` low bits of hash, and
// the rest by `depth`.
pub data Mark { depth: Depth, migrated: u8 = 0 }

// The first `used` lanes have entries, and there's a chain only if they all do. `filter` has the
// `filter_bit` of every hash in the chain, and may have stale ones. It lets most searches for an
// absent key end without a cache miss on a node.
type Group<K: Hashable, V: Copy + Owned> {
  hashes: [u32; lane_count] = [0; lane_count],
  chain: Link = no_link,
  filter: u32 = 0,
  used: LaneCount = 0,
  mark: Mark,
  lanes: [Slot<K, V>; lane_count],
}

// Where `find` found an entry. That's good until its group next gains or loses one. `at` is a lane
// of the group, or else `lane_count` plus the index of a node.
pub type Place { pub readonly group: Size, at: Size }

pub type Groups<K: Hashable, V: Copy + Owned> {
  groups: Segmented<Group<K, V>>,
  pub readonly chains: Chains<K, V>,
}

pub fn Groups.new() -> Groups<K, V> { Groups { groups: Segmented.new(), chains: Chains.new() } }

pub inline fn Groups.count(self) -> Size { @groups.size }

pub fn Groups.add_group(edit self, mark: Mark) {
  @groups.push(Group { mark, lanes: [Slot<K, V>.vacant; lane_count] })
}

pub inline fn Groups.mark(self, index: Size) -> Mark { @groups.at(index).mark }

pub inline fn Groups.set_mark(edit self, index: Size, mark: Mark) {
  @groups.edit_at(index, (edit group) => group.mark = mark)
}

// Starts loading a group into the cache. The index may be past the end.
pub inline fn Groups.prefetch(self, index: Size) { @groups.prefetch(index) }

pub inline fn Groups.prefetch_chain(self, index: Size) { @chains.prefetch(@groups.at(index).chain) }

pub inline fn Groups.find(self, index: Size, hash: u32, key: K) -> Place? {
  @prefetch(index)
  packed_key = key.to_packed_key()
  group = @groups.at(index)

  var candidates = group.lanes_with(hash)
  while candidates != 0 {
    lane = candidates.trailing_zeros()
    if group.lanes[lane].has_key(key, packed_key) { return Place { group: index, at: lane } }
    candidates &= candidates - 1
  }

  if group.filter & filter_bit(hash) == 0 { return none }
  link = try @chains.find(group.chain, hash, key, packed_key)
  Place { group: index, at: lane_count + Int(link) }
}

pub inline fn Groups.value(self, place: Place) -> V {
  if place.at < lane_count {
    @groups.at(place.group).lanes[place.at].value()
  } else {
    @chains.slot(place.link()).value()
  }
}

pub inline fn Groups.edit_value(edit self, place: Place, change: fn(edit V)) {
  if place.at < lane_count {
    @groups.edit_at(place.group, (edit group) => change(edit group.lanes[place.at].value()))
  } else {
    @chains.edit_value(place.link(), change)
  }
}

// Stores an entry in a group's next lane, or else in its chain.
pub inline fn Groups.put(edit self, index: Size, take entry: Entry<K, V>) {
  if @groups.at(index).used < lane_count {
    @groups.give_to(index, entry, (edit group, take given) => group.push(given))
    return
  }

  bit = filter_bit(entry.hash)
  first = @chains.push(@groups.at(index).chain, entry)
  @groups.edit_at(index, (edit group) => {
    group.chain = first
    group.filter |= bit
  })
}

// Takes an entry out, and closes the gap with the chain's first entry, or else the last lane's.
pub fn Groups.remove(edit self, place: Place) -> Entry<K, V> {
  first = @groups.at(place.group).chain
  if first == no_link {
    return @groups.edit_at(place.group, (edit group) => group.swap_remove(place.at))
  }

  (filler, next) = @chains.pop(first)
  @groups.edit_at(place.group, (edit group) => group.shorten_chain(next))
  if place.at < lane_count {
    @groups.give_to(
      place.group,
      filler,
      (edit group, take given) => group.exchange(place.at, given),
    )
  } else if place.link() != first {
    @chains.exchange(place.link(), filler)
  } else {
    filler
  }
}

// Moves the entries of group `low` whose hashes pass a test to group `high`.
pub inline fn Groups.split(edit self, low: Size, high: Size, leaves: pure fn(u32) -> Bool) {
  var link = @groups.at(low).chain
  @groups.edit_at(low, (edit group) => group.shorten_chain(no_link))

  for lane in reverse 0..Int(@groups.at(low).used) {
    if leaves(@groups.at(low).hashes[lane]) {
      entry = @groups.edit_at(low, (edit group) => group.swap_remove(lane))
      @put(high, entry)
    }
  }

  while link != no_link {
    (entry, next) = @chains.pop(link)
    @put(if leaves(entry.hash) { high } else { low }, entry)
    link = next
  }
}

// Copies the entries of the groups from `start` up to `end`.
pub fn Groups.copy_entries(self, start: Size, end: Size, edit out: List<Entry<K, V>>) {
  var firsts = List<Link>()
  for index in start..min(start + prefetch_distance, end) { @prefetch(index) }
  firsts.reserve(2 * (end - start))
  for index in start..end {
    if index + prefetch_distance < end { @prefetch(index + prefetch_distance) }
    group = @groups.at(index)
    @chains.enqueue(edit firsts, group.chain)
    group.copy_lanes(edit out)
  }

  @chains.copy_entries(firsts, edit out)
}

inline fn Place.link(self) -> Link { u32(@at - lane_count) }

// This uses a hash's top bits, since the keys of one group share their low ones.
inline fn filter_bit(hash: u32) -> u32 { u32(1) << Int(hash >> 27) }

// Returns a bit for each lane in use that has this hash, without a branch.
inline fn Group.lanes_with(self, hash: u32) -> Int {
  var matches = 0
  for lane in 0..lane_count { matches |= Int(@hashes[lane] == hash) << lane }
  matches & ((1 << @used) - 1)
}

inline fn Group.copy_lanes(self, edit out: List<Entry<K, V>>) {
  for lane in 0..Int(@used) { out.push(Entry { hash: @hashes[lane], slot: @lanes[lane] }) }
}

inline fn Group.push(edit self, take entry: Entry<K, V>) {
  @hashes[@used] = entry.hash
  @lanes[@used] = entry.slot
  @used += 1
}

inline fn Group.exchange(edit self, lane: Size, take entry: Entry<K, V>) -> Entry<K, V> {
  Entry {
    hash: replace(edit @hashes[lane], entry.hash),
    slot: replace(edit @lanes[lane], entry.slot),
  }
}

// Takes the entry out of a lane, and moves the last lane's into the gap.
inline fn Group.swap_remove(edit self, lane: Size) -> Entry<K, V> {
  hash = @hashes[lane]
  @used -= 1
  @hashes[lane] = @hashes[@used]
  @lanes[..].swap(lane, @used)
  Entry { hash, slot: replace(edit @lanes[@used], :vacant) }
}

inline fn Group.shorten_chain(edit self, first: Link) {
  @chain = first
  if first == no_link { @filter = 0 }
}
