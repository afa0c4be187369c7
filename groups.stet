// Numbered groups of entries. The caller decides which group an entry belongs in.
//
// A group holds its first few entries itself. A search can therefore ask for all the memory that
// it's likely to need at once, and waits for one cache miss. The rest go in a chain.

part proofs/groups

import ./chains {
  Chains, Link, Seat, has_seat, item_at, link_below, no_link, starts_whole_chain, with_item,
}
import ./hashing { Hashable }
import ./segmented { Segmented }
import ./slots { Change, Entry, Expiry, Slot }

// How many entries a group holds itself.
pub const lane_count = 5

// A hash has no more bits to tell buckets apart by.
pub const max_depth = 32

// Iteration and sweeps prefetch this many groups ahead.
const prefetch_distance = 4

pub type Depth = u8 where it <= max_depth
type LaneCount = u8 where it <= lane_count

// The forwarding mark. The group's first `migrated` buckets go by `depth + 1` low bits of hash, and
// the rest by `depth`.
pub data Mark { depth: Depth, migrated: u8 = 0 }

// The first `used` lanes have entries, and there's a chain only if they all do. `filter` has the
// `filter_bit` of every hash in the chain, and may have stale ones. It lets most searches for an
// absent key end without a cache miss on a node.
type Group<K: Hashable, V: Copy + Owned> {
  hashes: [u32; lane_count] = [0; lane_count],
  chain: Link = no_link,
  filter: u32 = 0,
  used: LaneCount = 0,
  mark: Mark,
  lanes: [Slot<K, V>; lane_count],
}

// Where `find` found an entry. That's good until its group next gains or loses one. `at` is a lane
// of the group, or else `lane_count` plus the index of a node.
pub type Place { pub readonly group: Size, at: Size }

// `contents` lists each group's entries: first its lanes, and then its chain.
pub type Groups<K: Hashable, V: Copy + Owned> {
  groups: Segmented<Group<K, V>>,
  pub readonly chains: Chains<K, V>,
  pub readonly contents: ProofOnly<List<List<Entry<K, V>>>> = proof_only([]),
  pub readonly marks: ProofOnly<List<Mark>> = proof_only([]),
}
  claim @groups.size == @contents.size == @marks.size == @chains.links.size
  claim every index, group in @groups.items {
    group.mark == @marks[index]
      and @chains.starts_at(group.chain, index)
      and group.holds(@contents[index], @chains.entries[index])
  }

pub fn Groups.new() -> Groups<K, V> {
  claim result.contents.size == 0

  Groups { groups: Segmented.new(), chains: Chains.new() }
}

pub inline fn Groups.count(self) -> Size {
  claim result == @contents.size

  @groups.size
}

pub fn Groups.add_group(edit self, mark: Mark) {
  claim identical(@contents, old @contents + [[]]) and @marks == old @marks + [mark]

  @groups.push(Group { mark, lanes: [Slot<K, V>.vacant; lane_count] })
  @chains.add_chain()
  @contents = proof_only(@contents + [[]])
  @marks = proof_only(@marks + [mark])
}

pub inline fn Groups.mark(self, index: Size) -> Mark {
  claim index < @marks.size and result == @marks[index]

  @groups.at(index).mark
}

internal inline fn Groups.set_mark(edit self, index: Size, mark: Mark) {
  proved require index < @contents.size
  claim identical(@contents, old @contents) and @marks == (old @marks).with_item_at(index, mark)

  @groups.edit_at(index, (edit group) => group.mark = mark)
  @marks = proof_only(@marks.with_item_at(index, mark))
}

// Starts loading a group into the cache. The index may be past the end.
pub inline fn Groups.prefetch(self, index: Size) { @groups.prefetch(index) }

pub inline fn Groups.prefetch_chain(self, index: Size) { @chains.prefetch(@groups.at(index).chain) }

internal inline fn Groups.find(self, index: Size, hash: u32, key: K) -> Place? {
  proved require index < @contents.size
  claim if result is some(place) {
    place.group == index and @has_place(place) and @entry(place).is_for(hash, key)
  } else {
    every entry in @contents[index] { not entry.is_for(hash, key) }
  }

  @prefetch(index)
  packed_key = key.to_packed_key()
  group = @groups.at(index)

  var candidates = group.lanes_with(hash)
  while candidates != 0 {
    invariant 0 <= candidates < 1 << lane_count
    invariant every lane in 0..lane_count {
      if has_lane(candidates, lane) {
        lane < group.used and group.hashes[lane] == hash
      } else {
        lane >= group.used or not group.entry(lane).is_for(hash, key)
      }
    }

    lane = candidates.trailing_zeros()
    proof drops_lowest_lane(candidates)
    if group.lanes[lane].has_key(key, packed_key) { return Place { group: index, at: lane } }

    candidates &= candidates - 1
  }

  if group.filter & filter_bit(hash) == 0 { return none }
  link = try @chains.find(group.chain, hash, key, packed_key, index)
  Place { group: index, at: lane_count + Int(link) }
}

internal inline fn Groups.value(self, place: Place) -> V {
  proved require @has_place(place)
  claim identical(some(result), @entry(place).value())

  if place.at < lane_count {
    @groups.at(place.group).lanes[place.at].value()
  } else {
    @chains.value(place.link())
  }
}

internal inline fn Groups.has_expired(
  self,
  place: Place,
  expiry: Expiry<K, V>,
  edit scratch: K?,
) -> Bool {
  proved require @has_place(place)
  claim result == expiry.applies_to(@entry(place).slot)

  if place.at < lane_count {
    @groups.at(place.group).lanes[place.at].has_expired(expiry, edit scratch)
  } else {
    @chains.has_expired(place.link(), expiry, edit scratch)
  }
}

internal inline fn Groups.replace_value(edit self, place: Place, take value: V) -> V {
  proved require @has_place(place)
  spec was = (old self).entry(place)
  spec after = with_item(old @contents, (old self).seat(place), was.with_value(old value))
  claim identical(some(result), was.value())
  claim identical(@contents, after) and @marks == old @marks

  @contents = proof_only(after)
  if place.at >= lane_count { return @chains.replace_value(place.link(), value) }
  @groups.give_to(
    place.group,
    value,
    (edit group, take given) => replace(edit group.lanes[place.at].value(), given),
  )
}

internal inline fn Groups.update<K: Hashable, V: Copy + Owned, R: Plain>(
  edit self,
  place: Place,
  change: Change<V, R>,
) -> R {
  proved require @has_place(place)
  spec seat = (old self).seat(place)
  claim @has_place(place) and @seat(place) == seat
  claim @entry(place).is_updated((old self).entry(place), change, result)
  claim identical(@contents, with_item(old @contents, seat, @entry(place)))
  claim @marks == old @marks

  if place.at < lane_count {
    answer =
      @groups.edit_at(place.group, (edit group) => change.apply(edit group.lanes[place.at].value()))
    @contents = proof_only(with_item(@contents, seat, @groups.items[place.group].entry(place.at)))
    answer
  } else {
    answer = @chains.update(place.link(), change)
    @contents = proof_only(with_item(@contents, seat, @chains.entry(place.at - lane_count)))
    answer
  }
}

// Stores an entry in a group's next lane, or else in its chain.
internal inline fn Groups.put(edit self, index: Size, take entry: Entry<K, V>) {
  proved require index < @contents.size
  claim identical(@contents, (old @contents).with_item_at(index, (old @contents)[index] + [entry]))
  claim @marks == old @marks
  claim every other, links in old @chains.links { other == index or @chains.links[other] == links }

  @contents = proof_only(@contents.with_item_at(index, @contents[index] + [entry]))
  if @groups.at(index).used < lane_count {
    @groups.give_to(index, entry, (edit group, take given) => group.push(given))
    return
  }

  hash = entry.hash
  first = @chains.push(@groups.at(index).chain, entry, index)
  @groups.edit_at(index, (edit group) => {
    group.chain = first
    group.filter = with_hash(group.filter, hash)
  })
}

// Takes an entry out, and closes the gap with the chain's first entry, or else the last lane's.
internal fn Groups.remove(edit self, place: Place) -> Entry<K, V> {
  proved require @has_place(place)
  spec rest = swap_removed((old @contents)[place.group], (old self).seat(place).position)
  claim identical(result, (old self).entry(place))
  claim identical(@contents, (old @contents).with_item_at(place.group, rest))
  claim @marks == old @marks
  claim @chains.links[place.group].is_prefix_of((old @chains.links)[place.group])

  @contents = proof_only(@contents.with_item_at(place.group, rest))
  first = @groups.at(place.group).chain
  if first == no_link {
    return @groups.edit_at(place.group, (edit group) => group.swap_remove(place.at))
  }

  (filler, next) = @chains.pop(first, place.group)
  @groups.edit_at(place.group, (edit group) => group.shorten_chain(next))
  if place.at < lane_count {
    @groups.give_to(
      place.group,
      filler,
      (edit group, take given) => group.exchange(place.at, given),
    )
  } else if place.link() != first {
    @chains.exchange(place.link(), filler)
  } else {
    filler
  }
}

// Moves the entries of group `low` whose hashes pass a test to group `high`.
internal inline fn Groups.split(edit self, low: Size, high: Size, leaves: pure fn(u32) -> Bool) {
  proved require low < high < @contents.size
  claim is_split(old @contents, @contents, low, high, leaves) and @marks == old @marks

  // This goes from the group's last entry to its first, so a gap is closed by one that stays.
  spec before = @contents
  spec var left = @contents[low].size
  proof split_starts(before, low, high, leaves)
  var link = @groups.at(low).chain, filter: u32 = 0
  while link != no_link {
    invariant @marks == old @marks and is_split_from(before, @contents, low, high, left, leaves)
    invariant @contents.size == before.size
      and min(lane_count, @contents[low].size) <= left <= @contents[low].size
    invariant link == link_below(@chains.links[low], left - lane_count)
    invariant every position in max(left, lane_count)..@contents[low].size {
      may_have(filter, @contents[low][position].hash)
    }

    spec left -= 1
    (hash, next) = @chains.step(link)
    proof split_goes_on(before, @contents, low, high, left, leaves)
    place = Place { group: low, at: lane_count + Int(link) }
    prove @seat(place) == Seat { list: low, position: left }
    prove hash == @contents[low][left].hash
    if leaves(hash) { @transfer(place, high) } else { filter = with_hash(filter, hash) }

    link = next
  }

  @set_filter(low, filter)
  for lane in reverse 0..Int(@groups.at(low).used) {
    invariant @marks == old @marks and is_split_from(before, @contents, low, high, lane, leaves)
    invariant @contents.size == before.size and lane <= @contents[low].size

    proof split_goes_on(before, @contents, low, high, lane, leaves)
    place = Place { group: low, at: lane }
    prove @seat(place) == Seat { list: low, position: lane }
    if leaves(@lane_hash(low, lane)) { @transfer(place, high) }
  }

  proof split_ends(before, @contents, low, high, leaves)
}

inline fn Groups.lane_hash(self, index: Size, lane: Size) -> u32 {
  proved require index < @contents.size, lane < min(@contents[index].size, lane_count)
  claim result == @contents[index][lane].hash

  @groups.at(index).hashes[lane]
}

inline fn Groups.transfer(edit self, place: Place, to: Size) {
  proved require @has_place(place), place.group < to < @contents.size
  claim identical(@contents, transferred(old @contents, (old self).seat(place), to))
  claim @marks == old @marks
  claim @chains.links[place.group].is_prefix_of((old @chains.links)[place.group])

  entry = @remove(place)
  @put(to, entry)
}

inline fn Groups.set_filter(edit self, index: Size, filter: u32) {
  proved require index < @contents.size
  proved require every position in lane_count..@contents[index].size {
    may_have(filter, @contents[index][position].hash)
  }

  claim identical(@contents, old @contents) and @marks == old @marks

  @groups.edit_at(index, (edit group) => group.filter = filter)
}

// Copies the entries of the groups from `start` up to `end`.
internal fn Groups.copy_entries(self, start: Size, end: Size, edit out: List<Entry<K, V>>) {
  proved require start <= end <= @contents.size
  claim every entry: Entry<K, V> {
    out.count_of(entry) == (old out).count_of(entry) + count_in(@contents[start..end], entry)
  }

  var firsts = List<Link>()
  for index in start..min(start + prefetch_distance, end) { @prefetch(index) }
  firsts.reserve(2 * (end - start))
  for index in start..end {
    // Each entry so far has been copied, or is in a chain that's queued.
    invariant every entry: Entry<K, V> {
      out.count_of(entry) + @chains.count_in(firsts, entry)
        == (old out).count_of(entry) + count_in(@contents[start..index], entry)
    }

    proof reads_group(self, firsts, start, index)
    if index + prefetch_distance < end { @prefetch(index + prefetch_distance) }
    group = @groups.at(index)
    @chains.enqueue(edit firsts, group.chain)
    group.copy_lanes(edit out)
  }

  @chains.copy_entries(firsts, edit out)
}

// Moves the expired entries of the groups from `start` up to `end` to a list.
internal fn Groups.sweep(
  edit self,
  start: Size,
  end: Size,
  expiry: Expiry<K, V>,
  edit out: List<Entry<K, V>>,
) {
  proved require start <= end <= @contents.size
  claim is_swept(old @contents, @contents, start, end, expiry) and @marks == old @marks
  claim every entry: Entry<K, V> {
    out.count_of(entry)
      == (old out).count_of(entry)
        + if expiry.applies_to(entry.slot) {
          count_in((old @contents)[start..end], entry)
        } else {
          0
        }
  }

  var scratch: K? = none
  for index in start..min(start + prefetch_distance, end) { @prefetch(index) }
  for index in start..end {
    invariant is_swept(old @contents, @contents, start, index, expiry) and @marks == old @marks
    invariant every entry: Entry<K, V> {
      out.count_of(entry)
        == (old out).count_of(entry)
          + if expiry.applies_to(entry.slot) {
            count_in((old @contents)[start..index], entry)
          } else {
            0
          }
    }

    if index + prefetch_distance < end { @prefetch(index + prefetch_distance) }
    if index + 1 < end { @prefetch_chain(index + 1) }
    @sweep_group(index, expiry, edit scratch, edit out)
  }
}

// Like `split`, this goes from the last entry to the first, so it tests each just once.
inline fn Groups.sweep_group(
  edit self,
  index: Size,
  expiry: Expiry<K, V>,
  edit scratch: K?,
  edit out: List<Entry<K, V>>,
) {
  proved require index < @contents.size
  spec before = (old @contents)[index]
  spec earlier = old out
  claim identical(@contents, (old @contents).with_item_at(index, @contents[index]))
    and @marks == old @marks
  claim every entry: Entry<K, V> {
    gone = if expiry.applies_to(entry.slot) { before.count_of(entry) } else { 0 }
    @contents[index].count_of(entry) == before.count_of(entry) - gone
      and out.count_of(entry) == earlier.count_of(entry) + gone
  }

  spec var left = before.size
  var link = @groups.at(index).chain
  while link != no_link {
    // Only expired entries have left, and each one from `left` on has been tested and stays.
    invariant is_swept_from(before, @contents[index], earlier, out, left, expiry)
    invariant @contents.size == old @contents.size and @marks == old @marks
    invariant link == link_below(@chains.links[index], left - lane_count)

    spec left -= 1
    (_, next) = @chains.step(link)
    proof sweep_goes_on(before, @contents[index], earlier, out, left, expiry)
    place = Place { group: index, at: lane_count + Int(link) }
    prove @seat(place) == Seat { list: index, position: left }
    if @has_expired(place, expiry, edit scratch) { out.push(@remove(place)) }
    link = next
  }

  for lane in reverse 0..Int(@groups.at(index).used) {
    invariant is_swept_from(before, @contents[index], earlier, out, lane, expiry)

    place = Place { group: index, at: lane }
    if @has_expired(place, expiry, edit scratch) { out.push(@remove(place)) }
  }
}

inline fn Place.link(self) -> Link { u32(@at - lane_count) }

// This uses a hash's top bits, since the keys of one group share their low ones.
inline fn filter_bit(hash: u32) -> u32 { u32(1) << Int(hash >> 27) }

inline fn with_hash(filter: u32, hash: u32) -> u32 {
  claim may_have(result, hash)
  claim every other: u32 {
    if may_have(filter, other) { may_have(result, other) }
  }

  filter | filter_bit(hash)
}

// Returns a bit for each lane in use that has this hash, without a branch.
inline fn Group.lanes_with(self, hash: u32) -> Int {
  claim 0 <= result < 1 << lane_count
  claim every lane in 0..lane_count {
    has_lane(result, lane) == (lane < @used and @hashes[lane] == hash)
  }

  var matches = 0
  for lane in 0..lane_count { matches |= Int(@hashes[lane] == hash) << lane }
  matches & ((1 << @used) - 1)
}

inline fn Group.copy_lanes(self, edit out: List<Entry<K, V>>) {
  claim identical(out, old out + @lane_entries())

  for lane in 0..Int(@used) { out.push(Entry { hash: @hashes[lane], slot: @lanes[lane] }) }
}

inline fn Group.push(edit self, take entry: Entry<K, V>) {
  @hashes[@used] = entry.hash
  @lanes[@used] = entry.slot
  @used += 1
}

inline fn Group.exchange(edit self, lane: Size, take entry: Entry<K, V>) -> Entry<K, V> {
  Entry {
    hash: replace(edit @hashes[lane], entry.hash),
    slot: replace(edit @lanes[lane], entry.slot),
  }
}

// Takes the entry out of a lane, and moves the last lane's into the gap.
inline fn Group.swap_remove(edit self, lane: Size) -> Entry<K, V> {
  hash = @hashes[lane]
  @used -= 1
  @hashes[lane] = @hashes[@used]
  @lanes[..].swap(lane, @used)
  Entry { hash, slot: replace(edit @lanes[@used], :vacant) }
}

inline fn Group.shorten_chain(edit self, first: Link) {
  @chain = first
  if first == no_link { @filter = 0 }
}

// The claims above are written in these terms.

// Whether a group has these entries, given the ones in its chain.
spec fn Group.holds(self, entries: [Entry<K, V>], chained: [Entry<K, V>]) -> Bool {
  @used == min(entries.size, lane_count)
    and (every lane in 0..Int(@used) { identical(@entry(lane), entries[lane]) })
    and identical(chained, entries[@used..])
    and every entry in chained { may_have(@filter, entry.hash) }
}

spec fn Group.entry(self, lane: Int) -> Entry<K, V> {
  require 0 <= lane < lane_count

  Entry { hash: @hashes[lane], slot: @lanes[lane] }
}

spec fn may_have(filter: u32, hash: u32) -> Bool {
  opaque
  filter & filter_bit(hash) != 0
}

pub spec fn Groups.has_place(self, place: Place) -> Bool {
  claim if result { has_seat(@contents, @seat(place)) }

  link = place.at - lane_count
  if link < 0 { return has_seat(@contents, @seat(place)) }
  @chains.is_in_use(link) and @chains.seats[link].list == place.group
}

// Where a place is in `contents`.
pub spec fn Groups.seat(self, place: Place) -> Seat {
  link = place.at - lane_count
  Seat {
    list: place.group,
    position: if 0 <= link < @chains.seats.size {
      lane_count + @chains.seats[link].position
    } else {
      place.at
    },
  }
}

pub spec fn Groups.entry(self, place: Place) -> Entry<K, V> {
  require @has_place(place)

  item_at(@contents, @seat(place))
}

pub spec fn swap_removed<T: Exact>(items: [T], at: Int) -> [T] {
  require 0 <= at < items.size

  items.with_item_at(at, items[items.size - 1])[..items.size - 1]
}

// Whether the entries that leave have gone from group `low` to group `high`, with no other change.
pub spec fn is_split<K: Hashable, V: Copy + Owned>(
  before: [[Entry<K, V>]],
  now: [[Entry<K, V>]],
  low: Int,
  high: Int,
  leaves: fn(u32) -> Bool,
) -> Bool {
  0 <= low < high < now.size == before.size
    and (every index, entries in now {
      index == low or index == high or identical(entries, before[index])
    })
    and every entry: Entry<K, V> {
      moved = if leaves(entry.hash) { before[low].count_of(entry) } else { 0 }
      now[low].count_of(entry) == before[low].count_of(entry) - moved
        and now[high].count_of(entry) == before[high].count_of(entry) + moved
    }
}

// Whether the expired entries have left the groups from `start` up to `end`, with no other change.
pub spec fn is_swept<K: Hashable, V: Copy + Owned>(
  before: [[Entry<K, V>]],
  now: [[Entry<K, V>]],
  start: Int,
  end: Int,
  expiry: Expiry<K, V>,
) -> Bool {
  now.size == before.size and every index, held in now {
    every entry: Entry<K, V> {
      held.count_of(entry)
        == if start <= index < end and expiry.applies_to(entry.slot) {
          0
        } else {
          before[index].count_of(entry)
        }
    }
  }
}

pub spec fn count_in<T: Exact>(lists: [[T]], item: T) -> Int {
  lists.sum(list => list.count_of(item))
}
