// The steps of the proofs in groups.stet.

part of groups

spec fn has_lane(lanes: Int, lane: Int) -> Bool {
  0 <= lane < lane_count and (lanes >> lane) & 1 == 1
}

proof fn drops_lowest_lane(lanes: Int) {
  require 0 < lanes < 1 << lane_count
  claim has_lane(lanes, lanes.trailing_zeros()) and 0 <= lanes & (lanes - 1) < 1 << lane_count
  claim every lane in 0..lane_count {
    has_lane(lanes & (lanes - 1), lane)
      == (has_lane(lanes, lane) and lane != lanes.trailing_zeros())
  }
}

spec fn transferred<T: Exact>(lists: [[T]], from: Seat, to: Int) -> [[T]] {
  require has_seat(lists, from), 0 <= to < lists.size

  lists
    .with_item_at(from.list, swap_removed(lists[from.list], from.position))
    .with_item_at(to, lists[to] + [item_at(lists, from)])
}

// Whether a split has dealt with all but the first `left` entries of group `low`.
spec fn is_split_from<K: Hashable, V: Copy + Owned>(
  before: [[Entry<K, V>]],
  now: [[Entry<K, V>]],
  low: Int,
  high: Int,
  left: Int,
  leaves: fn(u32) -> Bool,
) -> Bool {
  opaque
  0 <= low < high < now.size == before.size
    and 0 <= left <= now[low].size
    and (every index, entries in now {
      index == low or index == high or identical(entries, before[index])
    })
    and (every position in left..now[low].size { not leaves(now[low][position].hash) })
    and every entry: Entry<K, V> {
      moved = now[high].count_of(entry) - before[high].count_of(entry)
      now[low].count_of(entry) == before[low].count_of(entry) - moved
        and (moved == 0 or leaves(entry.hash))
    }
}

proof fn split_starts<K: Hashable, V: Copy + Owned>(
  before: [[Entry<K, V>]],
  low: Int,
  high: Int,
  leaves: fn(u32) -> Bool,
) {
  require 0 <= low < high < before.size
  claim is_split_from(before, before, low, high, before[low].size, leaves)
}

proof fn split_goes_on<K: Hashable, V: Copy + Owned>(
  before: [[Entry<K, V>]],
  now: [[Entry<K, V>]],
  low: Int,
  high: Int,
  position: Int,
  leaves: fn(u32) -> Bool,
) {
  require 0 <= low < high < now.size, 0 <= position < now[low].size
  require is_split_from(before, now, low, high, position + 1, leaves)

  spec after = transferred(now, Seat { list: low, position }, high)
  claim if leaves(now[low][position].hash) {
    is_split_from(before, after, low, high, position, leaves)
  } else {
    is_split_from(before, now, low, high, position, leaves)
  }

  prove every entry: Entry<K, V> {
    moved = Int(identical(entry, now[low][position]))
    after[low].count_of(entry) == now[low].count_of(entry) - moved
      and after[high].count_of(entry) == now[high].count_of(entry) + moved
  }
}

proof fn split_ends<K: Hashable, V: Copy + Owned>(
  before: [[Entry<K, V>]],
  now: [[Entry<K, V>]],
  low: Int,
  high: Int,
  leaves: fn(u32) -> Bool,
) {
  require is_split_from(before, now, low, high, 0, leaves)
  claim is_split(before, now, low, high, leaves)
}

// Whether a sweep has dealt with all but the first `left` entries of a group. The group has gone
// from `before` to `now`, and the list of removed entries from `earlier` to `out`.
spec fn is_swept_from<K: Hashable, V: Copy + Owned>(
  before: [Entry<K, V>],
  now: [Entry<K, V>],
  earlier: [Entry<K, V>],
  out: [Entry<K, V>],
  left: Int,
  expiry: Expiry<K, V>,
) -> Bool {
  opaque
  0 <= left <= now.size
    and (every position in left..now.size { not expiry.applies_to(now[position].slot) })
    and every entry: Entry<K, V> {
      gone = out.count_of(entry) - earlier.count_of(entry)
      now.count_of(entry) == before.count_of(entry) - gone
        and (gone == 0 or expiry.applies_to(entry.slot))
    }
}

proof fn sweep_goes_on<K: Hashable, V: Copy + Owned>(
  before: [Entry<K, V>],
  now: [Entry<K, V>],
  earlier: [Entry<K, V>],
  out: [Entry<K, V>],
  position: Int,
  expiry: Expiry<K, V>,
) {
  require 0 <= position < now.size, is_swept_from(before, now, earlier, out, position + 1, expiry)
  claim if expiry.applies_to(now[position].slot) {
    is_swept_from(
      before,
      swap_removed(now, position),
      earlier,
      out + [now[position]],
      position,
      expiry,
    )
  } else {
    is_swept_from(before, now, earlier, out, position, expiry)
  }
}

spec fn Group.lane_entries(self) -> [Entry<K, V>] {
  opaque

  claim result.size == @used and every lane, entry in result { identical(entry, @entry(lane)) }

  range_list(0, @used).map(lane => @entry(lane))
}

proof fn reads_group<K: Hashable, V: Copy + Owned>(
  groups: Groups<K, V>,
  firsts: [Link],
  start: Int,
  index: Size,
) {
  require 0 <= start <= index < groups.contents.size

  spec group = groups.groups.items[index]
  spec after = if group.chain == no_link { firsts } else { firsts + [group.chain] }
  claim group.chain == no_link or groups.chains.is_in_use(group.chain)
  claim every entry: Entry<K, V> {
    count_in(groups.contents[start..index + 1], entry)
        - count_in(groups.contents[start..index], entry)
      == group.lane_entries().count_of(entry)
        + groups.chains.count_in(after, entry)
        - groups.chains.count_in(firsts, entry)
  }

  prove identical(groups.contents[index], group.lane_entries() + groups.chains.entries[index])
}
