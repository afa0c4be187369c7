// The steps of the proofs in buckets.stet, migration.stet and blocks.stet.

part of buckets

// Marks.

spec fn is_shape(depth: Depth, bucket_count: Size) -> Bool {
  1 << depth <= bucket_count < 2 << depth and bucket_count <= 1 << max_depth
}

proof fn mark_leads_to_bucket(hash: u32, depth: Depth, count: Size, bits: GroupBits) {
  require is_shape(depth, count)

  spec home = low_bits(hash, depth)
  claim 0 <= bucket_of(hash, count) < count
    and 0 <= bucket_of(hash, count) >> bits < groups_for(count, bits)
  claim bucket_of(hash, count)
    == if count == 1 << depth {
      home
    } else {
      follow(mark_for(home >> bits, depth, count, bits), hash, home, bits)
    }

  bucket_goes_by_home(hash, depth, count)
  mark_tells_depth(home, depth, count, bits)  // The mark says just when that is.
}

// A hash goes by one more bit just if the bucket that it had before this growth has been migrated.
proof fn bucket_goes_by_home(hash: u32, depth: Depth, count: Size) {
  require is_shape(depth, count)

  spec home = low_bits(hash, depth)
  claim home < 1 << depth and 0 <= bucket_of(hash, count) < count
  claim bucket_of(hash, count)
    == if home + (1 << depth) < count { low_bits(hash, depth + 1) } else { home }

  cases depth
}

proof fn mark_tells_depth(home: Size, depth: Depth, count: Size, bits: GroupBits) {
  require is_shape(depth, count), home < 1 << depth

  spec mark = mark_for(home >> bits, depth, count, bits)
  claim mark.depth + Int(home & ((1 << bits) - 1) < mark.migrated)
    == depth + Int(home + (1 << depth) < count)

  cases bits
}

// What migrating takes, if the run is in one group and leaves `limit` buckets.
proof fn marks_a_run(depth: Depth, count: Size, limit: Size, bits: GroupBits) {
  spec low = (count - (1 << depth)) >> bits
  spec high = count >> bits
  spec new_depth = u8(depth + u8(limit == 2 << depth))

  require depth < max_depth, is_shape(depth, count)
  require count < limit <= min(2 << depth, (1 << depth) + ((low + 1) << bits))

  claim 0 <= low <= high <= groups_for(count, bits) and low < groups_for(count, bits)
  claim groups_for(limit, bits) == high + 1 >= groups_for(count, bits)
  claim every index in 0..=high {
    mark_for(index, new_depth, limit, bits)
      == if index == low {
        mark_after(depth, limit - (1 << depth) - (low << bits), bits)
      } else if index == high {
        Mark { depth: depth + 1 }
      } else {
        mark_for(index, depth, count, bits)
      }
  }

  claim high == low or mark_for(high, depth, count, bits) == Mark { depth: depth + 1 }
}

// The list of entries, as a map.

spec fn without<T: Exact>(items: [T], item: T) -> [T] {
  opaque
  at = position_of(items, item)
  if at < 0 { items } else { items.without(at) }
}

spec fn position_of<T: Exact>(items: [T], item: T) -> Int {
  items.find_where(each => identical(each, item)) else -1
}

proof fn without_drops_one<T>(items: [T], item: T) {
  require items.count_of(item) > 0

  spec at = position_of(items, item)
  claim 0 <= at < items.size
    and identical(items[at], item)
    and identical(without(items, item), items.without(at))
  claim every other: T {
    without(items, item).count_of(other) == items.count_of(other) - Int(identical(other, item))
  }
}

proof fn value_is_of_its_entry<K: Hashable, V: Copy + Owned>(
  entries: [Entry<K, V>],
  name: Name<K>,
) {
  require has_each_key_once(entries)
  claim every entry in entries {
    if entry.name() == name { identical(value_in(entries, name), entry.value()) }
  }

  claim value_in(entries, name) is none or any entry in entries { entry.name() == name }
}

proof fn adds_entry<K: Hashable, V: Copy + Owned>(entries: [Entry<K, V>], added: Entry<K, V>) {
  require has_each_key_once(entries), every entry in entries { entry.name() != added.name() }

  spec after = entries + [added]
  claim has_each_key_once(after) and has_changed(entries, after, added.name(), added.value())
}

proof fn drops_entry<K: Hashable, V: Copy + Owned>(entries: [Entry<K, V>], dropped: Entry<K, V>) {
  require has_each_key_once(entries), entries.count_of(dropped) > 0

  spec after = without(entries, dropped)
  claim has_each_key_once(after) and after.size == entries.size - 1
  claim every entry in after { entry.name() != dropped.name() }
  claim has_changed(entries, after, dropped.name(), none)
}

// The list of entries, and the groups that store them.

proof fn is_stored<K: Hashable, V: Copy + Owned>(
  entries: [Entry<K, V>],
  groups: [[Entry<K, V>]],
  count: Size,
  bits: GroupBits,
  seat: Seat,
) {
  require is_laid_out(entries, groups, count, bits), has_seat(groups, seat)

  spec entry = item_at(groups, seat)
  claim entries.count_of(entry) > 0 and group_for(entry.hash, count, bits) == seat.list
}

proof fn one_group_answers<K: Hashable, V: Copy + Owned>(
  entries: [Entry<K, V>],
  groups: [[Entry<K, V>]],
  count: Size,
  bits: GroupBits,
  name: Name<K>,
) {
  spec index = group_for(name.hash, count, bits)

  require is_laid_out(entries, groups, count, bits),
    has_each_key_once(entries),
    0 <= index < groups.size

  claim every entry in groups[index] {
    if entry.name() == name { identical(value_in(entries, name), entry.value()) }
  }

  claim value_in(entries, name) is none or any entry in groups[index] { entry.name() == name }

  unfold is_laid_out(entries, groups, count, bits)
  value_is_of_its_entry(entries, name)
  prove every entry in groups[index] {
    any other in entries { identical(entry, other) }
  } by {
    count_of_identical(groups[index], entry)
    count_of_identical(entries, entry)
  }

  prove every entry in entries {
    if entry.hash == name.hash {
      any other in groups[index] { identical(entry, other) }
    }
  } by {
    count_of_identical(groups[index], entry)
    count_of_identical(entries, entry)
  }
}

proof fn takes_entry<K: Hashable, V: Copy + Owned>(
  entries: [Entry<K, V>],
  groups: [[Entry<K, V>]],
  count: Size,
  bits: GroupBits,
  seat: Seat,
) {
  require is_laid_out(entries, groups, count, bits), has_seat(groups, seat)

  spec entry = item_at(groups, seat)
  claim entries.count_of(entry) > 0
  claim is_laid_out(
    without(entries, entry),
    groups.with_item_at(seat.list, swap_removed(groups[seat.list], seat.position)),
    count,
    bits,
  )
}

proof fn replaces_entry<K: Hashable, V: Copy + Owned>(
  entries: [Entry<K, V>],
  groups: [[Entry<K, V>]],
  count: Size,
  bits: GroupBits,
  seat: Seat,
  now: Entry<K, V>,
) {
  require is_laid_out(entries, groups, count, bits),
    has_each_key_once(entries),
    has_seat(groups, seat)

  spec was = item_at(groups, seat)

  require identical(now.name(), was.name())

  spec after = without(entries, was) + [now]
  claim is_laid_out(after, with_item(groups, seat, now), count, bits)
  claim has_each_key_once(after) and after.size == entries.size
  claim has_changed(entries, after, was.name(), now.value())

  is_stored(entries, groups, count, bits, seat)
  without_drops_one(entries, was)
}

// Migration.

// A run is the buckets that take a table from `count` to `limit`. This says that it's in one group.
spec fn is_run(depth: Depth, count: Size, limit: Size, bits: GroupBits) -> Bool {
  depth < max_depth
    and is_shape(depth, count)
    and count
      < limit
      <= min(2 << depth, (1 << depth) + ((((count - (1 << depth)) >> bits) + 1) << bits))
}

proof fn run_changes_group(hash: u32, depth: Depth, count: Size, limit: Size, bits: GroupBits) {
  require is_run(depth, count, limit, bits)

  spec was = group_for(hash, count, bits)
  claim 0 <= was < groups_for(count, bits)
  claim group_for(hash, limit, bits)
    == if was == (count - (1 << depth)) >> bits and is_in_new_bucket(hash, depth, limit) {
      count >> bits
    } else {
      was
    }

  bucket_goes_by_home(hash, depth, count)
  bucket_goes_by_home(hash, depth + u8(limit == 2 << depth), limit)
  prove low_bits(hash, depth + 1) == low_bits(hash, depth)
    or low_bits(hash, depth + 1) == low_bits(hash, depth) + (1 << depth) by bits
  prove depth < bits or (1 << depth) & ((1 << bits) - 1) == 0 by bits
}

proof fn splits_a_run<K: Hashable, V: Copy + Owned>(
  entries: [Entry<K, V>],
  before: [[Entry<K, V>]],
  now: [[Entry<K, V>]],
  depth: Depth,
  count: Size,
  limit: Size,
  bits: GroupBits,
) {
  spec low = (count - (1 << depth)) >> bits
  spec high = count >> bits
  spec grown = if high == before.size { before + [[]] } else { before }

  require is_run(depth, count, limit, bits), before.size == groups_for(count, bits)
  require is_laid_out(entries, before, count, bits)
  require if low == high {
    identical(now, before)
  } else {
    is_split(grown, now, low, high, hash => is_in_new_bucket(hash, depth, limit))
  }

  claim is_laid_out(entries, now, limit, bits)

  prove every index, held in now {
    every entry: Entry<K, V> {
      held.count_of(entry)
        == if group_for(entry.hash, limit, bits) == index { entries.count_of(entry) } else { 0 }
    }
  } by {
    run_changes_group(entry.hash, depth, count, limit, bits)
  }
}

proof fn bucket_changes_if_counted(hash: u32, depth: Depth, before: Size, after: Size) {
  require is_shape(depth, before), before <= after <= min(2 << depth, 1 << max_depth)
  claim bucket_of(hash, after) == bucket_of(hash, before)
    or is_counted(bucket_of(hash, before), before, after)

  bucket_goes_by_home(hash, depth + u8(after == 2 << depth), after)
}

proof fn only_counted_buckets_move<K: Hashable, V: Copy + Owned>(
  entries: [Entry<K, V>],
  was: [[Entry<K, V>]],
  now: [[Entry<K, V>]],
  depth: Depth,
  before: Size,
  after: Size,
  bits: GroupBits,
) {
  require is_shape(depth, before), before <= after <= min(2 << depth, 1 << max_depth)
  require is_laid_out(entries, was, before, bits), is_laid_out(entries, now, after, bits)
  require was.size == groups_for(before, bits), now.size == groups_for(after, bits)
  claim was.size <= now.size
  claim every index, held in was {
    every entry in held {
      now[index].count_of(entry) > 0 or is_counted(bucket_of(entry.hash, before), before, after)
    }
  } by {
    bucket_changes_if_counted(entry.hash, depth, before, after)
  }
}

// Iteration.

proof fn stays_aligned(before: Int, after: Int) {
  require 0 <= before <= after <= 32
  claim every cursor: Cursor {
    if is_aligned(cursor, before) { is_aligned(cursor, after) }
  }
}

proof fn range_has_its_entries<K: Hashable, V: Copy + Owned>(
  entries: [Entry<K, V>],
  groups: [[Entry<K, V>]],
  count: Size,
  bits: GroupBits,
  start: Int,
  end: Int,
  entry: Entry<K, V>,
) {
  require is_laid_out(entries, groups, count, bits), 0 <= start <= end <= groups.size
  decreases end - start
  claim count_in(groups[start..end], entry)
    == if start <= group_for(entry.hash, count, bits) < end { entries.count_of(entry) } else { 0 }

  if start < end {
    range_has_its_entries(entries, groups, count, bits, start, end - 1, entry)
  }
}

// The hashes in a block's range of positions are those whose groups are in one of its two halves.
proof fn block_has_range(
  hash: u32,
  cursor: Cursor,
  depth: Depth,
  count: Size,
  group_bits: GroupBits,
  block_bits: BlockBits,
) {
  spec bits = group_bits + block_bits
  spec block_depth = max(0, depth - bits)

  require is_shape(depth, count), cursor < end_cursor, is_aligned(cursor, block_depth)

  spec first = Int(u32(cursor).reverse_bits())
  spec block = group_for(hash, count, group_bits) >> block_bits
  claim (block == first or block == first + (1 << block_depth))
    == (cursor <= Int((hash >> bits).reverse_bits()) < cursor + (end_cursor >> block_depth))

  bucket_goes_by_home(hash, depth, count)
  unfold group_for(hash, count, group_bits)
  reversal_makes_range(hash >> bits, cursor, block_depth)
  low = Int(hash >> bits) & ((1 << block_depth) - 1)
  prove block == bucket_of(hash, count) >> bits by { cases group_bits, block_bits }
  prove low_bits(hash, depth) >> bits == low by bits
  prove depth == max_depth
    or low_bits(hash, depth + 1) >> bits == low
    or low_bits(hash, depth + 1) >> bits == low + (1 << block_depth) by bits
}

proof fn reversal_makes_range(number: u32, cursor: Cursor, block_depth: Int) {
  require cursor < end_cursor, is_aligned(cursor, block_depth)

  spec first = Int(u32(cursor).reverse_bits())
  claim first < 1 << block_depth by bits
  claim (Int(number) & ((1 << block_depth) - 1) == first)
    == (cursor <= Int(number.reverse_bits()) < cursor + (end_cursor >> block_depth))

  low = u32(Int(number) & ((1 << block_depth) - 1))
  reversal_turns_low_bits(number, block_depth)
  reversal_pairs_up(low, u32(cursor))
  range_shares_top_bits(number.reverse_bits(), cursor, block_depth)
}

spec fn reversed(number: u32) -> u32 {
  opaque
  number.reverse_bits()
}

spec fn top_bits(number: u32, count: Int) -> Int {
  opaque

  require 0 <= count <= 32

  Int(number) - (Int(number) & ((end_cursor >> count) - 1))
}

proof fn reversal_turns_low_bits(number: u32, count: Int) {
  require 0 <= count <= 32
  claim u32(Int(number) & ((1 << count) - 1)).reverse_bits()
    == top_bits(number.reverse_bits(), count) by bits
}

proof fn reversal_pairs_up(a: u32, b: u32) {
  claim (a == b.reverse_bits()) == (a.reverse_bits() == b)

  prove reversed(reversed(a)) == a by bits
  prove reversed(reversed(b)) == b by bits
  prove (a == reversed(b)) == (reversed(a) == b)
}

proof fn range_shares_top_bits(position: u32, cursor: Cursor, block_depth: Int) {
  require is_aligned(cursor, block_depth)
  claim (top_bits(position, block_depth) == cursor)
    == (cursor <= position < cursor + (end_cursor >> block_depth)) by bits
}

proof fn counts_a_name<K: Hashable, V: Copy + Owned>(
  entries: [Entry<K, V>],
  list: [Entry<K, V>],
  name: Name<K>,
  is_listed: Bool,
) {
  require has_each_key_once(entries)
  require every entry: Entry<K, V> {
    if entry.hash == name.hash {
      list.count_of(entry) == if is_listed { entries.count_of(entry) } else { 0 }
    }
  }

  claim if value_in(entries, name) is not none {
    list.count(entry => entry.name() == name) == Int(is_listed)
  }

  if entries.first_where(entry => entry.name() == name) is some(own) {
    prove every entry in list { (entry.name() == name) == identical(entry, own) } by {
      count_of_identical(list, entry)
    }
  }
}

// A list of the entries in a range has each of their keys once, with its value.
pub proof fn lists_each_key_once<K: Hashable, V: Copy + Owned>(
  table: Buckets<K, V>,
  start: Int,
  end: Int,
  list: [Entry<K, V>],
) {
  require table.are_entries_from(start, end, list)
  claim every name: Name<K> {
    is_in_range = start <= table.position_of(name.hash) < end
    if value_in(table.entries, name) is not none {
      list.count(entry => entry.name() == name) == Int(is_in_range)
    }
  } by {
    counts_a_name(table.entries, list, name, start <= table.position_of(name.hash) < end)
  }

  claim every entry in list {
    start <= table.position_of(entry.hash) < end
      and identical(value_in(table.entries, entry.name()), entry.value())
  }
}

proof fn block_has_its_entries<K: Hashable, V: Copy + Owned>(
  table: Buckets<K, V>,
  block: Size,
  entry: Entry<K, V>,
) {
  spec start = block << table.block_bits
  spec end = min(start + (1 << table.block_bits), table.groups.contents.size)
  spec group = group_for(entry.hash, table.bucket_count, table.group_bits)
  claim (if start < end { count_in(table.groups.contents[start..end], entry) } else { 0 })
    == if group >> table.block_bits == block { table.entries.count_of(entry) } else { 0 }

  mark_leads_to_bucket(entry.hash, table.depth, table.bucket_count, table.group_bits)
  if start < end {
    range_has_its_entries(
      table.entries, table.groups.contents, table.bucket_count, table.group_bits, start, end, entry,
    )
  }
}

proof fn halves_make_range<K: Hashable, V: Copy + Owned>(table: Buckets<K, V>, cursor: Cursor) {
  require cursor < end_cursor, table.is_between_blocks(cursor)

  spec first = Int(u32(cursor).reverse_bits())
  claim every hash: u32 {
    block = group_for(hash, table.bucket_count, table.group_bits) >> table.block_bits
    (block == first or block == first + (1 << table.block_depth()))
      == (cursor <= table.position_of(hash) < cursor + (end_cursor >> table.block_depth()))
  } by {
    block_has_range(
      hash, cursor, table.depth, table.bucket_count, table.group_bits, table.block_bits,
    )
  }
}

// Sweeps.

proof fn is_only_one_of_its_name<K: Hashable, V: Copy + Owned>(
  entries: [Entry<K, V>],
  own: Entry<K, V>,
) {
  require has_each_key_once(entries), entries.count_of(own) > 0
  claim any entry in entries { identical(entry, own) }
  claim every entry in entries {
    if entry.name() == own.name() { identical(entry, own) }
  }
}

// A block has the groups from `start` up to `end`, which are none if it doesn't exist yet.
proof fn block_has_groups<K: Hashable, V: Copy + Owned>(
  table: Buckets<K, V>,
  block: Size,
  start: Int,
  end: Int,
) {
  require end == min((block + 1) << table.block_bits, table.groups.contents.size)
  require start == min(block << table.block_bits, end)
  claim every hash: u32 {
    group = group_for(hash, table.bucket_count, table.group_bits)
    (start <= group < end) == (group >> table.block_bits == block)
  }
}

// The items that weren't added to a list as it went from `earlier` to `out`.
spec fn without_added<T: Exact>(items: [T], earlier: [T], out: [T]) -> [T] {
  opaque
  items.filter(item => out.count_of(item) == earlier.count_of(item))
}

proof fn sweeps_a_range<K: Hashable, V: Copy + Owned>(
  entries: [Entry<K, V>],
  before: [[Entry<K, V>]],
  now: [[Entry<K, V>]],
  earlier: [Entry<K, V>],
  out: [Entry<K, V>],
  count: Size,
  bits: GroupBits,
  start: Int,
  end: Int,
  expiry: Expiry<K, V>,
) {
  require is_laid_out(entries, before, count, bits), has_each_key_once(entries)
  require 0 <= start <= end <= before.size, is_swept(before, now, start, end, expiry)
  require every entry: Entry<K, V> {
    out.count_of(entry)
      == earlier.count_of(entry)
        + if expiry.applies_to(entry.slot) { count_in(before[start..end], entry) } else { 0 }
  }

  spec after = without_added(entries, earlier, out)
  claim is_laid_out(after, now, count, bits) and has_each_key_once(after)
  claim after.size + out.size == entries.size + earlier.size
  claim every entry: Entry<K, V> {
    goes = start <= group_for(entry.hash, count, bits) < end and expiry.applies_to(entry.slot)
    gone = if goes { entries.count_of(entry) } else { 0 }
    after.count_of(entry) == entries.count_of(entry) - gone
      and out.count_of(entry) == earlier.count_of(entry) + gone
  }

  prove every entry: Entry<K, V> {
    goes = start <= group_for(entry.hash, count, bits) < end and expiry.applies_to(entry.slot)
    out.count_of(entry) == earlier.count_of(entry) + if goes { entries.count_of(entry) } else { 0 }
  } by {
    range_has_its_entries(entries, before, count, bits, start, end, entry)
  }

  prove every entry: Entry<K, V> {
    after.count_of(entry) + out.count_of(entry) == entries.count_of(entry) + earlier.count_of(entry)
  }

  permutation_size(after + out, entries + earlier)
}

// What a sweep has done to each key.
pub proof fn sweeps_each_key<K: Hashable, V: Copy + Owned>(
  before: Buckets<K, V>,
  now: Buckets<K, V>,
  start: Int,
  end: Int,
  expiry: Expiry<K, V>,
  removed: [Entry<K, V>],
) {
  require now.has_swept(before, start, end, expiry, removed)
  claim every entry in removed {
    expiry.applies_to(entry.slot)
      and start <= before.position_of(entry.hash) < end
      and (any other in before.entries { identical(other, entry) })
      and identical(entry.value(), value_in(before.entries, entry.name()))
      and value_in(now.entries, entry.name()) is none
  } by {
    count_of_identical(removed, entry)
  }

  claim every name: Name<K> {
    identical(value_in(now.entries, name), value_in(before.entries, name))
      or any entry in removed { entry.name() == name }
  } by {
    value_is_of_its_entry(before.entries, name)
  }

  claim every name: Name<K> {
    if value_in(before.entries, name) is not none and start <= before.position_of(name.hash) < end {
      any entry in before.entries {
        entry.name() == name
          and identical(entry.value(), value_in(before.entries, name))
          and if expiry.applies_to(entry.slot) {
            any other in removed { identical(other, entry) }
          }
      }
    }
  }

  prove every entry in before.entries {
    if start <= before.position_of(entry.hash) < end and expiry.applies_to(entry.slot) {
      any other in removed { identical(other, entry) }
    }
  }

  prove every entry in now.entries {
    any other in before.entries { identical(other, entry) }
  }

  prove every entry in before.entries {
    (any other in now.entries { identical(other, entry) })
      or any other in removed { identical(other, entry) }
  }
}
