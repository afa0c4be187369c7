// How iteration and sweeps go through a stripe's table. They hold the lock for one block of
// neighboring groups at a time, and keep their place between blocks with a cursor.

part of buckets

// How far an iteration has got. It goes through the hashes in an order that doesn't depend on the
// table's size, so growth can't take an entry from one side of a cursor to the other. That's the
// order of a hash's block number with its bits reversed, in which the two halves of a block that
// splits are neighbors, and together take up the same range as the block did.
pub type Cursor = Int where 0 <= it <= 1 << 32

pub const end_cursor: Cursor = 1 << 32

// Where iteration meets a hash.
pub inline fn Buckets.position_of(self, hash: u32) -> Int {
  claim 0 <= result < end_cursor

  Int((hash >> (@group_bits + @block_bits)).reverse_bits())
}

// Returns the cursor that follows the block at `cursor`.
pub fn Buckets.next_cursor(self, cursor: Cursor) -> Cursor {
  claim result > cursor and result == cursor + (end_cursor >> @block_depth())
  claim if @is_between_blocks(cursor) { @is_between_blocks(result) }

  cursor + (end_cursor >> @block_depth())
}

// Returns the cursor of the block that a position is in.
pub fn Buckets.block_start(self, position: Cursor) -> Cursor {
  claim result <= position and @is_between_blocks(result)
  claim if @is_between_blocks(position) { result == position }

  position - (position & ((end_cursor >> @block_depth()) - 1))
}

// Whether an entry with this hash is in the block at `cursor`.
pub fn Buckets.is_in_block(self, cursor: Cursor, hash: u32) -> Bool {
  cursor <= @position_of(hash) < @next_cursor(cursor)
}

// Returns the numbers of the two halves of the block at `cursor`. The second has the entries that
// the current growth has migrated out of the first, and so may not exist yet.
inline fn Buckets.halves_at(self, cursor: Cursor) -> (Size, Size) {
  low = Int(u32(cursor).reverse_bits())
  (low, low + (1 << @block_depth()))
}

// Returns where a block's groups start and end. There are none if it doesn't exist yet.
inline fn Buckets.groups_in(self, block: Size) -> (Size, Size) {
  end = min((block + 1) << @block_bits, @groups.count())
  (min(block << @block_bits, end), end)
}

// With the default options a group has 8 buckets, and grows once they're 75% full. So room for this
// many entries a group usually saves a block's list from growing while the lock is held.
const usual_group_entries = 6

// Returns copies of the entries in the block at `cursor`.
pub fn Buckets.entries_at(self, cursor: Cursor) -> List<Entry<K, V>> {
  spec end = cursor + (end_cursor >> @block_depth())
  claim if @is_between_blocks(cursor) { @are_entries_from(cursor, end, result) }

  var entries = List<Entry<K, V>>()
  entries.reserve(min(@size, usual_group_entries << @block_bits))
  (low, high) = @halves_at(cursor)
  @copy_block(low, edit entries)
  @copy_block(high, edit entries)
  proof if @is_between_blocks(cursor) { halves_make_range(self, cursor) }
  entries
}

inline fn Buckets.copy_block(self, block: Size, edit out: List<Entry<K, V>>) {
  claim every entry: Entry<K, V> {
    is_in_it = group_for(entry.hash, @bucket_count, @group_bits) >> @block_bits == block
    out.count_of(entry)
      == (old out).count_of(entry) + if is_in_it { @entries.count_of(entry) } else { 0 }
  } by {
    block_has_its_entries(self, block, entry)
  }

  (start, end) = @groups_in(block)
  if start < end { @groups.copy_entries(start, end, edit out) }
}

// Removes the expired entries in the block at `cursor`, and returns them.
internal fn Buckets.sweep_at(edit self, cursor: Cursor, expiry: Expiry<K, V>) -> List<Entry<K, V>> {
  proved require @is_between_blocks(cursor)
  spec end = cursor + (end_cursor >> (old self).block_depth())
  claim @has_swept(old self, cursor, end, expiry, result)
  claim @bucket_count == old @bucket_count and @depth == old @depth

  var removed = List<Entry<K, V>>()
  (low, high) = @halves_at(cursor)
  proof halves_make_range(self, cursor)
  @sweep_block(low, expiry, edit removed)
  @sweep_block(high, expiry, edit removed)
  removed
}

inline fn Buckets.sweep_block(
  edit self,
  block: Size,
  expiry: Expiry<K, V>,
  edit out: List<Entry<K, V>>,
) {
  claim every entry: Entry<K, V> {
    is_in_it = group_for(entry.hash, @bucket_count, @group_bits) >> @block_bits == block
    gone = if is_in_it and expiry.applies_to(entry.slot) {
      (old @entries).count_of(entry)
    } else {
      0
    }

    @entries.count_of(entry) == (old @entries).count_of(entry) - gone
      and out.count_of(entry) == (old out).count_of(entry) + gone
  }

  claim @bucket_count == old @bucket_count and @depth == old @depth

  (start, end) = @groups_in(block)
  proof block_has_groups(self, block, start, end)
  spec (contents, earlier) = (@groups.contents, out)
  before = out.size
  @groups.sweep(start, end, expiry, edit out)
  proof sweeps_a_range(
    @entries, contents, @groups.contents, earlier, out, @bucket_count, @group_bits, start, end,
    expiry,
  )
  @entries = proof_only(without_added(@entries, earlier, out))
  @size -= out.size - before
}

// Returns how many buckets the block at `cursor` has, in both of its halves.
pub fn Buckets.count_buckets_at(self, cursor: Cursor) -> Size {
  (low, high) = @halves_at(cursor)
  @count_buckets_in(low) + @count_buckets_in(high)
}

fn Buckets.count_buckets_in(self, block: Size) -> Size {
  bits = @group_bits + @block_bits
  (@bucket_count - (block << bits)).clamp(0, 1 << bits)
}

// There are 2^block_depth blocks, not counting those that the current growth has added.
fn Buckets.block_depth(self) -> Int { max(0, Int(@depth) - @group_bits - @block_bits) }

// The claims above are written in these terms.

// Whether a cursor is at the start of a block, or at the end of them all.
pub spec fn Buckets.is_between_blocks(self, cursor: Cursor) -> Bool {
  is_aligned(cursor, @block_depth())
}

// Whether an iteration that started on an earlier table can go on in this one.
pub spec fn Buckets.keeps_cursors_of(self, before: Buckets<K, V>) -> Bool {
  (every hash: u32 { @position_of(hash) == before.position_of(hash) }) and every cursor: Cursor {
    if before.is_between_blocks(cursor) { @is_between_blocks(cursor) }
  }
}

spec fn is_aligned(cursor: Cursor, block_depth: Int) -> Bool {
  0 <= block_depth <= 32 and cursor & ((end_cursor >> block_depth) - 1) == 0
}

// Whether a list has just the table's entries whose positions are from `start` up to `end`.
pub spec fn Buckets.are_entries_from(self, start: Int, end: Int, list: [Entry<K, V>]) -> Bool {
  every entry: Entry<K, V> {
    list.count_of(entry)
      == if start <= @position_of(entry.hash) < end { @entries.count_of(entry) } else { 0 }
  }
}

// Whether just the expired entries whose positions are from `start` up to `end` have left an
// earlier table, and `removed` has just those.
pub spec fn Buckets.has_swept(
  self,
  before: Buckets<K, V>,
  start: Int,
  end: Int,
  expiry: Expiry<K, V>,
  removed: [Entry<K, V>],
) -> Bool {
  every entry: Entry<K, V> {
    goes = start <= before.position_of(entry.hash) < end and expiry.applies_to(entry.slot)
    removed.count_of(entry) == (if goes { before.entries.count_of(entry) } else { 0 })
      and @entries.count_of(entry) == (if goes { 0 } else { before.entries.count_of(entry) })
  }
}
