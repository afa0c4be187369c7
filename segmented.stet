// A list that grows without ever moving its items. A plain List copies everything when it runs out
// of room, and that one push would be as slow as the rehash that this package exists to avoid.

// The first segment has one item, and each later one doubles the room. So a table that has just
// doubled fills its segments exactly. `items` is the plain list that it stands for.
pub type Segmented<T: Owned> {
  segments: List<List<T>> = [],
  pub readonly size: Size = 0,
  pub readonly items: ProofOnly<List<T>> = proof_only([]),
}
  claim @items.size == @size
  claim @segments.size <= 57 and start_of(@segments.size) >= @size
  claim every segment, stored in @segments {
    start_of(segment) < @size
      and identical(stored, @items[start_of(segment)..min(start_of(segment + 1), @size)])
  }

pub fn Segmented.new() -> Segmented<T> {
  claim result.size == 0

  Segmented {}
}

pub inline fn Segmented.at(self, index: Size) -> read T {
  claim index < @size and identical(result, @items[index])

  (segment, offset) = locate(index)
  @segments[segment][offset]
}

// Changes an item in place, and returns what `change` does.
pub inline fn Segmented.edit_at<T: Owned, R: Owned>(
  edit self,
  index: Size,
  change: fn(edit T) -> R,
) -> R {
  @give_to(index, (), (edit item, take _) => change(edit item))
}

// The same, for a `change` that takes a value. It would have to copy one that it captured.
pub inline fn Segmented.give_to<T: Owned, G: Owned, R: Owned>(
  edit self,
  index: Size,
  take gift: G,
  change: fn(edit T, take G) -> R,
) -> R {
  claim index < @size and identical(@items, (old @items).with_item_at(index, @items[index]))

  (segment, offset) = locate(index)
  answer = change(edit @segments[segment][offset], gift)
  @items = proof_only(@items.with_item_at(index, @segments[segment][offset]))
  answer
}

// Stores an item, and returns the one that was there.
pub inline fn Segmented.exchange(edit self, index: Size, take item: T) -> T {
  claim index < @size and identical(result, (old @items)[index])
  claim identical(@items, (old @items).with_item_at(index, item))

  @give_to(index, item, (edit stored, take given) => replace(edit stored, given))
}

// Starts loading an item into the cache. The index may be past the end.
pub inline fn Segmented.prefetch(self, index: Size) {
  (segment, offset) = locate(index)
  if @segments.get(segment) is some(items) { items.prefetch(offset) }
}

pub fn Segmented.push(edit self, take item: T) {
  claim identical(@items, old @items + [item])

  @items = proof_only(@items + [item])
  (segment, offset) = locate(@size)
  if offset == 0 {
    // Reserving doesn't touch the memory, so it's quick at any size.
    var items = List<T>()
    items.reserve_exact(max(1, @size))
    @segments.push(items)
  }

  @segments[segment].push(item)
  @size += 1
}

// Returns an index's segment, and its offset in that segment.
inline fn locate(index: Size) -> (Int, Int) {
  claim 0 <= result.0 <= 57 and start_of(result.0) <= index < start_of(result.0 + 1)
  claim result.1 == index - start_of(result.0)

  segment = index.bit_width()
  (segment, index - ((1 << segment) >> 1))
}

// The index of a segment's first item.
spec fn start_of(segment: Int) -> Int {
  if segment <= 0 { 0 } else { 1 << (segment - 1) }
}
