// A list that grows without ever moving its items. A plain List copies everything when it runs out
// of room, and that one push would be as slow as the rehash that this package exists to avoid.

// The first segment has one item, and each later one doubles the room. So a table that has just
// doubled fills its segments exactly.
pub type Segmented<T: Owned> { segments: List<List<T>> = [], pub readonly size: Size = 0 }

pub fn Segmented.new() -> Segmented<T> { Segmented {} }

pub inline fn Segmented.at(self, index: Size) -> read T {
  (segment, offset) = locate(index)
  @segments[segment][offset]
}

// Changes an item in place, and returns what `change` does.
pub inline fn Segmented.edit_at<T: Owned, R: Owned>(
  edit self,
  index: Size,
  change: fn(edit T) -> R,
) -> R {
  @give_to(index, (), (edit item, take _) => change(edit item))
}

// The same, for a `change` that takes a value. It would have to copy one that it captured.
pub inline fn Segmented.give_to<T: Owned, G: Owned, R: Owned>(
  edit self,
  index: Size,
  take gift: G,
  change: fn(edit T, take G) -> R,
) -> R {
  (segment, offset) = locate(index)
  change(edit @segments[segment][offset], gift)
}

// Stores an item, and returns the one that was there.
pub inline fn Segmented.exchange(edit self, index: Size, take item: T) -> T {
  @give_to(index, item, (edit stored, take given) => replace(edit stored, given))
}

// Starts loading an item into the cache. The index may be past the end.
pub inline fn Segmented.prefetch(self, index: Size) {
  (segment, offset) = locate(index)
  if @segments.get(segment) is some(items) { items.prefetch(offset) }
}

pub fn Segmented.push(edit self, take item: T) {
  (segment, offset) = locate(@size)
  if offset == 0 {
    // Reserving doesn't touch the memory, so it's quick at any size.
    var items = List<T>()
    items.reserve_exact(max(1, @size))
    @segments.push(items)
  }

  @segments[segment].push(item)
  @size += 1
}

// Returns an index's segment, and its offset in that segment.
inline fn locate(index: Size) -> (Int, Int) {
  segment = index.bit_width()
  (segment, index - ((1 << segment) >> 1))
}
