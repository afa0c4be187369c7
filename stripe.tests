import ./tests/support { Numbers }

test "iteration holds a lock for only a short block, at any load" {
  max_load_percent = each(10, 75, 800, 3200, 25_600)

  // A block has up to 512 entries when a growth starts. With a quota of 1, as many again can come
  // before that ends.
  (quota, usual) = each((64, 512), (1, 1024))
  with Numbers = new<Int, Int>(Options { stripes: 1, max_load_percent, quota }) {
    for key in 0..5000 { insert(Numbers, key, 0) }
    var cursor: Cursor = 0
    while cursor < end_cursor {
      batch = Numbers.batch_at(0, cursor).answer
      expect batch.entries.size <= usual + usual / 4  // The rest is room for chance.
      cursor = batch.next
    }
  }
}
