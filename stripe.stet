// One separately locked part of the map. Each method here is one step, which holds the stripe's
// lock from start to finish. Its first argument is only there for the port, to pick the stripe.

part of stripedmap

// Make a `locked port` from this type, and provide it with the list that `new` returns.
pub port type Stripe<K: Hashable, V: Copy + Owned> {
  index: Size,
  secret: Secret,
  policy: Policy,
  buckets: Buckets<K, V>,

  // moves.stet explains these. There's a receipt for each stripe of the map.
  leaving: Leaving<K>? = none,
  moves_begun: Size = 0,
  receipts: List<Receipt>,

  // The next stripe's first fields are read by every call on it.
  gap: CacheLine = cache_line,
}
  claim every method { @policy == old @policy }

  // No step migrates more than the quota.
  claim every method {
    0 <= @buckets.bucket_count - (old self).buckets.bucket_count <= @policy.quota
      and Groups.split.calls.size <= @policy.quota
  }

  // Growth starts only past the load.
  claim every method {
    if not (old self).buckets.is_growing()
        and @buckets.bucket_count != (old self).buckets.bucket_count {
      @buckets.size * 100 > @policy.max_load_percent * (old self).buckets.bucket_count
    }
  }

  // Once a move is decided, nothing changes the decision or opens it again.
  claim every method {
    @receipts.size == old @receipts.size and every source, was in old @receipts {
      @receipts[source] == was or @receipts[source].serial > was.serial
    }
  }

// A step that meets an entry on its way to another key does nothing, and says which move it met.
internal type Attempt<T> = done(T) | blocked(Ticket)

// Readers share the lock and so can't migrate. They're told when to come back and help.
internal data Lookup<V> { value: V?, needs_help: Bool }

// The entries that iteration reads while it holds a lock, and where it goes on from.
internal data Batch<K: Hashable, V: Copy + Owned> { entries: List<Entry<K, V>>, next: Cursor }

// How full one stripe is. `buckets` goes up by one for each bucket that's migrated.
pub data Stats { entries: Size, buckets: Size, is_growing: Bool }

internal fn Stripe.count_stripes(self, _route: Int) -> Size { @receipts.size }

// Unlike `stats`, this counts an entry that's leaving, so it needn't call the move off.
internal fn Stripe.count_entries(self, _route: Int) -> Size { @buckets.size }

internal fn Stripe.stats(self, _route: Int) -> Attempt<Stats> {
  if @leaving is some(leaving) { return :blocked(leaving.ticket) }
  :done(Stats {
    entries: @buckets.size,
    buckets: @buckets.bucket_count,
    is_growing: @buckets.is_growing(),
  })
}

internal fn Stripe.get(self, _route: Int, key: K) -> Attempt<Lookup<V>> {
  hash = hash_of(key, @secret)
  if @move_from(hash, key) is some(ticket) { return :blocked(ticket) }
  found = @buckets.find(hash, key)
  :done(Lookup {
    value: found.map(place => @buckets.value(place)),
    needs_help: @buckets.needs_help(@policy, @load()),
  })
}

internal fn Stripe.help_grow(edit self, _route: Int) { @buckets.help_grow(@policy, @load()) }

// Returns the value that the key had. The new one stays in `parcel` until it's stored, so that a
// caller who is blocked can try again without having kept a copy.
internal fn Stripe.insert(edit self, route: Int, key: K, edit parcel: V?) -> Attempt<V?> {
  claim if result is :blocked(_) { identical(self, old self) and identical(parcel, old parcel) }

  hash = hash_of(key, @secret)
  if @move_from(hash, key) is some(ticket) { return :blocked(ticket) }
  previous: V? = match @buckets.find(hash, key) {
    some(place) => @buckets.replace_value(place, unpack(edit parcel))
    none => {
      @buckets.add(hash, key, unpack(edit parcel))
      none
    }
  }

  @help_grow(route)
  :done(previous)
}

// Returns whether the key was new.
internal fn Stripe.insert_new(edit self, route: Int, key: K, edit parcel: V?) -> Attempt<Bool> {
  claim if result is :blocked(_) { identical(self, old self) and identical(parcel, old parcel) }

  hash = hash_of(key, @secret)
  if @move_from(hash, key) is some(ticket) { return :blocked(ticket) }
  found = @buckets.find(hash, key)
  if found is none { @buckets.add(hash, key, unpack(edit parcel)) }
  @help_grow(route)
  :done(found is none)
}

internal fn Stripe.remove(edit self, route: Int, key: K) -> Attempt<V?> {
  claim if result is :blocked(_) { identical(self, old self) }

  hash = hash_of(key, @secret)
  if @move_from(hash, key) is some(ticket) { return :blocked(ticket) }
  found = @buckets.find(hash, key)
  removed = found.map(place => @buckets.remove(place))
  @help_grow(route)
  :done(removed)
}

// Returns whether the key was there.
internal fn Stripe.update(edit self, route: Int, key: K, change: Change<V>) -> Attempt<Bool> {
  claim if result is :blocked(_) { identical(self, old self) }

  hash = hash_of(key, @secret)
  if @move_from(hash, key) is some(ticket) { return :blocked(ticket) }
  found = @buckets.find(hash, key)
  if found is some(place) { @buckets.update(place, change) }
  @help_grow(route)
  :done(found is not none)
}

internal fn Stripe.batch_at(self, _route: Int, cursor: Cursor) -> Attempt<Batch<K, V>> {
  if @leaving is some(leaving) and @buckets.is_in_block(cursor, leaving.hash) {
    return :blocked(leaving.ticket)
  }

  :done(Batch { entries: @buckets.entries_at(cursor), next: @buckets.next_cursor(cursor) })
}

// Returns the entries that count toward growth. One that's leaving may already be gone.
fn Stripe.load(self) -> Size { @buckets.size - Int(@leaving is not none) }

fn unpack<V: Owned>(edit parcel: V?) -> V { parcel.take() else panic("a value is stored once") }
