// One separately locked part of the map. Each method here is one step, which holds the stripe's
// lock from start to finish. Its first argument is only there for the port, to pick the stripe.

part of stripedmap

// Make a `locked port` from this type, and provide it with the list that `new` returns.
pub port type Stripe<K: Hashable, V: Copy + Owned> {
  index: Size,
  secret: Secret,
  policy: Policy,
  chains: Chains<K, V>,

  // moves.stet explains these. There's a receipt for each stripe of the map.
  leaving: Leaving? = none,
  moves_begun: Size = 0,
  receipts: List<Receipt>,
}
  claim every method { @policy == old @policy }

  // No step migrates more than the quota.
  claim every method {
    0 <= @chains.bucket_count() - (old self).chains.bucket_count() <= @policy.quota
  }

  // Growth starts only past the load.
  claim every method {
    if not (old self).chains.is_growing()
        and @chains.bucket_count() != (old self).chains.bucket_count() {
      @chains.size * 100 > @policy.max_load_percent * (old self).chains.bucket_count()
    }
  }

  // Once a move is decided, nothing changes the decision or opens it again.
  claim every method {
    @receipts.size == old @receipts.size and every source, was in old @receipts {
      @receipts[source] == was or @receipts[source].serial > was.serial
    }
  }

// A step that meets an entry on its way to another key does nothing, and says which move it met.
internal type Attempt<T> = done(T) | blocked(Ticket)

// An operation can't take a function, but it can take a record that stores one.
internal data Change<V> { apply: fn(edit V) }

// Readers share the lock and so can't migrate. They're told when to come back and help.
internal data Lookup<V> { value: V?, needs_help: Bool }

// How full one stripe is. `buckets` goes up by one for each bucket that's migrated.
pub data Stats { entries: Size, buckets: Size, is_growing: Bool }

internal fn Stripe.count_stripes(self, _route: Int) -> Size { @receipts.size }

internal fn Stripe.stats(self, _route: Int) -> Attempt<Stats> {
  if @leaving is some(leaving) { return :blocked(leaving.ticket) }
  :done(Stats {
    entries: @chains.size,
    buckets: @chains.bucket_count(),
    is_growing: @chains.is_growing(),
  })
}

internal fn Stripe.get(self, _route: Int, key: K) -> Attempt<Lookup<V>> {
  found = @chains.find(hash_of(key, @secret), key)
  if @move_from(found) is some(ticket) { return :blocked(ticket) }
  :done(Lookup {
    value: found.map(slot => copy @chains.value(slot)),
    needs_help: @chains.needs_help(@policy, @load()),
  })
}

internal fn Stripe.help_grow(edit self, _route: Int) { @chains.help_grow(@policy, @load()) }

// Returns the value that the key had. The new one stays in `parcel` until it's stored, so that a
// caller who is blocked can try again without having kept a copy.
internal fn Stripe.insert(edit self, route: Int, key: K, edit parcel: V?) -> Attempt<V?> {
  hash = hash_of(key, @secret)
  found = @chains.find(hash, key)
  if @move_from(found) is some(ticket) { return :blocked(ticket) }

  previous: V? = match found {
    some(slot) => replace(edit @chains.value(slot), unpack(edit parcel))
    none => {
      @chains.add(hash, key, unpack(edit parcel))
      none
    }
  }

  @help_grow(route)
  :done(previous)
}

// Returns whether the key was new.
internal fn Stripe.insert_new(edit self, route: Int, key: K, edit parcel: V?) -> Attempt<Bool> {
  hash = hash_of(key, @secret)
  found = @chains.find(hash, key)
  if @move_from(found) is some(ticket) { return :blocked(ticket) }
  if found is none { @chains.add(hash, key, unpack(edit parcel)) }
  @help_grow(route)
  :done(found is none)
}

internal fn Stripe.remove(edit self, route: Int, key: K) -> Attempt<V?> {
  found = @chains.find(hash_of(key, @secret), key)
  if @move_from(found) is some(ticket) { return :blocked(ticket) }
  removed = found.map(slot => @chains.remove(slot))
  @help_grow(route)
  :done(removed)
}

// Returns whether the key was there.
internal fn Stripe.update(edit self, route: Int, key: K, change: Change<V>) -> Attempt<Bool> {
  found = @chains.find(hash_of(key, @secret), key)
  if @move_from(found) is some(ticket) { return :blocked(ticket) }
  if found is some(slot) { change.apply(edit @chains.value(slot)) }
  @help_grow(route)
  :done(found is not none)
}

internal fn Stripe.count_slots(self, _route: Int) -> Size { @chains.slot_count() }

internal fn Stripe.entries_in(
  self,
  _route: Int,
  start: Size,
  end: Size,
) -> Attempt<List<Entry<K, V>>> {
  if @leaving is some(leaving) and start <= leaving.slot < end { return :blocked(leaving.ticket) }
  :done(@chains.entries_in(start, end))
}

// Returns the entries that count toward growth. One that's leaving may already be gone.
fn Stripe.load(self) -> Size { @chains.size - Int(@leaving is not none) }

fn unpack<V: Owned>(edit parcel: V?) -> V { parcel.take() else panic("a value is stored once") }
