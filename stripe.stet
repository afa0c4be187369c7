// One separately locked part of the map. Each method here is one step, which holds the stripe's
// lock from start to finish. Its first argument is only there for the port, to pick the stripe.

part of stripedmap

// Make a `locked port` from this type, and provide it with the list that `new` returns.
pub port type Stripe<K: Hashable, V: Copy + Owned> {
  stripe_count: Size,
  secret: Secret,
  policy: Policy,
  chains: Chains<K, V>,
}

// An operation can't take a function, but it can take a record that stores one.
internal data Change<V> { apply: fn(edit V) }

// Readers share the lock and so can't migrate. They're told when to come back and help.
internal data Lookup<V> { value: V?, needs_help: Bool }

// How full one stripe is. `buckets` goes up by one for each bucket that's migrated.
pub data Stats { entries: Size, buckets: Size, is_growing: Bool }

internal fn Stripe.count_stripes(self, _route: Int) -> Size { @stripe_count }

internal fn Stripe.stats(self, _route: Int) -> Stats {
  Stats { entries: @chains.size, buckets: @chains.bucket_count(), is_growing: @chains.is_growing() }
}

internal fn Stripe.get(self, _route: Int, key: K) -> Lookup<V> {
  Lookup {
    value: @chains.find(hash_of(key, @secret), key).map(slot => copy @chains.value(slot)),
    needs_help: @chains.needs_help(@policy, @chains.size),
  }
}

internal fn Stripe.help_grow(edit self, _route: Int) { @chains.help_grow(@policy, @chains.size) }

// Returns the value that the key had.
internal fn Stripe.insert(edit self, route: Int, key: K, take value: V) -> V? {
  hash = hash_of(key, @secret)
  previous: V? = match @chains.find(hash, key) {
    some(slot) => replace(edit @chains.value(slot), value)
    none => {
      @chains.add(hash, key, value)
      none
    }
  }

  @help_grow(route)
  previous
}

// Returns whether the key was new.
internal fn Stripe.insert_new(edit self, route: Int, key: K, take value: V) -> Bool {
  hash = hash_of(key, @secret)
  is_new = @chains.find(hash, key) is none
  if is_new { @chains.add(hash, key, value) }
  @help_grow(route)
  is_new
}

internal fn Stripe.remove(edit self, route: Int, key: K) -> V? {
  removed = @chains.find(hash_of(key, @secret), key).map(slot => @chains.remove(slot))
  @help_grow(route)
  removed
}

// Returns whether the key was there.
internal fn Stripe.update(edit self, route: Int, key: K, change: Change<V>) -> Bool {
  found = @chains.find(hash_of(key, @secret), key)
  if found is some(slot) { change.apply(edit @chains.value(slot)) }
  @help_grow(route)
  found is not none
}
