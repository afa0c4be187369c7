// One separately locked part of the map. Each method here is one step, which holds the stripe's
// lock from start to finish. Its first argument is only there for the port, to pick the stripe.

part of stripedmap

// Make a `locked port` from this type, and provide it with the list that `new` returns.
pub port type Stripe<K: Hashable, V: Copy + Owned> {
  index: Size,
  secret: Secret,
  policy: Policy,
  buckets: Buckets<K, V>,

  // moves.stet explains these. There's a list of receipts for each stripe of the map, by its gates.
  moves_begun: Size = 0,
  leaving: Departures<K>,
  receipts: List<List<Receipt>>,

  // The next stripe's first fields are read by every call on it.
  gap: CacheLine = cache_line,
}
  claim every method {
    @policy == old @policy and @index == old @index and @can_follow(old self)
  }

  // No step migrates more than the quota.
  claim every method {
    0 <= @buckets.bucket_count - (old self).buckets.bucket_count <= @policy.quota
      and Groups.split.calls.size <= @policy.quota
  }

  // Growth starts only past the load, not counting the entries that are leaving.
  claim every method {
    if not (old self).buckets.is_growing()
        and @buckets.bucket_count != (old self).buckets.bucket_count {
      (@buckets.size - @leaving.count) * 100
        > @policy.max_load_percent * (old self).buckets.bucket_count
    }
  }

  // Once a move is decided, nothing changes the decision or opens it again.
  claim every method {
    @receipts.size == old @receipts.size and every source: Size {
      every gate: Size {
        (was, now) = ((old self).receipt(source, gate), @receipt(source, gate))
        now == was or now.serial > was.serial
      }
    }
  }

  // An entry that's leaving goes on leaving, and keeps its value, until its move ends.
  claim every method except [end_move] { @keeps_leaving(old self, none) }

internal spec fn Stripe.name(self, key: K) -> Name<K> { name_of(hash_of(key, @secret), key) }

// The value that's stored under a key.
internal spec fn Stripe.value_of(self, key: K) -> V? { value_in(@buckets.entries, @name(key)) }

// Whether a key now has this value, or none, and no other entry has changed.
spec fn Stripe.has_set(self, before: Stripe<K, V>, key: K, value: V?) -> Bool {
  has_changed(before.buckets.entries, @buckets.entries, @name(key), value)
    and identical(@value_of(key), value)
    and every other: K {
      other == key or identical(@value_of(other), before.value_of(other))
    }
}

spec fn Stripe.is_leaving(self, key: K) -> Bool { @leaving.has(@name(key)) }

// Whether a step on a key was blocked just if that key was leaving, and if so, named the key's move
// and changed nothing.
spec fn Stripe.is_blocked_just_if_leaving<K: Hashable, V: Copy + Owned, T: Owned>(
  self,
  before: Stripe<K, V>,
  key: K,
  attempt: Attempt<T>,
) -> Bool {
  match attempt {
    :done(_) => not before.is_leaving(key)
    :blocked(ticket) =>
      before.is_leaving(key) and @leaving.is_taking(ticket, @name(key)) and identical(self, before)
  }
}

// Whether each entry that was leaving still is, with the same value, unless its move is `ended`.
spec fn Stripe.keeps_leaving(self, before: Stripe<K, V>, ended: Ticket?) -> Bool {
  every gate, held in before.leaving.gates {
    if held is some(was) and ended != was.ticket {
      identical(@leaving.at(gate), held)
        and identical(
          value_in(@buckets.entries, was.name()),
          value_in(before.buckets.entries, was.name()),
        )
    }
  }
}

// Where iteration meets a key.
internal spec fn Stripe.position_of(self, key: K) -> Int { @buckets.position_of(@name(key).hash) }

internal spec fn Stripe.is_between_blocks(self, cursor: Cursor) -> Bool {
  @buckets.is_between_blocks(cursor)
}

// What no step changes, so that an iteration can go on from where it was.
internal spec fn Stripe.can_follow(self, before: Stripe<K, V>) -> Bool {
  @secret == before.secret and @buckets.keeps_cursors_of(before.buckets)
}

// Readers share the lock and so can't migrate. They're told when to come back and help.
internal data Lookup<V> { value: V?, needs_help: Bool }

// The entries that iteration reads while it holds a lock, and where it goes on from.
internal data Batch<K: Hashable, V: Copy + Owned> { entries: List<Entry<K, V>>, next: Cursor }

// What a sweep removes while it holds a lock, how many buckets it covers, and where it goes on
// from.
internal data Swept<K: Hashable, V: Copy + Owned> {
  removed: List<Entry<K, V>>,
  buckets: Size,
  next: Cursor,
}

// How full one stripe is. `buckets` goes up by one for each bucket that's migrated.
pub data Stats { entries: Size, buckets: Size, is_growing: Bool }

// A port doesn't tell how many stripes it has, but each of them has a list in `receipts`.
internal fn Stripe.count_stripes(self, _route: Int) -> Size { @receipts.size }

// This counts an entry that's leaving, even if its copy has landed.
internal fn Stripe.count_entries(self, _route: Int) -> Size { @buckets.size }

internal fn Stripe.stats(self, _route: Int) -> Reading<Stats> {
  Reading {
    answer: Stats {
      entries: @buckets.size,
      buckets: @buckets.bucket_count,
      is_growing: @buckets.is_growing(),
    },
    unless_landed: @leaving.tickets_where(_ => true),
  }
}

internal fn Stripe.get(self, _route: Int, key: K) -> Reading<Lookup<V>> {
  claim identical(result.answer.value, @value_of(key))
  claim result.unless_landed.size == Int(@is_leaving(key))
  claim every ticket in result.unless_landed { @leaving.is_taking(ticket, @name(key)) }

  hash = hash_of(key, @secret)
  found = @buckets.find(hash, key)
  Reading {
    answer: Lookup {
      value: found.map(place => @buckets.value(place)),
      needs_help: @buckets.needs_help(@policy, @load()),
    },
    unless_landed: if @leaving.find(hash, key) is some(ticket) { [ticket] } else { [] },
  }
}

internal fn Stripe.help_grow(edit self, _route: Int) {
  claim identical(@buckets.entries, old @buckets.entries)

  @buckets.help_grow(@policy, @load())
}

// Returns the value that the key had. The new one stays in `parcel` until it's stored, so that a
// caller who is blocked can try again without having kept a copy.
internal fn Stripe.insert(edit self, route: Int, key: K, edit parcel: V?) -> Attempt<V?> {
  claim @is_blocked_just_if_leaving(old self, key, result)
  claim if result is :blocked(_) { identical(parcel, old parcel) }
  claim if result is :done(replaced) {
    identical(replaced, (old self).value_of(key)) and @has_set(old self, key, old parcel)
  }

  hash = hash_of(key, @secret)
  if @leaving.find(hash, key) is some(ticket) { return :blocked(ticket) }
  previous: V? = match @buckets.find(hash, key) {
    some(place) => @buckets.replace_value(place, unpack(edit parcel))
    none => {
      @buckets.add(hash, key, unpack(edit parcel))
      none
    }
  }

  @help_grow(route)
  :done(previous)
}

// Returns whether the key was new.
internal fn Stripe.insert_new(edit self, route: Int, key: K, edit parcel: V?) -> Attempt<Bool> {
  claim @is_blocked_just_if_leaving(old self, key, result)
  claim if result is :blocked(_) { identical(parcel, old parcel) }
  claim if result is :done(is_new) {
    was = (old self).value_of(key)
    is_new == (was is none) and @has_set(old self, key, if is_new { old parcel } else { was })
  }

  hash = hash_of(key, @secret)
  if @leaving.find(hash, key) is some(ticket) { return :blocked(ticket) }
  found = @buckets.find(hash, key)
  if found is none { @buckets.add(hash, key, unpack(edit parcel)) }
  @help_grow(route)
  :done(found is none)
}

internal fn Stripe.remove(edit self, route: Int, key: K) -> Attempt<V?> {
  claim @is_blocked_just_if_leaving(old self, key, result)
  claim if result is :done(removed) {
    identical(removed, (old self).value_of(key)) and @has_set(old self, key, none)
  }

  attempt = @remove_without_migrating(route, key)
  if attempt is :done(_) { @help_grow(route) }
  attempt
}

// This is for a call that has already helped a growth, and so has used up its quota.
internal inline fn Stripe.remove_without_migrating(edit self, _route: Int, key: K) -> Attempt<V?> {
  claim @buckets.bucket_count == old @buckets.bucket_count
  claim @is_blocked_just_if_leaving(old self, key, result)
  claim if result is :done(removed) {
    identical(removed, (old self).value_of(key)) and @has_set(old self, key, none)
  }

  hash = hash_of(key, @secret)
  if @leaving.find(hash, key) is some(ticket) { return :blocked(ticket) }
  found = @buckets.find(hash, key)
  :done(found.map(place => @buckets.remove(place)))
}

// Returns whether the key was there.
internal fn Stripe.update(edit self, route: Int, key: K, change: Change<V, ()>) -> Attempt<Bool> {
  claim @is_blocked_just_if_leaving(old self, key, result)
  claim if result is :done(was_there) {
    was = (old self).value_of(key)
    was_there == (was is not none)
      and @has_set(old self, key, if was is some(value) { change.applied_to(value) } else { none })
  }

  hash = hash_of(key, @secret)
  if @leaving.find(hash, key) is some(ticket) { return :blocked(ticket) }
  found = @buckets.find(hash, key)
  if found is some(place) { @buckets.update(place, change) }
  @help_grow(route)
  :done(found is not none)
}

internal fn Stripe.check(
  edit self,
  route: Int,
  key: K,
  stays: Change<V, Bool>,
) -> Attempt<CheckResult<V>> {
  claim @is_blocked_just_if_leaving(old self, key, result)

  // The verdict is on the value that the key has now, and what's removed is handed over.
  claim if result is :done(checked) {
    match (old self).value_of(key) {
      none => checked is :missing and @has_set(old self, key, none)
      some(was) if stays.answer_for(was) => checked is :kept(value)
        and identical(value, stays.applied_to(was))
        and @has_set(old self, key, value)
      some(was) => checked is :removed(value)
        and identical(value, stays.applied_to(was))
        and @has_set(old self, key, none)
    }
  }

  hash = hash_of(key, @secret)
  if @leaving.find(hash, key) is some(ticket) { return :blocked(ticket) }
  checked: CheckResult<V> = match @buckets.find(hash, key) {
    some(place) => if @buckets.update(place, stays) {
      :kept(@buckets.value(place))
    } else {
      :removed(@buckets.remove(place))
    }
    none => :missing
  }

  @help_grow(route)
  :done(checked)
}

internal fn Stripe.batch_at(self, _route: Int, cursor: Cursor) -> Reading<Batch<K, V>> {
  spec batch = result.answer

  claim if @is_between_blocks(cursor) { cursor < batch.next and @is_between_blocks(batch.next) }

  // It has each key in its range once.
  claim if @is_between_blocks(cursor) {
    every key: K {
      if @value_of(key) is not none {
        batch.entries.count(entry => entry.name() == @name(key))
          == Int(cursor <= @position_of(key) < batch.next)
      }
    }
  }

  // It has nothing that isn't stored, and if it has an entry that's leaving, it names the move.
  claim if @is_between_blocks(cursor) {
    every entry in batch.entries {
      identical(entry.value(), value_in(@buckets.entries, entry.name()))
        and every held in @leaving.gates {
          if held is some(leaving) and leaving.name() == entry.name() {
            result.unless_landed.has(leaving.ticket)
          }
        }
    }
  }

  (entries, next) = (@buckets.entries_at(cursor), @buckets.next_cursor(cursor))
  proof if @is_between_blocks(cursor) { lists_each_key_once(@buckets, cursor, next, entries) }
  Reading {
    answer: Batch { entries, next },
    unless_landed: @leaving.tickets_where(leaving => @buckets.is_in_block(cursor, leaving.hash)),
  }
}

// Removes the expired entries in one block. If one of them is leaving, it does nothing, and the
// caller has to end that move first.
internal fn Stripe.sweep_at(
  edit self,
  _route: Int,
  cursor: Cursor,
  expiry: Expiry<K, V>,
) -> Attempt<Swept<K, V>> {
  claim @buckets.bucket_count == old @buckets.bucket_count

  // Only a move of an entry that has expired gets in its way.
  claim if result is :blocked(ticket) {
    identical(self, old self)
      and @leaving.leaving_by(ticket) is some(leaving)
      and any entry in @buckets.entries {
        entry.name() == leaving.name() and expiry.applies_to(entry.slot)
      }
  }

  // It removes and returns just the expired entries in its range, once each.
  claim if result is :done(swept) and (old self).is_between_blocks(cursor) {
    cursor < swept.next
      and @is_between_blocks(swept.next)
      and @buckets.has_swept(old @buckets, cursor, swept.next, expiry, swept.removed)
  }

  // So no key in its range is passed over.
  claim if result is :done(swept) and (old self).is_between_blocks(cursor) {
    every key: K {
      if (old self).value_of(key) is not none
          and cursor <= (old self).position_of(key) < swept.next {
        any entry in old @buckets.entries {
          entry.name() == @name(key)
            and identical(entry.value(), (old self).value_of(key))
            and if expiry.applies_to(entry.slot) {
              any other in swept.removed { identical(other, entry) }
            }
        }
      }
    }
  }

  // From any cursor, an entry is removed only for the value that it has now, and is then gone.
  claim if result is :done(swept) {
    every entry in swept.removed {
      expiry.applies_to(entry.slot)
        and identical(entry.value(), value_in(old @buckets.entries, entry.name()))
        and value_in(@buckets.entries, entry.name()) is none
    }
  }

  // No key loses its value, or gets another, unless it's returned.
  claim if result is :done(swept) {
    every key: K {
      identical(@value_of(key), (old self).value_of(key))
        or any entry in swept.removed { entry.name() == @name(key) }
    }
  }

  // A cursor from another map may be in the middle of a block.
  start = @buckets.block_start(cursor)
  if @expired_move_at(start, expiry) is some(ticket) { return :blocked(ticket) }

  spec before = @buckets
  (buckets, next) = (@buckets.count_buckets_at(start), @buckets.next_cursor(start))
  removed = @buckets.sweep_at(start, expiry)
  proof sweeps_each_key(before, @buckets, start, next, expiry, removed)
  :done(Swept { removed, buckets, next })
}

// Returns the move of an expired entry in the block at `start`, if there is one.
fn Stripe.expired_move_at(self, start: Cursor, expiry: Expiry<K, V>) -> Ticket? {
  claim if result is some(ticket) {
    @leaving.leaving_by(ticket) is some(leaving) and any entry in @buckets.entries {
      entry.name() == leaving.name() and expiry.applies_to(entry.slot)
    }
  } else {
    every held in @leaving.gates {
      if held is some(leaving) and @buckets.is_in_block(start, leaving.hash) {
        every entry in @buckets.entries {
          if entry.name() == leaving.name() { not expiry.applies_to(entry.slot) }
        }
      }
    }
  }

  @leaving.first_ticket_where(leaving => {
    if not @buckets.is_in_block(start, leaving.hash) { return false }
    place = @buckets.find(leaving.hash, leaving.key) else panic("it stays until its move ends")
    @buckets.has_expired(place, expiry)
  })
}

// Returns the entries that count toward growth. One that's leaving may already be gone.
fn Stripe.load(self) -> Size { @buckets.size - @leaving.count }

fn unpack<V: Owned>(edit parcel: V?) -> V { parcel.take() else panic("a value is stored once") }
