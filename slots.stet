// Room for one entry. A key that can be packed is kept that way, so it needs no memory of its own,
// and comparing it takes no further cache miss.
import ./hashing { Hashable }

// This is one variant, and not an optional entry whose key is a variant, as each tag takes 8 bytes.
pub type Slot<K: Hashable, V: Copy + Owned> = vacant | whole(K, V) | packed(K.Packed, V)

pub data Entry<K: Hashable, V: Copy + Owned> { hash: u32, slot: Slot<K, V> }

// An operation of a port can't take a function, but it can take a record that stores one.
pub data Change<V, R> { apply: fn(edit V) -> R }

// A sweep's test, stored in the same way.
pub data Expiry<K, V> { has_expired: fn(K, V) -> Bool }

pub inline fn Slot.new(key: K, take value: V) -> Slot<K, V> {
  if key.to_packed_key() is some(packed) { :packed(packed, value) } else { :whole(key, value) }
}

// `packed_key` is `key.to_packed_key()`, which a search works out just once.
pub inline fn Slot.has_key(self, key: K, packed_key: K.Packed?) -> Bool {
  match self {
    :packed(own, _) => packed_key == own
    :whole(own, _) => packed_key is none and key == own
    :vacant => false
  }
}

pub fn Slot.value(self) -> edit V {
  match edit self {
    :whole(_, value) => value
    :packed(_, value) => value
    :vacant => panic("the slot is in use")
  }
}

pub inline fn Slot.into_value(take self) -> V {
  match take self {
    :whole(_, value) => value
    :packed(_, value) => value
    :vacant => panic("the slot is in use")
  }
}

pub fn Slot.into_key_and_value(take self) -> (K, V) {
  match take self {
    :whole(key, value) => (key, value)
    :packed(packed, value) => {
      var key: K? = none
      K.from_packed_key(packed, edit key)
      (key.take() else panic("it was just unpacked"), value)
    }
    :vacant => panic("the slot is in use")
  }
}

// Calls `visit` with the entry. A packed key is unpacked in `scratch`, whose memory is reused.
pub inline fn Slot.visit<K: Hashable, V: Copy + Owned, E>(
  self,
  edit scratch: K?,
  visit: fn(K, V) fails E,
) fails E {
  match self {
    :whole(key, value) => visit(key, value)
    :packed(packed, value) => {
      K.from_packed_key(packed, edit scratch)
      key = scratch else panic("it was just unpacked")
      visit(key, value)
    }
    :vacant => {}
  }
}

pub inline fn Slot.has_expired(self, expiry: Expiry<K, V>, edit scratch: K?) -> Bool {
  claim result == expiry.applies_to(self)

  match self {
    :whole(key, value) => expiry.has_expired(key, value)
    :packed(packed, value) => {
      K.from_packed_key(packed, edit scratch)
      key = scratch else panic("it was just unpacked")

      // This settles the key first, so that the proof needn't look inside an importer's test.
      prove identical(some(key), unpacked<K>(packed))
      expiry.has_expired(key, value)
    }
    :vacant => false
  }
}

// The rest is only for claims.

pub fn Change.applied_to<V: Copy + Owned, R: Plain>(self, value: V) -> V {
  var changed = copy value
  _ = @apply(edit changed)
  changed
}

pub fn Change.answer_for<V: Copy + Owned, R: Plain>(self, value: V) -> R {
  var changed = copy value
  @apply(edit changed)
}

// This is opaque so that no proof depends on what an importer's test does.
pub spec fn Expiry.applies_to<K: Hashable, V: Copy + Owned>(self, slot: Slot<K, V>) -> Bool {
  opaque
  @verdict_on(slot) is some(true)
}

// What a sweep's test says of the key and the value in a slot. It's optional so that a proof
// needn't know that the test returns.
pub fn Expiry.verdict_on<K: Hashable, V: Copy + Owned>(self, slot: Slot<K, V>) -> Bool? {
  match slot {
    :whole(key, value) => @has_expired(key, value)
    :packed(packed, value) => {
      key = try unpacked<K>(packed)
      @has_expired(key, value)
    }
    :vacant => none
  }
}

fn unpacked<K: Hashable>(packed: K.Packed) -> K? {
  var key: K? = none
  K.from_packed_key(packed, edit key)
  key
}

// What tells one entry from another.
pub data Name<K: Hashable> { hash: u32, whole: K?, packed: K.Packed? }

pub spec fn name_of<K: Hashable>(hash: u32, key: K) -> Name<K> {
  packed = key.to_packed_key()
  Name { hash, whole: if packed is none { key } else { none }, packed }
}

// Packing loses nothing of a key.
pub proof fn names_tell_keys_apart<K: Hashable>(hash: u32, key: K, other_hash: u32, other: K) {
  about name_of(hash, key), name_of(other_hash, other)
  claim (name_of(hash, key) == name_of(other_hash, other)) == (hash == other_hash and key == other)
}

pub spec fn Entry.name(self) -> Name<K> {
  match @slot {
    :whole(key, _) => Name { hash: @hash, whole: key, packed: none }
    :packed(packed, _) => Name { hash: @hash, whole: none, packed }
    :vacant => Name { hash: @hash, whole: none, packed: none }
  }
}

pub spec fn Entry.is_for(self, hash: u32, key: K) -> Bool { @name() == name_of(hash, key) }

pub spec fn Entry.value(self) -> V? {
  match @slot {
    :whole(_, value) | :packed(_, value) => value
    :vacant => none
  }
}

// Whether this is an entry after a change to its value, and that's what the change answered.
pub spec fn Entry.is_updated<K: Hashable, V: Copy + Owned, R: Plain>(
  self,
  was: Entry<K, V>,
  change: Change<V, R>,
  answer: R,
) -> Bool {
  identical(@name(), was.name())
    and was.value() is some(value)
    and identical(@value(), some(change.applied_to(value)))
    and identical(answer, change.answer_for(value))
}

pub spec fn Entry.with_value(self, value: V) -> Entry<K, V> {
  claim identical(result.name(), @name())
  claim @value() is none or identical(result.value(), some(value))

  match @slot {
    :whole(key, _) => Entry { hash: @hash, slot: :whole(key, value) }
    :packed(packed, _) => Entry { hash: @hash, slot: :packed(packed, value) }
    :vacant => self
  }
}
