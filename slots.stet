// Room for one entry. A key that can be packed is kept that way, so it needs no memory of its own,
// and comparing it takes no further cache miss.
import ./hashing { Hashable }

// This is one variant, and not an optional entry whose key is a variant, as each tag takes 8 bytes.
pub type Slot<K: Hashable, V: Copy + Owned> = vacant | whole(K, V) | packed(K.Packed, V)

pub data Entry<K: Hashable, V: Copy + Owned> { hash: u32, slot: Slot<K, V> }

pub inline fn Slot.new(key: K, take value: V) -> Slot<K, V> {
  claim every other: K {
    result.has_key(other, other.to_packed_key()) == (other == key)
  }

  claim identical(result.held(), some(value))

  if key.to_packed_key() is some(packed) { :packed(packed, value) } else { :whole(key, value) }
}

// `packed_key` is `key.to_packed_key()`, which a search works out just once.
pub inline fn Slot.has_key(self, key: K, packed_key: K.Packed?) -> Bool {
  match self {
    :packed(own, _) => packed_key == own
    :whole(own, _) => packed_key is none and key == own
    :vacant => false
  }
}

pub fn Slot.value(self) -> edit V {
  match edit self {
    :whole(_, value) => value
    :packed(_, value) => value
    :vacant => panic("the slot is in use")
  }
}

pub inline fn Slot.into_value(take self) -> V {
  match take self {
    :whole(_, value) => value
    :packed(_, value) => value
    :vacant => panic("the slot is in use")
  }
}

// Calls `visit` with the entry. A packed key is unpacked in `scratch`, whose memory is reused.
pub inline fn Slot.visit<K: Hashable, V: Copy + Owned, E>(
  self,
  edit scratch: K?,
  visit: fn(K, V) fails E,
) fails E {
  match self {
    :whole(key, value) => visit(key, value)
    :packed(packed, value) => {
      K.from_packed_key(packed, edit scratch)
      key = scratch else panic("it was just unpacked")
      visit(key, value)
    }
    :vacant => {}
  }
}

// Whether this is the entry for a key.
pub spec fn Entry.is_for(self, hash: u32, key: K) -> Bool {
  @hash == hash and @slot.has_key(key, key.to_packed_key())
}

pub spec fn Entry.value(self) -> V? { @slot.held() }

pub spec fn Slot.held(self) -> V? {
  match self {
    :whole(_, value) | :packed(_, value) => value
    :vacant => none
  }
}

// Whether two entries differ in nothing but their values.
pub spec fn Entry.has_key_of(self, other: Entry<K, V>) -> Bool {
  @hash == other.hash and match (@slot, other.slot) {
    (:whole(a, _), :whole(b, _)) => a == b
    (:packed(a, _), :packed(b, _)) => a == b
    else => false
  }
}
