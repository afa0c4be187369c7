// Hashes a key twice. A quick public hash picks its stripe, so a caller needs nothing but the key
// to find the lock. A secret hash picks its bucket, so nobody can choose keys that make one long
// chain. Keys that are chosen to share a stripe only share a lock, as calls on one key already do.
import siphash
import splitmix

// A type that can be a key. `hash_into` has to add the same parts for keys that are equal.
pub trait Hashable: Equal + Copy + Owned reads {
  hash_into(self, edit hasher: Hasher) uses nothing

  // A key that owns memory may have a form that doesn't, which slots.stet stores in its place. Two
  // keys are packed alike just if they're equal.
  type Packed: Plain + Equal = NeverPacked
  internal to_packed_key(self) -> Self.Packed? uses nothing { none }
  internal from_packed_key(_packed: Self.Packed, edit _key: Self?) uses nothing {
    panic("only a type that packs its keys has any to unpack")
  }
}

pub data NeverPacked {}

// A refined type, such as Size, doesn't inherit a trait that can make values, so it needs this.
every wrapper of Hashable is Hashable {
  fn hash_into(self, edit hasher: Hasher) {
    for part in Self { hasher.add(self[part]) }
  }
}

Int is Hashable {
  inline fn hash_into(self, edit hasher: Hasher) { hasher.add_number(u64.wrap(self)) }
}

u64 is Hashable {
  inline fn hash_into(self, edit hasher: Hasher) { hasher.add_number(self) }
}

const max_packed_size = 32

// This follows a packed text that's shorter than that. UTF-8 never has this byte.
const filler: u8 = 0xff

pub type PackedText = [u8; max_packed_size]

Text is Hashable {
  inline fn hash_into(self, edit hasher: Hasher) { hasher.add_bytes(self) }

  inline fn to_packed_key(self) -> PackedText? {
    claim (result is none) == (@size > max_packed_size)

    // The text is what comes before the first filler, so no other is packed alike.
    claim if result is some(packed) {
      every at, byte in packed {
        if at < @size { byte == @bytes[at] and byte != filler } else { byte == filler }
      }
    }

    proof lacks_filler(@bytes)
    if @size > max_packed_size { return none }
    var packed = [filler; max_packed_size]
    packed[..@size].copy_from(@bytes)
    packed
  }

  inline fn from_packed_key(packed: PackedText, edit key: Text?) {
    text = text_in(packed)
    if edit key is some(reused) {
      reused.clear()
      reused.add(text)
    } else {
      key = copy text
    }
  }
}

proof fn lacks_filler(bytes: [u8]) {
  require is_utf8(bytes)
  claim every at in 0..bytes.size { bytes[at] != filler }
}

// The general calls take several times as long as these tests for the usual cases.
inline fn text_in(packed: [u8]) -> Str {
  bytes = if packed.last() == filler { packed[..packed.find_or_end(filler)] } else { packed }
  if bytes.ascii() is some(ascii) { return ascii.as_str() }
  bytes.utf8() else panic("it was packed from text")
}

pub type Secret = [u8; 16]

// Collects the parts of a key. Without a secret, it computes the public hash.
pub type Hasher { secret: Secret?, state: u64 = 0 }

pub inline fn Hasher.add_number(edit self, number: u64) {
  mixed = @state ^ number
  @state = match @secret {
    some(secret) => siphash.siphash13(secret, mixed, [])
    none => splitmix.mix(mixed +% splitmix.increment)
  }
}

pub inline fn Hasher.add_bytes(edit self, bytes: [u8]) {
  @state = match @secret {
    some(secret) => siphash.siphash13(secret, @state, bytes)
    none => quick_hash(@state, bytes)
  }
}

// The public hash of some bytes. It takes one multiplication for each 16, and then mixes the
// result.
inline fn quick_hash(seed: u64, bytes: [u8]) -> u64 {
  var state = seed ^ (u64(bytes.size + 1) *% splitmix.increment), rest = bytes
  while rest.size >= 16 {
    state = absorb(state, rest.load_le64(0), rest.load_le64(8))
    rest = rest[16..]
  }

  if not rest.is_empty() {
    state = absorb(state, rest.load_le64_padded(), rest[min(8, rest.size)..].load_le64_padded())
  }

  splitmix.mix(state)
}

inline fn absorb(state: u64, first: u64, second: u64) -> u64 {
  (a, b) = (first ^ 0xa076_1d64_78bd_642f, second ^ state)
  (a *% b) ^ a.mul_high(b)
}

// Adds a part that could be a key by itself, such as an Int or a Text.
pub inline fn Hasher.add<K: Hashable>(edit self, part: K) { part.hash_into(edit self) }

// Returns the number that picks a key's stripe. A port takes it modulo the number of stripes.
pub inline fn route_of<K: Hashable>(key: K) -> Int {
  var hasher = Hasher { secret: none }
  hasher.add(key)
  Int(hasher.state >> 33)  // A short number is quicker to divide.
}

// Returns the hash that picks a key's bucket within its stripe.
pub inline fn hash_of<K: Hashable>(key: K, secret: Secret) -> u32 {
  var hasher = Hasher { secret }
  hasher.add(key)
  u32.wrap(hasher.state)
}
