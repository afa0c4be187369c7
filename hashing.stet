// Hashes a key twice. A quick public hash picks its stripe, so a caller needs nothing but the key
// to find the lock. A secret hash picks its bucket, so nobody can choose keys that make one long
// chain. Keys that are chosen to share a stripe only share a lock, as calls on one key already do.
import siphash
import splitmix
import xxh

// A type that can be a key. `hash_into` has to add the same parts for keys that are equal.
pub trait Hashable: Equal + Copy + Owned { hash_into(self, edit hasher: Hasher) uses nothing }

Int is Hashable {
  fn hash_into(self, edit hasher: Hasher) { hasher.add_number(u64.wrap(self)) }
}

u64 is Hashable {
  fn hash_into(self, edit hasher: Hasher) { hasher.add_number(self) }
}

Text is Hashable {
  fn hash_into(self, edit hasher: Hasher) { hasher.add_bytes(self) }
}

pub type Secret = [u8; 16]

// Collects the parts of a key. Without a secret, it computes the public hash.
pub type Hasher { secret: Secret?, state: u64 = 0 }

pub inline fn Hasher.add_number(edit self, number: u64) {
  mixed = @state ^ number
  @state = match @secret {
    some(secret) => siphash.siphash13(secret, mixed, [])
    none => splitmix.mix(mixed +% splitmix.increment)
  }
}

pub inline fn Hasher.add_bytes(edit self, bytes: [u8]) {
  @state = match @secret {
    some(secret) => siphash.siphash13(secret, @state, bytes)
    none => xxh.xxh64(bytes, @state)
  }
}

// Adds a part that could be a key by itself, such as an Int or a Text.
pub inline fn Hasher.add<K: Hashable>(edit self, part: K) { part.hash_into(edit self) }

// Returns the number that picks a key's stripe. A port takes it modulo the number of stripes.
pub fn route_of<K: Hashable>(key: K) -> Int {
  var hasher = Hasher { secret: none }
  hasher.add(key)
  Int(hasher.state >> 1)
}

// Returns the hash that picks a key's bucket within its stripe.
pub fn hash_of<K: Hashable>(key: K, secret: Secret) -> u32 {
  var hasher = Hasher { secret }
  hasher.add(key)
  u32.wrap(hasher.state)
}
