// Group 0 gets the keys below `count`. Each has a filter bit of its own, and an odd key an odd
// hash.
fn filled(count: Int) -> Groups<Int, Int> {
  var groups = Groups<Int, Int>.new()
  for _ in 0..2 { groups.add_group(Mark { depth: 0 }) }
  for key in 0..count {
    groups.put(0, Entry { hash: hash_for(key), slot: Slot.new(key, -key) })
  }

  groups
}

fn hash_for(key: Int) -> u32 { u32((key << 27) | key) }

// The proofs only cover calls that return, so this also shows that no split panics.
test "a split moves just the entries that leave, wherever they are in their group" {
  count = lane_count + 3
  for leaving in 0..1 << count {
    var groups = filled(count)
    groups.split(0, 1, hash => (leaving >> Int(hash & 31)) & 1 == 1)
    for key in 0..count {
      home = (leaving >> key) & 1
      expect groups.find(home, hash_for(key), key).map(place => groups.value(place)) == -key
      expect groups.find(1 - home, hash_for(key), key) is none
    }
  }
}

// A filter that kept them would still give right answers, but more slowly with each growth.
test "a split clears the filter's bits for the entries that leave a chain" {
  var groups = filled(32)
  groups.split(0, 1, hash => hash & 1 == 1)
  odd_bits: u32 = 0xaaaa_aaaa
  expect groups.groups.at(0).filter & odd_bits == 0
  expect groups.groups.at(1).filter & ~odd_bits == 0
}

fn is_in_set(key: Int, _value: Int, set: Int) -> Bool { (set >> key) & 1 == 1 }

test "a sweep removes just the expired entries, wherever they are in their group" {
  count = lane_count + 3
  for expired in 0..1 << count {
    var groups = filled(count), removed = List<Entry<Int, Int>>()
    groups.sweep(0, 2, Expiry { has_expired: is_in_set(_, _, expired) }, edit removed)
    for key in 0..count {
      is_gone = is_in_set(key, 0, expired)
      expect removed.count(entry => entry.slot.value() == -key) == Int(is_gone)
      expect groups.find(0, hash_for(key), key).map(place => groups.value(place))
        == if is_gone { none } else { -key }
    }
  }
}
