type SmallKey = Int where 0 <= it < 24
type Step = put(SmallKey, u8) | remove(SmallKey)
type Spread = identity | scattered | colliding

fn Spread.hash(self, key: Size) -> u32 {
  match self {
    :identity => u32(key)
    :scattered => u32(key) *% 0x9e37_79b9
    :colliding => u32(key % 2) *% 0xffff_ffff
  }
}

fn lookup(chains: Chains<Int, Int>, hash: u32, key: Int) -> Int? {
  chains.value(try chains.find(hash, key))
}

test "it agrees with a Map, however the hashes fall" (spread: Spread, steps: List<Step>) {
  var chains = Chains<Int, Int>.new(), model = Map<Int, Int>()
  for step in steps {
    match step {
      :put(key, value) => {
        match chains.find(spread.hash(key), key) {
          some(slot) => chains.value(slot) = value
          none => chains.add(spread.hash(key), key, value)
        }

        model[key] = value
      }
      :remove(key) => {
        removed = chains.find(spread.hash(key), key).map(slot => chains.remove(slot))
        expect removed == model.swap_remove(key)
      }
    }

    expect chains.size == model.size
    for key in 0..24 {
      expect lookup(chains, spread.hash(key), key) == model.get(key)
    }
  }
}

test "an entry can be removed from any place in its chain" {
  var chains = Chains<Int, Int>.new()
  for key in 0..3 { chains.add(5, key, key * 10) }
  gone = each(0..3)
  expect chains.remove(chains.find(5, gone) else panic("it was added")) == gone * 10
  for key in 0..3 {
    expect lookup(chains, 5, key) == if key == gone { none } else { key * 10 }
  }
}

test "a steady turnover of keys needs no more memory" {
  var chains = Chains<Int, Int>.new()
  for key in 0..1000 {
    chains.add(u32(key), key, key)
    if key >= 5 and chains.find(u32(key - 5), key - 5) is some(slot) { _ = chains.remove(slot) }
  }

  expect chains.nodes.size == 6
}
