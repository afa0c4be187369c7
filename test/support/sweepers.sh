# Each of these prints a program that imports the package and sweeps a map. None has a claim.

# It should print "[-2, -1] [(2.5, 3)]".
float_key_program() {
  cat <<'END'
import local/stripedmap

data Spot { x: F64 }

Spot is stripedmap.Hashable {
  fn hash_into(self, edit hasher: stripedmap.Hasher) {
    hasher.add(if @x == 0.0 { 0 } else { @x.bits() })
  }
}

locked port Sessions = stripedmap.Stripe<Spot, Int>

fn has_expired(_key: Spot, value: Int) -> Bool { value < 0 }

fn main() {
  with Sessions = stripedmap.new<Spot, Int>() {
    for (x, value) in [(1.5, -1), (2.5, 3), (0.0 / 0.0, -2)] {
      stripedmap.insert(Sessions, Spot { x }, value)
    }

    var pass = stripedmap.Pass.new(), left = List<(F64, Int)>()
    removed = stripedmap.sweep(Sessions, edit pass, Int.max_value(), has_expired).removed
    stripedmap.for_each(Sessions, (key, value) => left.push((key.x, value)))
    Console.print("{removed.map(((_, value)) => value).sorted()} {left}")
  }
}
END
}

# The argument names the key's type. It should print "[5] 1".
set_key_program() {
  cat <<END
import local/stripedmap

data $1 { members: Set<Int> }

$1 is stripedmap.Hashable {
  fn hash_into(self, edit hasher: stripedmap.Hasher) {
    for m in @members.keys().sorted() { hasher.add(m) }
  }
}

locked port Sessions = stripedmap.Stripe<$1, Int>

fn is_closed(key: $1, _value: Int) -> Bool { key.members == Set.of([1, 2]) }

fn main() {
  with Sessions = stripedmap.new<$1, Int>() {
    stripedmap.insert(Sessions, $1 { members: Set.of([2, 1]) }, 5)
    stripedmap.insert(Sessions, $1 { members: Set.of([1, 3]) }, 6)
    var pass = stripedmap.Pass.new()
    removed = stripedmap.sweep(Sessions, edit pass, Int.max_value(), is_closed).removed
    Console.print("{removed.map(((_, value)) => value)} {stripedmap.size(Sessions)}")
  }
}
END
}
