#!/bin/sh
# A program that imports the package can be released, whatever it sweeps with.
set -eu
. test/support/sweepers.sh
. test/support/importer.sh

float_key_program >src/main.stet
release "a program with a float in its key" "[-2, -1] [(2.5, 3)]"

for name in Team Group Room; do
  set_key_program $name >src/main.stet
  release "a program with a set in its key, named $name," "[5] 1"
done

# A proof that's repeated for a program's own types and functions could fail for some of them. So a
# program with no claims mustn't need any, whichever calls it makes.
cat >src/main.stet <<'END'
import local/stripedmap

locked port Numbers = stripedmap.Stripe<Int, Int>

fn clear(edit value: Int) { value = 0 }
fn stays(edit value: Int) -> Bool { value > 0 }
fn has_expired(_key: Int, value: Int) -> Bool { value == 0 }

fn main() {
  with Numbers = stripedmap.new<Int, Int>() {
    for key in 1..=5 { stripedmap.insert(Numbers, key, key) }
    _ = stripedmap.insert_new(Numbers, 6, stripedmap.get(Numbers, 5) else 0)
    stripedmap.remove(Numbers, 1)
    stripedmap.remove_keys(Numbers, [2])
    _ = stripedmap.update(Numbers, 3, clear)
    _ = stripedmap.check(Numbers, 4, stays)
    _ = stripedmap.move(Numbers, 5, 7)
    var pass = stripedmap.Pass.new(), total = 0
    _ = stripedmap.sweep(Numbers, edit pass, Int.max_value(), has_expired)
    stripedmap.for_each(Numbers, (key, _) => total += key)
    Console.print("{total} {stripedmap.size(Numbers)} {stripedmap.stats(Numbers).size}")
  }
}
END
release "a program that makes every call" "17 3 64"
if ! grep -q '^claims: [0-9]*, not proved here' log; then
  echo "a program with no claims shouldn't have to prove the package's:"
  grep -i '^claims:\|^proved ' log
  exit 1
fi
