#!/bin/sh
# A program that has a claim of its own repeats some of the package's proofs, for its own key, value
# and test. It still has to be released. Each takes up to two minutes, so run this by hand, from the
# package's folder.
set -eu
. test/support/sweepers.sh
. test/support/importer.sh

a_claim() {
  cat <<'END'

pub fn twice(n: u8) -> Int {
  claim result >= n

  Int(n) * 2
}
END
}

{ float_key_program; a_claim; } >src/main.stet
release "a program with a float in its key" "[-2, -1] [(2.5, 3)]"

for name in Team Group Room; do
  { set_key_program $name; a_claim; } >src/main.stet
  release "a program with a set in its key, named $name," "[5] 1"
done
