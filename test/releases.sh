#!/bin/sh
# A program that imports the package can be released, whatever it sweeps with.
set -eu
. test/support/sweepers.sh
. test/support/importer.sh

float_key_program >src/main.stet
release "a program with a float in its key" "[-2, -1] [(2.5, 3)]"

for name in Team Group Room; do
  set_key_program $name >src/main.stet
  release "a program with a set in its key, named $name," "[5] 1"
done
