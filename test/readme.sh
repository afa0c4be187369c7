#!/bin/sh
# Users copy README.md's samples, so this runs them, and at a real size.
set -eu
. test/support/importer.sh

broken() { echo "broken rule: $1"; exit 1; }

# Prints the first sample that has this text.
sample() {
  awk -v wanted="$1" '
    /^```stet/ { block = ""; next }
    /^```/ { if (index(block, wanted)) { printf "%s", block; found = 1; exit } }
    { block = block $0 "\n" }
    END { exit !found }
  ' "$package/README.md" >sample.txt || broken "README.md has a sample with \"$1\"" >&2
  cat sample.txt
}

without_main() { sample "$1" >/dev/null; sed '/^fn main/,$d' sample.txt; }

# The commands that it starts with make a program that runs its first sample.
sed -n '/^```sh/,/^```$/p' "$package/README.md" | sed '/^```/d; s/DIR/"$package"/' >start.sh
sample 'locked port Visits' >first.stet
elsewhere=$(mktemp -d)
trap 'rm -rf "$project" "$elsewhere"' EXIT
printf '%s\n' 'cp "$project/first.stet" src/main.stet' 'stet run >"$project/printed"' >>start.sh
(cd "$elsewhere" && package=$package project=$project sh -e "$project/start.sh") >log 2>&1 ||
  { cat log; broken "the commands for getting started work"; }
[ "$(cat printed)" = "ann: 40" ] || broken "the first sample prints its count"

# Each sample prints just what the block of text after it shows, and logs nothing.
awk '
  /^```stet/ { file = "sample-" ++count ".stet"; next }
  /^```text/ { file = "sample-" count ".out"; next }
  /^```/ { file = ""; next }
  file { print >file }
' "$package/README.md"

for source in sample-*.stet; do
  mv "$source" src/main.stet
  stet build src/main.stet --dev -o program >log 2>&1 || { cat log; broken "$source builds"; }
  ./program >printed 2>&1 || { cat printed; broken "$source runs"; }
  diff "${source%.stet}.out" printed || broken "$source prints just what it shows"
done

# A task that's stopped in a list of a million has printed all but a few of the sessions that it took.
{
  echo 'import tasks'
  without_main 'fn sign_out_everywhere'
  cat <<'END'
fn main() {
  tokens: List<Text> = List.filled_by(1_000_000, n => "token {n}")
  with Devices = stripedmap.new<Text, Text>() {
    for token in tokens { stripedmap.insert(Devices, token, "a phone") }
    limits = tasks.Limits { cpu: :total(50ms) }
    tasks.isolated(limits, () => sign_out_everywhere(tokens)) catch tasks.StopReport(_) {
      Console.print("gone: {tokens.size - stripedmap.size(Devices)}")
    }
  }
}
END
} >src/main.stet
release "the sample of a long list"
out/main >printed 2>logged
gone=$(sed -n 's/^gone: //p' printed)
[ "${gone:-0}" -gt 0 ] || broken "the task is stopped partway through its list"
lost=$((gone - $(grep -c 'signed out of' printed || true)))
[ "$lost" -le 1000 ] || broken "a stopped task loses one short part at most, and not $lost sessions"

# A pass whose test has a million names is quick. This isn't a release, since an optimized build can
# skip a copy that other builds make.
{
  without_main 'fn remove_banned'
  cat <<'END'
fn main() {
  banned = Frozen.of(Set.of(List.filled_by(1_000_000, n => "name {199_990 + n}")))
  with Visits = stripedmap.new<Text, Int>() {
    for n in 0..200_000 { stripedmap.insert(Visits, "name {n}", n) }
    start = Clock.monotonic()
    remove_banned(banned)
    time = Clock.monotonic() - start
    Console.print(if time < 1s { "{stripedmap.size(Visits)} left" } else { "it took {time}" })
  }
}
END
} >src/main.stet
stet run src/main.stet >printed 2>logged || { cat logged; exit 1; }
output=$(tail -n 1 printed)
[ "$output" = "199990 left" ] || broken "a pass with a large argument is quick and exact, but: $output"
[ "$(grep -o 'name [0-9]*' printed | sort)" = "$(seq -f 'name %g' 199990 199999)" ] ||
  broken "a pass returns just the banned names"
