# For scripts that try the package as its users get it. This makes a project that has added the
# package, and goes into it. `package` is the package's own folder.
package=$PWD
project=$(mktemp -d)
trap 'rm -rf "$project"' EXIT
cd "$project"
mkdir src
cp "$package/package.stet" .

# It exits with 3 until the grant is written.
stet add "$package" local/stripedmap >log 2>&1 || [ $? -eq 3 ] || { cat log; exit 1; }
echo '  may use Random' >>package.stet

# release NAME [OUTPUT]: src/main.stet has to be released as out/main, and print any OUTPUT.
release() {
  stet release -v >log 2>&1 || { echo "$1 should be released:"; tail -n 20 log; exit 1; }
  [ $# -eq 2 ] || return 0
  output=$(out/main)
  [ "$output" = "$2" ] || { echo "$1 should print \"$2\", but printed \"$output\""; exit 1; }
}
