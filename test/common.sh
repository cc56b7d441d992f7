# What the scripts in test/ and slow/ share. A script starts in the package's top folder, and reads
# this with `. test/common.sh`. That leaves it in a new program, which is removed when it ends.
set -eu

package=$PWD
work=$(mktemp -d)
trap 'rm -rf "$work"' EXIT
cd "$work"
stet new . tool empty > /dev/null

# Adds the package to the program, as local/crossing unless another name is given.
add_package() {
  stet add "$package" "${1:-local/crossing}"
}

# Releases the program that's on standard input, as out/main.
release() {
  cat > src/main.stet
  stet release -o out/main
}

# Runs the command that follows the first argument, which is what it should print.
expect_output() {
  expected=$1
  shift
  output=$("$@")
  if [ "$output" != "$expected" ]; then
    printf 'expected:\n%s\nbut got:\n%s\n' "$expected" "$output" >&2
    exit 1
  fi
}
