#!/bin/sh
# Follows the README as a new user would, in a new program.
set -eu

package=$PWD
name=$(sed -n 's|.*`stet add PATH/TO/crossing \([^`]*\)`.*|\1|p' README.md)

work=$(mktemp -d)
trap 'rm -rf "$work"' EXIT
cd "$work"
stet new . tool empty > /dev/null

expect_output() {
  output=$(stet run)
  if [ "$output" != "$1" ]; then
    printf 'expected:\n%s\nbut got:\n%s\n' "$1" "$output" >&2
    exit 1
  fi
}

# Under a name that Stet keeps for itself, the package would displace some of Stet's code. `stet add`
# only warns of that.
stet add "$package" "$name" > added.txt 2>&1 || { cat added.txt >&2; exit 1; }
if grep "Stet's own" added.txt >&2; then exit 1; fi

# The example builds under that name, and prints what its comments say.
sed -n '/^```stet$/,/^```$/{/^```/!p;}' "$package/README.md" > src/main.stet
expect_output "$(sed -n 's|.*Console.print(.*)  // ||p' src/main.stet)"

# A program that searches for crossings is likely to use Stet's `math` too.
cat > src/main.stet << END
import math { pi }
import $name { Tolerance }

fn main() {
  if crossing.find_float(x => x.sin(), 0.0, 3.0, 4.0, Tolerance {}) is :narrowed(bracket) {
    Console.print("{bracket.low() == pi}")
  }
}
END
expect_output true
