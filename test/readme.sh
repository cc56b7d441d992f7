#!/bin/sh
# Follows the README as a new user would, in a new program.
. test/common.sh

name=$(sed -n 's|.*`stet add PATH/TO/crossing \([^`]*\)`.*|\1|p' "$package/README.md")

# Under a name that Stet keeps for itself, the package would displace some of Stet's code. `stet add`
# only warns of that.
add_package "${name:?README.md gives no name}" > added.txt 2>&1 || { cat added.txt >&2; exit 1; }
if grep "Stet's own" added.txt >&2; then exit 1; fi

# Each example builds under that name, and prints what its comments say.
awk '/^```/ { is_code = /stet$/; count += is_code; next } is_code { print > ("example" count ".txt") }' \
  "$package/README.md"
for example in example*.txt; do
  cp "$example" src/main.stet
  expect_output "$(sed -n 's|.*Console.print(.*)  // ||p' src/main.stet)" stet run
done

# A program that searches for crossings is likely to use Stet's `math` too.
cat > src/main.stet << END
import math { pi }
import $name { Tolerance }

fn main() {
  if crossing.find_float(x => x.sin(), 0.0, 3.0, 4.0, Tolerance {}) is :narrowed(bracket) {
    Console.print("{bracket.low() == pi}")
  }
}
END
expect_output true stet run
