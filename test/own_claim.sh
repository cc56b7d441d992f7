#!/bin/sh
# A new program can be released with a claim of its own that relies on a float search.
# slow/own_claims.sh does the same for the other three.
set -eu

package=$PWD
work=$(mktemp -d)
trap 'rm -rf "$work"' EXIT
cd "$work"
stet new . tool empty > /dev/null
stet add "$package" local/crossing

cat > src/main.stet << 'END'
import local/crossing { Tolerance }

fn root(target: F64) -> F64 {
  claim if succeeds { 0.0 <= result <= 200.0 }

  match crossing.find_float(x => x * x, target, 0.0, 200.0, Tolerance { absolute: 1e-9 }) {
    :exact(x) => x
    :narrowed(bracket) | :out_of_budget(bracket) => bracket.below.x
  }
}

fn main() { Console.print(root(2.0).to_fixed(6)) }
END
stet release -o out/main
[ "$(out/main)" = 1.414214 ]
