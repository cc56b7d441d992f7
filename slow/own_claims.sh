#!/bin/sh
# Does what test/own_claim.sh does, from a guess and with a best point. Run it from the package's
# top folder.
set -eu

package=$PWD
work=$(mktemp -d)
trap 'rm -rf "$work"' EXIT
cd "$work"
stet new . tool empty > /dev/null
stet add "$package" local/crossing

release_root() {
  cat > src/main.stet << END
import local/crossing { Tolerance }

fn root(target: F64) -> F64 {
  claim if succeeds { 0.0 <= result <= 200.0 }

  $1
}

fn main() { Console.print(root(2.0).to_fixed(6)) }
END
  stet release -o out/main
  [ "$(out/main)" = 1.414214 ]
}

search='x => x * x, target, 0.0, 200.0, Tolerance { absolute: 1e-9 }'
release_root "match crossing.find_float_from_guess($search, 10.0, 1.0) {
    :exact(x) => x
    :narrowed(bracket) | :out_of_budget(bracket) => bracket.below.x
  }"
release_root "crossing.find_float_best($search).best.x"
release_root "crossing.find_float_best_from_guess($search, 10.0, 1.0).best.x"
