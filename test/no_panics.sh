#!/bin/sh
# A new program that forbids all panics can release both integer searches.
set -eu

package=$PWD
work=$(mktemp -d)
trap 'rm -rf "$work"' EXIT
cd "$work"
stet new . tool empty > /dev/null
stet add "$package" local/crossing

for search in 'find_int(n => n / 3, target, 200, 1)' \
    'find_int_from_guess(n => n / 3, target, 200, 1, 50)'; do
  cat > src/main.stet << END
must not panic

import local/crossing

fn hit(target: Int) -> Int? {
  answer = crossing.$search catch _ { return none }
  if answer is :exact(n) { n } else { none }
}

fn main() { Console.print("{hit(20) else 0}") }
END
  stet release -o out/main
  [ "$(out/main)" = 62 ]
done
