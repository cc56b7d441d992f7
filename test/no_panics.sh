#!/bin/sh
# A new program that forbids all panics can release both integer searches.
. test/common.sh
add_package

for search in 'find_int(n => n / 3, target, 200, 1)' \
    'find_int_from_guess(n => n / 3, target, 200, 1, 50)'; do
  release << END
must not panic

import local/crossing

fn hit(target: Int) -> Int? {
  answer = crossing.$search catch _ { return none }
  if answer is :exact(n) { n } else { none }
}

fn main() { Console.print("{hit(20) else 0}") }
END
  expect_output 62 out/main
done

# So can one whose arguments the release can't know, with each type of value that the proofs cover.
release << 'END'
must not panic

import local/crossing { Answer }

fn describe<Y>(answer: Answer<Int, Y>) -> Text {
  match answer {
    :exact(x) => "{x}"
    :narrowed(bracket) | :out_of_budget(bracket) => "{bracket.low()}..{bracket.high()}"
  }
}

fn search<Y: Ordered + Plain>(f: fn(Int) -> Y, target: Y) {
  [from, to, guess, step, budget] = Env.args().filter_map(arg => arg.to_int()) else return
  limits = (crossing.int_evaluation_limit(from, to), crossing.int_guess_evaluation_limit(from, to))
  ordinary = describe(crossing.find_int(f, target, from, to, budget)) catch e { "{e}" }
  guessed = describe(crossing.find_int_from_guess(f, target, from, to, guess, step, budget))
    catch e { "{e}" }
  Console.print("{ordinary} {guessed} {limits}")
}

fn main() {
  search(n => n / 3, 20)
  search(n => F64(n), 0.5)
  search(n => n > 7, true)
}
END
greatest=9223372036854775807
expect_output "60 60 (66, 198)
0..1 0..1 (66, 198)
8 8 (66, 198)" out/main -9223372036854775808 $greatest $greatest 1 1000
