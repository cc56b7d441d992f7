#!/bin/sh
# A new program that forbids panics can restate what the integer searches claim, and still be
# released.
. test/common.sh
add_package

release << 'END'
must not panic

import local/crossing { Answer, Bracket, is_smaller, is_stopped_on_hit, is_true_of, is_within }

pub fn search(f: fn(Int) -> Int, target: Int, from: Int, to: Int, guess: Int?) -> Answer<Int, Int> {
  claim if succeeds { is_within(result, from, to) }
  claim if succeeds {
    is_true_of(result, f, target) or is_stopped_on_hit(result, f, target, from, to)
  }

  claim if succeeds and crossing.int_evaluation_limit(from, to) > 2 { is_smaller(result, from, to) }
  claim if succeeds and result is :narrowed(Bracket { below, above }) {
    below.x == above.x + 1 or above.x == below.x + 1
  }

  claim if fails :both_below { f(from) < target and f(to) < target }
  claim if fails :both_above { f(from) > target and f(to) > target }
  claim terminates

  start = guess else return crossing.find_int(f, target, from, to, 9)
  crossing.find_int_from_guess(f, target, from, to, start, 1, 9)
}

fn main() {
  for guess in [none, some(50)] { _ = search(n => n / 3, 20, 200, 1, guess) catch _ { return } }
}
END
