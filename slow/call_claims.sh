#!/bin/sh
# A new program can be released with claims about the calls of its own function, within the limit
# that README.md gives.
. test/common.sh
add_package

release << 'END'
import local/crossing { Tolerance }

fn square(x: F64) -> F64 { x * x }

fn search(target: F64) {
  claim square.calls.size <= 390
  claim before square(x) { 0.0 <= x <= 200.0 }
  tested claim before square(x) { every square(earlier) returned _ { earlier != x } }

  tolerance = Tolerance { absolute: 1e-9 }
  _ = crossing.find_float_from_guess(x => square(x), target, 0.0, 200.0, tolerance, 10.0, 1.0)
}

fn main() { search(2.0) }
END
