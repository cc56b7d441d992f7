#!/bin/sh
# Does what test/own_claim.sh does, from a guess and with a best point.
. test/root_program.sh

expect_root_of_answer "crossing.find_float_from_guess($search, 10.0, 1.0)"
expect_root "crossing.find_float_best($search).best.x"
expect_root "crossing.find_float_best_from_guess($search, 10.0, 1.0).best.x"
