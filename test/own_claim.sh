#!/bin/sh
# A new program can be released with a claim of its own that relies on a float search.
# slow/own_claims.sh does the same for the other three.
. test/root_program.sh

expect_root_of_answer "crossing.find_float($search)"
