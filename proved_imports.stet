// proved.stet's import is kept apart, so that slow/proved_claims.sh can copy that file as it is
// into a new program, which imports the package by another name.

part of proved

import ./crossing { Answer, Bracket, Estimate, Tolerance, is_between, is_narrow }
