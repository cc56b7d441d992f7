#!/bin/sh
# A new program can be released with all of proved.stet as its own.
#
# The package's own proof doesn't show this. There, code that a claim calls is taken to return, but
# an importer has to prove that it does.
. test/common.sh
add_package

cat > src/proved_imports.stet << 'END'
part of main

import local/crossing { Answer, Bracket, Estimate, Tolerance, is_between, is_narrow }
END

release << END
$(cat "$package/proved.stet")

fn main() {}
END
