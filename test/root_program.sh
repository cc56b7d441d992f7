# The program that test/own_claim.sh and slow/own_claims.sh release. Its own claim can only be
# proved from a float search's.
. test/common.sh
add_package

# The arguments that every float search begins with.
search='x => x * x, target, 0.0, 200.0, Tolerance { absolute: 1e-9 }'

# Releases and runs the program, whose square root is the given expression.
expect_root() {
  release << END
import local/crossing { Tolerance }

fn root(target: F64) -> F64 {
  claim if succeeds { 0.0 <= result <= 200.0 }

  $1
}

fn main() { Console.print(root(2.0).to_fixed(6)) }
END
  expect_output 1.414214 out/main
}

# Does the same for a call that returns an Answer.
expect_root_of_answer() {
  expect_root "match $1 {
    :exact(x) => x
    :narrowed(bracket) | :out_of_budget(bracket) => bracket.below.x
  }"
}
