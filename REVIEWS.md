# Reviews

## 2027-01-06, of 469fab2
I found one minor bug, and no false hit, bracket or best point.

### What I tried
All of it ran from separate programs that add the package.
- 300,000 random float searches, ordinary and from a guess, each with and without a best point. They had jumps, poles, flat crossings, noise, ties, infinite values, signed zeros, the smallest and largest floats, and small budgets. I checked the line and the choice of best point in exact fractions. In 12, no new point was tried though the exact one didn't round to an end. Each was within four floats of an end, so I count that as rounding.
- 300,000 integer cases built from a known boundary or run of hits, by both searches, in both directions, out to the least and greatest Int.
- 60,000 float widenings, against a model of the order in NOTES.md. Two differed, which is the bug below.
- The ticket's eight cases, the demo, the README's example, a search inside a search, a function that fails, values that are tuples, Durations, Text and Bools, and a release of a program that uses the package.

### Bugs
1. **Minor: a float search from a guess can skip a doubling that it has room for, and so miss a crossing.** I only saw it where doubling needs exactly all of the room.
   - Input: `find_float_from_guess(x => (x - 2e7) * (x - 3e7), 0.0, -99999.0, (3.0).ldexp(63), Tolerance { relative: 0.01 }, 1.0, 3.0)`.
   - Right answer: the narrowed bracket from 19922944 to 20054016, which it does give if `to` is 2.7e19. README.md and NOTES.md only let strides grow faster if doubling can't reach both endpoints in the evaluations left for widening. The limit is 120 and narrowing gets 38, which leaves 82. Doubling takes 82, so it should try 25165825, where the function is below the target.
   - What it did: it went from 12582913 straight to 50331649, and failed with `:both_above` after 81 evaluations.

### For the owner to decide
These follow the written rules, but could hurt a user.
- **Endpoints that span every float can make a search from a guess fail.** With guess 0, step 1 and a relative tolerance of 0.001, it leaps from 8388608 to 1.8e19. So `(x - 1e7) * (x - 1e11)` with target 0 gives `:both_above`, and `exp(x / 1e7) / (1 + exp(x / 1e7))` with target 0.9 gives a NaN at 1.8e19. Between -1e12 and 1e12, both find their crossing. README.md invites such endpoints, and only says that later strides "grow faster".
- **A spent budget gives a worse best point, with no sign of it** (the open question in NOTES.md). The ticket's loan gives the same `:narrowed` answer with a budget of 7 or 8, but its best payment is 1499.82 with 7, and 1499.99998 with 8.
- **A tolerance that floats can't meet still gives `:narrowed`.** For `x * x` with target 3e20, from 0 to 1e11, an absolute tolerance of 1e-9 gives neighboring floats that are 3.8e-6 apart. Nothing narrower exists, but rule 4 of NOTES.md says "within my tolerance" with no exception.

## 2027-01-06, of f73e5b4
A second review, of what the first didn't try. I found one bug, in proving a program that uses the package, and no wrong answer, broken limit or panic.

### What I tried
All of it ran from separate programs that add the package.
- Callers with claims of their own, with `must not panic` and with `must only panic explicitly`.
- 40,000 random float searches of all four kinds, built as native code, JavaScript and WebAssembly. All three tried the same points and gave the same answers, bit for bit.
- 40,000 searches of a function that gives a new random value on every call, which the proofs leave out, and 2,000 searches that ran at once in tasks and yielded inside `f`.
- The bounds that are only tested, in 1.2 million searches of short ranges, among the smallest floats too. No limit and no search for a best point cost more than twice a float bisection's worst case plus four, even in the 1,354 ranges whose limit was on that bound. Every search from a guess left room for a best point.
- Costs against Brent's own procedure, for 13 smooth functions, five tolerances and about 1,000 targets each. On average the search took at most about one more evaluation. At worst it took two more, or 12 more with a tolerance of 0.
- Loan and savings formulas that break down at tiny rates, searched from a rate of 0. No search strayed there.
- Values that are Decimals, i128s, F32s and records, and a NaN inside a record, a List, a Box and a Frozen.
- The demo's font size against a scan, for 52,542 texts and boxes, and its rate near the least and greatest payments.

### Bugs
1. **A program can't be released if its own claim relies on `find_float`'s.** No answer is wrong. I don't know whether the package or the prover is at fault, and I didn't try this with the other three float searches.
   - Input: add the package to a new program as README.md says, and run `stet release` on this:
     ```stet
     import local/crossing { Tolerance }

     fn root(target: F64) -> F64 {
       claim if succeeds { 0.0 <= result <= 200.0 }

       match crossing.find_float(x => x * x, target, 0.0, 200.0, Tolerance { absolute: 1e-9 }) {
         :exact(x) => x
         :narrowed(bracket) | :out_of_budget(bracket) => bracket.below.x
       }
     }

     fn main() { Console.print("{root(2.0)}") }
     ```
   - Right answer: a release. README.md says that the answer is proved to be inside the endpoints for any such `f`. The same claim about `find_int(n => n / 3, target, 0, 200)` is proved and released in 2 seconds.
   - What it did: it failed after 5 minutes, with "2 claims aren't proved (deps/local.crossing/floats.stet:158, src/main.stet:4)". The first is the package's own, whose proof "got stuck at the step at line 250". A caller that takes `f` as a parameter, and only repeats the package's `is_within(result, from, to)`, fails in the same way. Yet `stet prove deps` passes. With a `tested claim`, or none, the program is released.

### For the owner to decide
- **A program that says `must not panic` can't release even an integer search,** though README.md says that those are proved never to panic. A call of `find_int(n => n / 3, w, 200, 1)`, or the same from a guess, is rejected for "an unproved guard at deps/local.crossing/crossing.stet:198". The README's example does release under `must only panic explicitly`.
- **Wider endpoints can make a search from a guess cost more,** though README.md says that its cost doesn't depend on them. For `x * x * x` with target 2e26, guess 10, step 1 and a relative tolerance of 0.001, it takes 66 evaluations from -1e12 to 1e12, and 80 across every float. This belongs with the first review's point about such endpoints.
