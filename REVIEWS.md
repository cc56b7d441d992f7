# Reviews

## 2027-01-06, of 469fab2
I found one minor bug, and no false hit, bracket or best point.

### What I tried
All of it ran from separate programs that add the package.
- 300,000 random float searches, ordinary and from a guess, each with and without a best point. They had jumps, poles, flat crossings, noise, ties, infinite values, signed zeros, the smallest and largest floats, and small budgets. I checked the line and the choice of best point in exact fractions. In 12, no new point was tried though the exact one didn't round to an end. Each was within four floats of an end, so I count that as rounding.
- 300,000 integer cases built from a known boundary or run of hits, by both searches, in both directions, out to the least and greatest Int.
- 60,000 float widenings, against a model of the order in NOTES.md. Two differed, which is the bug below.
- The ticket's eight cases, the demo, the README's example, a search inside a search, a function that fails, values that are tuples, Durations, Text and Bools, and a release of a program that uses the package.

### Bugs
1. **Minor: a float search from a guess can skip a doubling that it has room for, and so miss a crossing.** I only saw it where doubling needs exactly all of the room.
   - Input: `find_float_from_guess(x => (x - 2e7) * (x - 3e7), 0.0, -99999.0, (3.0).ldexp(63), Tolerance { relative: 0.01 }, 1.0, 3.0)`.
   - Right answer: the narrowed bracket from 19922944 to 20054016, which it does give if `to` is 2.7e19. README.md and NOTES.md only let strides grow faster if doubling can't reach both endpoints in the evaluations left for widening. The limit is 120 and narrowing gets 38, which leaves 82. Doubling takes 82, so it should try 25165825, where the function is below the target.
   - What it did: it went from 12582913 straight to 50331649, and failed with `:both_above` after 81 evaluations.

### For the owner to decide
These follow the written rules, but could hurt a user.
- **Endpoints that span every float can make a search from a guess fail.** With guess 0, step 1 and a relative tolerance of 0.001, it leaps from 8388608 to 1.8e19. So `(x - 1e7) * (x - 1e11)` with target 0 gives `:both_above`, and `exp(x / 1e7) / (1 + exp(x / 1e7))` with target 0.9 gives a NaN at 1.8e19. Between -1e12 and 1e12, both find their crossing. README.md invites such endpoints, and only says that later strides "grow faster".
- **A spent budget gives a worse best point, with no sign of it** (the open question in NOTES.md). The ticket's loan gives the same `:narrowed` answer with a budget of 7 or 8, but its best payment is 1499.82 with 7, and 1499.99998 with 8.
- **A tolerance that floats can't meet still gives `:narrowed`.** For `x * x` with target 3e20, from 0 to 1e11, an absolute tolerance of 1e-9 gives neighboring floats that are 3.8e-6 apart. Nothing narrower exists, but rule 4 of NOTES.md says "within my tolerance" with no exception.
