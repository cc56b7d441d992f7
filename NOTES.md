# Notes

## Open questions about the spec
None.

## Rules that must always hold
1. An answer never lies: the function really equals the target at an exact hit, and its values at a bracket's ends really straddle the target, even when the budget ran out. Only an integer search that ran out may have an end on the target: it has met a hit, and doesn't yet know whether that's the first one.
2. A bracket is inside my endpoints, and smaller unless they were already narrow enough. My function is never called outside my endpoints.
3. My function is never called more often than the limit that I was told beforehand, or than my budget. A search from a guess never calls it twice at one place.
4. If my budget covers that limit, the search finishes: integers end as neighbors, and floats within my tolerance or as neighbors, even if those are further apart than my tolerance. It finds a crossing whenever the endpoints straddle the target, unless my function fails or gives a NaN.
5. For a monotone function and enough budget, the integer search finds the boundary that a linear scan from `from` toward `to` finds, anywhere in the integer range. So of several hits, it gives the one nearest `from`. The search from a guess gives the same answer, whatever the guess and step.
6. The ordinary float search never costs more than twice plain bisection's worst case, plus four evaluations, whatever my function does. The limit of a search from a guess is at most three times the ordinary search's.
7. Bad endpoints, guesses and steps, and NaNs, are reported as errors, and a search with nothing wrong in it is never refused.
8. Asking for a best point doesn't change the answer. The best point is the exact hit, or lies in the answer's bracket, ends included. Its value is my function's own, and is no further from the target than either end's.
9. If a search from a guess, with no budget, answers without evaluating either endpoint, then moving my endpoints further out changes neither the points that it tries nor its answer.
10. Float widening gets at most twice the ordinary search's limit, plus one, counting the guess. It passes over no doubling until it has just one evaluation left for each endpoint that it hasn't reached. Then it goes straight to those endpoints, with the sides still taking turns.
11. What README.md calls proved, my own program can rely on and still be released, apart from limits that README.md gives.

## Other rules that a user would notice
- The function's values and the target may be infinite.
- A tolerance has to be finite and at least 0. A relative one above 1 is refused, since it's most likely a percentage.
- A bracket's width is compared with the tolerance in ordinary float arithmetic, rounding included.
- An ordinary search gives back endpoints that straddle the target as they are, if they're already neighbors or within the tolerance.
- Equal endpoints are allowed, and give an exact hit or a same-side error. If they miss the target, an ordinary search evaluates that place twice.
- While it narrows, a float search only tries points that are spaced about as widely as the tolerance. So with a coarse tolerance, even a straight line usually gives a bracket and not an exact hit.

### From a guess
- A float step that's finer than the tolerance is lengthened to the absolute tolerance, or to half of the relative one at the guess, if either is longer.
- A point that rounds to one already tried is skipped.
- 0.0 and -0.0 are one place, so a guess or a point that equals an endpoint is evaluated as that endpoint, with its sign. Only a search from one zero to the other may evaluate both, since a function such as `1 / x` straddles the target there.
- After an integer hit at the guess or on the `from` side, it widens only toward `from`, until it leaves the hits or reaches `from`. After a hit on the `to` side, it narrows.
- If it reaches both endpoints with every value on one side, it gives the same-side error, even on the budget's last evaluation.
