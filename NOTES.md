# Notes

## Open questions about the spec
- **What is "a smaller bracket" when there's no room to make one?** Two evaluations only look at the endpoints, so a budget below 3 is refused wherever there's narrowing to do. Endpoints that are already neighbors, or within the tolerance, come back as they are.
- **Which boundary does "a linear scan" find when several integers hit the target?** We take the scan to run from `from` toward `to`, so the answer is the hit nearest `from`. Swap the endpoints to get the other end of the run.
- **Does a bracket "straddle the target" if one end is on it?** We take it that it does, in one case: an integer search that has met a hit, and runs out of budget before it knows whether that's the first one. `find_int(n => n, 100, 0, 100, budget: 3)` gives `:out_of_budget` from 50 to 100. It could give `:exact(100)`, but then an exact hit wouldn't always be the linear scan's.
- **Is a NaN at `to` an error when `from` hits the target?** We take it that it isn't, and save that evaluation. So a search for where `sqrt` is 0 gives `:exact(0)` from 0 to -1, and a NaN error from -1 to 0. Always evaluating both endpoints would report it either way.
- **How small is "a small multiple"?** We take it to be twice plain bisection's worst case, plus four evaluations.

## Rules that must always hold
1. An answer never lies: the function really equals the target at an exact hit, and its values at a bracket's ends really straddle the target, even when the budget ran out. Only an integer search that ran out may have an end on the target.
2. A bracket is inside the one that I gave, and smaller unless mine was already narrow enough. My function is never called outside my endpoints.
3. My function is never called more often than the limit that I was told beforehand, or than my budget.
4. If my budget covers that limit, the search finishes: integers end as neighbors, and floats within my tolerance.
5. For a monotone function, the integer search finds the boundary that a linear scan finds, anywhere in the integer range.
6. The float search never costs more than a small multiple of plain bisection's worst case, whatever my function does.
7. Bad endpoints and NaNs are reported as errors, and a search with nothing wrong in it is never refused.

## Other rules that a user would notice
- `from` is evaluated first. If it hits the target, that's the answer, and `to` isn't evaluated.
- A NaN is only reported if the search evaluates the place where it is, and the first one ends the search.
- A NaN target, a bad tolerance or budget, and an endpoint that isn't finite are refused before any evaluation.
- The function's values and the target may be infinite.
- A tolerance has to be finite and at least 0. A relative one above 1 is refused, since it's most likely a percentage.
- A bracket's width is compared with the tolerance in ordinary float arithmetic, rounding included.
- Equal endpoints are allowed, and give an exact hit or a same-side error.
- The float search stops at the first exact hit that it meets, which may be anywhere in a flat run.
- Between the endpoints, the float search only tries points that are spaced about as widely as the tolerance. So with a coarse tolerance, even a straight line usually gives a bracket and not an exact hit.
- A smaller budget doesn't change which points are tried. It only stops the search sooner.
