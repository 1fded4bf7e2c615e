# Notes

## Open questions about the spec
- **What is the stage limit?** The spec gives no number. It's 10,000, and each call that builds something takes another as `stage_limit`.
- **What is a "spread"?** It's taken to be the standard deviation. A variance can be given instead.
- **Is a trap that can't be entered a reason to refuse a network?** It's taken not to be, since that network always finishes. Stages that can't be entered are dropped.
- **Can a wait take no time at all?** It's taken that it can't. So a network's start chances have to add up to 1, an empty combination is refused, and a race is never tied.
- **Should there be a limit on work, as well as on stages?** There's none, since the spec only limits stages. So a wait that fits can take hours or run out of memory, as with a percentile of 10,000 stages whose rates are a billion apart. The README lists such cases. A limit would turn them into refusals, but would also refuse callers who are willing to wait.
- **Is any time on a level stretch of the curve a right percentile?** It's taken to be, if its chance is right to within rounding. For `retry_up_to(2, exponential(1), 1/20, pause: erlang(100, 1/10))`, the 95th comes out as 53, and is really over 125. The chance by either time is 0.95 to 16 digits. The alternative is to refuse it as beyond floats, though it's an ordinary question.

## Rules that must always hold
1. The mean of a sequence is exactly the sum of its means. No exact answer is ever rounded.
2. A step that I build from a mean and a spread has exactly that mean and that spread.
3. Every wait that I'm given finishes. A network that might not is refused, and the stage that's named really is trapped.
4. No wait has more stages than the limit. A combination that would is refused before it's built, and one that fits is never refused for its size.
5. Somebody wins every race: the entrants' chances add up to exactly 1.
6. The chance of meeting a deadline is between 0 and 1, and agrees with the percentiles. If floats can't hold an answer, I'm told so, and never given a wrong one.

## Other rules
- A stage whose rate is 0 never ends, so it's trapped if it can be entered. A branch whose chance is 0 is no way in or out, and branches to the same stage add up.
- The stage that's named as trapped is in the trap itself, and not just on the way to it.
- A `retry` that always fails is refused as trapped, naming a stage that the attempt can begin in. Stages that the package makes have no names, so the first of those is called "stage 1".
- Whether an attempt fails doesn't depend on how long it took. `retry_up_to` also ends when its last attempt fails, so it accepts a failure chance of 1.
- All the stages that a network describes count toward the limit, even those that are then dropped.
- A spread of 0 is refused, since no number of stages gives a fixed time.
- A deadline of 0 or less is never met, an infinite one always is, and NaN is refused.
- A percentile is given out of 100. The 0th is 0, the 100th is refused as invalid, and one between 0 and 1e-200 is refused as beyond floats.
- A chance that's too small for a float comes out as 0, and a deadline's chance below about 1e-280 may lose its digits or do the same. A moment or a percentile that's too small is refused.
