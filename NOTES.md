# Notes

## Open questions about the spec
None.

## Rules that must always hold
1. The mean of a sequence is exactly the sum of its means. No exact answer is ever rounded.
2. A step that I build from a mean and a spread has exactly that mean and that spread.
3. Every wait that I'm given finishes, and every task ends. A network or a repeat that might not is refused, and the stage that's named really is trapped.
4. No wait or task has more stages than the limit. A combination that would is refused before it's built, and one that fits is never refused for its size.
5. Somebody wins every race: the entrants' chances add up to exactly 1.
6. For a wait and for its time left, the chance of meeting a deadline is between 0 and 1 and agrees with the percentiles, which are right to one part in a million. If floats can't hold or find an answer, I'm told so, and never given a wrong one. The one exception is that a chance that's too small for a float (below about 1e-308) loses its digits or comes out as 0, and so may a deadline's chance below about 1e-280.
7. Every task succeeds or fails. Its two chances add up to exactly 1, and its mean duration is exactly the means of its outcomes, weighted by those chances.
8. With no time elapsed, the answers about the time left are the wait's own chance by a deadline and its own percentile.

## Other rules
- Nothing takes no time at all. So a network's start chances have to add up to 1, an empty combination is refused, and neither a race nor a task and its timer are ever tied.
- A spread of 0 is refused.
- In a network, a stage whose rate is 0 is a trap, and a trap that can't be entered is no reason to refuse it. A branch whose chance is 0 is no way in or out, and branches to the same stage add up.
- In a `retry`, whether an attempt fails doesn't depend on how long it took. `retry_up_to` also ends when its last attempt fails.
- An attempt that can never succeed can be retried or repeated with a cap. With none it's refused as trapped, however deep the cause lies and even if it's also too large.
- The stage that a refusal names is in the trap itself, and not just on the way to it. For a `retry` or a `repeat`, it's one that the attempt can begin in, and never a timer's or the pause's. Stages that the package makes have no names, so the first of those is called "stage 1".
- The duration of one outcome has just the stages that such a run can be in.
- A deadline or a further time of 0 or less is never met, and NaN is refused. A wait always meets an infinite one, and for a task it gives the overall chances.
- A percentile between the 0th and the 1e-200th, of a wait or of its time left, is refused as beyond floats. The 0th is 0, and the 100th is refused as invalid. Above 99.999999, the true time is that of the float that's given, which may differ from that of the decimal that was typed.
- If no float can hold a wait's fastest rate, all of its own deadlines and percentiles are refused as beyond floats, even those of the last two rules. A task's deadlines and the time left still follow those rules.
- An invalid elapsed time is refused before the rest of the question is looked at.
- A moment or a percentile that's too small for a float is refused.
