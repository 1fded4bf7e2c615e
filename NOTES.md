# Notes

## Open questions about the spec
None.

## Rules that must always hold
1. The mean of a sequence is exactly the sum of its means. No exact answer is ever rounded.
2. A step that I build from a mean and a spread has exactly that mean and that spread.
3. Every wait that I'm given finishes, and every task ends. A network or a repeat that might not is refused, and the stage that's named really is trapped.
4. No wait or task has more stages than the limit. A combination that would is refused before it's built, and one that fits is never refused for its size.
5. Somebody wins every race: the entrants' chances add up to exactly 1.
6. The chance of meeting a deadline is between 0 and 1, and agrees with the percentiles. So it is for the time left. If floats can't hold an answer, I'm told so, and never given a wrong one. The one exception is that a chance that's too small for a float (below about 1e-308) loses its digits or comes out as 0, and so may a deadline's chance below about 1e-280.
7. Every task succeeds or fails. Its two chances add up to exactly 1, and its mean duration is exactly the means of its outcomes, weighted by those chances.
8. With no time elapsed, the answers about the time left are the wait's own chance by a deadline and its own percentile.
9. A percentile that I'm given, of a wait or of its time left, is right to one part in a million. If floats can't find it, I'm told so.

## Other rules
- The stage limit is 10,000, and a call that takes a `stage_limit` can be given another.
- There's no limit on work. A wait or a task that fits can take hours or run out of memory, and a job that's absurdly late is still answered, however slowly.
- A spread is a standard deviation. A variance can be given instead.
- A trap that can't be entered is no reason to refuse a network, and a network's stages that can't be entered are dropped.
- Nothing takes no time at all. So a network's start chances have to add up to 1, an empty combination is refused, and neither a race nor a task and its timer are ever tied.
- A stage whose rate is 0 never ends, so it's trapped if it can be entered. A branch whose chance is 0 is no way in or out, and branches to the same stage add up.
- The stage that's named as trapped is in the trap itself, and not just on the way to it.
- A `retry` that always fails is refused as trapped, naming a stage that the attempt can begin in. Stages that the package makes have no names, so the first of those is called "stage 1".
- In a `retry`, whether an attempt fails doesn't depend on how long it took. `retry_up_to` also ends when its last attempt fails, so it accepts a failure chance of 1.
- All the stages that a network describes count toward the limit, even those that are then dropped.
- A spread of 0 is refused, since no number of stages gives a fixed time.
- A deadline of 0 or less is never met, and NaN is refused. A wait always meets an infinite one, and for a task it gives the overall chances.
- A percentile is given out of 100. The 0th is 0, the 100th is refused as invalid, and one between 0 and 1e-200 is refused as beyond floats. Above 99.999999, the true time is that of the float that's given, which may differ from that of the decimal that was typed.
- Any finite elapsed time from 0 up is valid, even if the chance of lasting that long is too small for a float. Any other is refused as invalid, before the rest of the question is looked at.
- A further time and a percentile of the time left follow the rules for a deadline and a percentile. But a further time of 0 or less, an infinite one and the 0th percentile are answered even for a wait whose rates no float can hold.
- A moment or a percentile that's too small for a float is refused.
- A task's stages count even if they can never be reached, and its duration has them all. The duration of one outcome has just the stages that such a run can be in, and is invalid if that outcome has no chance.
- A task that's made from a wait has that wait's stages, and takes no limit of its own.
- Each attempt of a repeated task starts afresh, with its timers. There's no pause after the last one that the cap allows.
- Repeating a task that can never succeed, with no cap, is refused as trapped, however deep the cause lies and even if it's also too large. The stage that's named is one that the task can begin in, and never its timer's or its pause's. With a cap it's accepted.
