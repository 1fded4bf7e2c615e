# Notes

## Open questions about the spec
- **What is the stage limit?** The spec gives no number. It's 10,000, and each call that builds something takes another as `stage_limit`.
- **What is a "spread"?** It's taken to be the standard deviation. A variance can be given instead.
- **Is a trap that can't be entered a reason to refuse a network?** It's taken not to be, since that network always finishes. Stages that can't be entered are dropped.
- **Can a wait take no time at all?** It's taken that it can't. So a network's start chances have to add up to 1, an empty combination is refused, and a race is never tied.

## Rules that must always hold
1. The mean of a sequence is exactly the sum of its means. No exact answer is ever rounded.
2. A step that I build from a mean and a spread has exactly that mean and that spread.
3. Every wait that I'm given finishes. A network that might not is refused, and the stage that's named really is trapped.
4. No wait has more stages than the limit. A combination that would is refused before it's built, and one that fits is never refused for its size.
5. Somebody wins every race: the entrants' chances add up to exactly 1.
6. The chance of meeting a deadline is between 0 and 1, and agrees with the percentiles. If floats can't hold an answer, I'm told so, and never given a wrong one.
