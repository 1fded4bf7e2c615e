# Reviews

## 2027-01-07, after the time left was added

No wrong answer was found, beyond the two exceptions in NOTES.md. There's one minor bug, in cost.

### Bug: a very late job takes minutes, even with a single slowest stage

- **Input.** `sequence([step(Fraction(99), Fraction(1)), exponential(Fraction(1, 12))]).percentile_left(50.0, elapsed: 1e5)`. That's 9,802 stages, at 900 times the mean.
- **The right answer** is 12 ln 2 = 8.3178, in seconds. There's no loop, and every run that's left is in the last stage. README.md says that the work "ends early if the runs settle, as they do in a single slowest stage". The ticket asks for about the cost of a deadline, which is 21 s here.
- **What it did.** It gave that number after 266 s. With a last rate of 1/10 in place of 1/12, it takes 1.6 s, even with 1e300 elapsed.
- **A smaller case.** A step of 100 ± 2 and then a rate of 1/50 takes 17 s with 1e5 elapsed and 71 s with 1e6, where a deadline takes 5 s. With a rate of 1/39 it takes 0.13 s.
- **In parallel too.** README.md gives 0.5 s for two steps in parallel. For 0.97 ± 0.1 and 9,600 ± 1,000 with 1e300 elapsed, I stopped it after 130 s.

### For the owner to decide

README.md or NOTES.md names each of these gaps, and each could hurt a user.

- **A percentile on a level stretch is far off, with no warning, and round numbers lead there.** Retry a step of 100 ± 2 with a failure chance of 1/20. Its 95th percentile is 147.3 (by a 120-digit formula), and comes out as 177.4. The time left inherits this, and jumps about as the job runs: with 5, 10, 20 and 50 elapsed, its 95th percentile comes out as 169, 108, 98 and 128, and is really 142, 137, 127 and 97. Should these be refused?
- **Nothing limits the work.** `float_mean()` of a race of eight steps of 10 ± 7, each retried with a chance of 1/5 (6,561 stages), hadn't ended after 2 minutes. For steps of 70 ± 1 and 140 ± 2 in a row, the median time left at a thousand means took 4 minutes, and a deadline 0.5 s. The second is NOTES.md's open question.

### What was tried

Everything went through a separate program that imports the package. Up to four timings ran at once, on four cores.

- **About 28,000 random waits and tasks** of up to 26 stages, nested in every way, against a reference in exact fractions and 90 to 400 digits. Rates ran from 1e-140 to 1e140, with ties and near ties, and elapsed times from 1e-140 to 1e17 means. Exact means, variances, win chances and outcome chances all matched. Float answers were within 2e-11 of their size, with a percentile judged by the chance at that time. Chances below 1e-280 weren't judged, nor was `BeyondFloats` at the most extreme rates.
- **Refusals:** random traps and impossible outcomes, 10,000 and 10,001 stages, the largest and smallest numbers of attempts, and 100,000 parts in parallel.
- **Edges of the time left:** the ticket's waits, and -0, subnormal, largest, infinite and NaN times.
- **Thirteen waits of 100 to 10,000 stages,** at up to five means, comparing the time left with deadlines for its answer and its cost. It took up to about twice as long, and up to three times for a job that's absurdly late.
- **Known answers:** a tie among 20,000 entrants, 13 equal parts raced and in parallel, and the exact mean and variance of 1,500 steps with 17-digit means.

## 2027-01-07, a second review of the same code

No wrong answer was found. There's one more minor bug, in cost. The findings above weren't tried again.

### Bug: a race of many entrants takes minutes if the large one is listed first

- **Input.** Will a job end before any of its 2,000 machines fails? Call `float_win_chances` with `step(Fraction(100), Fraction(1))` first, and then `exponential(Fraction(1, 1_000_000 + i))` for each i in `0..2000`. That's 10,000 stages, with no loop.
- **The right answer** for the job is 0.818896, by formula, in under a second. The same call takes 0.2 s if the job is listed last. README.md says that most questions of this size take a few seconds at most, and this is none of its exceptions.
- **What it did.** It gave that number after 131 s. The `float_mean()` of their `race` also takes 131 s in all, and 0.14 s with the job last.
- **Smaller cases.** It takes 13 s with 500 machines, and 9 s with 2,000 that all have the same rate.

### For the owner to decide

Both follow from what's documented, and both could hurt a user.

- **A stage that can never be reached can make a deadline take minutes.** Take a task of 7,200 ± 75 whose failure chance is 0, with a fallback of one stage of rate 1,000. `chance_by(:success, 7200.0)` takes 173 s, though the fallback never runs. Without it, or if its rate is 1, the same 0.501385 takes 0.24 s. README.md says that the fastest stage sets the work. Should that include one that no run enters?
- **A trap that's described in floats can get past the refusal.** Take three stages of rate 1, each of which goes to all three with a chance of a third. With `Fraction(1, 3)`, the network is refused as trapped. With `Fraction.from_float(1.0 / 3.0)`, the chances leave 1e-16 over, so it's accepted, and its mean is 1e16. Should README.md warn of this?

### What was tried

This review took the sizes and calls that the first one left out, through a separate program that imports the package. Up to four timings ran at once, on four cores.

- **About 11,800 random waits and tasks of 27 to 1,500 stages,** against a separate reference in 80-bit floats. Their networks had shuffled stages, self-loops, repeated branches and names outside ASCII. The 3,600 tasks were asked for each outcome's deadlines, and the 8,200 waits for the time left. For 2,700 of those the chance of still running was below 1e-15, and for 880 it was below 1e-308. All answers were within 1e-9 of their size, with a percentile judged by the chance at that time. Chances below 1e-280 weren't judged.
- **A row of 40 to 400 stages, and then one up to 1e12 times as fast,** at up to 1e12 means. In 72 cases, the time left was within 1e-12 of a formula.
- **Fractions,** against Python's: 55,000 floats in and out, with subnormals and every power of two and ten, and 40,000 pairs through the arithmetic, `ceil`, `==` and printing, with zeros, negatives and the extreme Ints. All matched.
- **The cost of loops inside loops:** a retry around up to 13 parts side by side, some of them retried too, and a repeated timeout inside another. Near the stage limit, each float mean took under a second.
- **The cost of large calls:** 10,000 deadlines, 1,000 percentiles, 0 and 1,000 moments, and `duration_given` after up to 10,000 attempts. The slowest took 12 s.
