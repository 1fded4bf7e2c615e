# Reviews

## 2027-01-07, after the time left was added

No wrong answer was found, beyond the two exceptions in NOTES.md. There's one minor bug, in cost.

### Bug: a very late job takes minutes, even with a single slowest stage

- **Input.** `sequence([step(Fraction(99), Fraction(1)), exponential(Fraction(1, 12))]).percentile_left(50.0, elapsed: 1e5)`. That's 9,802 stages, at 900 times the mean.
- **The right answer** is 12 ln 2 = 8.3178, in seconds. There's no loop, and every run that's left is in the last stage. README.md says that the work "ends early if the runs settle, as they do in a single slowest stage". The ticket asks for about the cost of a deadline, which is 21 s here.
- **What it did.** It gave that number after 266 s. With a last rate of 1/10 in place of 1/12, it takes 1.6 s, even with 1e300 elapsed.
- **A smaller case.** A step of 100 ± 2 and then a rate of 1/50 takes 17 s with 1e5 elapsed and 71 s with 1e6, where a deadline takes 5 s. With a rate of 1/39 it takes 0.13 s.
- **In parallel too.** README.md gives 0.5 s for two steps in parallel. For 0.97 ± 0.1 and 9,600 ± 1,000 with 1e300 elapsed, I stopped it after 130 s.

### For the owner to decide

README.md or NOTES.md names each of these gaps, and each could hurt a user.

- **A percentile on a level stretch is far off, with no warning, and round numbers lead there.** Retry a step of 100 ± 2 with a failure chance of 1/20. Its 95th percentile is 147.3 (by a 120-digit formula), and comes out as 177.4. The time left inherits this, and jumps about as the job runs: with 5, 10, 20 and 50 elapsed, its 95th percentile comes out as 169, 108, 98 and 128, and is really 142, 137, 127 and 97. Should these be refused?
- **Nothing limits the work.** `float_mean()` of a race of eight steps of 10 ± 7, each retried with a chance of 1/5 (6,561 stages), hadn't ended after 2 minutes. For steps of 70 ± 1 and 140 ± 2 in a row, the median time left at a thousand means took 4 minutes, and a deadline 0.5 s. The second is NOTES.md's open question.

### What was tried

Everything went through a separate program that imports the package. Up to four timings ran at once, on four cores.

- **About 28,000 random waits and tasks** of up to 26 stages, nested in every way, against a reference in exact fractions and 90 to 400 digits. Rates ran from 1e-140 to 1e140, with ties and near ties, and elapsed times from 1e-140 to 1e17 means. Exact means, variances, win chances and outcome chances all matched. Float answers were within 2e-11 of their size, with a percentile judged by the chance at that time. Chances below 1e-280 weren't judged, nor was `BeyondFloats` at the most extreme rates.
- **Refusals:** random traps and impossible outcomes, 10,000 and 10,001 stages, the largest and smallest numbers of attempts, and 100,000 parts in parallel.
- **Edges of the time left:** the ticket's waits, and -0, subnormal, largest, infinite and NaN times.
- **Thirteen waits of 100 to 10,000 stages,** at up to five means, comparing the time left with deadlines for its answer and its cost. It took up to about twice as long, and up to three times for a job that's absurdly late.
- **Known answers:** a tie among 20,000 entrants, 13 equal parts raced and in parallel, and the exact mean and variance of 1,500 steps with 17-digit means.
