// How long does a release take? The build and the docs run side by side, and then the tests may
// need repeating. Times are in minutes.
import waiting { Branch, Fraction, Stage, Wait }

fn release() -> Wait {
  build = waiting.step(mean: Fraction(12), spread: Fraction(4))
  docs = waiting.step(mean: Fraction(9), spread: Fraction(6))
  tests = waiting.step(mean: Fraction(5), spread: Fraction(2))
  waiting.sequence([waiting.parallel([build, docs]), waiting.retry(tests, Fraction(1, 5))])
}

// A reviewer reads for 10 minutes on average, and then asks for changes a third of the time.
fn review() -> Wait {
  waiting.network(
    [Branch { to: "read" }],
    [
      Stage {
        name: "read",
        rate: Fraction(1, 10),
        next: [Branch { to: "mend", chance: Fraction(1, 3) }],
      },
      Stage { name: "mend", rate: Fraction(1, 15), next: [Branch { to: "read" }] },
    ],
  )
}

fn percent(chance: F64) -> Text { "{(100.0 * chance).to_fixed(1)}%" }

fn main() {
  job = release()
  spread = job.float_variance().sqrt()
  Console.print(
    "A release takes {job.float_mean().to_fixed(1)} minutes, give or take {spread.to_fixed(1)}."
  )
  Console.print("95% are done in {job.percentile(95.0).to_fixed(1)} minutes.")
  for deadline in [10.0, 15.0, 20.0, 25.0, 30.0, 40.0] {
    chance = job.chance_by(deadline)
    bar = "#".repeat((40.0 * chance).round().to_int() else panic("a chance is from 0 to 1"))
    Console.print("  by {deadline}: {bar.pad_end(40, '.')} {percent(chance)}")
  }

  Console.print("A review takes exactly {review().mean()} minutes on average.")
  chances = waiting.float_win_chances([review(), job])
  Console.print("It's over before the release {percent(chances[0])} of the time.")

  _ = waiting.retry(review(), failure_chance: Fraction(1)) catch e {
    Console.print("Repeating it for ever is refused: {e}.")
  }

  _ = waiting.parallel([job, job, job]) catch e {
    Console.print("Three releases at once are refused: {e}.")
  }
}
