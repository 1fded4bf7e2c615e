// How close does a timer with a small spread come to a fixed timeout? This prints the README's
// table, for a call of 50 ± 40 that's repeated whenever it takes longer than 100.
import waiting { Fraction, Wait }

const timeout = 100

fn print_row(timer: Str, stages: Str, late: F64, percentile: F64) {
  Console.print("| {timer} | {stages} | {(100.0 * late).to_fixed(2)}% | {percentile.to_fixed(1)} |")
}

// The 99th percentile with a fixed timeout. Each attempt that times out takes exactly that long, so
// it's some whole timeouts, and then a percentile of the call.
fn fixed_percentile(call: Wait, late: F64) -> F64 {
  var still_waiting = 1.0, time = 0.0
  while still_waiting * late > 0.01 {
    still_waiting *= late
    time += F64(timeout)
  }

  time + call.percentile(100.0 - 1.0 / still_waiting)
}

fn main() {
  call = waiting.step(mean: Fraction(50), spread: Fraction(40))
  for spread in [50, 20, 10, 5, 2] {
    timer = waiting.step(Fraction(timeout), Fraction(spread))
    attempt = waiting.with_timeout(waiting.task(call, failure_chance: Fraction(0)), timer)
    print_row(
      "{timeout} ± {spread}",
      "{attempt.stage_count().with_commas()}",
      attempt.float_chance(:failure),
      waiting.repeat(attempt).duration().percentile(99.0),
    )
  }

  late = call.chance_after(F64(timeout))
  print_row("Exactly {timeout}", "-", late, fixed_percentile(call, late))
}
