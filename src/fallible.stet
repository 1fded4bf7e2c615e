// What every task is made of: the chain for its duration, and how each way out of that chain is
// shared between success and failure.

import ./arithmetic { Arithmetic }
import ./chain { Chain }
import ./concurrent
import ./fraction { Fraction }
import ./ordering { entered_stages }
import ./rates { Rates, Term }
import ./ratio { undoes, whole }
import ./serial
import ./solver { Solver }
import ./wide { Wide }

pub type Outcome = success | failure

// `failures[stage]` is the chance that a run has failed, given that it ends from that stage. It
// means nothing for a stage that has no move to the finish.
pub type Fallible { pub readonly chain: Chain, pub readonly failures: List<Fraction> }
  claim @failures.size == @chain.size() and every chance in @failures { is_chance(chance) }

pub spec fn is_chance(number: Fraction) -> Bool {
  0 <= number.numerator.value() <= number.denominator.value()
}

pub fn Fallible.new(take chain: Chain, take failures: List<Fraction>) -> Fallible {
  proved require failures.size == chain.size() and every chance in failures { is_chance(chance) }

  Fallible { chain, failures }
}

// Returns a task whose outcome doesn't depend on the time that it takes.
pub fn with_chance(take chain: Chain, failure: Fraction) -> Fallible {
  proved require is_chance(failure)

  failures = List.filled(chain.size(), failure)
  Fallible(chain, failures)
}

// Returns a task that fails at once if the timer ends first. It lasts as long as their race.
pub fn with_timeout(task: Fallible, timer: Chain) -> Fallible {
  claim result.size() == task.size() * timer.size()

  successes = task.ending_rates(:success)
  failures = task.ending_rates(:failure)
  timeouts = List.filled_by(timer.size(), stage => timer.finish_rate(stage))
  race = concurrent.first_of(task.chain, timer)
  shares = List.filled_by(race.size(), stage => {
    (i, j) = (stage / timer.size(), stage % timer.size())
    share_of(failures[i].add(timeouts[j]), successes[i])
  })

  Fallible(race, shares)
}

// The chance that the first of two rates is the one that's taken, or 0 if neither ever is.
fn share_of(rate: Fraction, other: Fraction) -> Fraction {
  require not rate.is_negative(), not other.is_negative()

  claim is_chance(result)

  if rate.is_zero() { return Fraction(0) }

  sum = rate.add(other)
  prove rate.numerator.value() * sum.denominator.value()
    <= sum.numerator.value() * rate.denominator.value()
  rate.div(sum)
}

// Runs the parts one by one, for as long as they have the outcome `goes_on`. The whole ends as the
// last one that runs does.
pub fn in_turn(parts: [read Fallible], goes_on: Outcome) -> Fallible {
  require parts.size > 0

  claim result.size() == parts.sum(part => part.size())

  (earlier, last) = (parts[..parts.size - 1], parts[parts.size - 1])
  onward = earlier.map(part => List.filled_by(part.size(), stage => part.share(goes_on, stage)))
  chain = serial.stoppable_sequence(parts.map(part => part.chain), onward)

  // An earlier part only ends the whole if it has the other outcome.
  stopped = match goes_on {
    :success => Fraction(1)
    :failure => Fraction(0)
  }

  failures = List.filled(chain.size() - last.size(), stopped) + last.failures
  Fallible(chain, failures)
}

// Makes attempts until one succeeds, which has to be possible.
pub fn repeat(attempt: Fallible, pause: read Chain?) -> Fallible {
  claim result.size() == attempt.size() + serial.size_of(pause)

  with_chance(serial.repeat(attempt.chain, attempt.failures, pause), Fraction(0))
}

// Makes attempts until one succeeds or `count` have failed. Each is a fallback for the one before,
// and a pause between them is a task that always fails.
pub fn repeat_up_to(count: Size, attempt: Fallible, pause: read Chain?) -> Fallible {
  require count >= 1

  claim result.size() == count * attempt.size() + (count - 1) * serial.size_of(pause)

  between = if pause is some(part) { some(with_chance(part, Fraction(1))) } else { none }
  var parts: List<read Fallible> = [attempt]
  for made in 1..count {
    invariant parts.sum(part => part.size())
      == made * attempt.size() + (made - 1) * serial.size_of(pause)

    if between is some(part) { parts.push(part) }
    parts.push(attempt)
  }

  in_turn(parts, :failure)
}

pub fn Fallible.size(self) -> Size { @chain.size() }

// The chance that a run has this outcome, given that it ends from this stage.
pub fn Fallible.share(self, outcome: Outcome, stage: Size) -> Fraction {
  match outcome {
    :success => Fraction(1).sub(@failures[stage])
    :failure => @failures[stage]
  }
}

// The rate at which each stage ends the task with this outcome.
pub fn Fallible.ending_rates(self, outcome: Outcome) -> List<Fraction> {
  List.filled_by(@size(), stage => @chain.finish_rate(stage).mul(@share(outcome, stage)))
}

// Returns the chain's rates, with its finish split into an end for success and then one for
// failure.
pub fn Fallible.rates_with_two_ends<T: Arithmetic>(self) -> Rates<T> {
  var rates = Rates<T>.of(@chain)
  for edit moves in rates.moves { moves.retain(move => move.stage != @size()) }

  rates.end_count = 2
  for (end, outcome) in [(@size(), Outcome.success), (@size() + 1, Outcome.failure)] {
    for stage, rate in @ending_rates(outcome) {
      if rate.is_positive() {
        rates.moves[stage].push(Term { stage: end, value: T.from_fraction(rate) })
      }
    }
  }

  rates
}

// Whether the outcome has any chance. This only follows the moves, so it's quick and never rounds.
pub fn Fallible.can_end_in(self, outcome: Outcome) -> Bool {
  rates = @ending_rates(outcome)
  entered_stages(@chain).any(stage => rates[stage].is_positive())
}

// Whether every run has this outcome.
pub fn Fallible.always_ends_in(self, outcome: Outcome) -> Bool {
  Outcome.all.all(other => other == outcome or not @can_end_in(other))
}

pub data Split<T: Arithmetic> { success: T, failure: T }

pub fn Split.of(self, outcome: Outcome) -> T {
  match outcome {
    :success => @success
    :failure => @failure
  }
}

pub fn Fallible.exact_chances(self) -> Split<Fraction> {
  claim result.failure.value().plus(result.success.value()) == whole(1)

  // A repeat always succeeds, and solving its loop exactly could take minutes.
  success = if @always_ends_in(:success) {
    Fraction(1)
  } else {
    @chance_from(@time_in_stages<Fraction>(), :success)
  }

  proof undoes(whole(1), success.value())
  Split { success, failure: Fraction(1).sub(success) }
}

// Neither is what the other leaves over, so a tiny one keeps its digits.
pub fn Fallible.float_chances(self) -> Split<Wide> {
  times = @time_in_stages<Wide>()
  (success, failure) = (@chance_from(times, :success), @chance_from(times, :failure))

  // Rounding could take a near certainty above 1, and a share of the total can't be.
  either = success.plus(failure)
  Split { success: success.over(either), failure: failure.over(either) }
}

// Returns the mean time spent in each stage that can be entered. The others' loops aren't solved.
fn Fallible.time_in_stages<T: Arithmetic>(self) -> List<Term<T>> {
  entered = entered_stages(@chain)
  rates = Rates<T>.of(@chain).only(entered)
  times = Solver<T>.new(rates).time_in_stages(rates.start)
  List.filled_by(entered.size, place => Term { stage: entered[place], value: times[place] })
}

// An outcome's chance is the time spent in each stage, times the rate at which it ends that way.
fn Fallible.chance_from<T: Arithmetic>(self, times: [Term<T>], outcome: Outcome) -> T {
  rates = @ending_rates(outcome)
  var chance = T.whole(0)
  for time in times {
    rate = rates[time.stage]
    if rate.is_positive() {
      chance = chance.plus(time.value.times(T.from_fraction(rate)))
    }
  }

  chance
}
