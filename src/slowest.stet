// The steady state of a wait that has one slowest stage, which no run comes back to. In the end,
// the runs that are left are those that this stage held up, and they finish at its rate.
// That's worked out without ticking, so it costs the same however slow the stage is.

import ./arithmetic { Arithmetic, total }
import ./pace { Pace }
import ./poisson { negligible }
import ./rates { Term }
import ./wide { Wide }

// This is enough for a loop that 24 runs in 25 go around again. Others are left to the ticks.
const most_sweeps = 1_000

// Returns the stages' chances, in proportion, after the time in which `mean` ticks are expected. It
// gives up if they may not be steady by then, or if that takes about `tick_budget` to find out.
pub fn steady_state_of_slowest(
  pace: Pace,
  start: [Term<Wide>],
  mean: Wide,
  tick_budget: F64,
) -> List<Wide>? {
  leaving = pace.leaving[..pace.stage_count()]
  stage = try leaving.find_min_by(chance => chance)
  if leaving[stage] < negligible { return none }

  slowest = Slowest { pace, stage, sweeps: (tick_budget / 8.0).to_int_clamped(0, most_sweeps) }
  steady = try slowest.weighted_times([Term { stage, value: Wide.whole(1) }], faster_by: 0.0)
  if pace.arrivals[stage].any(from => steady[from.stage] != Wide.whole(0)) { return none }

  // With s for the stage's chance of being left, the state tends to steady * times[stage] times
  // exp(-s * mean). Other runs may finish 1 / s times as fast, so they have to be that much rarer.
  times = try slowest.weighted_times(start, faster_by: 0.0)
  harmless = total(steady).times(times[stage]).times(Wide.from_float(leaving[stage], shift: -53))
  if harmless == Wide.whole(0) { return none }

  // By Chernoff's bound, for any d the state is off by less than about the total of the times that
  // are weighted for s + d, times exp(-(s + d) * mean). With this d, exp(d * mean) > excess^2.
  excess = total(times).over(harmless)
  faster_by = 2.0 * F64(excess.frexp().1) * (2.0).ln() / mean.to_float()
  bound = total(try slowest.weighted_times(start, faster_by))
  if bound.over(total(times).times(excess)).to_float() <= 1.0 { steady } else { none }
}

data Slowest { pace: read Pace, stage: Size, sweeps: Int }

// Returns the mean time that a run spends in each of the other stages, where a moment that comes
// after a time t in them counts exp((s + faster_by) * t) times. The slowest stage's item is the
// weight of the runs that get there. It's none if the others empty too slowly for that to add up.
fn Slowest.weighted_times(self, start: [Term<Wide>], faster_by: F64) -> List<Wide>? {
  size = @pace.stage_count()
  var divisors = List<Wide>(), begun = List.filled(size, Wide.whole(0))
  for entry in start { begun[entry.stage] = entry.value }
  for stage, leaving in @pace.leaving[..size] {
    divisor = if stage == @stage { 1.0 } else { leaving - @pace.leaving[@stage] - faster_by }
    if divisor <= 0.0 { return none }
    divisors.push(Wide.from_float(divisor))
  }

  // Only a loop's moves go backward, so without one the first sweep is right.
  var times = List.filled(size, Wide.whole(0))
  for _ in 0..@sweeps {
    var has_changed = false
    for stage, divisor in divisors {
      var inflow = begun[stage]
      for from in @pace.arrivals[stage] {
        inflow = inflow.plus(times[from.stage].times(from.value))
      }

      time = inflow.over(divisor)
      if time != times[stage] { has_changed = true }
      times[stage] = time
    }

    if not has_changed { return times }
  }

  none
}
