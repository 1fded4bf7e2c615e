// A Ticker whose chances never underflow, and are never dropped. The runs that last the longest
// can come from a stage whose chance was once far too small for a float, even beside the others'.

import ./arithmetic { Arithmetic, shares_of, total }
import ./pace { Pace }
import ./poisson { negligible }
import ./rates { Term }
import ./wide { Wide }

// A stage that's this close to the fastest only differs from it by rounding.
const least_idle_chance = 1e-15

// How far the rate of finishing may yet change in a steady state, as a share of that rate.
const steady_error = 1e-12

// A tick's rounding hides a change of about this share of a chance.
const tick_rounding = 1e-15

// If a tick ends fewer of the runs than this, that could be over 1e-9 of the rate of finishing.
const least_steady_ending = 1e-6

pub type WideTicker {
  pub readonly pace: Pace,

  // The highest chance that a tick leaves a run no further on. If there's a loop, it's 1.
  idle_chance: F64,
}

pub fn WideTicker.new(take pace: Pace) -> WideTicker {
  var idle_chance = 0.0
  for stage in 0..pace.stage_count() {
    if 1.0 - pace.leaving[stage] < least_idle_chance { pace.leaving[stage] = 1.0 }
    is_in_loop = pace.arrivals[stage].any(from => from.stage > stage)
    idle_chance = max(idle_chance, if is_in_loop { 1.0 } else { 1.0 - pace.leaving[stage] })
  }

  WideTicker { pace, idle_chance }
}

pub fn WideTicker.stage_count(self) -> Size { @pace.stage_count() }

// Returns how many ticks cost about as much as a ladder does. Its first rung takes some 170 ticks
// from each stage, and the others go by the cube of the stages.
pub fn WideTicker.ticks_worth_taking(self) -> F64 {
  stages = F64(@stage_count())
  tick_cost = F64(@pace.arrivals.sum(arrivals => arrivals.size + 1))
  170.0 * stages + 2.0 * stages.powi(3) / tick_cost
}

// Returns how many ticks are expected in this time.
pub fn WideTicker.ticks_in(self, time: F64) -> Wide {
  Wide.from_float(time).times(Wide.from_float(@pace.rate))
}

// Returns the state after the time in which `mean` ticks are expected. Its chances are in the right
// proportions, but don't add up to 1. If `mean` is above the number of stages, the chance of having
// finished may fall short.
pub fn WideTicker.advance(self, start: [Term<Wide>], mean: Wide) -> List<Wide> {
  var state = List.filled(@pace.state_size(), Wide.whole(0)), scratch = copy state
  var weight = Wide.whole(1)

  // By Horner's rule, the runs that get more ticks join sooner. No count is too unlikely to matter
  // for being low, since those are the runs that are still going.
  for ticks in reverse 0..=@last_tick(mean) {
    for entry in start {
      state[entry.stage] = state[entry.stage].plus(entry.value.times(weight))
    }

    if ticks == 0 { break }

    @tick(state, edit scratch)
    swap(edit state, edit scratch)
    weight = weight.times(Wide.whole(ticks)).over(mean)
  }

  state
}

// Returns about how many ticks `advance` takes. A run that's still going can only have moved on
// fewer times than there are stages, and its other ticks were idle.
pub fn WideTicker.ticks_needed(self, mean: Wide) -> F64 {
  min(mean.to_float(), F64(@stage_count()) + @idle_ticks(mean))
}

// Returns a count of ticks that a run is all but sure not to pass while it's still going.
fn WideTicker.last_tick(self, mean: Wide) -> Int {
  if @ticks_needed(mean) < mean.to_float() {
    @stage_count() + poisson.most(@idle_ticks(mean))
  } else {
    poisson.most(mean.to_float())
  }
}

fn WideTicker.idle_ticks(self, mean: Wide) -> F64 {
  mean.times(Wide.from_float(@idle_chance)).to_float()
}

// Whether more time would leave the running stages' chances in these proportions, since a tick
// takes the same share of each.
pub fn WideTicker.is_steady(self, state: [Wide]) -> Bool {
  zero = Wide.whole(0)
  var all = shares_of(state[..@stage_count()])
  all.grow_to(@pace.state_size(), zero)

  // Stages that have died away may shrink faster, so long as the others don't depend on them.
  likely = all.map(chance => if chance.to_float() < negligible { zero } else { chance })

  var all_after = copy all, likely_after = copy likely
  @tick(all, edit all_after)
  @tick(likely, edit likely_after)

  ending = total(all_after[@stage_count()..]).to_float()
  if ending < least_steady_ending { return false }

  leeway = max(ending * steady_error, tick_rounding)
  (least, most) = (1.0 - ending - leeway, 1.0 - ending + leeway)
  for stage in 0..@stage_count() {
    if all_after[stage] != zero
        and (all[stage] == zero or all_after[stage].over(all[stage]).to_float() > most) {
      return false
    }

    if likely[stage] != zero and likely_after[stage].over(likely[stage]).to_float() < least {
      return false
    }
  }

  true
}

// Sets `after` to the state one tick on from `before`.
fn WideTicker.tick(self, before: [Wide], edit after: [Wide]) {
  for stage, arrivals in @pace.arrivals {
    var chance = before[stage].without_share(@pace.leaving[stage])
    for from in arrivals { chance = chance.plus(before[from.stage].times(from.value)) }
    after[stage] = chance
  }
}
