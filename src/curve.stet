// Answers deadlines and percentiles, for a wait, its time left or a task. Their edges, such as 0
// and infinity, are all dealt with here, so a Timeline is only asked about what lies between.

import ./chain { Chain }
import ./fallible { Fallible }
import ./pace { Pace }
import ./problem { BeyondFloats, Invalid, check_elapsed, check_percent }
import ./running { time_left }
import ./ticker { Chances }
import ./timeline { Timeline }

// The runs that a question is about.
type Runs =
  | of_wait(read Chain, F64)  // Those that are still going after this time.
  | of_task(read Fallible)

// The timeline can wait for a question that needs it. It may be slow to make, and it refuses a rate
// that no float can hold.
pub type Curve { runs: Runs, timeline: Timeline? = none }

// This makes the timeline at once, so such a rate is refused whatever is asked.
pub fn Curve.of_wait(chain: Chain) -> Curve {
  runs = Runs.of_wait(chain, 0.0)
  Curve { runs, timeline: runs.timeline() }
}

pub fn Curve.of_time_left(chain: Chain, elapsed: F64) -> Curve {
  check_elapsed(elapsed)
  Curve { runs: :of_wait(chain, elapsed) }
}

pub fn Curve.of_task(task: Fallible) -> Curve { Curve { runs: :of_task(task) } }

pub fn Curve.at(edit self, deadline: F64) -> Chances {
  if deadline.is_nan() { fail Invalid.deadline_is_nan }
  if deadline <= 0.0 { return Chances { finished: 0.0, waiting: 1.0 } }
  if deadline == F64.infinity() { return @runs.final_chances() }
  @made_timeline().at(deadline)
}

pub fn Curve.percentile(edit self, percent: F64) -> F64 {
  check_percent(percent)
  if percent == 0.0 { return 0.0 }
  @made_timeline().percentile(percent)
}

fn Curve.made_timeline(edit self) -> edit Timeline fails BeyondFloats {
  if @timeline is none { @timeline = @runs.timeline() }
  edit made = @timeline else panic("it has just been made")
  made
}

fn Runs.timeline(self) -> Timeline {
  match self {
    :of_wait(chain, elapsed) => time_left(chain, elapsed)
    :of_task(task) => Timeline(Pace.of_task(task))
  }
}

// Every run ends, but it takes the solver to say how a task's do.
fn Runs.final_chances(self) -> Chances {
  match self {
    :of_wait(_, _) => Chances { finished: 1.0, waiting: 0.0 }
    :of_task(task) => {
      overall = task.float_chances()
      Chances {
        finished: overall.success.to_float(),
        failed: overall.failure.to_float(),
        waiting: 0.0,
      }
    }
  }
}
