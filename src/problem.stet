// The reasons for which a call is refused.

import big { Integer }

import ./fraction { Fraction }

// `needed` is a big number, since the stages of a race multiply.
pub data TooManyStages { needed: Integer, limit: Int }

pub TooManyStages is Shown {
  fn text(self) -> Text { "{@needed} stages are needed, and stage_limit is {@limit}" }
}

// The wait can get to this stage, and can never finish from there.
pub data Trapped { stage: Text }

pub Trapped is Shown {
  fn text(self) -> Text {
    "the wait might never finish, since stage \"{@stage}\" is trapped"
  }
}

// The answer, or a number on the way to it, is too large or too small for a float. Or a percentile
// is where the curve is so level that rounding hides it.
pub data BeyondFloats {}

pub BeyondFloats is Shown {
  fn text(self) -> Text {
    "the answer needs numbers that are too large, too small or too close together for floats"
  }
}

// A description or a question that doesn't mean anything.
pub type Invalid =
  | not_positive(Text, Fraction)  // What the number stands for, and its value.
  | not_a_chance(Fraction)
  | negative_rate(Text)
  | duplicate_stage(Text)
  | unknown_stage(Text)
  | branches_exceed_one(Text)
  | start_is_not_one(Fraction)
  | nothing_to_combine
  | deadline_is_nan
  | not_a_percent(F64)
  | not_an_elapsed_time(F64)

pub Invalid is Shown {
  fn text(self) -> Text {
    match self {
      :not_positive(what, value) => "{what} is {value}, and has to be above 0"
      :not_a_chance(value) => "{value} is given as a chance, and isn't from 0 to 1"
      :negative_rate(stage) => "stage \"{stage}\" has a negative rate"
      :duplicate_stage(stage) => "more than one stage is named \"{stage}\""
      :unknown_stage(stage) => "no stage is named \"{stage}\""
      :branches_exceed_one(stage) => "the chances after stage \"{stage}\" add up to more than 1"
      :start_is_not_one(sum) => "the start's chances add up to {sum}, and have to add up to 1"
      :nothing_to_combine => "a combination needs at least one wait"
      :deadline_is_nan => "the deadline isn't a number"
      :not_a_percent(value) => "a percentile has to be at least 0 and below 100, and {value} isn't"
      :not_an_elapsed_time(value) => "an elapsed time is finite and at least 0, and {value} isn't"
    }
  }
}

pub fn check_size(needed: Integer, limit: Int) fails TooManyStages {
  claim fails == (needed.value() > limit)

  if needed.compare(Integer.from_int(limit)) > 0 { fail TooManyStages { needed, limit } }
}

pub fn check_positive(what: Str, value: Fraction) fails Invalid {
  claim succeeds == value.is_positive()

  if not value.is_positive() { fail :not_positive(what, value) }
}

pub fn check_chance(chance: Fraction) fails Invalid {
  claim succeeds == (0 <= chance.numerator.value() <= chance.denominator.value())

  if chance.is_negative() or chance.numerator.compare(chance.denominator) > 0 {
    fail :not_a_chance(chance)
  }
}

pub fn check_percent(percent: F64) fails Invalid {
  if not (0.0 <= percent < 100.0) { fail :not_a_percent(percent) }
}

pub fn check_elapsed(elapsed: F64) fails Invalid {
  if not (0.0 <= elapsed <= F64.max_value()) { fail :not_an_elapsed_time(elapsed) }
}

// Whether a number that should be above 0 has neither overflowed nor lost digits to underflow.
pub fn fits_in_float(number: F64) -> Bool { F64.smallest_normal() <= number <= F64.max_value() }

pub fn checked_float(number: F64) -> F64 fails BeyondFloats {
  if not fits_in_float(number) { fail BeyondFloats {} }
  number
}
