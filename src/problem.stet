// The reasons for which a call is refused.

import big { Integer }

import ./fraction { Fraction }

// `needed` is a big number, since the stages of a race multiply.
pub data TooManyStages { needed: Integer, limit: Int }

pub TooManyStages is Shown {
  fn text(self) -> Text { "{@needed} stages are needed, and stage_limit is {@limit}" }
}

// A description that doesn't mean anything.
pub type Invalid = not_positive(Text, Fraction)

pub Invalid is Shown {
  fn text(self) -> Text {
    match self {
      :not_positive(what, value) => "{what} is {value}, and has to be above 0"
    }
  }
}

pub fn check_size(needed: Integer, limit: Int) fails TooManyStages {
  claim fails == (needed.value() > limit)

  if needed.compare(Integer.from_int(limit)) > 0 { fail TooManyStages { needed, limit } }
}

pub fn check_positive(what: Str, value: Fraction) fails Invalid {
  claim succeeds == value.is_positive()

  if not value.is_positive() { fail :not_positive(what, value) }
}
