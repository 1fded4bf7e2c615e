// Floats whose exponent doesn't run out, for numbers that aren't negative.
//
// A network can have a chance below 1e-308 of entering a loop that lasts longer than 1e308. A plain
// float would round that chance to 0, and silently drop a term that may be most of a moment.

import ./arithmetic { Arithmetic }
import ./fraction { Fraction }

const scale_bits = 512
const scale_up = (1.0).ldexp(scale_bits)
const scale_down = (1.0).ldexp(-scale_bits)
const highest = (1.0).ldexp(scale_bits / 2)
const lowest = (1.0).ldexp(-scale_bits / 2)

// Stands for digits * scale_up^scale. `digits` is 0, or from `lowest` to `highest`. That range is
// so wide that most networks never leave scale 0.
pub type Wide { digits: F64, scale: Int }

pub Wide is Arithmetic {
  fn from_fraction(number: Fraction) -> Wide {
    bits = number.numerator.magnitude.bit_length() - number.denominator.magnitude.bit_length()
    scale = bits / scale_bits
    top = number.numerator.shl(max(-scale, 0) * scale_bits)
    bottom = number.denominator.shl(max(scale, 0) * scale_bits)
    rescaled(top.divide_to_float(bottom) else panic("the two are scaled to a like size"), scale)
  }

  fn whole(n: Int) -> Wide { Wide { digits: F64(n), scale: 0 } }

  inline fn plus(self, other: Wide) -> Wide {
    if @scale == other.scale {
      rescaled(@digits + other.digits, @scale)
    } else {
      add_unlike(self, other)
    }
  }

  inline fn times(self, other: Wide) -> Wide {
    rescaled(@digits * other.digits, @scale + other.scale)
  }

  fn over(self, divisor: Wide) -> Wide {
    if divisor.digits == 0.0 { panic("every stage is left at some rate") }
    rescaled(@digits / divisor.digits, @scale - divisor.scale)
  }
}

// Returns this finite number times 2^shift.
pub fn Wide.from_float(number: F64, shift: Int = 0) -> Wide {
  (digits, power) = number.frexp()
  bits = power + shift
  rescaled(digits.ldexp(bits % scale_bits), bits / scale_bits)
}

// Returns digits that are 0 or from 0.5 to 1, and the power of two that they stand beside.
pub fn Wide.frexp(self) -> (F64, Int) {
  (digits, power) = @digits.frexp()
  (digits, power + @scale * scale_bits)
}

// Takes away a share from 0 to 1. Multiplying by 1 - share would lose a tiny share's digits.
pub inline fn Wide.without_share(self, share: F64) -> Wide {
  rescaled(@digits - @digits * share, @scale)
}

// Returns 0 if the other number is as large. This isn't part of Arithmetic, since digits can
// cancel.
pub fn Wide.minus(self, other: Wide) -> Wide {
  rescaled(max(@digits - other.to_float(shift: -@scale * scale_bits), 0.0), @scale)
}

// Returns the nearest float to this number times 2^shift, which may be 0 or infinite.
pub fn Wide.to_float(self, shift: Int = 0) -> F64 { @digits.ldexp(@scale * scale_bits + shift) }

inline fn rescaled(digits: F64, scale: Int) -> Wide {
  if lowest <= digits <= highest { return Wide { digits, scale } }
  if digits > highest {
    return Wide { digits: digits * scale_down, scale: scale + 1 }
  }

  if digits > 0.0 {
    Wide { digits: digits * scale_up, scale: scale - 1 }
  } else {
    Wide { digits, scale: 0 }
  }
}

fn add_unlike(a: Wide, b: Wide) -> Wide {
  if a.digits == 0.0 { return b }
  if b.digits == 0.0 { return a }

  // Two or more scales down, the smaller number is too small to change the sum.
  (high, low) = if a.scale > b.scale { (a, b) } else { (b, a) }
  if high.scale - low.scale > 1 {
    high
  } else {
    rescaled(high.digits + low.digits * scale_down, high.scale)
  }
}
