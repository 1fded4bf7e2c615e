// Random waiting times, made of stages that each end at a constant rate.

pub module

import ./src/fraction

pub type Fraction = fraction.Fraction
