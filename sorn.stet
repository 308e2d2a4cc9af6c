// Uncertain numbers, as sets of exact points and the gaps between them.

pub module

import ./core/fraction

pub type Denominator = fraction.Denominator

pub type Numerator = fraction.Numerator

pub type Fraction = fraction.Fraction
pub type InvalidFraction = fraction.InvalidFraction
