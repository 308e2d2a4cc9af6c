// Uncertain numbers, as sets of exact points and the gaps between them.

pub module

import ./core/fraction
import ./core/range

pub type Denominator = fraction.Denominator

pub type Numerator = fraction.Numerator

pub type Fraction = fraction.Fraction
pub type InvalidFraction = fraction.InvalidFraction
pub type End = range.End
pub type Range = range.Range
pub type InvalidRange = range.InvalidRange
