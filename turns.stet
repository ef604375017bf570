// Picks who takes a shared chore when attendance varies, and tracks exact fractions of turns owed.

pub module

import ./fraction

pub type Fraction = fraction.Fraction
