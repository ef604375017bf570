// Picks who takes a shared chore when attendance varies, and tracks exact fractions of turns owed.

pub module

// This has the gate prove that no count or capacity overflows, and that each index is in range.
must only panic explicitly

import ./entries
import ./fraction
import ./ledger

pub type Ledger = ledger.Ledger
pub type Standing = ledger.Standing
pub type Choice = ledger.Choice
pub type Plan = ledger.Plan

pub type Entry = entries.Entry
pub type Occasion = entries.Occasion
pub type Car = entries.Car
pub type Payment = entries.Payment
pub type Attendee = entries.Attendee
pub type Role = entries.Role
pub type Capacity = entries.Capacity
pub type Problem = entries.Problem

pub type Fraction = fraction.Fraction
