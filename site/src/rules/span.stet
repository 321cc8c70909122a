// When something happened: one year for an event, or a run of years for a period.
import json { Json }

pub const first_year = -99_998
pub const last_year = 9999

// Years are counted as astronomers count them, with 0 for 1 BC, so that subtracting two is right
// on both sides of the era.
pub type Year = Int where first_year <= it <= last_year

// Both ends are included.
pub data Span { from: Year, to: Year } where from <= to
pub Span is Json

// Whether this is over before `other` begins. If neither of two spans is before the other, they
// overlap.
pub fn Span.is_before(self, other: Span) -> Bool { @to < other.from }

pub fn Span.middle(self) -> Int { @from + (@to - @from) / 2 }

// The years from the end of the earlier span to the start of the later, or 0 if they overlap.
pub fn Span.distance_to(self, other: Span) -> Int {
  max(0, max(other.from - @to, @from - other.to))
}
