pub type Year = Int where 1 <= it <= 9999

pub fn read(text: Str) -> Year? { Year.of(try text.parse_digits(10)) }

// A run of years, including both ends.
pub data Span { first: Year, last: Year } where first <= last

pub const always = Span { first: 1, last: 9999 }

pub fn Span.covers(self, year: Year) -> Bool { @first <= year <= @last }

pub fn Span.includes(self, other: Span) -> Bool { @first <= other.first and other.last <= @last }
