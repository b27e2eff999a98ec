import ./fraction { Fraction }

pub fn number(text: Str) -> Fraction { Fraction.read(text) else panic("a test's number is valid") }
