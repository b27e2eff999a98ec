// How an exact figure becomes one that can be published.
part proofs/rounding

import big
import ./divisors
import ./fraction { Fraction }
import ./rational { Rational }

pub type Direction = nearest | up | down

// A half goes up even below zero, so half a step short of zero can still be published.
table mode(direction: Direction, is_negative: Bool) -> Round {
  :nearest | false => :half_up
  :nearest | true  => :half_down
  :up      | _     => :ceiling
  :down    | _     => :floor
}

pub data Rounding { direction: Direction, step: Fraction } where step.sign() > 0

pub fn Rounding.apply(self, exact: Fraction) -> Fraction {
  claim result.value() == rounded(exact.value(), @direction, @step.value())

  scaled = exact.numerator.mul(@step.denominator)
  steps = scaled.div_rounded(
    @step.numerator.mul(exact.denominator),
    mode(@direction, scaled.negative),
  ) else panic("a step isn't zero")
  proof mode_is_right(
    steps.value(),
    exact.top() * @step.bottom(),
    @step.top() * exact.bottom(),
    @direction,
  )
  on_step = fraction.ratio(steps.mul(@step.numerator), @step.denominator)
  proof rational.is_the_ratio(on_step.value(), steps.value() * @step.top(), @step.bottom())
  on_step
}

pub fn Rounding.has_step_at(self, number: Fraction) -> Bool {
  claim result == is_on_step(number.value(), @step.value())

  scaled = number.numerator.mul(@step.denominator)
  scaled.div_rem_floor(@step.numerator.mul(number.denominator)) is some(steps)
    and steps.remainder.is_zero()
}

pub spec fn rounded(exact: Rational, direction: Direction, step: Rational) -> Rational {
  opaque

  require step.top > 0

  steps = to_whole(exact.top * step.bottom, step.top * exact.bottom, direction)
  rational.of(steps * step.top, step.bottom)
}

// The whole number that top / bottom is rounded to.
spec fn to_whole(top: Int, bottom: Int, direction: Direction) -> Int {
  require bottom > 0

  match direction {
    :nearest => (2 * top + bottom).floor_div(2 * bottom)
    :up => -(-top).floor_div(bottom)
    :down => top.floor_div(bottom)
  }
}

pub spec fn is_on_step(number: Rational, step: Rational) -> Bool {
  step.top > 0 and (number.top * step.bottom) % (step.top * number.bottom) == 0
}
