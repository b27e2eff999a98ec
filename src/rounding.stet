// How an exact figure becomes one that can be published.
import big { Integer }
import ./fraction { Fraction }

pub table Direction | mode: Round {
  nearest           | :half_up
  up                | :ceiling
  down              | :floor
}

pub data Rounding { direction: Direction, step: Fraction } where step.sign() > 0

pub fn Rounding.apply(self, exact: Fraction) -> Fraction {
  claim result.is_ratio(@steps_in(exact).value() * @step.top(), @step.bottom())
  claim if @direction == :up { result.value().is_at_least(exact.value()) }
  claim if @direction == :down { exact.value().is_at_least(result.value()) }

  rounded = fraction.ratio(@steps_in(exact).mul(@step.numerator), @step.denominator)
  prove if @direction == :up {
    rounded.top() * exact.bottom() >= exact.top() * rounded.bottom()
  }

  prove if @direction == :down {
    exact.top() * rounded.bottom() >= rounded.top() * exact.bottom()
  }

  rounded
}

fn Rounding.steps_in(self, exact: Fraction) -> Integer {
  // Both of these are over the product of the two denominators.
  spec one_step = @step.top() * exact.bottom()
  spec error = result.value() * one_step - exact.top() * @step.bottom()
  claim match @direction {
    :nearest => -one_step <= 2 * error <= one_step
    :up => 0 <= error < one_step
    :down => -one_step < error <= 0
  }

  scaled = exact.numerator.mul(@step.denominator)
  scaled.div_rounded(@step.numerator.mul(exact.denominator), @direction.mode)
    else panic("a step isn't zero")
}
