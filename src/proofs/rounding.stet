// The laws of rounding.
part of rounding

proof fn mode_is_right(quotient: Int, top: Int, bottom: Int, direction: Direction) {
  require bottom > 0, big.is_rounded_quotient(quotient, top, bottom, mode(direction, top < 0))
  claim quotient == to_whole(top, bottom, direction)
}

// Rounding goes to a neighboring step, in the direction named.
pub proof fn goes_to_a_neighbor(exact: Rational, direction: Direction, step: Rational) {
  about rounded(exact, direction, step)

  require step.top > 0

  spec figure = rounded(exact, direction, step)
  spec gain = figure.minus(exact)
  spec loss = exact.minus(figure)
  claim is_on_step(figure, step) and gain.is_below(step) and loss.is_below(step)
  claim match direction {
    :nearest => step.is_at_least(gain.plus(gain)) and loss.plus(loss).is_below(step)
    :up => figure.is_at_least(exact)
    :down => exact.is_at_least(figure)
  }

  steps = to_whole(exact.top * step.bottom, step.top * exact.bottom, direction)
  bottom = exact.bottom * step.bottom
  step_top = step.top * exact.bottom
  exact_top = exact.top * step.bottom
  figure_top = steps * step_top
  error = figure_top - exact_top
  prove match direction {
    :nearest => -step_top < 2 * error <= step_top
    :up => 0 <= error < step_top
    :down => -step_top < error <= 0
  }

  rational.same_ratio(figure, steps * step.top, step.bottom, figure_top, bottom)
  rational.share_a_bottom(figure, figure_top, exact, exact_top, bottom)
  rational.share_a_bottom(exact, exact_top, figure, figure_top, bottom)
  rational.share_a_bottom(gain, error, step, step_top, bottom)
  rational.share_a_bottom(loss, -error, step, step_top, bottom)
  rational.share_a_bottom(gain, error, gain, error, bottom)
  rational.share_a_bottom(loss, -error, loss, -error, bottom)
  rational.share_a_bottom(step, step_top, gain.plus(gain), 2 * error, bottom)
  rational.share_a_bottom(loss.plus(loss), -2 * error, step, step_top, bottom)
}

pub proof fn keeps_order(high: Rational, low: Rational, direction: Direction, step: Rational) {
  require step.top > 0, high.is_at_least(low)
  claim rounded(high, direction, step).is_at_least(rounded(low, direction, step))

  (high_top, high_bottom) = (high.top * step.bottom, step.top * high.bottom)
  (low_top, low_bottom) = (low.top * step.bottom, step.top * low.bottom)
  high_steps = to_whole(high_top, high_bottom, direction)
  low_steps = to_whole(low_top, low_bottom, direction)
  prove high_steps >= low_steps by {
    floor_keeps_order(
      2 * high_top + high_bottom,
      2 * high_bottom,
      2 * low_top + low_bottom,
      2 * low_bottom,
    )
    floor_keeps_order(-low_top, low_bottom, -high_top, high_bottom)
    floor_keeps_order(high_top, high_bottom, low_top, low_bottom)
  }

  rational.share_a_bottom(
    rounded(high, direction, step),
    high_steps * step.top,
    rounded(low, direction, step),
    low_steps * step.top,
    step.bottom,
  )
}

proof fn floor_keeps_order(high_top: Int, high_bottom: Int, low_top: Int, low_bottom: Int) {
  require high_bottom > 0, low_bottom > 0, high_top * low_bottom >= low_top * high_bottom
  claim high_top.floor_div(high_bottom) >= low_top.floor_div(low_bottom)

  low = low_top.floor_div(low_bottom)
  prove low * low_bottom * high_bottom <= low_top * high_bottom
}

pub proof fn leaves_a_step_alone(exact: Rational, direction: Direction, step: Rational) {
  require is_on_step(exact, step)
  claim rounded(exact, direction, step) == exact

  steps = to_whole(exact.top * step.bottom, step.top * exact.bottom, direction)
  prove exact.top * step.bottom == steps * (step.top * exact.bottom)
  rational.is_the_ratio(exact, steps * step.top, step.bottom)
}
