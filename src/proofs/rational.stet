// The laws of arithmetic that other proofs use.
part of rational

pub proof fn is_the_ratio(number: Rational, top: Int, bottom: Int) {
  require bottom > 0, number.is_ratio(top, bottom)
  claim number == of(top, bottom)

  other = of(top, bottom)
  divisors.lowest_terms_are_unique(number.top, number.bottom, other.top, other.bottom)
}

pub proof fn order_is_total(a: Rational, b: Rational) {
  about a.is_at_least(b)
  claim a.is_at_least(b) or b.is_at_least(a)
  claim (a.is_at_least(b) and b.is_at_least(a)) == (a == b)

  if a.top * b.bottom == b.top * a.bottom {
    divisors.lowest_terms_are_unique(a.top, a.bottom, b.top, b.bottom)
  }
}

pub proof fn order_is_transitive(high: Rational, middle: Rational, low: Rational) {
  about high.is_at_least(middle), middle.is_at_least(low)
  claim if high.is_at_least(middle) and middle.is_at_least(low) { high.is_at_least(low) }
}

// With this, a law of sums and comparisons comes down to one of whole numbers.
pub proof fn share_a_bottom(a: Rational, a_top: Int, b: Rational, b_top: Int, bottom: Int) {
  require bottom > 0, a.is_ratio(a_top, bottom), b.is_ratio(b_top, bottom)
  claim a.plus(b).is_ratio(a_top + b_top, bottom) and a.minus(b).is_ratio(a_top - b_top, bottom)
  claim a.is_at_least(b) == (a_top >= b_top) and (a == b) == (a_top == b_top)

  both = a.bottom * b.bottom
  same_ratio(a.plus(b), a.top * b.bottom + b.top * a.bottom, both, a_top + b_top, bottom)
  same_ratio(a.minus(b), a.top * b.bottom - b.top * a.bottom, both, a_top - b_top, bottom)
  prove a.is_at_least(b) == (a_top >= b_top) and b.is_at_least(a) == (b_top >= a_top)
}

pub proof fn same_ratio(
  number: Rational,
  top: Int,
  bottom: Int,
  other_top: Int,
  other_bottom: Int,
) {
  require number.is_ratio(top, bottom), bottom > 0, top * other_bottom == other_top * bottom
  claim number.is_ratio(other_top, other_bottom)
}

pub proof fn share_of_gap_is_between(low: Rational, high: Rational, share: Rational) {
  require high.is_at_least(low), share.is_at_least(whole(0)), whole(1).is_at_least(share)

  spec between = low.plus(high.minus(low).times(share))
  claim between.is_at_least(low) and high.is_at_least(between)
  claim if share == whole(1) { between == high }

  both = low.bottom * high.bottom
  gap = high.top * low.bottom - low.top * high.bottom
  bottom = both * share.bottom
  low_top = low.top * high.bottom * share.bottom
  high_top = high.top * low.bottom * share.bottom
  part = high.minus(low).times(share)
  prove gap >= 0 and 0 <= share.top <= share.bottom
  product_of_ratios(high.minus(low), gap, both, share, share.top, share.bottom)
  share_a_bottom(low, low_top, part, gap * share.top, bottom)
  share_a_bottom(between, low_top + gap * share.top, low, low_top, bottom)
  share_a_bottom(high, high_top, between, low_top + gap * share.top, bottom)
}

proof fn product_of_ratios(
  a: Rational,
  a_top: Int,
  a_bottom: Int,
  b: Rational,
  b_top: Int,
  b_bottom: Int,
) {
  require a.is_ratio(a_top, a_bottom), b.is_ratio(b_top, b_bottom)
  claim a.times(b).is_ratio(a_top * b_top, a_bottom * b_bottom)
}

pub proof fn zero_changes_nothing(a: Rational) {
  claim a.plus(whole(0)) == a and a.minus(whole(0)) == a
  claim a.minus(a) == whole(0) and whole(0).times(a) == whole(0)
}

pub proof fn plus_undoes_minus(a: Rational, b: Rational) {
  claim b.plus(a.minus(b)) == a

  (a_top, b_top, bottom) = (a.top * b.bottom, b.top * a.bottom, a.bottom * b.bottom)
  share_a_bottom(b, b_top, a.minus(b), a_top - b_top, bottom)
  share_a_bottom(b.plus(a.minus(b)), a_top, a, a_top, bottom)
}

pub proof fn higher_base_narrows_gap(
  figure: Rational,
  base: Rational,
  low_base: Rational,
  target: Rational,
  limit: Rational,
) {
  require base.is_at_least(low_base), figure.minus(target).is_below(limit)
  claim figure.minus(base).minus(target.minus(low_base)).is_below(limit)

  minus_keeps_order(base, low_base, figure)
  minus_keeps_order(figure.minus(low_base), figure.minus(base), target.minus(low_base))
  shift_keeps_gap(figure, target, low_base)
}

pub proof fn minus_keeps_order(high: Rational, low: Rational, other: Rational) {
  require high.is_at_least(low)
  claim high.minus(other).is_at_least(low.minus(other))
  claim other.minus(low).is_at_least(other.minus(high))

  (high_top, low_top, other_top, bottom) = tops(high, low, other)
  share_a_bottom(high, high_top, low, low_top, bottom)
  share_a_bottom(high, high_top, other, other_top, bottom)
  share_a_bottom(low, low_top, other, other_top, bottom)
  share_a_bottom(other, other_top, high, high_top, bottom)
  share_a_bottom(other, other_top, low, low_top, bottom)
  share_a_bottom(
    high.minus(other),
    high_top - other_top,
    low.minus(other),
    low_top - other_top,
    bottom,
  )
  share_a_bottom(
    other.minus(low),
    other_top - low_top,
    other.minus(high),
    other_top - high_top,
    bottom,
  )
}

pub proof fn shift_keeps_gap(a: Rational, b: Rational, shift: Rational) {
  claim a.plus(shift).minus(b.plus(shift)) == a.minus(b)
  claim a.minus(shift).minus(b.minus(shift)) == a.minus(b)

  (a_top, b_top, shift_top, bottom) = tops(a, b, shift)
  share_a_bottom(a, a_top, b, b_top, bottom)
  share_a_bottom(a, a_top, shift, shift_top, bottom)
  share_a_bottom(b, b_top, shift, shift_top, bottom)
  share_a_bottom(a.plus(shift), a_top + shift_top, b.plus(shift), b_top + shift_top, bottom)
  share_a_bottom(a.minus(shift), a_top - shift_top, b.minus(shift), b_top - shift_top, bottom)
  share_a_bottom(
    a.plus(shift).minus(b.plus(shift)),
    a_top - b_top,
    a.minus(b),
    a_top - b_top,
    bottom,
  )
  share_a_bottom(
    a.minus(shift).minus(b.minus(shift)),
    a_top - b_top,
    a.minus(b),
    a_top - b_top,
    bottom,
  )
}

pub proof fn factor_scales_gap(a: Rational, b: Rational, factor: Rational) {
  claim a.times(factor).minus(b.times(factor)) == a.minus(b).times(factor)

  (a_top, b_top, both) = (a.top * b.bottom, b.top * a.bottom, a.bottom * b.bottom)
  (gap_top, bottom) = ((a_top - b_top) * factor.top, both * factor.bottom)
  product_of_ratios(a, a_top, both, factor, factor.top, factor.bottom)
  product_of_ratios(a.minus(b), a_top - b_top, both, factor, factor.top, factor.bottom)
  share_a_bottom(a.times(factor), a_top * factor.top, b.times(factor), b_top * factor.top, bottom)
  share_a_bottom(
    a.times(factor).minus(b.times(factor)),
    gap_top,
    a.minus(b).times(factor),
    gap_top,
    bottom,
  )
}

// The numerators of three numbers over one denominator, and then that denominator.
spec fn tops(a: Rational, b: Rational, c: Rational) -> (Int, Int, Int, Int) {
  (
    a.top * b.bottom * c.bottom,
    b.top * a.bottom * c.bottom,
    c.top * a.bottom * b.bottom,
    a.bottom * b.bottom * c.bottom,
  )
}
