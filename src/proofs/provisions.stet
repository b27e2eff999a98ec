// Facts about publishing and settling a figure, which the other proofs build on.
part of provisions

pub proof fn Provisions.publishes_on_step_unless_held(
  self,
  year: Year,
  last: Rational,
  unrounded: Rational,
) {
  spec published = @published(year, last, unrounded)
  claim @rounded(published) == published or (@is_protected and published == last)
  claim if @is_protected { published.is_at_least(last) }

  if @rounding is some(to) and rounding.is_on_step(published, to.step.value()) {
    rounding.leaves_a_step_alone(published, to.direction, to.step.value())
  }
}

pub proof fn Provisions.settles_on_step_unless_held(
  self,
  year: Year,
  last: Rational,
  base: Rational,
  proposed: Rational,
) {
  spec published = @settled(year, last, base, proposed).published
  claim @rounded(published) == published or (@is_protected and published == last)
  claim if @is_protected { published.is_at_least(last) }

  @publishes_on_step_unless_held(year, last, @lifted(year, base, @capped(year, proposed)))
  @publishes_on_step_unless_held(year, last, lowest_ceiling(@ceilings, year) else proposed)
}

pub proof fn Provisions.publishes_a_higher_step_as_it_is(
  self,
  year: Year,
  last: Rational,
  unrounded: Rational,
  higher: Rational,
) {
  require @rounded(higher) == higher, @published(year, last, unrounded).is_below(higher)
  claim @published(year, last, higher) == higher
}

pub proof fn Provisions.publishes_no_more_for_a_lower_step(
  self,
  year: Year,
  last: Rational,
  unrounded: Rational,
  lower: Rational,
) {
  require @rounded(lower) == lower, @published(year, last, unrounded).is_at_least(lower)
  claim @published(year, last, unrounded).is_at_least(@published(year, last, lower))

  @publishing_keeps_order(year, last, unrounded, lower)
  if @rounding is some(to) and lower.is_at_least(unrounded) {
    rounding.keeps_order(lower, unrounded, to.direction, to.step.value())
  }
}

pub proof fn Provisions.publishing_keeps_order(
  self,
  year: Year,
  last: Rational,
  high: Rational,
  low: Rational,
) {
  claim if high.is_at_least(low) {
    @published(year, last, high).is_at_least(@published(year, last, low))
  }

  if @rounding is some(to) and high.is_at_least(low) {
    step = to.step.value()
    rounding.keeps_order(high, low, to.direction, step)
    if highest_minimum(@minimum_rises, year, last) is some(least)
        and @rounded(high).is_at_least(least) {
      rounding.keeps_order(@rounded(high), least, :up, step)
      rounding.leaves_a_step_alone(@rounded(high), :up, step)
    }
  }
}

// A ceiling is on a step, so only a promise publishes more.
pub proof fn Provisions.publishes_the_ceiling_at_least(self, year: Year, last: Rational) {
  claim if lowest_ceiling(@ceilings, year) is some(ceiling) {
    @rounded(ceiling) == ceiling and @published(year, last, ceiling).is_at_least(ceiling)
  }

  if @rounding is some(to) and lowest_ceiling(@ceilings, year) is some(limit) {
    rounding.leaves_a_step_alone(limit, to.direction, to.step.value())
  }
}

// A figure is lifted and published in the usual way, unless that would take it past its ceiling.
pub proof fn Provisions.settles_as_usual_or_is_held(
  self,
  year: Year,
  last: Rational,
  base: Rational,
  proposed: Rational,
) {
  spec now = @settled(year, last, base, proposed)
  spec lifted = @lifted(year, base, @capped(year, proposed))
  spec is_held = lowest_ceiling(@ceilings, year) is some(ceiling)
    and ceiling.is_below(lifted)
    and now.published == @published(year, last, ceiling)
    and now.published.is_at_least(ceiling)
    and (now.unrounded == now.published
      or (@is_protected
        and now.published == last
        and now.unrounded == lifted
        and lifted.is_below(last)))
  claim is_held or now == @values(year, last, lifted)

  @publishes_the_ceiling_at_least(year, last)
  if lowest_ceiling(@ceilings, year) is some(limit) {
    most = @published(year, last, limit)
    @publishing_keeps_order(year, last, limit, lifted)
    @publishing_keeps_order(year, last, lifted, limit)
    @publishes_on_step_unless_held(year, last, limit)
    if @rounded(most) == most and limit.is_below(lifted) and lifted.is_below(most) {
      @publishes_no_more_for_a_lower_step(year, last, limit, most)
      @publishing_keeps_order(year, last, most, lifted)
    }
  }
}

// If a figure is below its ceiling, then a higher proposal needs no lifting.
pub proof fn Provisions.only_caps_a_higher_proposal(
  self,
  year: Year,
  last: Rational,
  base: Rational,
  proposed: Rational,
  higher: Rational,
) {
  spec unrounded = @settled(year, last, base, proposed).unrounded

  require higher.is_at_least(unrounded)
  require if lowest_ceiling(@ceilings, year) is some(ceiling) { unrounded.is_below(ceiling) }

  claim @settled(year, last, base, higher) == @values(year, last, @capped(year, higher))

  @settles_as_usual_or_is_held(year, last, base, proposed)
  @publishes_the_ceiling_at_least(year, last)
  prove @lifted(year, base, @capped(year, higher)) == @capped(year, higher)
}
