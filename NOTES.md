# Notes

## Open questions
None.

## Rules that must always hold
1. An amount protected against cuts never falls.
2. Running several years at once gives exactly the same figures as running them one at a time.
3. A derived amount always uses the rounded or unrounded source that its rule names, from the same year.
4. A frozen amount doesn't move, and any other gets its minimum rise in full.
5. Nothing is rounded unless a rule says so, and then only to a neighboring step. What's rounded is the unrounded figure or, if that would fall short, last year's published figure plus its minimum rise. So in a year that isn't frozen:
   - A published figure is never a whole step below its unrounded one.
   - One that grows from its rounded figure is never a whole step above it either.
   - Any other is a whole step above only through protection, which keeps last year's lead at most, or a minimum rise, which keeps that lead, raised by its percentage, and adds less than a step.
6. Thresholds that have crossed are always reported.
7. No amount is published below zero.
8. An amount that grows gets its index's change on the base that its rule names, and a catch-up never cuts it, or takes that base past where it would be had it never been frozen.
9. Under unchanged rules, a full catch-up leaves an amount that grows from its rounded figure exactly where it would be had it never been frozen, unless it's already ahead.

## Other rules that a user would notice
- A freeze beats a minimum rise.
- An amount may fall when its minimum rise ends, unless it's protected. Rounding up to meet a minimum doesn't raise the hidden base, so README.md's 150 on a base of 121.90 would be followed by 125. A derived amount goes back to its formula.
- A catch-up pays no arrears for the frozen years.
- A cut that protection blocks isn't taken out of later rises. The hidden base is held too, and the next rise starts from there.
- Only thresholds that the rules put in order, directly or through others, can cross.
- An amount can't join partway, so saved figures that lack one are refused. To add one, give it a value for the start year and run from there, which reworks the earlier years by today's rules and indices.
- An amount that's deleted from the rules takes its cost to date out of the total for all payments, with no warning.
- A run that's refused prints no report and saves nothing.
- `--save` can't name an input, including the `--from` file, so repeating a command never uprates twice. It replaces any other file.
- With `--from`, the rules' `value` lines are ignored, and an edited rule applies only to the years that follow.
- With `--from`, the saved year's unfrozen figure is the figure that the amount grows from plus its saved shortfall. That goes for files from earlier releases too, whose shortfalls left out the frozen years' rounding.
- After such a file or an edited rule, protection can hold an unfrozen figure between steps. A full catch-up may then be rounded to below it, and does nothing if the unrounded figure is already as high.
- The year that a run starts from gets no report. Its figures are the first column of the next year's schedule.
- An index is needed even in a frozen year, since a catch-up may be added later.
- If the index fell during a freeze, an unprotected amount ends up ahead. A catch-up leaves that lead alone, and it's set against what later freezes hold back.
- A `value` is published as it's written, even between steps, and a freeze or protection can hold it there.
- A line such as `freeze` belongs to the last `amount` above it, however it's indented, unless an `order` line comes between them. A `start` line doesn't end an amount.
- An index can't fall by 100% or more.
- Years are 1 to 9999. A name is an ASCII letter and then letters, digits or underscores, and its case matters. Numbers have no thousands separators.
- A line ends in LF or CRLF. A comment that goes on after any other line break is refused, since it could hide a rule.
