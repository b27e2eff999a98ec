# Notes

## Open questions
- Are "the rules that saved the figures" just those of the run that wrote the file? For now they are. So a line that's removed before one save can't be put back after it. And a `minimum rise 3%` that was added under `--from` can later be ended with `in 2025-2026`, even if 2025 was run without it.
- Should a change of base take back what an earlier catch-up put in the other figure? A full catch-up from a rounded figure makes the unfrozen published figure both figures, such as 144 on 144 where no freeze gives 144 on 143.58. If the amount is later edited to grow from its hidden base, it grows from the 144. For now it keeps that, since rule 8 gives it its index's change on that base.

## Rules that must always hold
1. An amount protected against cuts never falls.
2. Running several years at once gives exactly the same figures as running them one at a time.
3. A derived amount always uses the rounded or unrounded source that its rule names, from the same year.
4. After its first year, a frozen amount doesn't move, and any other that's in force gets its minimum rise in full, even if its figure is set.
5. Nothing is rounded unless a rule says so, and then only to a neighboring step. What's rounded is the unrounded figure or, if that would fall short, last year's published figure plus its minimum rise. A figure that protection holds above a ceiling isn't rounded up. So in a year that isn't frozen, after the amount's first:
   - A published figure is never a whole step below its unrounded one.
   - One that grows from its rounded figure is never a whole step above it either.
   - Any other is a whole step above only through protection, which keeps last year's lead at most, or a minimum rise, which keeps that lead, raised by its percentage, and adds less than a step.
6. Thresholds that have crossed are always reported while both are in force.
7. No amount is published below zero.
8. After its first year, an amount that grows gets its index's change on the base that its rule names, unless its figure is set or a ceiling holds it back. A catch-up never cuts it, or takes that base or its published figure past where it would be had it never been frozen, with the same edits made in the same years.
9. Under unchanged rules, a full catch-up leaves an amount that grows from its rounded figure exactly where it would be had it never been frozen, unless it's already ahead. If that's above its ceiling, the catch-up stops at the ceiling.
10. Beginning an amount, ending one or setting a figure never changes any figure or cost of a year before it takes effect.
11. Unless an amount is deleted, the total cost to date is exactly last year's plus this year's cost.
12. No index, formula or catch-up takes an amount above its ceiling.
13. A ceiling changes no figure or cost of a year before the first that it covers.
14. With `--from`, a line that names the saved year or an earlier one is refused, unless the rules that saved the figures said the same for those years. That's for amounts in force in the saved year, and as far as an earlier release's file can tell.
15. Unless it's frozen or new, an amount's unrounded figure is never above both its ceiling and its published figure.

## Other rules that a user would notice
- A freeze beats a minimum rise.
- An amount may fall when its minimum rise ends, unless it's protected. Rounding up to meet a minimum doesn't raise the hidden base, so README.md's 150 on a base of 121.90 would be followed by 125. A derived amount goes back to its formula.
- A catch-up pays no arrears for the frozen years.
- A cut that protection blocks isn't taken out of later rises. The hidden base is held too, and the next rise starts from there.
- Whether protection or a minimum rise beats a ceiling is judged on last year's published figure. A ceiling never raises a hidden base, so a protected 118 on 117 stays so under `ceiling 100`, even with `round up 5`.
- The never rounded and unfrozen figures are judged on what they would have published. So a protected never rounded 105.30 stays there under a ceiling of 105, and the 0.30 is still drift.
- Only thresholds that the rules put in order, directly or through others, can cross.
- A year in which no ordered pair is in force has `none` under its crossed thresholds.
- A set figure has to reach last year's published figure plus its minimum rise, and not the step above that.
- The `ended amounts` row first appears in the year after an amount's last, even if that amount was never paid.
- An amount that ended before the saved year, and that the saved file doesn't mention, has a cost to date of zero.
- An ended amount's name may be used again, by giving it a later `begins` under `--from`. It opens afresh, with no protection from its old figure. Its old cost is under `ended amounts` until it begins, and in its own row from then on.
- An amount that's deleted from the rules takes its cost to date out of the total for all payments, with no warning.
- A run that's refused prints no report and saves nothing.
- `--save` can't name an input, including the `--from` file, so repeating a command never uprates twice. Nor can it name whatever the report is being sent to, even a pipe or /dev/null. It replaces any other file.
- With `--from`, a `value` line is ignored unless its amount begins after the saved year, and an edited rule applies only to the years that follow. So a `set` that the saved figures already had isn't judged again against protection and minimum rises. It's still refused if it's above a ceiling for its year.
- With `--from`, a new line for a saved year is refused even if it would have changed no figure.
- In a file from an earlier release that has no `unfrozen_published` for an amount, its unfrozen figure is the figure that it grows from plus its saved shortfall. In the oldest, that shortfall left out the frozen years' rounding.
- A derived amount has an unfrozen figure too, which counts if it's edited to grow. That uses its sources' real figures, frozen or not.
- After such a file or an edited rule, protection can hold an unfrozen figure between steps. A full catch-up may then be rounded to below it, and does nothing if the unrounded figure is already as high.
- A file from before ceilings doesn't say what an unfrozen hidden base would have been published as. That's taken to be the unfrozen base, rounded by its rule, or the published figure if there's no shortfall.
- The year that a run starts from gets no report. Its figures are the first column of the next year's schedule, and thresholds that were out of order in it are "still" so.
- An index is needed even in a frozen year, since a catch-up may be added later.
- If the index fell during a freeze, an unprotected amount ends up ahead. A catch-up leaves that lead alone, and it's set against what later freezes hold back.
- A `value` is published as it's written, even between steps, and a freeze or protection can hold it there.
- A line such as `freeze` belongs to the last `amount` above it, however it's indented, unless an `order` line comes between them. A `start` line doesn't end an amount.
- An index can't fall by 100% or more.
- Years are 1 to 9999. A name is an ASCII letter and then letters, digits or underscores, and its case matters. Numbers have no thousands separators.
- A line ends in LF or CRLF. A comment that goes on after any other line break is refused, since it could hide a rule.
