# Notes

## Rules that must always hold
1. An amount protected against cuts never falls.
2. Running several years at once gives exactly the same figures as running them one at a time.
3. A derived amount always uses the rounded or unrounded source that its rule names, from the same year.
4. After its first year, a frozen amount doesn't move, even if it has a minimum rise. Any other that's in force gets its minimum rise in full, even if its figure is set.
5. Nothing is rounded unless a rule says so, and then only to a neighboring step. What's rounded is the unrounded figure or, if that would fall short, last year's published figure plus its minimum rise. A figure that protection holds above a ceiling isn't rounded up. So in a year that isn't frozen, after the amount's first:
   - A published figure is never a whole step below its unrounded one.
   - One that grows from its rounded figure is never a whole step above it either.
   - Any other is a whole step above only through protection, which keeps last year's lead at most, or a minimum rise, which keeps that lead, raised by its percentage, and adds less than a step.
6. Thresholds that have crossed are always reported while both are in force.
7. No amount is published below zero.
8. After its first year, an amount that grows gets its index's change on the base that its rule names, unless it's frozen, its figure is set or a ceiling holds it back.
9. A catch-up never cuts an amount, or takes its base or its published figure past where it would be had it never been frozen, with the same edits made in the same years. Under unchanged rules, a full one leaves an amount that grows from its rounded figure exactly there, or at its ceiling if that's lower, unless it's already ahead.
10. A `begins`, `ends`, `set` or `ceiling` line changes no figure or cost of a year before it takes effect.
11. Unless an amount is deleted, the total cost to date is exactly last year's plus this year's cost.
12. No index, formula or catch-up takes an amount above its ceiling. Unless it's frozen or new, its unrounded figure is never above both its ceiling and its published figure.
13. With `--from`, a line that names the saved year or an earlier one is refused, even if it would have changed no figure, unless the rules that saved the figures said the same for those years. That's for amounts in force in the saved year, and as far as an earlier release's file can tell.

## Other rules that a user would notice

### Writing the rules and the indices
- Years are 1 to 9999. A name is an ASCII letter and then letters, digits or underscores, and its case matters. Numbers have no thousands separators.
- A line ends in LF or CRLF. A comment that goes on after any other line break is refused, since it could hide a rule.
- A line such as `freeze` belongs to the last `amount` above it, however it's indented. An `order` line ends an amount, so such a line is refused until the next `amount`. A `start` line doesn't end one.
- A column of the indices that has no name has to be blank, so a decimal comma can't spill into one.
- An index can't fall by 100% or more.
- An index is needed even in a frozen year, since a catch-up may be added later. None is needed in an amount's first year, in a year when it's set or after it ends.

### Rules that are refused, whatever years are run
- An amount can't begin in or before the `start` year, end before its first year, or be in force in a year when one of its sources isn't.
- It can't have a second `begins` or `ends`, or two `set` lines for one year.
- A dated line can't start in or before the amount's first year, or after its last, even with `--from`. So to catch up an older freeze, the scheme has to start before it. A span may run past the last year, and past the indices.
- An amount can't be set in a year when it's frozen or catches up, or above that year's ceiling.
- A ceiling has to be a multiple of the amount's step.

### Protection, minimum rises and ceilings
- A `value` is published as it's written, even between steps, and a freeze or protection can hold it there.
- A cut that protection blocks isn't taken out of later rises. The unrounded figure is held too, and the next rise starts from there.
- An amount may fall when its minimum rise ends, unless it's protected. Rounding up to meet a minimum doesn't raise the unrounded figure, so README.md's 150 on 121.90 would be followed by 125. A derived amount goes back to its formula.
- A set figure that breaks protection or a minimum rise stops only a run that reaches its year. It has to reach last year's published figure plus the rise, and not the step above that.
- Whether protection or a minimum rise beats a ceiling is judged on last year's published figure. The never rounded and unfrozen figures are judged on what they would have published. So a protected never rounded 105.30 stays there under a ceiling of 105.
- Landing exactly on a ceiling, or being rounded up to it, keeps the usual "why".
- A ceiling of 105 or less takes a protected 105 on 105.30 to 105 on 105, whatever its index does. But it never raises an unrounded figure, so a protected 118 on 117 stays so under `ceiling 100`, even with `round up 5`.

### Catch-ups
- A catch-up pays no arrears for the frozen years.
- If the index fell during a freeze, an unprotected amount ends up ahead. A catch-up leaves that lead alone, and it's set against what later freezes hold back.
- A derived amount has an unfrozen figure too, which counts if it's edited to grow. That uses its sources' real figures, frozen or not.
- After an edited rule or an earlier release's file, protection can hold an unfrozen figure between steps. A full catch-up may then be rounded to below it, and does nothing if the unrounded figure is already as high.

### The report
- The year that a run starts from gets no report. Its figures are the first column of the next year's schedule, and thresholds that were out of order in it are "still" so.
- An amount is in no table before it begins. In its first year it gets no rise, but its drift and cost count.
- An order still passes through a threshold that isn't in force. A year in which no ordered pair is in force has `none` under its crossed thresholds.
- In the year after its last, an amount is listed once more in the schedule. From then on its cost to date is in one row for all `ended amounts`, which appears even if it was never paid.
- A run that's refused prints no report and saves nothing.

### Saving and carrying on
- `--save` can't name the `--from` file, so repeating a command never uprates twice. Nor can it name a pipe or /dev/null that the report is being sent to. It replaces any file that isn't an input or the report's.
- With `--from`, a `value` line is ignored unless its amount begins after the saved year. A `set` that the saved figures already had isn't judged again against protection and minimum rises.
- An amount that ended before the saved year, and that the saved file doesn't mention, has a cost to date of zero.
- An ended amount's name may be used again, by giving it a later `begins` under `--from`. It opens afresh, with no protection from its old figure. Its old cost is under `ended amounts` until it begins, and in its own row from then on.
- If an earlier release's file gives an amount a `shortfall` but no `unfrozen_published`, and the amount grows from its unrounded figure or derives, it's taken to have published its unfrozen figure, rounded by its rule. In the oldest files, the shortfall left out the frozen years' rounding.
