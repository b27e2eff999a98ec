# uprate

Raises a web of linked benefit amounts and thresholds year by year. For each year it prints the schedule, the drift that rounding has caused and what that has cost, and any thresholds that have crossed. Its arithmetic is in exact fractions.

## Running it

    stet build
    tmp/main example/benefits.rules example/indices.csv

That prints [example/report.txt](example/report.txt). To go a year at a time, save the figures with their hidden bases, and carry on from them. These two print the same report between them:

    tmp/main example/benefits.rules example/indices.csv --to 2025 --save tmp/2025.json
    tmp/main example/benefits.rules example/indices.csv --from tmp/2025.json

It exits with 0 after a report, even if thresholds have crossed. It exits with 1 for a mistake in the input, 2 for a wrong option or a file that can't be read, and 3 if it can't write. A `--save` that names an input, or the file that the report is being sent to, is a wrong option.

## The indices

A CSV file with a row for each year, and a column for each index. A cell is the change, in percent, that takes the year before to that year. It may be blank if no rule needs it. In a column with no name it has to be, so a decimal comma can't spill into one.

    year,cpi,earnings
    2025,1.7,4.1
    2026,-0.4,1.9

## The rules

    start 2024

    amount adult
      value 90.50
      grow from unrounded by cpi
      round nearest 0.05
      protected

    amount couple
      derive 160% * rounded adult

    order adult < couple

`start` is the first year of every amount that has no `begins`. Payments and thresholds are both written as an `amount`, in any order. `order a < b <= c` says how thresholds should stand. Any two that are out of order are reported, including `a` and `c`, even if the chain is spread over several lines. An `order` line ends the amount above it, so a line such as `freeze` is refused between it and the next `amount`. `#` begins a comment.

| Under an amount | Meaning |
|-|-|
| `value 90.50`, `value 90.50 unrounded 90.5312` | Its published figure in its first year, and its hidden base if that differs. A derived amount needs none. |
| `grow from rounded by cpi` | It grows from last year's published figure. |
| `grow from unrounded by cpi` | It grows from its hidden base. |
| `derive rounded a * 52 / 12 + 50% * unrounded b - 10` | It's a sum of multiples of this year's amounts. Each source has to say `rounded` or `unrounded`. |
| `round nearest 0.05`, `round up 10`, `round down 1` | The default is `round nearest 0.01`. A half goes up. |
| `protected` | It never falls. |
| `minimum rise 2.5%`, `minimum rise 3.00 in 2025-2027` | It rises by at least this much, even after rounding. Of several, the highest wins. |
| `freeze 2025`, `freeze 2025-2027` | Neither its published figure nor its base moves. Afterward, a derived amount goes back to its formula, and one that grows has lost those rises until it catches up. |
| `ceiling 150`, `ceiling 150 in 2026`, `ceiling 150 in 2026-2028` | No index, formula or catch-up takes it above this, in those years or else in every year after its first. Of several, the lowest counts. See "Ceilings". |
| `catch up in 2028`, `catch up 50% in 2028` | After that year's rise, it makes up all or part of what its freezes held back. See "Catching up". |
| `paid 52 times`, `paid 52 times to 15000` | How often it's paid in a year, and to how many people. This puts a cost on its drift. |
| `begins 2026`, `ends 2027` | Its first year, and its last. It's *in force* from the one through the other. See "A year's budget". |
| `set 120 in 2026` | That year's figure is exactly this, in place of its rise or formula. It may be set in several years. |

A `set`, `freeze`, `catch up`, `minimum rise ... in` or `ceiling ... in` line is refused if it starts in or before the amount's first year, or after its last. A span may run past its last. `--from` makes no difference to this, and years beyond the indices are allowed. So to catch up an older freeze, the scheme has to start before it.

## A year's budget

Say that 2025's figures have been saved as above, and the budget for 2026 fixes the pension, closes the two jobseeker's payments and brings in another. [example/budget.rules](example/budget.rules) adds these lines, where `...` stands for those that were there:

    amount pension
      ...
      set 240 in 2026

    amount jobseeker
      ...
      ends 2025

    amount jobseeker_couple
      ...
      ends 2025

    amount work_support
      begins 2026
      value 98
      grow from unrounded by cpi
      paid 52 times to 15000

Then `tmp/main example/budget.rules example/indices.csv --from tmp/2025.json --to 2026` begins:

    Schedule for 2026
    amount                  2025     2026  change  why
    pension               230.25   240.00   +9.75  set
    pension_monthly       997.75  1040.00  +42.25  derived
    jobseeker              92.00        -       -  ended
    jobseeker_couple      147.30        -       -  ended
    work_support               -    98.00       -  new
    lower_earnings_limit     128      130      +2  indexed
    upper_earnings_limit     128      128       0  frozen

- **An amount that begins** opens with its `value` or formula, and is in no table before then. That year it gets no rise and needs no index, but its drift and cost count.
- **An amount that has ended** is listed once more, and needs no index. Its cost to date stays in the total, in a row for all `ended amounts`. Leave it in the rules, since deleting it drops that cost with no warning.
- **A set figure** becomes the published, unrounded, never rounded and unfrozen figure, even between steps, so earlier freezes leave nothing to catch up. It needs no index, and what derives from it uses it that same year. Afterward the amount grows from it, or returns to its formula, with its usual protection and minimum rises. If it falls short of either of those, judged on last year's published figure, a run that reaches its year is refused.
- **Two thresholds** are compared only while both are in force, though an order still passes through one that isn't.

Whatever years are run, the rules are refused if:

- an amount begins in or before the `start` year, or ends before its first year
- it has a second `begins` or `ends`, or two `set` lines for one year
- it's set in a year when it's frozen or catches up
- it's in force in any year when one of its sources isn't

## Editing the rules after saving

With `--from`, the rules and the saved figures have to agree on whether each amount in the rules was in force in the saved year.

For those that were, a `set`, `freeze`, `catch up`, `minimum rise ... in` or `ceiling ... in` that covers the saved year or an earlier one is refused, unless the rules that saved the figures said the same for those years. The message names the amount and the earliest such year. Run again from before that year.

You may remove old lines, change a span's later years, and end `minimum rise 3%` by adding `in 2025-2026`. Any other edit applies only to the years after the saved one. **Revising the index of the saved year or an earlier one changes nothing,** and gives no warning. To apply it, run again from before its year.

**"The rules that saved the figures" are those of the run that wrote the file.** So a line that's removed before one save can't be put back after it.

**A change of base takes back nothing that an earlier catch-up gave.** So a published 144 on an unrounded 144 may then grow to 148, where the never frozen 144 on 143.576 gives 147.

**A file from an earlier release doesn't record its rules.** A line is then refused only if the saved year's figure and "why" rule it out: a `set` or `freeze` that they don't show, a `catch up` when the amount was set or frozen, or a `ceiling` that it's above with no freeze or promise. Any other line for the saved year or an earlier one is ignored without warning.

Such a file may also hold too little for a change in what an amount grows from. It holds enough if it gives the amount an `unfrozen_published`. Otherwise its shortfall is added to whichever figure the amount now grows from, so a catch-up can pay too much or too little. Running again from the start year lifts both limits.

## Ceilings

    amount rent
      value 100
      grow from unrounded by cpi
      round nearest 1
      ceiling 105

With cpi at 3.4, 4, -2 and 5, that publishes 103, 105, 103 and 105.

If the year's index or formula gives more than the ceiling, before rounding, the amount gets the ceiling as both its unrounded and its published figure, and "why" says `ceiling`. That cuts an amount that was already higher. Landing exactly on the ceiling, or being rounded up to it, keeps the usual "why". Amounts that derive from it use the lower figure that same year.

What's held back is lost. The next year's change starts from the lower figure, and a derived amount returns to its formula when that fits. The never rounded and unfrozen figures have the same ceilings, so it's usually neither counted as drift nor caught up. **But protection or a minimum rise can keep either of those above a ceiling** that the amount itself gets, and that difference is then counted as drift, or can be caught up later. A ceiling for later years may be written after the figures were saved.

**A freeze, protection and a minimum rise each beat a ceiling,** and "why" then names them. A frozen amount doesn't move. Otherwise, if publishing the ceiling would break protection or a minimum rise, the amount gets just last year's published figure, or the first step that gives the rise. So with `minimum rise 2%` and `ceiling 105`, 105 is followed by 108. To stop that, end the minimum rise.

Under a ceiling, protection and minimum rises lift the unrounded figure as usual, but stop at the higher of the ceiling and that year's published figure. So under a ceiling of 105 or less, a protected 105 on a base of 105.30 becomes 105 on 105, whatever its index does. The unfrozen figure follows the same rule. If the lifted base would be published above both the ceiling and what was promised, the higher of those two is published.

Whatever years are run, the rules are refused if a ceiling isn't a multiple of the amount's rounding step, or a set figure is above that year's ceiling.

## Catching up

An amount's *unfrozen figure* is where it would be that year had it never been frozen, with every year's protection, minimum rises and ceilings. If it grows from its hidden base, that's the base that it would have. If it grows from its rounded figure, it's what it would publish, with every year's rounding too. If its rule was edited after saving, it's where the amount would be with the same edit made in the same year, even if that changed what it grows or derives from.

In a catch-up year, the amount first gets its ordinary rise. If the figure that it grows from is then below its unfrozen figure, its unrounded figure moves the catch-up's share of the way there, and is published by the usual rules. So an unrounded 102, an unfrozen 115 and `catch up 50%` give an unrounded 108.50. Otherwise the catch-up does nothing, and isn't named under "why". It never cuts either figure. It stops at the year's ceiling, even if protection or a minimum rise has put the unfrozen figure higher.

## How far a published figure can be from its base

In a year when it isn't new, frozen or set, the published figure is the unrounded one, rounded to a neighboring step as its rule says. Two things can put it higher. Protection holds it at last year's published figure. And if it's still short of a minimum rise on last year's published figure, it goes up to the first step that gives that rise.

- It's never a whole step below its unrounded figure.
- If it grows from its rounded figure, it's never a whole step above either.
- Any other amount can have a *lead* of a step or more over its unrounded figure, but only through protection or a minimum rise. Protection keeps last year's lead at most. A minimum rise keeps last year's lead, raised by its percentage if it has one, and adds less than one step.

**So under a minimum rise, the lead has no fixed limit.** Take `value 100`, `grow from unrounded by cpi`, `round nearest 5` and `minimum rise 1%`, with cpi at 2. Each year's 1% takes a whole step, so after ten years 150 is published on a base of 121.90. The drift table shows the difference. A step that's small beside the minimum rise slows this down.

An opening `value` is as far from its base as it's written, a freeze leaves both where they were, and a set figure is its own base. A figure that protection holds above a ceiling isn't rounded up.

## The drift table

- **unrounded** is this year's figure just before it was rounded.
- **never rounded** is what the same rules would give if nothing had ever been rounded.
- **drift** is the published figure less the never rounded one.
- **cost** is the drift times the number of payments. Above zero the payer spends more, and below zero the recipients lose.

These are kept exactly, and are shortened only for printing.

## What's proved, and what's tested

The proofs start from the rules and index changes as they've been read, and stop at the figures that are handed over for printing and the text that's saved. They're about runs that finish, and don't say that a run will. `stet prove --list-claims` lists them.

**Proved of every year of a run:**

- An amount has a figure in just the years when it's in force, and its sources are in force in all of those.
- In its first year, it opens with its `value`, or else with its formula's value, rounded by its rule. That may be above its ceiling.

**Proved of an amount's later years:**

- If it's protected, its published figure never falls, even if it's set. A ceiling or a set figure can still cut its hidden base, and so cut an amount that derives from that.
- If it's frozen, it doesn't move. Otherwise its published figure gets each of its minimum rises in full, even if it's set.
- If it's set, it has exactly that as its published and unrounded figure, and nothing left to catch up. It's refused as set too low only if it would break protection or a minimum rise.

**Proved of those years when it's neither frozen nor set:**

- A derived amount starts from its formula's value, using the same year's rounded or unrounded sources, as the rule names them. One that grows starts from the base that its rule names, changed by that year's index.
- With no ceiling, its unrounded figure is exactly that, or what protection or a minimum rise makes of last year's base, whichever is highest. With a ceiling, it's exactly what "Ceilings" says.
- If it's behind in a catch-up year, it then moves exactly the catch-up's share of the way to its unfrozen figure, but stops at its ceiling.
- If its index or formula gives more than its ceiling, both its figures are exactly the ceiling, unless publishing that would break protection or a minimum rise.
- It's published above its ceiling only at last year's figure, if it's protected, or at the first step that gives a minimum rise that the ceiling wouldn't.
- Only protection or a minimum rise puts its unrounded figure above its ceiling. Even then, it's never above its published figure too.
- Given last year's figures, a lower index or formula gives no more in either figure, before any catch-up. That it gives no more the year after, and that a lower ceiling doesn't, is only tested.
- Its published figure is exactly what "How far a published figure can be from its base" says, and keeps to the three limits there.

**Proved of catch-ups:**

- A catch-up never cuts the unrounded figure, and gives nothing to an amount that has never been frozen.
- The unfrozen figure is exactly where the amount would be with none of its freezes, however its rule is edited between runs, given the same edits.
- A catch-up never takes the published figure, or the one that the amount grows from, past where it would be with no freezes. That too holds however the rule is edited.
- If it grows from its rounded figure, and its rule isn't edited, a catch-up never cuts what's published. A full one gives exactly what would be published with no freezes, or its ceiling if that's lower, unless the amount is already ahead.

These are proved a year at a time from an amount's first year or its latest set figure. Catching up from figures that an earlier release saved is only tested.

**Proved of saving:** the text that's saved reads back as exactly the figures and costs that were saved, and the same rules don't refuse it. It's refused by rules that disagree with it on whether an amount was in force. It records just what the rules said of each year so far, and is otherwise refused exactly when a line that names its years says something else of one of them. Which amount and year the message names is only tested, and so is what an earlier release's file rules out. Stopping in any year and carrying on from that text gives every year the same figures, shortfalls and costs as one long run, if all three runs finish and use the same rules, indices and release. A file that an earlier release saved can give a different catch-up. The command saves the last year that it worked out, and carries on from the state that it read. It saves only after the system has said that the file isn't the one that the report is being sent to. That the file survives a crash is only tested.

**Partly proved:**

- Each year adds an amount's drift times its payments to its cost to date, and leaves that alone if the amount isn't in force. Working out the "never rounded" figures, which drift is measured from, is only tested. So is that costs start at zero, and adding them up for `ended amounts` and `all payments`.
- What a ceiling holds back is neither caught up nor counted as drift, but for the promises that "Ceilings" names. It's proved that the unfrozen figure has the same ceilings, and only tested that the never rounded one does.
- Given pairs of thresholds and their figures, exactly those that both have a figure and are out of order are picked out. Finding the pairs from the `order` lines, and reporting them for the right year, is only tested.

**Checked on every run:** no published figure is below zero, and a run that would have one is refused. Every ceiling is on a step, and no set figure is above one. A run would also stop, and print nothing, if an amount were worked out before its sources.

**Only tested:** reading the rules and the indices, putting amounts in dependency order, stopping in the year that `--to` names, the "why" column, and printing. So is that a run never crashes or hangs, that a `begins`, `ends`, `set` or `ceiling` changes no earlier year, and that a run is refused at once just when it would be a year at a time. test/model.py compares every printed figure with a separate model's on random schemes, both at once and a year at a time. test/large.sh runs 1,000 amounts for 100 years, which takes about four seconds a run.
