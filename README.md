# uprate

`uprate` is a command for staff who republish benefit amounts and eligibility thresholds every year. You give it rules that say how each amount grows or derives from others, and the yearly changes in indices such as prices. For each year it prints the new schedule, the drift that rounding has caused and what that has cost, and any thresholds that have crossed. Its arithmetic is in exact fractions.

## A small example

These rules, in [example/small.rules](example/small.rules), describe two amounts. The adult rate follows the index `cpi`, is rounded to a whole number, never falls, and is paid weekly to ten people. The couple rate is 150% of it, and should stay above it.

    start 2024

    amount adult
      value 100
      grow from unrounded by cpi
      round nearest 1
      protected
      paid 52 times to 10

    amount couple
      derive 150% * rounded adult

    order adult < couple

The indices, in [example/small.csv](example/small.csv), give each year's change in percent.

    year,cpi
    2025,4.4
    2026,-3
    2027,2

Build the program, and run it as far as 2025. Without `--to`, it runs every year in the indices.

    stet build
    tmp/main example/small.rules example/small.csv --to 2025

It prints this report.

    Schedule for 2025
    amount    2024    2025  change  why
    adult      100     104      +4  indexed
    couple  150.00  156.00   +6.00  derived

    Rounding drift in 2025
    amount        unrounded  never rounded    drift  cost this year  cost to date
    adult          104.4000       104.4000  -0.4000         -208.00       -208.00
    couple         156.0000       156.6000  -0.6000
    all payments                                            -208.00       -208.00

    Crossed thresholds in 2025
    none

There's a larger scheme in [example/benefits.rules](example/benefits.rules). With [example/indices.csv](example/indices.csv), it prints [example/report.txt](example/report.txt).

## An amount's four figures

- The **published** figure is the one in the schedule, which people are paid or tested against. The rules call it `rounded`. For `adult` it's 104.
- The **unrounded** figure is that year's figure just before it was rounded, here 104.40. It's also called the *hidden base*. This page writes the two together as "104 on 104.40".
- The **never rounded** figure is what the same rules would give if nothing had ever been rounded. For `couple` that's 156.60, which is 150% of 104.40.
- The **unfrozen** figure is where the amount would be had it never been frozen. It isn't printed, but a catch-up aims for it.

*Drift* is the published figure less the never rounded one, and its *cost* is the drift times the number of payments. Above zero the payer spends more, and below zero the recipients lose. All of these are kept exactly, and are shortened only for printing.

## Running a year at a time

`--save` writes the last year's figures to a file, and `--from` carries on from one. Between them, these two commands print the same report as one long run.

    tmp/main example/benefits.rules example/indices.csv --to 2025 --save tmp/2025.json
    tmp/main example/benefits.rules example/indices.csv --from tmp/2025.json

You can edit the rules between runs, and the edit applies to the years after the saved one. [example/budget.rules](example/budget.rules) is the same scheme after a budget that sets the pension, ends the two jobseeker's payments and begins another.

    tmp/main example/budget.rules example/indices.csv --from tmp/2025.json --to 2026

Its report begins with this schedule.

    Schedule for 2026
    amount                  2025     2026  change  why
    pension               230.25   240.00   +9.75  set
    pension_monthly       997.75  1040.00  +42.25  derived
    jobseeker              92.00        -       -  ended
    jobseeker_couple      147.30        -       -  ended
    work_support               -    98.00       -  new
    lower_earnings_limit     128      130      +2  indexed
    upper_earnings_limit     128      128       0  frozen

The command exits with 0 after a report, even if thresholds have crossed. It exits with 1 for a mistake in the input, 2 for a wrong option or a file that can't be read, and 3 if it can't write. A `--save` that names an input, or the file that the report is being sent to, is a wrong option.

## Writing the indices and the rules

The indices are a CSV file with a row for each year and a column for each index. A cell is the change that takes the year before to that year, and may be blank if no rule needs it.

In the rules, `start` gives the first year, and `#` begins a comment. Payments and thresholds are both written as an `amount`, in any order. `order a < b <= c` says how thresholds should stand. Any two that are out of order are reported, including `a` and `c`, even if the chain is spread over several lines.

| Under an amount | Meaning |
|-|-|
| `value 90.50`, `value 90.50 unrounded 90.5312` | This is its published figure in its first year, and its unrounded one if that differs. A derived amount needs none. |
| `grow from rounded by cpi`, `grow from unrounded by cpi` | It grows by that index, from last year's published or unrounded figure. That figure is its *base*. |
| `derive rounded a * 52 / 12 + 50% * unrounded b - 10` | It's a sum of multiples of this year's amounts. Each source has to say `rounded` or `unrounded`. |
| `round nearest 0.05`, `round up 10`, `round down 1` | It's published as a multiple of this *step*. The default is `round nearest 0.01`, and a half goes up. |
| `protected` | It never falls. |
| `minimum rise 2.5%`, `minimum rise 3.00 in 2025-2027` | It rises by at least this much, even after rounding. Of several, the highest wins. |
| `freeze 2025`, `freeze 2025-2027` | Neither its published nor its unrounded figure moves. Afterward, a derived amount goes back to its formula, and one that grows has lost those rises until it catches up. |
| `catch up in 2028`, `catch up 50% in 2028` | After that year's rise, it makes up all or part of what its freezes held back. |
| `ceiling 150`, `ceiling 150 in 2026-2028` | No index, formula or catch-up takes it above this, in those years or else in every year after its first. Of several, the lowest counts. |
| `set 120 in 2026` | All four of that year's figures are exactly this, even between steps, so nothing is left to catch up. Afterward it grows from there, or returns to its formula. |
| `begins 2026`, `ends 2027` | It's *in force* only from the one year through the other. Leave an ended amount in the rules, since deleting it drops its cost to date with no warning. |
| `paid 52 times`, `paid 52 times to 15000` | It's paid this often in a year, to this many people. That puts a cost on its drift. |

"Fine points", below, says what happens where these lines meet.

## What's proved, and what's only tested

The three promises in [SPEC.md](SPEC.md) are proved.

1. **An amount protected against cuts never falls.** That's its published figure, even if it's set. A ceiling or a set figure can still cut its unrounded figure, and so cut an amount that derives from that.
2. **Running several years at once gives exactly the same figures as running them one at a time.** That includes the costs, and holds wherever you stop and save, if the runs finish and use the same rules, indices and release.
3. **A derived amount always uses the rounded or unrounded source that its rule names,** from the same year.

The proofs start from the rules and indices as they've been read, and stop at the figures that are handed over for printing and the text that's saved. They're about runs that finish, and don't say that a run will. `stet prove --list-claims` lists them. They also cover the following.

- **Years in force.** An amount has a figure in just the years when it's in force, and its sources are in force in all of those. It opens with its `value`, or else with its formula's value, rounded by its rule.
- **Freezes, minimum rises and set figures.** After its first year, a frozen amount doesn't move, and any other gets each of its minimum rises in full. A set figure is exactly its published, unrounded and unfrozen figure, and is refused as too low only if it would break protection or a minimum rise.
- **Any other year.** An amount starts from its formula's value, or from its base changed by its index. Its published and unrounded figures are then exactly what "Rounding", "Ceilings" and "Catching up" say below, and keep to the limits on how far apart they can be. Before any catch-up, a lower index or formula gives no more in either figure that year.
- **Catch-ups.** A catch-up never cuts the unrounded figure, and gives nothing to an amount that has never been frozen. However the rule is edited between runs, the unfrozen figure is exactly where the amount would be with the same edits and no freezes, and no catch-up takes its base or its published figure past that. If it grows from its published figure and its rule isn't edited, a catch-up never cuts that figure, and a full one lands exactly on the unfrozen figure or a lower ceiling, unless the amount is already ahead. These are proved a year at a time, from an amount's first year or its latest set figure.
- **Saving.** The command saves the last year that it worked out, and only after the system has said that the file isn't the report's. The text records just what the rules said of each year so far, and under the same rules it reads back as exactly the figures and costs that were saved. It's refused exactly when the rules disagree with it on whether an amount was in force, or a line that names its years says something else of one of them.

Three things are partly proved.

- Each year adds an amount's drift times its payments to its cost to date, and leaves that alone if the amount isn't in force. Working out the never rounded figures, starting the costs at zero and adding up the totals are only tested.
- The unfrozen figure has the same ceilings as the amount. That the never rounded one does is only tested.
- Given pairs of thresholds, exactly those that are in force and out of order are picked out. Finding the pairs from the `order` lines, and reporting them for the right year, are only tested.

Every run checks that no published figure is below zero, that every ceiling is on a step, that no set figure is above a ceiling, and that no amount is worked out before its sources. If one of those fails, the run stops and prints no report.

**Everything else is only tested.** That includes reading the rules and the indices, putting amounts in dependency order, stopping in the year that `--to` names, carrying on from an earlier release's file, the "why" column, the messages and printing. It also includes these rules.

- A run never crashes or hangs, and a saved file survives a crash of the machine.
- A `begins`, `ends`, `set` or `ceiling` changes no earlier year.
- A run is refused at once just when it would be a year at a time.
- A lower ceiling gives no more, and a lower index gives no more the year after.

`stet prove` checks the proofs, and `stet test --scripts` runs the tests. Among those, test/model.py compares every printed figure with a separate model's on random schemes, and test/large.sh runs 1,000 amounts for 100 years, which takes about three seconds a run.

## Fine points

[NOTES.md](NOTES.md) has the smaller rules that aren't here, such as which lines are refused.

### Rounding

From here on, a *promise* means protection or a minimum rise. An amount's unrounded figure is what its index or formula gives, or what a promise makes of last year's base if that's higher. A derived amount's base is its unrounded figure. The result is rounded to a neighboring step. Protection then holds it at last year's published figure at least, and if it's still short of a minimum rise on that figure, it goes up to the first step that gives the rise.

So unless it's new or frozen, a published figure is within a step of its unrounded one, except where a promise has given it a *lead*. Rule 5 in NOTES.md gives the exact limits.

**Under a minimum rise, the lead has no fixed limit.** Take `value 100`, `grow from unrounded by cpi`, `round nearest 5` and `minimum rise 1%`, with cpi at 2. Each year's 1% takes a whole step, so after ten years it stands at 150 on 121.90. A smaller step slows this down.

### Ceilings

If the year's index or formula gives more than the ceiling, before rounding, the ceiling becomes both the unrounded and the published figure, and "why" says `ceiling`. That cuts an amount that was already higher. What's held back is lost, since the next year's change starts from the lower figure. A derived amount returns to its formula when that fits.

**A freeze and a promise each beat a ceiling,** and "why" then names them. If publishing the ceiling would break a promise, the amount gets just last year's published figure, or the first step that gives its minimum rise. So with `round nearest 1`, `minimum rise 2%` and `ceiling 105`, 105 is followed by 108. To stop that, end the minimum rise. Nothing more is published than the ceiling or that promised figure, and promises lift the unrounded figure no further than the higher of the ceiling and what's published.

The never rounded and unfrozen figures have the same ceilings, so what a ceiling holds back is usually neither counted as drift nor caught up. But a promise can keep either of them above a ceiling that the amount itself gets. That difference is then counted as drift, or can be caught up later.

### Catching up

A catch-up aims for the base that the amount would have with no freezes, but with every year's rounding, promises and ceilings, and any edits made in the same years. The amount first gets its ordinary rise. If its base is then below that unfrozen figure, its unrounded figure moves the catch-up's share of the way there, and is published by the usual rules. So an unrounded 102, an unfrozen 115 and `catch up 50%` give an unrounded 108.50. Otherwise the catch-up does nothing, and isn't named under "why". It never cuts either figure, and it stops at the year's ceiling.

**A change of base takes back nothing that an earlier catch-up gave.** A full catch-up from a published figure may leave 144 on 144. If the amount is then edited to grow from its unrounded figure, it may grow to 148, where the never frozen 144 on 143.576 gives 147.

### Editing the rules after saving

A *dated line* is a `set`, `freeze`, `catch up`, `minimum rise ... in` or `ceiling ... in`. With `--from`, the rules and the file have to agree on whether each amount in the rules was in force in the saved year. For those that were, a dated line that covers the saved year or an earlier one is refused, unless the rules that saved the figures said the same for those years. The message names the amount and the earliest such year, so run again from before that year. You may remove old lines, change a span's later years, and end `minimum rise 3%` by adding `in 2025-2026`.

**"The rules that saved the figures" are those of the run that wrote the file.** So a line that's removed before one save can't be put back after it. And a `minimum rise 3%` that was added under `--from` can later be ended with `in 2025-2026`, even if 2025 was run without it.

**Revising the index of the saved year or an earlier one changes nothing,** and gives no warning. To apply it, run again from before its year.

### Files from earlier releases

These files still open, with two limits. Running again from the start year lifts both.

- Such a file doesn't record its rules. A dated line is then refused only if the saved year's figure and "why" rule it out: a `set` or `freeze` that they don't show, a `catch up` when the amount was set or frozen, or a `ceiling` that it's above with no freeze or promise. Any other line for the saved year or an earlier one is ignored without warning.
- It may give an amount a `shortfall` but no `unfrozen_published`. The unfrozen figure is then taken to be that shortfall plus whichever figure the amount now grows from, so a catch-up can pay too much or too little.
