# uprate

Raises a web of linked benefit amounts and thresholds year by year. For each year it prints the schedule, the drift that rounding has caused and what that has cost, and any thresholds that have crossed. Its arithmetic is in exact fractions.

## Running it

    stet build
    tmp/main example/benefits.rules example/indices.csv

That prints [example/report.txt](example/report.txt). To go a year at a time, save the figures with their hidden bases, and carry on from them. These two print the same report between them:

    tmp/main example/benefits.rules example/indices.csv --to 2025 --save tmp/2025.json
    tmp/main example/benefits.rules example/indices.csv --from tmp/2025.json

It exits with 0 after a report, even if thresholds have crossed. It exits with 1 for a mistake in the input, 2 for a wrong option or a file that can't be read, and 3 if it can't write.

## The indices

A CSV file with a row for each year, and a column for each index. A cell is the change, in percent, that takes the year before to that year. It may be blank if no rule needs it.

    year,cpi,earnings
    2025,1.7,4.1
    2026,-0.4,1.9

## The rules

    start 2024

    amount adult
      value 90.50
      grow from unrounded by cpi
      round nearest 0.05
      protected

    amount couple
      derive 160% * rounded adult

    order adult < couple

`start` is the year of the values. Payments and thresholds are both written as an `amount`, in any order. `order a < b <= c` says how thresholds should stand, and neighbors that are out of order are reported. `#` begins a comment.

| Under an amount | Meaning |
|-|-|
| `value 90.50`, `value 90.50 unrounded 90.5312` | Its published figure in the start year, and its hidden base if that differs. A derived amount needs none. |
| `grow from rounded by cpi` | It grows from last year's published figure. |
| `grow from unrounded by cpi` | It grows from its hidden base. |
| `derive rounded a * 52 / 12 + 50% * unrounded b - 10` | It's a sum of multiples of this year's amounts. Each source has to say `rounded` or `unrounded`. |
| `round nearest 0.05`, `round up 10`, `round down 1` | The default is `round nearest 0.01`. A half goes up. |
| `protected` | It never falls. |
| `minimum rise 2.5%`, `minimum rise 3.00 in 2025-2027` | It rises by at least this much, even after rounding. Of several, the highest wins. |
| `freeze 2025`, `freeze 2025-2027` | Neither its published figure nor its base moves. Afterward, a derived amount goes back to its formula, and one that grows has lost those rises until it catches up. |
| `catch up in 2028`, `catch up 50% in 2028` | After that year's rise, it closes all or part of the gap to where it would be without its freezes. |
| `paid 52 times`, `paid 52 times to 15000` | How often it's paid in a year, and to how many people. This puts a cost on its drift. |

## The drift table

- **unrounded** is this year's figure just before it was rounded.
- **never rounded** is what the same rules would give if nothing had ever been rounded.
- **drift** is the published figure less the never rounded one.
- **cost** is the drift times the number of payments. Above zero the payer spends more, and below zero the recipients lose.

These are kept exactly, and are shortened only for printing.

## What's proved, and what's tested

These are proved of the figures that are worked out, for any rules and index changes, in every year of a run that finishes:

- A protected amount's published figure never falls.
- A frozen amount doesn't move. Any other's published figure gets each of its minimum rises in full.
- Before its own rounding, a derived amount is exactly its formula's value, from the same year's rounded or unrounded sources as the rule names them. The exceptions are its own opening value or freeze, and its own protection or minimum rise, which can only put it higher.
- Each year of a long run is just what the one-year step makes of the year before. That a saved file brings back the same figures, which the rest of "at once equals one at a time" rests on, is only tested.
- No published figure is below zero. This one is checked every year, and a run that breaks it is refused.

It's also proved that rounding goes to a neighboring step in the direction named, and that the thresholds found to have crossed are exactly the listed pairs that are out of order.

The rest is only tested: reading the files, the size of an indexed rise or a catch-up, drift and costs, and printing. So is that a run never crashes. test/model.py compares the built program with a separate model on random schemes, both at once and a year at a time. test/large.sh runs 1,000 amounts for 100 years, which takes about five seconds a run.
