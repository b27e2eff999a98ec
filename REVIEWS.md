# Reviews

## 2027-01-08, at e6089c4 (after ceilings)

### Bug: under a ceiling, a lower index can pay more

    start 2024
    amount rent
      value 100
      grow from unrounded by cpi
      round nearest 1
      protected
      ceiling 105 in 2026
    amount yearly
      derive unrounded rent * 52

Take cpi as 5.3 in 2025, which gives 105 on a base of 105.30, and 2.1 in 2027. The program gave:

| cpi in 2026 | rent in 2026 | yearly in 2026 | rent in 2027 |
|-|-|-|-|
| 3 | 105 on 105 | 5460.00 | 107 |
| -0.5 | 105 on **105.30** | **5475.60** | **108** |

**The right answer** for the second row is no higher than the first: 105 on 105, 5460.00 and 107. A fall in prices shouldn't pay more than a rise, and here the extra stays in the base for good. NOTES.md says that promises beat a ceiling "by no more than they need", judged on the published figure, and that "a ceiling of 105 takes a protected 105 on a base of 105.30 to 105 on 105". README.md's "lift the hidden base as usual" describes what the program does, but not this result.

It needs no fall in prices. With `minimum rise 3 in 2026` in place of `protected`, cpi of 2.3, 4 and 2.1 gives the first row, and 2.3, 2 and 2.1 gives the second.

### For the owner to decide

NOTES.md names each of these, and each was seen. All start in 2024 from `value 100`.

1. **What a ceiling holds back can be counted as drift,** though the ticket and README.md say that it isn't. In the first row above, rent's never rounded figure stays at 105.30. So yearly shows a drift of -15.60, just what the ceiling took, and it grows after the ceiling ends. It goes into the costs of anything that's `paid`. The minimum rise does the same.
2. **It can be caught up too.** Take `grow from rounded by cpi`, `protected`, `freeze 2025-2026`, `ceiling 105 in 2027`, catch-ups in 2027 and 2028, and cpi of 10, 10, 10 and 0. The ceiling holds 2027 to 105, and 2028 is 121.
3. **A minimum rise with no end defeats a ceiling.** `grow from unrounded by cpi`, `round nearest 1`, `minimum rise 2%` and `ceiling 105` reach 130 in ten years with cpi at 3. Likewise a protected amount whose formula opens at 204.02 stays there under `ceiling 150`. The report never says that a figure is above its ceiling.
4. **With `--from`, a ceiling for the saved year is ignored without warning.** Save 2025 at 103 on 103.40, and then add `ceiling 101 in 2025`. With cpi at 3, 2026 is 107, where one long run gives 104. A corrected index for 2025 is ignored in the same way.
5. **A file from before ceilings can give a different figure.** Take `grow from unrounded by cpi`, `round nearest 5`, `protected`, `minimum rise 1% in 2025-2028`, `freeze 2025-2028`, `catch up in 2030`, and cpi of 3, 3, 3, 2, 3 and 1. Save 2028, and add `ceiling 110 in 2029`. 2030 is 110 from the old build's file, and 115 from a new file or in one run. No random rule hit this.
6. **Deleting an amount drops its cost to date from the total without warning.** In one run, -20,800 vanished.
7. **An unprotected amount can fall sharply when its minimum rise ends.** README.md's 150 becomes 125 in a year when cpi is 2, and "why" says `indexed`.

### Tried, and found sound

- The 24 given cases and the example report.
- 18,000 random rules for ten years each. No ceiling raised a published figure or changed an earlier year, stopping and resuming changed nothing, and no protected figure fell after its rule was edited. With no ceiling, the reports match the build from before ceilings.
- About 60 odd rules and CSV files: malformed ceilings, keywords as names, circles, repeated columns and rows, ragged rows, line endings, and the years 1 and 9999.
- Saved files that are cut short, doubled, empty or piped in, `--save` through hard and symbolic links to an input, and output to a full disk.
- Size. 500 thresholds in one `order` chain take 1 s for 50 years. With indices of 15 decimal places, 500 amounts take 6 s for 50 years and 36 s for 100.

## 2027-01-08, at fb02e9c (edited rules, catch-ups and older files)

### Bug: a catch-up overpays after an amount changes what it grows from

    start 2024
    amount a
      value 100
      grow from unrounded by cpi
      round nearest 1
      freeze 2025
      catch up in 2026

Take cpi as 2.4, 2.2 and 2. Run `--to 2025 --save`, change `unrounded` to `rounded`, and carry on with `--from`. The program gave:

| With that same edit | 2025 | 2026 | 2027 |
|-|-|-|-|
| never frozen | 102 | 104 | 106 |
| frozen and caught up | 100 | **105** | **107** |

**The right answer** is 104 and 106. NOTES.md's rule 8 says that a catch-up never takes a base past where it would be had it never been frozen, and unlike rule 9 it isn't limited to unchanged rules. NOTES.md's "plus its saved shortfall" describes what the program does, and README.md leaves edited rules unproved, but neither says that a freeze can then pay more. There's no warning, and the extra stays in the base.

- The other way round does it too. From `rounded` to `unrounded`, with cpi of 2.6, 2.6 and 2, it gives 106 and 108 for 105 and 107.
- It can be more than a step. Take `round nearest 5`, `protected`, `minimum rise 1% in 2025-2034`, `freeze 2035-2039` and `catch up in 2040`, with cpi at 2, and make the first edit after 2039. The amount stands at 150 then, frozen or not, so 2040 should be 155. It's 165.
- 286 of 2,411 random edits of this kind overshot. None of 9,589 edits to rounding, protection, a minimum rise or a ceiling did.

### For the owner to decide

Each was seen, and all but the last follow from README.md or NOTES.md. All start in 2024, from `value 100` unless another is given.

1. **With `--from`, a `set` or `catch up` for the saved year is ignored without warning,** like the ceiling above. With cpi at 2, save 2025 and add `set 120 in 2025`: 2026 is 104.04, even if it's protected, where one run gives 122.40. A file from another scheme is accepted too, if it has the same names.
2. **A file from before catch-ups were mended still gives the old fault,** as that ticket allows. Take `grow from rounded`, `round down 5`, `freeze 2025-2026`, `catch up in 2027`, and cpi of 4.1, 1.9 and 4.8. From 2026 as 799ad84 saves it, 2027 is 110, where one run gives 100. Running again from the start year cures it.
3. **A full catch-up restores a hidden base, but not what would have been paid.** Take `grow from unrounded`, `round nearest 5` and `minimum rise 1%`, with cpi at 2. 2028 is 120, but 110 after `freeze 2025-2027` and `catch up in 2028`.
4. **`derive unrounded a * 52` moves oddly if `a` grows from its rounded figure.** It falls from 5475.60 to 5465.46 when cpi is 5.3 and then 0.1, though `a` is protected (`round nearest 1`). And with the example's upper limit as `a`, it's 7488.00 in the catch-up year, against 7465.95 had that never been frozen.
5. **A lower ceiling can pay more.** With cpi of 5.3, 3 and 2.1, the last review's rent is 107 in 2027, but 108 with `ceiling 100 in 2026`.
6. **A figure that's set between steps can then move against its index.** A set 123 with `round down 5` falls to 120 when cpi is 1. A protected 121 with `round up 5` rises to 125 when cpi is -3.
7. **`--save out > out` loses the report,** and exits with 0.

### Tried, and found sound

- 48,000 random rules, each with one provision added, its lines shuffled, and one index raised. No higher index or added catch-up or minimum rise paid less, and the lines' order never mattered. An added freeze paid more, or protection less, in 56. The 11 that I read follow README.md.
- Files saved by three older builds (ef6c3e1, 799ad84 and a788eff). All open, and give one run's figures and costs, but for item 2.
- 6,000 mangled copies of the example budget, half with `--from`. None crashed.
- Odd numbers in the indices, odd options, saving over an input that's read as `/dev/stdin`, and the signs and commas of costs.
- Four saves of one file at once, with two killed and another run reading it, 100 times. The file was always whole.
- Size. A chain of 20,000 amounts, an `order` line for every pair of 300 thresholds, and 1,000 years each take a second or less. A chain of 500 unrounded percentages takes 5 s for 30 years.
