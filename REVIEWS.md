# Reviews

## 2027-01-08, at e6089c4 (after ceilings)

### Bug: under a ceiling, a lower index can pay more

    start 2024
    amount rent
      value 100
      grow from unrounded by cpi
      round nearest 1
      protected
      ceiling 105 in 2026
    amount yearly
      derive unrounded rent * 52

Take cpi as 5.3 in 2025, which gives 105 on a base of 105.30, and 2.1 in 2027. The program gave:

| cpi in 2026 | rent in 2026 | yearly in 2026 | rent in 2027 |
|-|-|-|-|
| 3 | 105 on 105 | 5460.00 | 107 |
| -0.5 | 105 on **105.30** | **5475.60** | **108** |

**The right answer** for the second row is no higher than the first: 105 on 105, 5460.00 and 107. A fall in prices shouldn't pay more than a rise, and here the extra stays in the base for good. NOTES.md says that promises beat a ceiling "by no more than they need", judged on the published figure, and that "a ceiling of 105 takes a protected 105 on a base of 105.30 to 105 on 105". README.md's "lift the hidden base as usual" describes what the program does, but not this result.

It needs no fall in prices. With `minimum rise 3 in 2026` in place of `protected`, cpi of 2.3, 4 and 2.1 gives the first row, and 2.3, 2 and 2.1 gives the second.

### For the owner to decide

NOTES.md names each of these, and each was seen. All start in 2024 from `value 100`.

1. **What a ceiling holds back can be counted as drift,** though the ticket and README.md say that it isn't. In the first row above, rent's never rounded figure stays at 105.30. So yearly shows a drift of -15.60, just what the ceiling took, and it grows after the ceiling ends. It goes into the costs of anything that's `paid`. The minimum rise does the same.
2. **It can be caught up too.** Take `grow from rounded by cpi`, `protected`, `freeze 2025-2026`, `ceiling 105 in 2027`, catch-ups in 2027 and 2028, and cpi of 10, 10, 10 and 0. The ceiling holds 2027 to 105, and 2028 is 121.
3. **A minimum rise with no end defeats a ceiling.** `grow from unrounded by cpi`, `round nearest 1`, `minimum rise 2%` and `ceiling 105` reach 130 in ten years with cpi at 3. Likewise a protected amount whose formula opens at 204.02 stays there under `ceiling 150`. The report never says that a figure is above its ceiling.
4. **With `--from`, a ceiling for the saved year is ignored without warning.** Save 2025 at 103 on 103.40, and then add `ceiling 101 in 2025`. With cpi at 3, 2026 is 107, where one long run gives 104. A corrected index for 2025 is ignored in the same way.
5. **A file from before ceilings can give a different figure.** Take `grow from unrounded by cpi`, `round nearest 5`, `protected`, `minimum rise 1% in 2025-2028`, `freeze 2025-2028`, `catch up in 2030`, and cpi of 3, 3, 3, 2, 3 and 1. Save 2028, and add `ceiling 110 in 2029`. 2030 is 110 from the old build's file, and 115 from a new file or in one run. No random rule hit this.
6. **Deleting an amount drops its cost to date from the total without warning.** In one run, -20,800 vanished.
7. **An unprotected amount can fall sharply when its minimum rise ends.** README.md's 150 becomes 125 in a year when cpi is 2, and "why" says `indexed`.

### Tried, and found sound

- The 24 given cases and the example report.
- 18,000 random rules for ten years each. No ceiling raised a published figure or changed an earlier year, stopping and resuming changed nothing, and no protected figure fell after its rule was edited. With no ceiling, the reports match the build from before ceilings.
- About 60 odd rules and CSV files: malformed ceilings, keywords as names, circles, repeated columns and rows, ragged rows, line endings, and the years 1 and 9999.
- Saved files that are cut short, doubled, empty or piped in, `--save` through hard and symbolic links to an input, and output to a full disk.
- Size. 500 thresholds in one `order` chain take 1 s for 50 years. With indices of 15 decimal places, 500 amounts take 6 s for 50 years and 36 s for 100.
