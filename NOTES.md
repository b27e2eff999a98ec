# Notes

## Open questions
SPEC.md is silent on these. Each says what the program does today.

- **Does a freeze beat a minimum rise?** Yes. The missed minimum counts toward a later catch-up.
- **May rounding eat into a minimum rise?** No. The published figure goes up to the next step, even if its rule rounds down, and the extra shows as drift. Some real schemes would publish the lower figure.
- **What does a catch-up restore?** The level that freezes held back, uprated since. It pays no arrears for the frozen years, and never cuts.
- **When protection blocks a cut, is the cut taken out of later rises?** No. The hidden base is held too, and the next rise starts from there.
- **Which thresholds can cross?** Those that the rules put in order. Unrelated amounts pass each other all the time, so they aren't compared.

## Rules that must always hold
1. An amount protected against cuts never falls.
2. Running several years at once gives exactly the same figures as running them one at a time.
3. A derived amount always uses the rounded or unrounded source that its rule names, from the same year.
4. A frozen amount doesn't move, and any other gets its minimum rise in full.
5. Nothing is rounded unless a rule says so, and then only to a neighboring step.
6. Thresholds that have crossed are always reported.
7. No amount is published below zero.
