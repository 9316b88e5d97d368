# Reviews

## 2027-01-09, of 6aa660b
**No bug was found.**

### What was tried
- **The odds.** 900 random plans, of widths to 31 and parity to 8, with even and uneven shelves, slow
  rebuilds and few stripes, against a separate simulation of 3,000,000 lives each. Every range and
  every cause's share agreed, within sampling error. That reaches odds down to about 2e-3, so rarer
  ones rest on the project's own tests.
- **The report.** 6,000 random commands, with values out to the ends of their ranges, with
  `--durability` and without. About 3,500 gave a report, 3 were stopped as too long (see 4 below),
  and the rest were refused. None panicked. In about 18,000 rows, each durability, verdict, pick,
  shelf warning and exit code matched exact arithmetic on the printed figures, with durability
  capped as in 1 below. The option changed nothing else.
- **Narrow ranges.** Every width to 40, parity to 6 and number of shelves, at shelf rates of 0.1% and
  5%. No upper end was over 1.03 times its lower end, and no run took over 0.2 s.
- **Odd input.** Odd spellings of targets and sizes, negative zeros and seeds, repeated options, one
  trial, 1 data + 255 parity, a full or closed output, and one core against four. The 8 examples and
  the ticket's 7 cases match.

### For the owner to decide
These all work as README.md or NOTES.md says, but could hurt a user. The worst comes first.

1. **Eleven nines can be shown for a plan that's known to miss them.**
   `--width 12 --parity 4 --data-tb 600 --target 1e-11 --durability` has a range of 1.07e-11 to
   1.09e-11, and its row ends `99.999999999%  misses`. The ticket asks for rounding to the nearest,
   but someone who promises that figure to a customer promises too much. Should it round down? That
   would also settle the open question in NOTES.md: `--width 20 --parity 5`, at 5.87e-14, shows the
   same eleven nines, where the ticket's rounding would give 100.000000000%.
2. **The report doesn't say that it takes rebuilds to repair hidden damage.** `--width 100 --parity 2
   --failure-percent 5 --damage-rate 0.001 --scrub-days never --target 0.02 --durability` is
   recommended, at 98.090000000%. Where rebuilds leave other drives' damage alone, a separate
   simulation gives odds of 0.105, or about 89.5%. Only README.md warns of it. Should the report?
3. **A list that's given twice loses its first part without a word.** `--width 20 --parity 3
   --parity 4 --target 1e-6` compares only parity 4, so a cheaper plan that the user meant to list
   can be missed. Should that be refused?
4. **A very long run gives no warning and no progress.** `--width 10 --parity 2 --target 1e-6
   --damage-rate 100000` took 40 s for 2,048 trials, so the default 100,000 would take about half an
   hour, with nothing printed. A slip in that option's units could get there.
5. **With rare scrubs, few trials may count, and a safe plan isn't recommended.** `--width 100
   --parity 10 --target 1e-17 --scrub-days never --piece-kb 1000000 --damage-rate 1
   --failure-percent 5 --years 10` sees no loss and is `unsure`. The report suggests more trials, and
   at 3,000,000 (25 s) the plan meets the target. This errs on the safe side.
