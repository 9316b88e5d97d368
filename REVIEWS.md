# Reviews

## 2027-01-09, of 6aa660b
**No bug was found.**

### What was tried
- **The odds.** 900 random plans, of widths to 31 and parity to 8, with even and uneven shelves, slow
  rebuilds and few stripes, against a separate simulation of 3,000,000 lives each. Every range and
  every cause's share agreed, within sampling error. That reaches odds down to about 2e-3, so rarer
  ones rest on the project's own tests.
- **The report.** 6,000 random commands, with values out to the ends of their ranges, with
  `--durability` and without. About 3,500 gave a report, 3 were stopped as too long (see 4 below),
  and the rest were refused. None panicked. In about 18,000 rows, each durability, verdict, pick,
  shelf warning and exit code matched exact arithmetic on the printed figures, with durability
  capped as in 1 below. The option changed nothing else.
- **Narrow ranges.** Every width to 40, parity to 6 and number of shelves, at shelf rates of 0.1% and
  5%. No upper end was over 1.03 times its lower end, and no run took over 0.2 s.
- **Odd input.** Odd spellings of targets and sizes, negative zeros and seeds, repeated options, one
  trial, 1 data + 255 parity, a full or closed output, and one core against four. The 8 examples and
  the ticket's 7 cases match.

### For the owner to decide
These all work as README.md or NOTES.md says, but could hurt a user. The worst comes first.

1. **Eleven nines can be shown for a plan that's known to miss them.**
   `--width 12 --parity 4 --data-tb 600 --target 1e-11 --durability` has a range of 1.07e-11 to
   1.09e-11, and its row ends `99.999999999%  misses`. The ticket asks for rounding to the nearest,
   but someone who promises that figure to a customer promises too much. Should it round down? That
   would also settle the open question in NOTES.md: `--width 20 --parity 5`, at 5.87e-14, shows the
   same eleven nines, where the ticket's rounding would give 100.000000000%.
2. **The report doesn't say that it takes rebuilds to repair hidden damage.** `--width 100 --parity 2
   --failure-percent 5 --damage-rate 0.001 --scrub-days never --target 0.02 --durability` is
   recommended, at 98.090000000%. Where rebuilds leave other drives' damage alone, a separate
   simulation gives odds of 0.105, or about 89.5%. Only README.md warns of it. Should the report?
3. **A list that's given twice loses its first part without a word.** `--width 20 --parity 3
   --parity 4 --target 1e-6` compares only parity 4, so a cheaper plan that the user meant to list
   can be missed. Should that be refused?
4. **A very long run gives no warning and no progress.** `--width 10 --parity 2 --target 1e-6
   --damage-rate 100000` took 40 s for 2,048 trials, so the default 100,000 would take about half an
   hour, with nothing printed. A slip in that option's units could get there.
5. **With rare scrubs, few trials may count, and a safe plan isn't recommended.** `--width 100
   --parity 10 --target 1e-17 --scrub-days never --piece-kb 1000000 --damage-rate 1
   --failure-percent 5 --years 10` sees no loss and is `unsure`. The report suggests more trials, and
   at 3,000,000 (25 s) the plan meets the target. This errs on the safe side.

## 2027-01-09, second review, of a84e653
**No bug was found.** This review looked where the one above didn't.

### What was tried
- **Rare odds.** 600 random plans, of widths to 60 and parity to 6, with shelves or without, and from
  1 stripe to 62,500,000. They were checked against a separate estimator, which raises the fault
  rates and weights each life by its likelihood, and so uses no chains and no blame. Every range
  agreed, within four of that estimator's standard errors. Its standard error was under 3% for 536
  plans, of which 260 had odds below 2e-3, and 81 below 1e-9, down to 1e-25. The other 64 are only
  loosely checked. Where it was under 2%, the shares of well-sampled causes agreed to 4 points.
- **Seeds.** 1,000 seeds each for a common loss and a rare one. The 95% range missed 3 times and 9
  times, and neighboring seeds' estimates weren't correlated.
- **Costs.** 1,500 random commands, with about 16,000 rows, against exact arithmetic: which plans are
  listed, their order, and their drives, shelves and cost. That includes data that just fills its
  groups, and 0.001 TB more.
- **Large runs.** A sweep of 1,728 plans took 13 s, and one of about 100,000 plans at one trial each
  took 0.5 s. Widths of 255 and 256, with parity from 200 up and uneven shelves, took under 2 s a plan.
- **Edges.** Targets at each end of a range and just below them, scrubs just inside and outside
  `--years`, the highest confidence, misspelled options, and bytes that aren't text. README.md's
  three examples still print as shown.

### For the owner to decide
These all follow from the model in README.md, but could hurt a user, and the report mentions none of
them. The worst comes first. The five points above are still open too.

1. **A worse drive can be recommended over a better one at the same price.** `--width 40 --parity 4
   --scrub-days never --failure-percent 1,5 --drive-cost 60,60 --piece-kb 1000000 --damage-rate 10
   --target 0.01` says that the 1% drives miss, at 2.85e-2, and recommends the 5% drives, at 6.57e-3.
   Each rebuild repairs the group's damage, so more failures stand in for scrubs. This is point 2
   above, but here it reverses the choice. It was seen only with large pieces, heavy damage and no
   scrubs. Should the report warn when it recommends a plan that's never scrubbed?
2. **A plan can be recommended for scrubs that its drives may be unable to do.** `--width 20 --parity
   3 --scrub-days 30,1,0.25 --target 3e-8` recommends a scrub every 6 hours. That's 741 MB/s from
   each 16 TB drive, in a plan that rebuilds at 100 MB/s, and so takes 44 hours over one drive. The
   slower scrubs both miss the target. Should a scrub that's quicker than a rebuild get a warning?
3. **A little data on large drives is told that it misses a target that it meets.** `--width 20
   --parity 3 --data-tb 10 --target 2e-8` says `misses`, with a lower end of 1.02e-7 for "losing any
   of 10 TB". That's the figure for all 272 TB of the group, since spare room counts as data. Counting
   just the damage to the 10 TB gives 4.55e-9, as `--drive-tb 0.589 --rebuild-speed 3.68125
   --damage-rate 0.00368125` shows. This errs on the safe side. Should the heading say so?
4. **A wide spread is priced as if its shelves stood nearly empty.** `--width 20 --parity 3
   --per-shelf 1 --shelf-percent 0.1 --shelf-cost 500 --target 1e-6` buys 80 shelves for 80 drives,
   which is 40,000 of its 45,115.84. Its four groups could share 20 shelves, for 10,000, and each
   would still have one drive to a shelf. So a site that shares shelves may be steered from a safer
   spread that it could afford. Should groups be able to share them?
