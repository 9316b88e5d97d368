# Notes

## Open questions about the spec
- **Is a loss counted for one stripe, or for all the data?** For all of it: the odds are those of losing any stripe in a fleet that holds the user's data. Layouts of different widths can't be compared fairly one group at a time.
- **What does a plan cost?** The spec gives no prices. A plan pays each year for its drives, for the terabytes that it scrubs and for the rebuild speed that it reserves, at prices that the user can set.
- **Does a rebuild repair the damage that it finds?** Yes, when it finishes, since it has reread every stripe. Where a rebuild leaves the other drives' damage alone and scrubs are rare, the true risk is higher: 5.6 times for `--width 100 --parity 2 --failure-percent 5 --damage-rate 0.001 --scrub-days never`, which is recommended for a target of 0.02 and would have odds of 0.10.
- **Does damage in a group's spare room count as a loss?** Yes, every stripe is taken to hold data. That overstates the risk of data that fills little of its groups: `--width 10 --parity 2 --data-tb 1` gets 1.75e-5 and misses a target of 1e-6, where counting only the stripes in use would give 2.95e-7.
- **Should a very long run be refused, or warned of?** It's neither, up to a billion faults in a group's life. `--width 20 --damage-rate 1000` takes about 40 s a plan on four cores, and the time grows with the rate, with nothing printed until the end.

## Rules that must always hold
1. A stripe counts as lost exactly when its missing and damaged pieces outnumber its parity pieces. A piece that's both counts once.
2. A plan is recommended only if the upper end of its estimate meets my target.
3. If any plan meets my target, one is recommended, and no cheaper plan meets it.
4. I'm never told that a risk is zero, whether no loss was seen or the odds are too small for a float.
5. Making failures likelier doesn't bend the answer: the range holds the true odds at least as often as its confidence says.
6. The same command prints the same report, on any number of cores.

## Other rules
- Odds have three significant digits. A range is rounded outward and a target is cut down to three digits, and the verdict goes by those printed figures. A lower end is at most 9.99e-1, since a loss is never certain.
- A target is above 0 and at most 1. It's read exactly as it's written, even if it's too small for a float.
- The confidence covers all of a run's ranges at once, so listing more plans widens each range. It doesn't change a plan's estimate.
- Plans are listed by cost, to the cent. Of those that meet the target and cost the same, the one with the lowest upper end is recommended, and then the first.
- If a plan is `unsure`, and it's cheaper than the recommended one or none is recommended, the report says that more trials would narrow its range. It doesn't if the plan's lower end is already at the target, since no number of trials would then get it recommended.
- A plan with no losses shows `none seen` as its estimate and `unknown` as its lower end.
- A plan shows up to three causes, and leaves out those below 1% of its losses. Their shares have no range of their own, so the counts are shown beside them.
- A combination whose parity isn't below its width is left out, and named in the report. If all are, the run is refused.
- If an option is given twice, the last one counts, even for a list. A value that's in a list twice gives its plans twice.
- A stripe has at most 256 pieces, which is the most that a Reed-Solomon code over bytes allows, and the size of the packed state.
- Rates, speeds, times and prices are from 1e-30 to 1e30, and damage rates and prices may also be 0, as any that's too small for a float is taken to be. A failure rate can't be 0. The confidence is a percentage, at least 1 and below 100.
- A run is refused if a rebuild, the scrub interval or the mean time between a group's faults is under a billionth of `--years`, since the simulation's clock would be too coarse. So is one whose drives, stripes or cents don't fit in 64 bits.
- Units are decimal, sizes in TB have at most three decimal places, and a year is 365.25 days.
