# Notes

## Rules that must always hold
1. A stripe counts as lost exactly when its missing and damaged pieces outnumber its parity pieces, with shelves or without. A piece counts once, however it went bad.
2. A failed shelf takes all of its own drives, and no others.
3. Making failures likelier doesn't bend the answer: the range holds the true odds at least as often as its confidence says, whatever mix of shelves, drives and damage loses the data.
4. I'm never told that a risk is zero, whether no loss was seen or the odds are too small for a float.
5. A plan is recommended only if the upper end of its estimate meets my target. If any plan meets it, one is recommended, and no cheaper plan meets it.
6. A target is above 0, and never above 1. Its type has no such value.
7. A durability is never above 100 × (1 − high), so it's never 100%, and a plan with a higher upper end never shows a better one. Asking for it changes no estimate, range, verdict, cause, recommendation or exit code.
8. A warning is printed exactly when its rule says, and changes no estimate, range, verdict, cause, recommendation or exit code.
9. No option's value is dropped without my being told.
10. The same command prints the same report, on any number of cores.

## Other rules
### The command line
- Units are decimal, sizes in TB have at most three decimal places, and a year is 365.25 days.
- A stripe has at most 256 pieces, which is the most that a Reed-Solomon code over bytes allows, and the size of the packed state.
- Rates, speeds, times and prices are from 1e-30 to 1e30, and damage rates, shelf rates and prices may also be 0, as any that's too small for a float is taken to be. A drive's failure rate can't be 0. The confidence is a percentage, at least 1 and below 100.
- A target is read exactly as it's written, even if it's too small for a float.
- A value that's in a list twice gives its plans twice.
- A combination whose parity isn't below its width is left out, and named in the report. If all are, the run is refused.
- A run with only some of the three shelf options is refused, and the message names those that are missing.
- A run is refused if a rebuild, the scrub interval or the mean time between a group's faults is under a billionth of `--years`, since the simulation's clock would be too coarse. A shelf failure counts as one fault. A run is also refused if its drives, stripes or cents don't fit in 64 bits.

### The figures
- Odds have three significant digits. A range is rounded outward and a target is cut down to three digits, and the verdict goes by those printed figures. A lower end is at most 9.99e-1, since a loss is never certain.
- At the defaults, for widths to 40, parity to 6, any spread and shelf rates to 5%, an upper end is within 1.5 times its lower end, in under a second a plan. The widest layouts still finish with a sound range.

### The report
- Costs are compared to the cent. Equally costly plans that differ only in `--per-shelf` keep its order.
- The table shows `per shelf` as it was given, and the shelves of the whole fleet.
- In a cause that ends "a shelf fails", the drives down are those from just before it. Damage is named only if the missing drives alone would have lost nothing, and is then the worst stripe's damaged pieces on the drives that still work after the shelf has failed.
- A cause says "down after a shelf failure" if a shelf took any of those drives down. A drive that was already down when its shelf failed wasn't taken down by it.
- A warning's rule goes by the plan's figures as the report prints them, with no rounding, so a plan that's exactly at a limit isn't warned of. A figure with over 15 significant digits may be rounded as it's read.
