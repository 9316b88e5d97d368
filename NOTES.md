# Notes

## Open questions about the spec
- **Is a loss counted for one stripe, or for all the data?** For all of it: the odds are those of losing any stripe in a fleet that holds the user's data. Layouts of different widths can't be compared fairly one group at a time.
- **What does a plan cost?** The spec gives no prices. A plan pays each year for its drives, for the terabytes that it scrubs and for the rebuild speed that it reserves, at prices that the user can set.
- **Does a rebuild repair the damage that it finds?** Yes, when it finishes, since it has reread every stripe. Where a rebuild leaves the other drives' damage alone and scrubs are rare, the true risk is higher.

## Rules that must always hold
1. A stripe counts as lost exactly when its missing and damaged pieces outnumber its parity pieces. A piece that's both counts once.
2. A plan is recommended only if the upper end of its estimate meets my target.
3. If any plan meets my target, one is recommended, and no cheaper plan meets it.
4. I'm never told that a risk is zero, whether no loss was seen or the odds are too small for a float.
5. Making failures likelier doesn't bend the answer: the range holds the true odds at least as often as its confidence says.
6. The same command prints the same report, on any number of cores.
