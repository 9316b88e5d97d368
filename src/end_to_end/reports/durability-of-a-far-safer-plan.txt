Odds of losing any of 1000 TB within 5 years, against a target of 1.00e-10.
A drive holds 16 TB in pieces of 256 KB. Hidden damage spoils 0.1 pieces a year on each.
Trials per plan: 100,000. Seed: 1. Confidence that all ranges hold: 95%.

plan  width  parity  fail %  MB/s  scrub days  drives  cost/year  estimate       low      high     durability  target
   1     16       4     1.5   100          30      96   6,139.01  7.05e-11  7.03e-11  7.07e-11  99.999999992%  meets
   2     16       6     1.5   100          30     112   7,162.18  2.60e-18  2.59e-18  2.61e-18  99.999999999%  meets

plan  losses  share  leading causes
   1  92,330  96.6%  3 drives down and hidden damage in 1 piece, then a drive fails
       2,862   3.0%  4 drives down, then a piece is damaged
   2  93,978  97.7%  5 drives down and hidden damage in 1 piece, then a drive fails
       1,979   2.1%  6 drives down, then a piece is damaged

Recommended: plan 1, 12 data + 4 parity on 1.5% drives, rebuilt at 100 MB/s and scrubbed every 30 days.
It costs 6,139.01 a year, and its odds of a loss are at most 7.07e-11.
By that figure, its durability over 5 years is 99.999999992%.
