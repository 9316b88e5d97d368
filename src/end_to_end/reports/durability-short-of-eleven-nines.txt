Odds of losing any of 600 TB within 5 years, against a target of 1.00e-11.
A drive holds 16 TB in pieces of 256 KB. Hidden damage spoils 0.1 pieces a year on each.
Trials per plan: 100,000. Seed: 1. Confidence that all ranges hold: 95%.

plan  width  parity  fail %  MB/s  scrub days  drives  cost/year  estimate       low      high     durability  target
   1     12       4     1.5   100          30      60   3,836.88  1.08e-11  1.07e-11  1.09e-11  99.999999998%  misses

plan  losses  share  leading causes
   1  93,607  96.6%  3 drives down and hidden damage in 1 piece, then a drive fails
       2,879   3.0%  4 drives down, then a piece is damaged

No plan is recommended, since none has an upper end that meets the target.
