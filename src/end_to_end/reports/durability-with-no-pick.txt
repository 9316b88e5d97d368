Odds of losing any of 1000 TB within 5 years, against a target of 1.00e-6.
A drive holds 16 TB in pieces of 256 KB. Hidden damage spoils 0.1 pieces a year on each.
Trials per plan: 100,000. Seed: 1. Confidence that all ranges hold: 95%.

plan  width  parity  fail %  MB/s  scrub days  drives  cost/year  estimate      low     high     durability  target
   1     10       0       8   100          30      70   4,476.36    1.00e0  9.99e-1   1.00e0   0.000000000%  misses
   2     10       1       8   100          30      70   4,476.36   7.00e-1  6.98e-1  7.02e-1  29.800000000%  misses

plan  losses  share  leading causes
   1  55,733  55.7%  a piece is damaged
      44,258  44.3%  a drive fails
   2  71,421  81.8%  hidden damage in 1 piece, then a drive fails
       8,779  10.1%  1 drive down, then a piece is damaged
       7,114   8.1%  1 drive down, then a drive fails

No plan is recommended, since none has an upper end that meets the target.
