Odds of losing any of 1000 TB within 5 years, against a target of 1.00e-6.
A drive holds 16 TB in pieces of 256 KB. Hidden damage spoils 0.1 pieces a year on each.
Trials per plan: 100,000. Seed: 1. Confidence that all ranges hold: 95%.

plan  width  parity  fail %  MB/s  scrub days  drives  cost/year  estimate      low     high  target
   1     20       3     1.5   100          30      80   5,115.84   4.10e-7  4.08e-7  4.11e-7  meets

plan  losses  share  leading causes
   1  89,994  95.5%  2 drives down and hidden damage in 1 piece, then a drive fails
       3,712   3.9%  3 drives down, then a piece is damaged

Recommended: plan 1, 17 data + 3 parity on 1.5% drives, rebuilt at 100 MB/s and scrubbed every 30 days.
It costs 5,115.84 a year, and its odds of a loss are at most 4.11e-7.
