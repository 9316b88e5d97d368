Odds of losing any of 1000 TB within 5 years, against a target of 1.00e-6.
A drive holds 16 TB in pieces of 256 KB. Hidden damage spoils 0.1 pieces a year on each.
Trials per plan: 100,000. Seed: 1. Confidence that all ranges hold: 95%.

plan  width  parity  fail %  MB/s  scrub days  drives  cost/year  estimate      low     high     durability  target
   1     20       4       5   100      365.25      80   4,972.80   1.25e-7  1.24e-7  1.27e-7  99.999987300%  meets

plan  losses  share  leading causes
   1  49,137  99.6%  3 drives down and hidden damage in 1 piece, then a drive fails

Recommended: plan 1, 16 data + 4 parity on 5% drives, rebuilt at 100 MB/s and scrubbed every 365.25 days.
It costs 4,972.80 a year, and its odds of a loss are at most 1.27e-7.
By that figure, its durability over 5 years is 99.999987300%.
