Odds of losing any of 1000 TB within 5 years, against a target of 3.00e-8.
A drive holds 16 TB in pieces of 256 KB. Hidden damage spoils 0.1 pieces a year on each.
Trials per plan: 100,000. Seed: 1. Confidence that all ranges hold: 95%.

plan  width  parity  fail %  MB/s  scrub days  drives  cost/year  estimate      low     high  target
   1     20       3     1.5   100          30      80   5,115.84   4.10e-7  4.08e-7  4.11e-7  misses
   2     20       3     1.5   100           1      80   9,635.20   3.32e-8  3.32e-8  3.33e-8  misses
   3     20       3     1.5   100        0.25      80  23,660.80   2.29e-8  2.29e-8  2.30e-8  meets

plan  losses  share  leading causes
   1  89,994  95.5%  2 drives down and hidden damage in 1 piece, then a drive fails
       3,712   3.9%  3 drives down, then a piece is damaged
   2  50,674  51.0%  3 drives down, then a piece is damaged
      41,191  41.4%  2 drives down and hidden damage in 1 piece, then a drive fails
       7,529   7.6%  3 drives down, then a drive fails
   3  73,499  73.9%  3 drives down, then a piece is damaged
      14,954  15.0%  2 drives down and hidden damage in 1 piece, then a drive fails
      11,061  11.1%  3 drives down, then a drive fails

Recommended: plan 3, 17 data + 3 parity on 1.5% drives, rebuilt at 100 MB/s and scrubbed every 0.25 days.
It costs 23,660.80 a year, and its odds of a loss are at most 2.30e-8.
This plan's scrubs have to read a drive faster than it's rebuilt. Check that your drives can.
