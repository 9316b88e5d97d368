Odds of losing any of 1000 TB within 5 years, against a target of 1.00e-6.
A drive holds 16 TB in pieces of 256 KB. Hidden damage spoils 0.1 pieces a year on each.
Trials per plan: 100,000. Seed: 1. Confidence that all ranges hold: 95%.

plan  width  parity  fail %  MB/s  scrub days  drives  cost/year  estimate      low     high     durability  target
   1     10       2     1.5   100          30      80   5,115.84   1.40e-4  1.39e-4  1.41e-4  99.985900000%  misses
   2     20       2     1.5   100          30      80   5,115.84   6.46e-4  6.43e-4  6.48e-4  99.935200000%  misses
   3     20       3     1.5   100          30      80   5,115.84   4.10e-7  4.08e-7  4.11e-7  99.999958900%  meets
   4     10       3     1.5   100          30      90   5,755.32   4.12e-8  4.11e-8  4.13e-8  99.999995870%  meets

plan  losses  share  leading causes
   1  90,380  93.3%  1 drive down and hidden damage in 1 piece, then a drive fails
       5,628   5.8%  2 drives down, then a piece is damaged
   2  87,852  93.6%  1 drive down and hidden damage in 1 piece, then a drive fails
       5,255   5.6%  2 drives down, then a piece is damaged
   3  89,994  95.5%  2 drives down and hidden damage in 1 piece, then a drive fails
       3,712   3.9%  3 drives down, then a piece is damaged
   4  92,882  95.5%  2 drives down and hidden damage in 1 piece, then a drive fails
       3,820   3.9%  3 drives down, then a piece is damaged

Recommended: plan 3, 17 data + 3 parity on 1.5% drives, rebuilt at 100 MB/s and scrubbed every 30 days.
It costs 5,115.84 a year, and its odds of a loss are at most 4.11e-7.
By that figure, its durability over 5 years is 99.999958900%.
