Odds of losing any of 1000 TB within 5 years, against a target of 1.00e-10.
A drive holds 16 TB in pieces of 256 KB. Hidden damage spoils 0.1 pieces a year on each.
Trials per plan: 300,000. Seed: 1. Confidence that all ranges hold: 95%.

plan  width  parity  fail %  MB/s  scrub days  drives  cost/year  estimate       low      high     durability  target
   1     20       4     1.5   100          30      80   5,115.84  1.65e-10  1.64e-10  1.65e-10  99.999999983%  misses
   2     12       4     1.5   100          30      96   6,139.01  1.73e-11  1.72e-11  1.73e-11  99.999999998%  meets
   3     16       4     1.5   100          30      96   6,139.01  7.05e-11  7.03e-11  7.06e-11  99.999999992%  meets
   4     14       4     1.5   100          30      98   6,266.90  3.79e-11  3.78e-11  3.80e-11  99.999999996%  meets

plan   losses  share  leading causes
   1  273,740  96.6%  3 drives down and hidden damage in 1 piece, then a drive fails
        8,351   2.9%  4 drives down, then a piece is damaged
   2  280,674  96.6%  3 drives down and hidden damage in 1 piece, then a drive fails
        8,676   3.0%  4 drives down, then a piece is damaged
   3  277,197  96.6%  3 drives down and hidden damage in 1 piece, then a drive fails
        8,411   2.9%  4 drives down, then a piece is damaged
   4  278,811  96.6%  3 drives down and hidden damage in 1 piece, then a drive fails
        8,708   3.0%  4 drives down, then a piece is damaged

Recommended: plan 2, 8 data + 4 parity on 1.5% drives, rebuilt at 100 MB/s and scrubbed every 30 days.
It costs 6,139.01 a year, and its odds of a loss are at most 1.73e-11.
By that figure, its durability over 5 years is 99.999999998%.
