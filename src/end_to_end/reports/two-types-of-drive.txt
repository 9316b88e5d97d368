Odds of losing any of 1000 TB within 5 years, against a target of 1.00e-6.
A drive holds 16 TB in pieces of 256 KB. Hidden damage spoils 0.1 pieces a year on each.
Trials per plan: 20,000. Seed: 1. Confidence that all ranges hold: 95%.
Left out: width 3 with parity 3 has no room for data.

plan  width  parity  fail %  MB/s  scrub days  drives  cost/year  estimate      low     high  target
   1     12       2     2.5   100          30      84   5,371.63   6.23e-4  6.19e-4  6.26e-4  misses
   2     12       3     2.5   100          30      84   5,371.63   3.48e-7  3.45e-7  3.50e-7  meets
   3     12       2       1   100          30      84   7,891.63   9.92e-5  9.87e-5  9.97e-5  misses
   4     12       3       1   100          30      84   7,891.63   2.23e-8  2.21e-8  2.24e-8  meets
   5      3       2     2.5   100          30     189  12,086.17   2.63e-5  2.62e-5  2.64e-5  misses
   6      3       2       1   100          30     189  17,756.17   4.18e-6  4.17e-6  4.19e-6  misses

plan  losses  share  leading causes
   1  17,836  92.9%  1 drive down and hidden damage in 1 piece, then a drive fails
       1,106   5.8%  2 drives down, then a piece is damaged
         263   1.4%  2 drives down, then a drive fails
   2  18,314  95.2%  2 drives down and hidden damage in 1 piece, then a drive fails
         741   3.9%  3 drives down, then a piece is damaged
   3  18,167  94.2%  1 drive down and hidden damage in 1 piece, then a drive fails
         995   5.2%  2 drives down, then a piece is damaged
   4  18,494  95.5%  2 drives down and hidden damage in 1 piece, then a drive fails
         801   4.1%  3 drives down, then a piece is damaged
   5  18,421  92.8%  1 drive down and hidden damage in 1 piece, then a drive fails
       1,146   5.8%  2 drives down, then a piece is damaged
         273   1.4%  2 drives down, then a drive fails
   6  18,612  93.7%  1 drive down and hidden damage in 1 piece, then a drive fails
       1,136   5.7%  2 drives down, then a piece is damaged

Recommended: plan 2, 9 data + 3 parity on 2.5% drives, rebuilt at 100 MB/s and scrubbed every 30 days.
It costs 5,371.63 a year, and its odds of a loss are at most 3.50e-7.
