Odds of losing any of 1000 TB within 5 years, against a target of 1.00e-5.
A drive holds 16 TB in pieces of 4 KB. Hidden damage spoils 0.1 pieces a year on each.
Shelves fail at 0.1% a year, with all of their drives.
Trials per plan: 100,000. Seed: 1. Confidence that all ranges hold: 95%.

plan  width  parity  per shelf  fail %  MB/s  scrub days  drives  shelves  cost/year  estimate      low     high  target
   1     10       4          4     1.5   100          30     110       33   8,684.28   1.54e-3  1.53e-3  1.55e-3  misses
   2     10       4          3     1.5   100          30     110       44   9,234.28   5.84e-6  5.83e-6  5.85e-6  meets

plan  losses  share  leading causes
   1  83,850  86.0%  hidden damage in 1 piece, then a shelf fails
      10,265  10.5%  4 drives down after a shelf failure, then a piece is damaged
       1,588   1.6%  1 drive down, then a shelf fails
   2  28,154  28.6%  3 drives down after a shelf failure, then a shelf fails
      23,888  24.2%  1 drive down and hidden damage in 1 piece, then a shelf fails
      23,873  24.2%  3 drives down after a shelf failure and hidden damage in 1 piece, then a drive fails

Recommended: plan 2, 6 data + 4 parity on 1.5% drives, at most 3 to a shelf, rebuilt at 100 MB/s and scrubbed every 30 days.
It costs 9,234.28 a year, and its odds of a loss are at most 5.85e-6.
