Odds of losing any of 20000 TB within 5 years, against a target of 1.00e-5.
A drive holds 16 TB in pieces of 256 KB. Hidden damage spoils 0.1 pieces a year on each.
Shelves fail at 0% a year, with all of their drives.
Trials per plan: 100,000. Seed: 1. Confidence that all ranges hold: 95%.

plan  width  parity  per shelf  fail %  MB/s  scrub days  drives  shelves   cost/year  estimate      low     high  target
   1     20       2          3     1.5   100          30   1,400      490  114,027.20   1.12e-2  1.12e-2  1.13e-2  misses
   2     20       3          3     1.5   100          30   1,480      518  120,543.04   7.58e-6  7.55e-6  7.60e-6  meets
   3     20       2          1     1.5   100          30   1,400    1,400  159,527.20   1.12e-2  1.12e-2  1.13e-2  misses
   4     20       3          1     1.5   100          30   1,480    1,480  168,643.04   7.58e-6  7.55e-6  7.60e-6  meets

plan  losses  share  leading causes
   1  87,852  93.6%  1 drive down and hidden damage in 1 piece, then a drive fails
       5,255   5.6%  2 drives down, then a piece is damaged
   2  89,994  95.5%  2 drives down and hidden damage in 1 piece, then a drive fails
       3,712   3.9%  3 drives down, then a piece is damaged
   3  87,852  93.6%  1 drive down and hidden damage in 1 piece, then a drive fails
       5,255   5.6%  2 drives down, then a piece is damaged
   4  89,994  95.5%  2 drives down and hidden damage in 1 piece, then a drive fails
       3,712   3.9%  3 drives down, then a piece is damaged

Recommended: plan 2, 17 data + 3 parity on 1.5% drives, at most 3 to a shelf, rebuilt at 100 MB/s and scrubbed every 30 days.
It costs 120,543.04 a year, and its odds of a loss are at most 7.60e-6.
