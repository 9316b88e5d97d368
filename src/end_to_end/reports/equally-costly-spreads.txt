Odds of losing any of 1000 TB within 5 years, against a target of 1.00e-3.
A drive holds 16 TB in pieces of 256 KB. Hidden damage spoils 0.1 pieces a year on each.
Shelves fail at 0% a year, with all of their drives.
Trials per plan: 100,000. Seed: 1. Confidence that all ranges hold: 95%.

plan  width  parity  per shelf  fail %  MB/s  scrub days  drives  shelves  cost/year  estimate      low     high  target
   1      6       2        256     1.5   100          30      96       16   6,339.01   4.74e-5  4.73e-5  4.75e-5  meets
   2      6       2          6     1.5   100          30      96       16   6,339.01   4.74e-5  4.73e-5  4.75e-5  meets
   3      6       2          2     1.5   100          30      96       48   6,739.01   4.74e-5  4.73e-5  4.75e-5  meets

plan  losses  share  leading causes
   1  91,555  93.2%  1 drive down and hidden damage in 1 piece, then a drive fails
       5,793   5.9%  2 drives down, then a piece is damaged
   2  91,555  93.2%  1 drive down and hidden damage in 1 piece, then a drive fails
       5,793   5.9%  2 drives down, then a piece is damaged
   3  91,555  93.2%  1 drive down and hidden damage in 1 piece, then a drive fails
       5,793   5.9%  2 drives down, then a piece is damaged

Recommended: plan 1, 4 data + 2 parity on 1.5% drives, at most 256 to a shelf, rebuilt at 100 MB/s and scrubbed every 30 days.
It costs 6,339.01 a year, and its odds of a loss are at most 4.75e-5.
Under this plan, one shelf failure alone can lose data.
