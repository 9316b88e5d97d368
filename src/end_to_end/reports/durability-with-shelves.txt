Odds of losing any of 1000 TB within 1 year, against a target of 1.00e-3.
A drive holds 16 TB in pieces of 256 KB. Hidden damage spoils 0.1 pieces a year on each.
Shelves fail at 0.001% a year, with all of their drives.
Trials per plan: 100,000. Seed: 1. Confidence that all ranges hold: 95%.

plan  width  parity  per shelf  fail %  MB/s  scrub days  drives  shelves  cost/year  estimate      low     high     durability  target
   1      6       2          6     1.5   100          30      96       16   6,339.01   1.69e-4  1.68e-4  1.70e-4  99.983000000%  meets
   2      6       2          2     1.5   100          30      96       48   6,739.01   1.83e-5  1.82e-5  1.84e-5  99.998160000%  meets

plan  losses  share  leading causes
   1  88,161  94.4%  a shelf fails
       4,805   5.1%  1 drive down and hidden damage in 1 piece, then a drive fails
   2  43,675  47.9%  1 drive down and hidden damage in 1 piece, then a drive fails
      38,418  42.1%  hidden damage in 1 piece, then a shelf fails
       4,648   5.1%  2 drives down after a shelf failure, then a piece is damaged

Recommended: plan 1, 4 data + 2 parity on 1.5% drives, at most 6 to a shelf, rebuilt at 100 MB/s and scrubbed every 30 days.
It costs 6,339.01 a year, and its odds of a loss are at most 1.70e-4.
By that figure, its durability over 1 year is 99.983000000%.
Under this plan, one shelf failure alone can lose data.
