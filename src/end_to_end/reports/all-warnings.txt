Odds of losing any of 1000 TB within 1 year, against a target of 9.00e-1.
A drive holds 16 TB in pieces of 256 KB. Hidden damage spoils 0.1 pieces a year on each.
Shelves fail at 0.001% a year, with all of their drives.
Trials per plan: 10,000. Seed: 1. Confidence that all ranges hold: 95%.

plan  width  parity  per shelf  fail %  MB/s  scrub days  drives  shelves  cost/year  estimate      low     high     durability  target
   1     40       4          5       8   1.5         120      80       16   5,641.36   1.63e-1  1.50e-1  1.76e-1  82.400000000%  meets

plan  losses  share  leading causes
   1     591  60.2%  3 drives down and hidden damage in 1 piece, then a drive fails
         213  21.7%  4 drives down, then a piece is damaged
         177  18.0%  4 drives down, then a drive fails

Recommended: plan 1, 36 data + 4 parity on 8% drives, at most 5 to a shelf, rebuilt at 1.5 MB/s and scrubbed every 120 days.
It costs 5,641.36 a year, and its odds of a loss are at most 1.76e-1.
By that figure, its durability over 1 year is 82.400000000%.
Under this plan, one shelf failure alone can lose data.
This plan relies on rebuilds to repair hidden damage. If yours don't, its risk is higher.
This plan's scrubs have to read a drive faster than it's rebuilt. Check that your drives can.
