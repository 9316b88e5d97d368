Odds of losing any of 1100 TB within 5 years, against a target of 1.00e-2.
A drive holds 16 TB in pieces of 256 KB. Hidden damage spoils 0.1 pieces a year on each.
Trials per plan: 1. Seed: 2. Confidence that all ranges hold: 95%.

plan  width  parity  fail %  MB/s  scrub days  drives  cost/year   estimate      low     high     durability  target
   1     20       2     1.5   100       never      80   4,960.00  none seen  unknown  3.81e-2  96.190000000%  unsure
   2     10       2     1.5   100       never      90   5,580.00    9.21e-3  1.15e-4  9.22e-3  99.078000000%  meets

plan  losses   share  leading causes
   1       0          no loss was seen, but there is still a risk
   2       1  100.0%  1 drive down and hidden damage in 1 piece, then a drive fails

Recommended: plan 2, 8 data + 2 parity on 1.5% drives, rebuilt at 100 MB/s and never scrubbed.
It costs 5,580.00 a year, and its odds of a loss are at most 9.22e-3.
By that figure, its durability over 5 years is 99.078000000%.
This plan relies on rebuilds to repair hidden damage. If yours don't, its risk is higher.
Plan 1 may meet the target. More --trials would narrow its range.
