Odds of losing any of 1000 TB within 5 years, against a target of 2.00e-2.
A drive holds 16 TB in pieces of 256 KB. Hidden damage spoils 0.001 pieces a year on each.
Trials per plan: 100,000. Seed: 1. Confidence that all ranges hold: 95%.

plan  width  parity  fail %  MB/s  scrub days  drives  cost/year  estimate      low     high  target
   1    100       2       5   100       never     100   6,200.00   1.86e-2  1.81e-2  1.91e-2  meets

plan  losses  share  leading causes
   1   6,960  60.4%  1 drive down and hidden damage in 1 piece, then a drive fails
       4,466  38.8%  2 drives down, then a drive fails

Recommended: plan 1, 98 data + 2 parity on 5% drives, rebuilt at 100 MB/s and never scrubbed.
It costs 6,200.00 a year, and its odds of a loss are at most 1.91e-2.
This plan relies on rebuilds to repair hidden damage. If yours don't, its risk is higher.
