Odds of losing any of 1000 TB within 5 years, against a target of 1.00e-7.
A drive holds 8.64 TB in pieces of 256 KB. Hidden damage spoils 0.1 pieces a year on each.
Trials per plan: 100,000. Seed: 1. Confidence that all ranges hold: 95%.

plan  width  parity  fail %  MB/s  scrub days  drives  cost/year  estimate      low     high  target
   1     20       3     1.5   100       never     140   8,680.00   2.30e-6  2.25e-6  2.35e-6  misses
   2     20       3     1.5   100           1     140  13,098.06   1.24e-8  1.23e-8  1.25e-8  meets

plan  losses  share  leading causes
   1  17,849  99.9%  2 drives down and hidden damage in 1 piece, then a drive fails
   2  56,375  56.6%  2 drives down and hidden damage in 1 piece, then a drive fails
      37,541  37.7%  3 drives down, then a piece is damaged
       5,650   5.7%  3 drives down, then a drive fails

Recommended: plan 2, 17 data + 3 parity on 1.5% drives, rebuilt at 100 MB/s and scrubbed every 1 day.
It costs 13,098.06 a year, and its odds of a loss are at most 1.25e-8.
