Odds of losing any of 16 TB within 1 year, against a target of 2.50e-400.
A drive holds 16 TB in pieces of 256 KB. Hidden damage spoils 0 pieces a year on each.
Trials per plan: 10,000. Seed: 1. Confidence that all ranges hold: 95%.

plan  width  parity  fail %  MB/s  scrub days  drives  cost/year   estimate        low       high  target
   1    101     100     1.5   100       never     101   6,262.00  1.93e-412  1.92e-412  1.94e-412  meets

plan  losses   share  leading causes
   1   9,871  100.0%  100 drives down, then a drive fails

Recommended: plan 1, 1 data + 100 parity on 1.5% drives, rebuilt at 100 MB/s and never scrubbed.
It costs 6,262.00 a year, and its odds of a loss are at most 1.94e-412.
