Odds of losing any of 1000 TB within 5 years, against a target of 1.00e-6.
A drive holds 16 TB in pieces of 256 KB. Hidden damage spoils 0 pieces a year on each.
Shelves fail at 1000% a year, with all of their drives.
Trials per plan: 200. Seed: 1. Confidence that all ranges hold: 95%.

plan  width  parity  per shelf    fail %  MB/s  scrub days  drives  shelves  cost/year  estimate      low    high  target
   1      4       2          2  0.000001  0.01          30     128       64   7,929.37    1.00e0  9.99e-1  1.00e0  misses

plan  losses   share  leading causes
   1     200  100.0%  2 drives down after a shelf failure, then a shelf fails

No plan is recommended, since none has an upper end that meets the target.
