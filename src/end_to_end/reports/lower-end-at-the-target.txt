Odds of losing any of 128 TB within 5 years, against a target of 4.00e-10.
A drive holds 16 TB in pieces of 256 KB. Hidden damage spoils 0 pieces a year on each.
Trials per plan: 10,000. Seed: 1. Confidence that all ranges hold: 95%.

plan  width  parity    fail %  MB/s  scrub days  drives  cost/year  estimate       low      high  target
   1      8       0  1.001e-9   100       never       8     496.00  4.00e-10  4.00e-10  4.01e-10  unsure

plan  losses   share  leading causes
   1  10,000  100.0%  a drive fails

No plan is recommended, since none has an upper end that meets the target.
