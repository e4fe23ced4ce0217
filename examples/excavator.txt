Invoice H-1042/1 for Okafor Groundworks
2026-06-01 to 2026-06-14, final
Day             Machine  Hours    Charge  Why
Mon 2026-06-01  EX-14     ~7.0    180.00  on hire
Tue 2026-06-02  EX-14     ~0.0      0.00  rain day
Wed 2026-06-03  EX-14     ~7.0    180.00  on hire
Thu 2026-06-04  EX-14      3.5    180.00  rain day, but EX-14 ran 3.5 h that day
Fri 2026-06-05  EX-14      7.5    180.00  on hire
Sat 2026-06-06  EX-14     ~0.0      0.00  free weekend
Sun 2026-06-07  EX-14     ~6.0    180.00  free weekend, but EX-14 ran 6.0 h from 2026-06-06 to 2026-06-07
  Subtotal                31.0    900.00  5 days at 180.00, within the 40.0 h included
Mon 2026-06-08  EX-14    ~10.0    270.00  on hire
Tue 2026-06-09  EX-14     ~0.0      0.00  broken down
Wed 2026-06-10  EX-22    ~10.7    270.00  on hire; replaces EX-14
Thu 2026-06-11  EX-22    ~10.7    270.00  on hire
Fri 2026-06-12  EX-22    ~10.6    270.00  on hire
Sat 2026-06-13  EX-22     ~0.0      0.00  free weekend
Sun 2026-06-14  EX-22     ~0.0      0.00  free weekend
  Subtotal                42.0  1,080.00  4 days at 270.00 for double shift, over the 32.0 h included (hours going by the breakdown report)
Total                           1,980.00

Invoice H-1042/2 for Okafor Groundworks
2026-06-15 to 2026-06-18, final
Day             Machine  Hours  Charge  Why
Mon 2026-06-15  EX-22     ~6.5  180.00  on hire
Tue 2026-06-16  EX-22     ~6.5  180.00  on hire
Wed 2026-06-17  EX-22     ~0.0    0.00  called off hire
Thu 2026-06-18  EX-22     ~0.0    0.00  called off hire
  Subtotal                13.0  360.00  2 days at 180.00, within the 16.0 h included
Total                           360.00
