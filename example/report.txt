Feature:           search-v1
Today:             2027-01-07
Permitted stage:   one-hour outage (3 of 5)
Earliest removal:  2027-02-01, if there are no more calls or gaps in the log
Held open by:      ads, maps, payroll

Blocking one-day outage:
  ads      2 days left  called on 2027-01-05
  payroll  6 days left  notice has run since 2026-12-14

Blocking removal:
  (usage log)  2 days left   2026-12-29 is missing
  ads          9 days left   called on 2027-01-05
  maps         25 days left  has an extension through 2027-01-31
  payroll      21 days left  notice has run since 2026-12-14

Team     Told        Replacement  Clock from  Last call   Quiet
ads      2026-11-02  2026-11-16   2026-11-16  2027-01-05  1 day
maps     2026-11-02  2026-11-16   2026-11-16  2026-12-27  8 days
payroll  2026-12-14  2026-11-16   2026-12-14  -           8 days

Returned after going quiet:
  ads  on 2027-01-05, after 6 days

The usage log begins on 2026-12-26, and lacks:
  2026-12-29
