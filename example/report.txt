TRIPS BY ROUTE
Route  Trips  On time  Early  Late  Turned back  Started short  Missing  Unconfirmed  Unwatched  Also bunched
7         11        7      0     1            1              0        1            0          1             2
12         3        1      0     0            0              0        1            0          1             0

AVERAGE WAIT, IN MINUTES
Route   Hour  Promised  Experienced   Extra  Minutes counted
7      07:00       5.0          8.1     3.1              100
7      08:00       4.8       >= 6.4  >= 1.6              100
12     07:00      15.0         31.0    16.0               60
12     08:00      15.0         18.0     3.0               30
>= means that riders were still waiting when a watch ended.

TRIPS THAT WENT WRONG
Starts            Route  Trip     Bus  Verdict      Details
2027-01-08 07:20  7      7-north  -    missing      due at Market (101) at 07:25, watched from 07:20 to 07:55
2027-01-08 07:40  7      7-north  405  late         14 min late at Hospital (103); bunched with 406 at Market (101) at 07:54
2027-01-08 07:50  7      7-north  406  on time      bunched with 405 at Market (101) at 07:55
2027-01-08 07:55  12     12-east  -    missing      due at Market (101) at 08:00, watched from 07:55 to 08:30
2027-01-08 08:00  7      7-north  407  turned back  last seen at Market (101) at 08:06, never reached Hospital (103)
