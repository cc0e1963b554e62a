date,stop,time,fleet,route
2027-01-08,101,07:05,401,7
2027-01-08,101,07:16,402,7
2027-01-08,101,07:31,550,12
2027-01-08,101,07:36,404,7
2027-01-08,101,07:54,405,
2027-01-08,101,07:55,406,
2027-01-08,101,08:06,407,7
2027-01-08,101,08:16,401,7
2027-01-08,101,08:25,402,7
2027-01-08,101,08:33,?,12
2027-01-08,101,08:36,408,7
2027-01-08,103,07:26,401,
2027-01-08,103,07:37,402,
2027-01-08,103,07:57,404,
2027-01-08,103,08:16,406,
2027-01-08,103,08:19,405,
2027-01-08,103,08:36,401,
2027-01-08,103,08:46,402,
2027-01-08,103,08:57,408,
