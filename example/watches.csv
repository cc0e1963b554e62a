date,stop,from,until,volunteer
2027-01-08,101,07:00,08:00,Ann
2027-01-08,101,08:00,08:50,Bo
2027-01-08,103,07:20,09:00,Cy
