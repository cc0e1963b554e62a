trip_id,arrival_time,departure_time,stop_id,stop_sequence
7-north,07:00:00,07:00:00,100,1
7-north,07:05:00,07:05:00,101,2
7-north,07:15:00,07:15:00,102,3
7-north,07:25:00,07:25:00,103,4
7-north,07:30:00,07:30:00,104,5
7-south,07:00:00,07:00:00,104,1
7-south,07:15:00,07:15:00,202,2
7-south,07:30:00,07:30:00,100,3
12-east,07:00:00,07:00:00,100,1
12-east,07:05:00,07:05:00,101,2
12-east,07:20:00,07:20:00,105,3
