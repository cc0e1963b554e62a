trip_id,start_time,end_time,headway_secs,exact_times
7-north,07:00:00,10:00:00,600,1
7-south,07:05:00,10:00:00,600,1
12-east,07:25:00,10:00:00,1800,1
