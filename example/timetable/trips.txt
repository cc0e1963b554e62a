route_id,service_id,trip_id,direction_id
r7,weekdays,7-north,0
r7,weekdays,7-south,1
r12,weekdays,12-east,0
