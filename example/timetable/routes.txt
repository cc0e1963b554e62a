route_id,route_short_name,route_type
r7,7,3
r12,12,3
