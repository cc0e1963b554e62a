stop_id,stop_name,stop_lat,stop_lon
100,Station,53.400,-1.500
101,Market,53.410,-1.500
102,Library,53.430,-1.500
103,Hospital,53.450,-1.500
104,Moor Top,53.460,-1.500
105,College,53.410,-1.450
202,Library,53.430,-1.501
