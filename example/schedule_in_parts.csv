slot,length,tolerance
20:00,0:22:00,2
20:08,0:01:00,0.5
20:18,0:00:30,1
