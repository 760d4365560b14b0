slot,length,tolerance
18:00,0:29:30,2
18:30,0:28:00,5
19:00,1:00:00,0.5
23:30,0:45:00,10
