program,producer,slot,part,in,out
Quiz Night,Ann@tv.example,20:00,2 of 3,20:10:00;00,20:17:00;02
Headlines,bob@tv.example,20:08,,20:08:00;02,20:09:00;02
Trailer,ann@tv.example,20:18,1 of 1,20:18:00;02,20:18:20;02
Quiz Night,ann@tv.example,20:00,3 of 3,20:20:00;00,20:27:30;00
Quiz Night,ann@tv.example,20:00,1 of 3,20:00:00;00,20:07:30;00
