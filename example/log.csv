program,producer,slot,in,out
Evening News,ann@tv.example,18:00,18:00:00;00,18:29:30;00
Garden Hour,bob@tv.example,18:30,18:30:00;00,18:58:12;15
The Long Read,cy@tv.example,19:00,19:00:00;00,20:00:00;00
Late Review,ann@tv.example,23:30,23:30:00;00,00:14:31;10
