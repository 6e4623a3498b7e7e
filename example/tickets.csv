id,status,queue,assignee,customer,priority,age_days,replies
T1,open,billing,ann,Acme,1,10,2
T2,open,network,,Zoë & Co,4,0,0
T3,new,,bob,,,21,
T4,closed,billing,,Acme,5,30,6
