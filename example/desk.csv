id,status,queue,assignee,customer,priority,age_days,replies
T1,open,billing,ann,Acme,1,2,1
T2,new,network,,Acme,4,0,0
T3,closed,network,bob,Bolt,3,65,4
T4,open,spam,,Acme,,40,2
