specialty,hours,block_weeks,prerequisites
Fundamentals,225,6,
Medical,300,4,Fundamentals
Surgical,300,4,Fundamentals
Community,180,6,
Mental health,150,4,Fundamentals
Children,150,4,Fundamentals
Intensive care,150,4,Medical;Surgical
