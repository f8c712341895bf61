site,specialty,hours_per_week
Rowan House,Fundamentals,37.5
General Ward 3,Medical,37.5
Coast Ward A,Medical,37.5
General Ward 7,Surgical,37.5
Coast Ward B,Surgical,37.5
District Team,Community,30
Larch Unit,Mental health,37.5
Children's Ward,Children,37.5
General ICU,Intensive care,37.5
