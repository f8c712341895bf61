student,specialty,hours
Ben Carter,Fundamentals,225
Grace Kim,Fundamentals,202.5
Grace Kim,Community,120
