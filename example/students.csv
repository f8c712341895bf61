student,home,travel_limit_minutes
Amara Okafor,Centre,60
Ben Carter,Centre,60
Chloe Dubois,Northfield,75
Dev Sharma,Northfield,75
Elena Rossi,Harbour,60
Farid Aziz,Centre,40
Grace Kim,Centre,90
Hugo Silva,Hill Farms,90
Isla Murray,Harbour,60
Jonas Weber,Northfield,75
Keisha Brown,Centre,60
Liam Walsh,Hill Farms,90
