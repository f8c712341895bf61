from,to,name
2027-12-20,2027-12-31,Winter
2028-04-10,2028-04-21,Spring
2028-07-24,2028-09-01,Summer
2028-12-25,2029-01-05,Winter
2029-03-26,2029-04-06,Spring
