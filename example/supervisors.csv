site,supervisor,from,to,students
Rowan House,M. Achebe,2027-09-06,2029-06-15,3
Rowan House,T. Lund,2027-09-06,2028-03-31,3
General Ward 3,R. Patel,2027-09-06,2029-06-15,1
Coast Ward A,S. Moreau,2027-09-06,2029-06-15,2
General Ward 7,J. Kowalski,2027-09-06,2029-06-15,1
Coast Ward B,A. Haddad,2027-09-06,2029-06-15,2
District Team,L. Fraser,2027-09-06,2029-06-15,2
Larch Unit,D. Osei,2027-09-06,2029-06-15,1
Children's Ward,H. Tanaka,2028-01-03,2029-06-15,1
General ICU,C. Novak,2028-09-04,2029-06-15,1
