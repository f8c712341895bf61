student,from,to
Elena Rossi,2028-01-10,2028-03-31
