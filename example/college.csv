start,exam,long_commute_minutes
2027-09-06,2029-06-18,45
