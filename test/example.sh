#!/bin/sh
# Takes the example through a course: plan, ask for places, book those granted, and plan again.
set -e

cp -R "$(dirname "$0")/../example" in
"$PROGRAM" report in > first
"$PROGRAM" report in | cmp - first
grep -qx 'Students ready: 8 of 12' first
grep -qx 'General ICU: Intensive care, 11 student-weeks more' first

"$PROGRAM" blocks in --if-granted > granted.csv
"$PROGRAM" requests in |
  awk '$2 ~ /^20..-/ { print "General ICU,New," $2 "," $3 "," $5 }' > new_places
cat new_places >> in/supervisors.csv
mv granted.csv in/booked.csv

"$PROGRAM" summary in | grep -qx 'Students ready: 12 of 12'
"$PROGRAM" blocks in | cmp - in/booked.csv

# Publish that plan, and repair it after a sick day in someone's first week.
mv in/booked.csv in/published.csv
first_row=$(sed -n 2p in/published.csv)
student=$(echo "$first_row" | cut -d, -f1)
monday=$(echo "$first_row" | cut -d, -f3)
echo "$student,$monday,$monday" >> in/absences.csv
printf 'start,exam,long_commute_minutes,replan_from\n2027-09-06,2029-06-18,45,2028-01-03\n' > in/college.csv
test "$("$PROGRAM" changes in | sed 1d | cut -d, -f1 | uniq)" = "$student"

"$PROGRAM" blocks in > plan.csv && mv plan.csv in/published.csv
test "$("$PROGRAM" changes in)" = student,change,site,from,to,reason
