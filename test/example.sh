#!/bin/sh
# Follows README.md with the example: plan, ask for places, have them granted, and plan again.
set -e

cp -R "$(dirname "$0")/../example" in
"$PROGRAM" report in > first
"$PROGRAM" report in | cmp - first
grep -qx 'Students ready: 8 of 12' first
grep -qx 'General ICU: Intensive care, 11 student-weeks more' first

"$PROGRAM" blocks in --if-granted > granted.csv
"$PROGRAM" requests in |
  awk '$2 ~ /^20..-/ { print "General ICU,New," $2 "," $3 "," $5 }' > new_places
cat new_places >> in/supervisors.csv
mv granted.csv in/booked.csv

"$PROGRAM" summary in | grep -qx 'Students ready: 12 of 12'
"$PROGRAM" blocks in | cmp - in/booked.csv
