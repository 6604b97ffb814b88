#!/bin/sh
# Tests the output and exit codes of the built program, $PROGRAM. It runs in an empty folder.
set -eu

printf '%s\n' show,episode,breaks News,1,2 > episodes.csv
printf '%s\n' show,episode,country,week,downloads \
  News,1,GB,2027-W02,50 News,1,US,2027-W02,100 > forecast.csv
printf '%s\n' order,advertiser,priority,plays,shows,countries,weeks \
  broad,A,1,150,,, narrow,B,2,120,,GB, > orders.csv

"$PROGRAM" plan . > out
printf '%s\n' week,show,country,order,plays \
  2027-W02,News,GB,narrow,100 2027-W02,News,US,broad,150 | diff - out

"$PROGRAM" shortfalls . > out
printf '%s\n' order,advertiser,ordered,planned,missing narrow,B,120,100,20 | diff - out

"$PROGRAM" sellable . --show News > out
echo 50 | diff - out

code=0
"$PROGRAM" plan missing 2> err || code=$?
[ "$code" = 2 ]
grep -q 'no such file or folder' err

# A plan that was lost mustn't look like one that was saved. Only some systems have a full device.
if [ -c /dev/full ]; then
  code=0
  "$PROGRAM" plan . > /dev/full 2> err || code=$?
  [ "$code" = 3 ]
  grep -q 'output was lost' err
fi
