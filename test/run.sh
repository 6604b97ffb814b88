#!/bin/sh
# Tests the output and exit codes of the built program, $PROGRAM. It runs in an empty folder.
set -eu

printf '%s\n' show,episode,breaks News,1,2 > episodes.csv
printf '%s\n' show,episode,country,week,downloads \
  News,1,GB,2027-W02,50 News,1,US,2027-W02,100 > forecast.csv
printf '%s\n' order,advertiser,priority,plays,shows,countries,weeks \
  broad,A,1,150,,, narrow,B,2,120,,GB, > orders.csv

"$PROGRAM" plan . > out
printf '%s\n' week,show,country,order,plays \
  2027-W02,News,GB,narrow,100 2027-W02,News,US,broad,150 | diff - out

"$PROGRAM" shortfalls . > out
printf '%s\n' order,advertiser,ordered,planned,missing narrow,B,120,100,20 | diff - out

"$PROGRAM" sellable . --show News > out
echo 50 | diff - out

code=0
"$PROGRAM" plan missing 2> err || code=$?
[ "$code" = 2 ]
grep -q 'no such file or folder' err

# Only the built program shows what the runtime itself prints about a link.
mkdir in
printf '%s\n' show,episode,breaks S,1,1 > in/episodes.csv
printf '%s\n' show,episode,country,week,downloads \
  S,1,US,2027-W01,200 S,1,US,2027-W02,40 S,1,US,2027-W03,200 > in/forecast.csv
echo order,advertiser,priority,plays,shows,countries,weeks | tee good.csv > in/good.csv

ln -s ../good.csv in/orders.csv
for command in plan shortfalls pacing sellable; do
  code=0
  "$PROGRAM" "$command" in > out 2> err || code=$?
  [ "$code" = 2 ]
  diff /dev/null out
  echo "commitments: in/orders.csv: it's a link to outside the folder" | diff - err
done

ln -sf good.csv in/orders.csv
"$PROGRAM" sellable in > out
echo 440 | diff - out

# A plan that was lost mustn't look like one that was saved. Only some systems have a full device.
if [ -c /dev/full ]; then
  code=0
  "$PROGRAM" plan . > /dev/full 2> err || code=$?
  [ "$code" = 3 ]
  grep -q 'output was lost' err
fi
