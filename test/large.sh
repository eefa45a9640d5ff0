#!/bin/sh
# Runs a log that's longer than a whole excavation's through both outputs. It's all one setup, with
# a bump every 50 checks, so work that grows with the square of a setup's size would show.
set -eu

awk 'BEGIN {
  print "kind,id,height,horizontal,zenith,distance,east,north,elevation"
  print "marker,S,,,,,0,0,50"
  print "marker,M,,,,,0,10,50"
  print "setup,S,1.5,,,,,,"
  print "backsight,M,1.5,0,90,10,,,"
  for (check = 1; check <= 50000; check++) {
    turn = int(check / 50) * 0.2
    for (find = 1; find <= 4; find++) printf "find,F%d-%d,1.5,%.1f,90,4,,,\n", check, find, 90 + turn
    printf "check,M,1.5,%.1f,90,10,,,\n", turn
  }
}' > log.csv

"$PROGRAM" log.csv > report
head -n 1 report > summary
echo '1 setup and 200,000 finds: 196 good, 195,804 corrected, 0 unchecked, 4,000 doubtful.' | diff - summary
test "$(grep -c 'The tripod was bumped' report)" = 1000

# Every find really lay 4 m east of the station.
"$PROGRAM" --csv log.csv > finds.csv
test "$(grep -c ',4.000,0.000,50.000,' finds.csv)" = 200000

# In the wrong unit no check is good, so the whole log is read in both.
code=0
"$PROGRAM" --angles gon log.csv > report 2> err || code=$?
test "$code" = 1
test ! -s report
grep -q 'line 5: .* use --angles degrees' err

# As long a log of free stations, each with the most fixes allowed, of which one has to be left out.
awk 'BEGIN {
  print "kind,id,height,horizontal,zenith,distance,east,north,elevation"
  for (fix = 1; fix <= 12; fix++) printf "marker,M%d,,,,,0,%d,50\n", fix, 2 * fix
  for (station = 0; station < 17000; station++) {
    printf "free,P%d,,,,,,,\n", station
    for (fix = 1; fix <= 12; fix++) {
      printf "fix,M%d,1.5,0,90,%d,,,\n", fix, 2 * fix + (fix == 1 + station % 12)
    }
    print "find,F,1.5,90,90,4,,,"
    print "check,M5,1.5,0,90,10,,,"
  }
}' > free.csv

"$PROGRAM" free.csv > report
test "$(grep -c 'instrument at 0.000 0.000 51.500 ==' report)" = 17000
test "$(grep -c ' 1000  *0  left out$' report)" = 17000

"$PROGRAM" --csv free.csv > finds.csv
test "$(grep -c ',4.000,0.000,50.000,good,' finds.csv)" = 17000

# As long a log of reshots. Each of 80,000 doubtful finds has one, and the first has 90,000 more.
awk 'BEGIN {
  print "kind,id,height,horizontal,zenith,distance,east,north,elevation"
  print "marker,S,,,,,0,0,50"
  print "marker,M,,,,,0,10,50"
  print "setup,S,1.5,,,,,,"
  print "backsight,M,1.5,0,90,10,,,"
  for (find = 1; find <= 80000; find++) printf "find,F%d,1.5,90,90,4,,,\n", find
  print "check,M,1.5,1,90,10,,,"
  for (find = 1; find <= 170000; find++) printf "reshot,F%d,1.5,91,90,4,,,\n", find <= 80000 ? find : 1
}' > reshots.csv

"$PROGRAM" reshots.csv > report
test "$(grep -c 'placed by its reshot on line' report)" = 80000

"$PROGRAM" --csv reshots.csv > finds.csv
test "$(grep -c ',doubtful,4.000,0.000,50.000,placed by its reshot' finds.csv)" = 80000
grep -q '^1,6,,F1,.* on line 250006; reshot: no check follows it in its setup$' finds.csv

# As long a log with one turn, and then nothing but leaning and misnamed checks between sound ones.
awk 'BEGIN {
  print "kind,id,height,horizontal,zenith,distance,east,north,elevation"
  print "marker,S,,,,,0,0,50"
  print "marker,M,,,,,0,10,50"
  print "setup,S,1.5,,,,,,"
  print "backsight,M,1.5,0,90,10,,,"
  print "check,M,1.5,1,90,10,,,"
  for (round = 1; round <= 10000; round++) {
    for (lean = 1; lean <= 10; lean++) printf "check,M,1.5,1,90,%.2f,,,\n", 10 + 0.03 * lean
    for (slip = 1; slip <= 12; slip++) printf "check,M,1.5,%d,90,5,,,\n", 20 * slip
    print "check,M,1.5,1,90,10,,,"
    print "find,F,1.5,91,90,4,,,"
    print "check,M,1.5,1,90,10,,,"
  }
}' > strays.csv

"$PROGRAM" strays.csv > report
test "$(grep -c 'The tripod was bumped' report)" = 1
test "$(grep -c 'this check misses' report)" = 220000
test "$(grep -c ' corrected  *4.000  *0.000  *50.000$' report)" = 10000
