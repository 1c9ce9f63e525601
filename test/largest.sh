#!/bin/sh
# Runs the largest inputs through each command of the built program, $PROGRAM.
set -e

# Prints 500 of the dearest stations on ground $1, with the link $2 between them.
largest_site() {
  awk -v ground="$1" -v link="$2" 'BEGIN {
    for (i = 1; i <= 500; i++) {
      if (i > 1) print link
      print "station s" i, 100000, ground, 1000, 1000
    }
  }'
}

# The walls force a staircase, whose cheapest and lowest place has s251 on the ground.
largest_site 100 'wall 0.1 50' > site
timeout 10 "$PROGRAM" solve site > plan
grep -qx 'station s251 100.00 0.000' plan
timeout 10 "$PROGRAM" check site plan > out
diff - out <<END
cut 313750000.0000
fill 311250000.0000
net -2500000.0000
cost 625000000000.000000
excess 0.000000
END
timeout 10 "$PROGRAM" ranges site > out
grep -qx 'station s1 50.00 100.10' out
grep -qx 'station s500 99.90 150.00' out

# The dearest plan costs more than 64 bits hold.
largest_site -500 'grade 1000 -100 100' > site
awk '$1 == "station" { print $1, $2, 10000 }' site > plan
code=0
"$PROGRAM" check site plan > out || code=$?
test "$code" = 1
test "$(grep -c '^high ' out)" = 500
test "$(tail -n 1 out)" = 'cost 525000000000000.000000'

# Lines have no limit: this one has 20 MB each of blanks, leading zeros and comment.
run_of() { head -c 20000000 /dev/zero | tr '\0' "$1"; }
{ printf 'station a'; run_of ' '; run_of 0; printf '1 2 1 1 #'; run_of x; } \
  | "$PROGRAM" solve - > out
grep -qx 'station a 2.00 0.000' out
