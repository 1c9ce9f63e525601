#!/bin/sh
# Runs the largest inputs through each command of the built program, $PROGRAM.
set -e

# Prints 500 of the dearest stations on ground $1, with the link $2 between them.
largest_site() {
  awk -v ground="$1" -v link="$2" 'BEGIN {
    for (i = 1; i <= 500; i++) {
      if (i > 1) print link
      print "station s" i, 100000, ground, 1000, 1000
    }
  }'
}

# The walls force a staircase, whose cheapest and lowest place has s251 on the ground.
largest_site 100 'wall 0.1 50' > site
timeout 10 "$PROGRAM" solve site > plan
grep -qx 'station s251 100.00 0.000' plan
timeout 10 "$PROGRAM" check site plan > out
diff - out <<END
cut 313750000.0000
fill 311250000.0000
net -2500000.0000
cost 625000000000.000000
excess 0.000000
END
timeout 10 "$PROGRAM" ranges site > out
grep -qx 'station s1 50.00 100.10' out
grep -qx 'station s500 99.90 150.00' out

# The most work: every range is 100 m, and every wall can be free or in any of four bands.
largest_site 100 'wall 0 50 1000 10 10000 9 20 5000 1000000 30 1 0 40 7000 5' > site
timeout 10 "$PROGRAM" solve site > plan
test "$(grep -c '^station s[0-9]* 100.00 0.000$' plan)" = 500
timeout 10 "$PROGRAM" check site plan > out
test "$(tail -n 1 out)" = 'excess 0.000000'

# The staircase again, with walls whose only free height is 0.11 m.
largest_site 100 'wall 0.1 50 1000 0 10000 1000000 0.1 0 0 0.11 10000 1000000 25 1 1' \
  | sed 's/100000 100 1000 1000/1 100 1 1/' > site
timeout 10 "$PROGRAM" solve site > plan
test "$(grep -c '^wall 0.11 0.000000$' plan)" = 499
timeout 10 "$PROGRAM" check site plan > out
diff - out <<END
cut 3451.2500
fill 3423.7500
net -27.5000
walls 0.000000
cost 6875.000000
excess 0.000000
END

# The ground climbs 1 cm at each wall, for free but for the setup fee, so a plan is chosen twice.
# Levelling it costs 625, and at that fee the level plan loses the tie, since it starts higher.
for fee in 625 625.01 1000000; do
  echo "setup $fee" > site
  largest_site 100 'wall 0 50 1000 10 10000 9 20 5000 1000000 30 1 0 40 7000 5' \
    | awk '$1 == "station" { $0 = $1 " " $2 " 1 " (100 + 0.01 * n++) " 1 1" } { print }' >> site
  timeout 10 "$PROGRAM" solve site > plan
  if [ "$fee" = 625 ]; then rise=0.01 paid=625; else rise=0.00 paid=0; fi
  test "$(grep -c "^wall $rise 0.000000$" plan)" = 499
  timeout 10 "$PROGRAM" check site plan > out
  grep -qx "setup $paid.000000" out
  grep -qx 'cost 625.000000' out
  grep -qx 'excess 0.000000' out
done

# The dearest walls: every other one is 10,500 m high, and the rest fall as far and are free.
largest_site -500 'wall 0 50 1000 0 10000 1000000' > site
awk '$1 == "station" { print $1, $2, (n++ % 2 ? 10000 : -500) }' site > plan
code=0
timeout 10 "$PROGRAM" check site plan > out || code=$?
test "$code" = 1
grep -qx 'walls 26250250000000.000000' out
grep -qx 'cost 288750250000000.000000' out

# The dearest plan costs more than 64 bits hold.
largest_site -500 'grade 1000 -100 100' > site
awk '$1 == "station" { print $1, $2, 10000 }' site > plan
code=0
"$PROGRAM" check site plan > out || code=$?
test "$code" = 1
test "$(grep -c '^high ' out)" = 500
test "$(tail -n 1 out)" = 'cost 525000000000000.000000'

# Lines have no limit: this one has 20 MB each of blanks, leading zeros and comment.
run_of() { head -c 20000000 /dev/zero | tr '\0' "$1"; }
{ printf 'station a'; run_of ' '; run_of 0; printf '1 2 1 1 #'; run_of x; } \
  | "$PROGRAM" solve - > out
grep -qx 'station a 2.00 0.000' out
