#!/bin/sh
# Changes real files while the built program, $PROGRAM, is reading them.
set -e

if [ ! -r /proc/self/io ]; then
  echo "it needs /proc to see how far the program has read" > "$SKIP_FILE"
  exit 0
fi

yes '# notes' | head -c 60000000 > comments

# Whether the process $1 is still there, and has read less than $2 bytes.
has_read_under() { read -r _ count 2> /dev/null < "/proc/$1/io" && [ "$count" -lt "$2" ]; }

# Runs the program with the arguments and redirections $2, after any commands in $3, and stops it in
# the middle of the comments to run the command $1. If it gets past them first, it's run again.
change_midway() {
  case_name="$1 during $2"
  for _ in 1 2 3 4 5 6 7 8 9 10; do
    sh -c "${3:-:}; exec \"\$PROGRAM\" $2" > out 2> err &
    pid=$!
    while has_read_under $pid 1000000; do :; done
    kill -STOP $pid 2> /dev/null || true
    is_midway=false
    if has_read_under $pid 50000000; then
      is_midway=true
      eval "$1"
    fi
    kill -CONT $pid 2> /dev/null || true
    code=0
    wait $pid || code=$?
    if $is_midway; then return; fi
  done
  echo "$case_name: the program was never caught in the middle"
  exit 1
}

# Expects the exit code $1, the last line of output $2, and the error $3.
expect_result() {
  if [ "$code|$(tail -n 1 out)|$(cat err)" != "$1|$2|$3" ]; then
    echo "$case_name: exit code $code: $(cat out err)"
    exit 1
  fi
}

expect_refused() {
  expect_result 3 '' "error: unreadable: $1: the file changed while it was being read"
}

# Writes the file $1, with the text $2 before the comments and $3 after them.
make_file() { { printf "$2"; cat comments; printf "$3"; } > "$1"; }

add_station() { printf 'wall 0 1\nstation b 10 2 2 1\n' >> site; }

make_file site 'station a 10 0 2 1\n' ''
change_midway add_station 'solve site'
expect_refused site

make_file site 'station a 10 0 2 1\n' ''
change_midway add_station 'solve - < site'
expect_refused -

echo 'station a 10 0 2 1' > site
make_file plan 'station a 0\n' ''
change_midway 'echo station zz 1 >> plan' 'check site plan'
expect_refused plan

# Changes both grounds from 0 to 5 in place, which keeps the size.
raise_grounds() {
  for at in 13 $(($(wc -c < site) - 6)); do
    printf 5 | dd of=site bs=1 seek=$at conv=notrunc 2> /dev/null
  done
}

make_file site 'station a 10 0 2 1\nwall 0 1\n' 'station b 10 0 2 1\n'
change_midway raise_grounds 'solve site'
expect_refused site

make_file site 'station a 10 0 2 1\nwall 0 1\n' 'station b 10 0 2 1\n'
change_midway raise_grounds 'solve - < site'
expect_refused -

make_file site 'station a 10 0 2 1\n' ''
change_midway ': > site' 'solve site'
expect_refused site

# Standard input that's open for writing too, or partly read, has no size or time to compare. What's
# added to it is read.
make_file site 'station a 10 0 2 1\n' ''
change_midway add_station 'solve - <> site'
expect_result 0 'cost 10.000000' ''

make_file site 'skipped\nstation a 10 0 2 1\n' ''
change_midway add_station 'solve -' 'exec < site; read -r _'
expect_result 0 'cost 10.000000' ''

# A pipe's time moves as it's written, and that's no change.
mkfifo pipe
for case_name in 'solve pipe' 'solve - < pipe'; do
  { printf 'station a 10 0 2 1\nwall 0'; sleep 0.3; printf ' 1\nstation b 10 2 2 1\n'; } > pipe &
  code=0
  eval "\"\$PROGRAM\" $case_name" > out 2> err || code=$?
  wait
  expect_result 0 'cost 10.000000' ''
done
