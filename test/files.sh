#!/bin/sh
# Tests the built program, $PROGRAM, on real files and streams. It runs in an empty folder.
set -e

# Expects the exit code $1, no output, and one line of error that begins with $2.
expect_failure() {
  expected_code=$1
  beginning=$2
  shift 2
  code=0
  "$@" > out 2> err || code=$?
  case "$code $(($(wc -l < err))) $(cat out err)" in
    "$expected_code 1 $beginning"*) ;;
    *) echo "$*: exit code $code: $(cat out err)"; exit 1 ;;
  esac
}

echo 'station a 1 2 1 1' > site
"$PROGRAM" solve site > expected

# Any name but - is a path.
not_utf8=$(printf 'a\377')
for name in --help -x -- 'two words' "$not_utf8"; do
  expect_failure 3 "error: unreadable: $name" "$PROGRAM" solve "$name"
  cp site "./$name"
  "$PROGRAM" solve "$name" | diff expected -
done

mkdir folder
ln -s ../site folder/link
"$PROGRAM" solve folder/link | diff expected -
"$PROGRAM" solve - < site | diff expected -
cat site | "$PROGRAM" solve /dev/stdin | diff expected -

expect_failure 3 'error: unreadable: folder' "$PROGRAM" solve folder
expect_failure 3 'error: unreadable: folder' "$PROGRAM" check site folder
expect_failure 3 'error: unreadable: -' "$PROGRAM" solve - < folder
expect_failure 3 'error: unreadable: ' "$PROGRAM" solve ''
expect_failure 3 'error: unwritable:' sh -c '"$PROGRAM" solve site > /dev/full'
expect_failure 3 'error: unwritable:' sh -c '"$PROGRAM" solve site >&-'

# Reading stops at the first bad line, even if the input never ends.
expect_failure 4 'error: malformed: -: line 1' \
  sh -c 'yes 2> /dev/null | timeout 10 "$PROGRAM" solve -'

# In a folder whose full path has over 4,096 bytes, the runtime denies a relative name, and says so
# on a line of its own. Standard input and a shorter full name still work.
top=$PWD
long_name=$(printf '%0200d' 0)
for _ in $(seq 21); do mkdir "$long_name"; cd -P "$long_name" 2> /dev/null; done
cp "$top/site" site
"$PROGRAM" solve - < site | diff "$top/expected" -
"$PROGRAM" solve "$top/site" | diff "$top/expected" -
code=0
"$PROGRAM" solve site > out 2> err || code=$?
test "$code $(cat out)" = '3 '
test "$(sed '1{/^Limits: denied /d;}' err)" = 'error: unreadable: site: access is denied'
cd "$top"
rm -r "$long_name"
