#!/bin/sh
# Tries the built program, $PROGRAM, on a real disk. It runs in an empty folder.
set -eu

expect_answer() {
  expected=$1
  shift
  answer=$("$PROGRAM" "$@")
  [ "$answer" = "$expected" ] || { echo "$*: expected '$expected', but got '$answer'"; exit 1; }
}

expect_refusal() {
  reason=$1
  shift
  status=0
  "$PROGRAM" "$@" 2> complaint || status=$?
  [ "$status" = 1 ] || { echo "$*: expected exit code 1, but got $status"; exit 1; }
  grep -q "$reason" complaint
}

echo 3 1 4 1 5 9 2 6 5 3 | "$PROGRAM" survey load
expect_answer "" survey insert 3 5
expect_answer 3 survey count 5
expect_answer 6 survey find 5 2
expect_answer "5 3" survey top 1
expect_answer ok survey check
for spelling in survey/ survey/. ./survey "$PWD/survey"; do expect_answer 11 "$spelling" size; done
"$PROGRAM" --help | grep -q usage

# A pipeline may read and edit the same store.
"$PROGRAM" survey find 9 1 | sed 's/.*/recode & 5/' | "$PROGRAM" survey batch
expect_answer "5 4" survey top 1

# If only the output is lost, the exit code says that the work was done, so it isn't repeated.
if [ -w /dev/full ]; then
  status=0
  printf 'append 8\nsize\n' | "$PROGRAM" survey batch > /dev/full 2> complaint || status=$?
  [ "$status" = 4 ] || { echo "lost output: expected exit code 4, but got $status"; exit 1; }
  grep -q "the work is done, but its output was lost" complaint
  expect_answer 8 survey get 12
fi

# While a backup shares the file of pages, neither folder can be edited.
mkdir linked && ln survey/codes.pages linked/
for store in survey linked; do
  expect_refusal "hard link" "$store" merge 0-9 7
  expect_answer "5 4" "$store" top 1
done
rm -r linked
expect_answer "" survey append 7
