#!/bin/sh
# Runs the built program with its report, and then its records, going to a full disk.
set -eu

expect_same() {
  [ "$1" = "$2" ] || { echo "expected '$2', but got '$1'"; exit 1; }
}

cat > book.txt <<END
group K
ingredient rice
  allergens none
dish Bowl
  use 1 kg rice
  step Boil.
  serve K = 90 g
END

code=0
"$PROGRAM" book.txt -o records.csv 2> /dev/full || code=$?
expect_same "$code" 3
expect_same "$(tail -n 1 records.csv)" "Bowl,K,90.0,none,rice,90.0"

code=0
"$PROGRAM" book.txt > /dev/full 2> report || code=$?
expect_same "$code" 3

# With no note, the whole report is its last line.
grep -v step book.txt > quiet.txt
code=0
"$PROGRAM" quiet.txt -o quiet.csv 2> /dev/full || code=$?
expect_same "$code" 3
cmp quiet.csv records.csv
