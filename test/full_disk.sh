#!/bin/sh
# Runs the built program with its report, and then its records, going to a full disk.
set -eu
. "$(dirname "$0")/helpers.sh"

cat > book.txt <<END
group K
ingredient rice
  allergens none
dish Bowl
  use 1 kg rice
  step Boil.
  serve K = 90 g
END

code=0
"$PROGRAM" book.txt -o records.csv 2> /dev/full || code=$?
expect_same "$code" 3
expect_same "$(tail -n 1 records.csv)" "Bowl,K,90.0,none,rice,90.0"

code=0
"$PROGRAM" book.txt > /dev/full 2> report || code=$?
expect_same "$code" 3

# With no note, the whole report is its last line.
grep -v step book.txt > quiet.txt
code=0
"$PROGRAM" quiet.txt -o quiet.csv 2> /dev/full || code=$?
expect_same "$code" 3
cmp quiet.csv records.csv

# Wherever a report is cut off, the records are whole and the exit code is 3. The limit is 512 bytes.
printf 'recipe Stock\n  use 1 kg bones\n' | cat book.txt - > faulty.txt
for book in book.txt faulty.txt; do
  usual=0
  "$PROGRAM" "$book" > /dev/null 2> whole || usual=$?
  size=$(wc -c < whole)
  for room in $(seq 0 "$size"); do
    head -c $((512 - room)) /dev/zero > report
    code=0
    (ulimit -f 1; exec "$PROGRAM" "$book" > cut.csv 2>> report) || code=$?
    expect_same "$book $room $code" "$book $room $((room < size ? 3 : usual))"
    cmp cut.csv records.csv
  done
done

# A run that writes no records says so by its exit code, even if its message is lost.
echo "dsh Bowl" > mistake.txt
for arguments in mistake.txt missing.txt --unknown "book.txt -o quiet.txt"; do
  code=0
  "$PROGRAM" $arguments 2> /dev/full || code=$?
  expect_same "$code" 2
done
