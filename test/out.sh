#!/bin/sh
# Runs the built program with --out as things that the simulated machine doesn't have.
set -eu
. "$(dirname "$0")/helpers.sh"

# Its report is too long for a pipe to hold.
awk 'BEGIN {
  print "group K\ningredient rice\n allergens none\ndish Bowl\n use 1 kg rice\n serve K = 90 g"
  for (i = 0; i < 50000; i++) print " step Stir."
}' > book.txt
row=Bowl,K,90.0,none,rice,90.0

"$PROGRAM" book.txt -o /dev/null 2> report

mkfifo pipe
timeout 60 cat pipe > piped &
"$PROGRAM" book.txt -o pipe 2> report
wait
expect_same "$(tail -n 1 piped)" "$row"

# A standard stream is added to, even if it goes to a file that isn't records.
for stream in /dev/stdout /dev/stderr /dev/fd/1 /dev/fd/2; do
  echo Monday > log
  "$PROGRAM" book.txt -o "$stream" >> log 2>&1
  expect_same "$(head -n 1 log) $(grep -c "$row" log)" "Monday 1"
done

# Someone saves a file under that name while the report is being read.
{ "$PROGRAM" book.txt -o late 2>&1 || echo "exit $?"; } | {
  read -r _
  echo "dish Soup" > late
  cat > report
}
expect_same "$(cat late)" "dish Soup"
expect_same "$(tail -n 2 report)" "portions: --out would replace a file that isn't records
exit 2"
