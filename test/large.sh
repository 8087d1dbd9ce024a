#!/bin/sh
# Runs the built program on a large district's book, a wordy one, a very deep recipe and a very long
# cycle, each with diets and without.
set -eu
. "$(dirname "$0")/helpers.sh"

# There are 2,000 dishes on top of four levels of 500 recipes, and 2,000 ingredients.
awk 'BEGIN {
  print "group pre-K, K-5, 6-8, 9-12\nallergen milk\nunit cup = 236.588 ml"
  for (i = 0; i < 2000; i++) {
    print "ingredient food " i "\n allergens " (i % 90 ? "none" : "milk")
    print " trim-yield " 60 + i % 41 "%\n measure 1 cup = " 90 + i % 170 " g"
  }
  for (i = 0; i < 4000; i++) {
    level = i < 2000 ? int(i / 500) : 4
    print (level < 4 ? "recipe" : "dish") " mix " i "\n step Stir.\n cooking-yield " 70 + i % 53 "%"
    for (j = 1; j <= 6; j++) print " use " j " " (j % 2 ? "cup" : "oz") " food " (i * 7 + j * 331) % 2000
    if (level > 0) for (j = 1; j <= 2; j++) print " use " j " lb mix " (level - 1) * 500 + (i * 3 + j * 77) % 500
    if (level == 4) print " serve pre-K = 90 g\n serve K-5 = 5 oz\n serve 6-8 = 6 oz\n serve 9-12 = 8 oz"
  }
}' > district.txt
"$PROGRAM" district.txt -o district.csv 2> report
expect_same "$(tail -n 1 report)" "portions: wrote 8,000 records, and refused 0 dishes"

# Each recipe and dish discards a food that has no allergen, in a unit that has no measure.
awk '{ print } /^(recipe|dish) / { print " use-discarded 2 sprig food " $3 % 89 + 1 }' district.txt > drained.txt
"$PROGRAM" drained.txt -o drained.csv 2> report
cmp drained.csv district.csv
expect_same "$(grep -c ': discarded$' report)" "$(grep -c ': Stir\.$' report)"

# Gives each dish of a book an offer of one of so many diets, which all have the same lines.
with_diets() {
  awk -v count="$2" -v lines="$3" '
    { print }
    /^dish / { print " offer plan " dishes++ % count }
    END { for (i = 0; i < count; i++) print "diet plan " i "\n" lines }
  ' "$1" > diets.txt
}

# It doesn't matter whether the dishes share one diet or each has its own.
swaps=$(awk 'BEGIN { for (i = 0; i < 2000; i += 90) printf " swap food %d = food %d\\n", i, i + 1 }')
for count in 1 2000; do
  with_diets district.txt "$count" "$swaps without milk"
  "$PROGRAM" diets.txt -o diets.csv 2> report
  expect_same "$(tail -n 1 report)" "portions: wrote 16,000 records, and refused 0 dishes"
  grep -v '(plan ' diets.csv | cmp - district.csv
  expect_same "$(grep -c '(plan .*,milk,' diets.csv)" 0
done

# Each of 20,000 dishes has a step that names the next of 20,000 ingredients, and an unlikely yield.
awk 'BEGIN {
  print "group K\nallergen milk"
  for (i = 0; i < 20000; i++) {
    print "ingredient food " i "\n allergens " (i % 2 ? "milk" : "none")
    print "dish mix " i "\n use 1 kg food " i "; diced\n cooking-yield 9 g\n serve K = 90 g"
    for (j = 0; j < 5; j++) print " step Whisk the food over a low heat until it is thick, and cool."
    print " step Top with food " i + 1 "."
  }
}' > wordy.txt
"$PROGRAM" wordy.txt -o wordy.csv 2> report
expect_same "$(tail -n 1 report)" "portions: wrote 20,000 records, and refused 0 dishes, with 30,000 warnings"
with_diets wordy.txt 20000 " without milk"
code=0
"$PROGRAM" diets.txt -o diets.csv 2> report || code=$?
expect_same "$code" 1
expect_same "$(tail -n 1 report)" "portions: wrote 30,000 records, and refused 10,000 dishes, with 40,000 warnings"

# Each level takes half of the one below, so the peanut's share is 1 in 2^5000.
awk 'BEGIN {
  print "group K\nallergen peanuts\ningredient peanut\n allergens peanuts\ningredient rice\n allergens none"
  print "dish top\n use 1 g mix 5000\n serve K = 100 g\nrecipe mix 0\n use 1 g peanut"
  for (i = 1; i <= 5000; i++) print "recipe mix " i "\n use 1 g rice\n use 1 g mix " i - 1
}' > deep.txt
"$PROGRAM" deep.txt > deep.csv 2> report
expect_same "$(tail -n 2 deep.csv)" "top,K,100.0,peanuts,rice,100.0
top,K,100.0,peanuts,peanut,0.0"
expect_same "$(grep -c 'too small to display' report)" 1
with_diets deep.txt 1 " without peanuts"
code=0
"$PROGRAM" diets.txt > diets.csv 2> report || code=$?
expect_same "$code" 1
cmp diets.csv deep.csv
expect_same "$(grep -c 'forbidden allergen: "top (plan 0)" has peanuts from "peanut"' report)" 1

awk 'BEGIN {
  print "group K\ndish top\n use 1 g mix 0\n serve K = 100 g"
  for (i = 0; i < 100000; i++) print "recipe mix " i "\n use 1 g mix " (i + 1) % 100000
}' > cycle.txt
code=0
"$PROGRAM" cycle.txt > cycle.csv 2> report || code=$?
expect_same "$code" 1
expect_same "$(grep -c ': cycle: ' report)" 100000
expect_same "$(tail -n 1 report)" "portions: wrote 0 records, and refused 1 dish"
with_diets cycle.txt 1 " swap mix 99999 = mix 1"
code=0
"$PROGRAM" diets.txt > diets.csv 2> report || code=$?
expect_same "$code" 1
expect_same "$(grep -c ': cycle: ' report)" 100001
expect_same "$(tail -n 1 report)" "portions: wrote 0 records, and refused 2 dishes"
