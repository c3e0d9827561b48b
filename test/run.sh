#!/bin/sh
# Runs the built program, $PROGRAM, on a small village and on twenty years of a large one.
set -eu

expect_exit() {
  expected=$1
  shift
  code=0
  "$PROGRAM" "$@" > out 2> err || code=$?
  [ "$code" = "$expected" ] || { echo "$*: exit code $code, not $expected: $(cat err)"; exit 1; }
}

expect_text() {
  grep -qF -- "$2" "$1" || { echo "expected '$2' in $1, but got: $(cat "$1")"; exit 1; }
}

register_heading=ward,house,name,digits,max,opened,reading

printf '%s\n' "$register_heading" '1,1,सीता,4,100,2083-08,9990' > homes.csv
printf '२०८३ पुस\nवडा १\n१ ००१५\n' > पुस.txt
expect_exit 0 homes.csv पुस.txt --print csv
expect_text out '1,1,0015,25,25,100,rollover,सीता'

printf '2083 Magh\nward 1\n7 40\n' > magh.txt
expect_exit 1 homes.csv magh.txt पुस.txt
expect_text out 'House 1, सीता'
expect_text err 'magh.txt:3: left out "7 40"'

expect_exit 2 homes.csv magh.txt
expect_text err "there's no round for 2083-09"

printf '2083 Magh\n\377\n' > broken.txt
expect_exit 2 homes.csv पुस.txt broken.txt
expect_text err 'broken.txt'

# Each of 2,000 houses uses its number of units a month, on a dial that wraps. A fifth of the doors
# are locked in each round but the last.
awk -v heading="$register_heading" 'BEGIN {
  print heading > "large.csv"
  for (ward = 1; ward <= 10; ward++) for (house = 1; house <= 200; house++)
    print ward "," house ",घर,4,200,2062-12,0" > "large.csv"
  for (month = 1; month <= 240; month++) {
    file = "round-" month
    print "month", 2063 + int((month - 1) / 12), (month - 1) % 12 + 1 > file
    for (ward = 1; ward <= 10; ward++) {
      print "वडा", ward > file
      for (house = 1; house <= 200; house++)
        print house, (month < 240 && (month + house) % 5 == 0 ? "ताला" : house * month % 10000) > file
    }
    close(file)
  }
}'
expect_exit 0 large.csv round-* --print csv
right=$(awk -F, 'NR > 1 && $4 == $2 && $5 == $2 * 240' out | wc -l)
[ "$right" -eq 2000 ] || { echo "only $right of 2000 households are right"; exit 1; }

# The same twenty years, with a tariff for each month and a payment of 100 from each house in each.
awk 'BEGIN {
  print "from,minimum,above,rate" > "tariff.csv"
  print "receipt,month,ward,house,amount" > "payments.csv"
  for (month = 0; month < 240; month++) {
    name = (2063 + int(month / 12)) "-" (month % 12 + 1)
    print name ",100,20,8.25" > "tariff.csv"
    for (ward = 1; ward <= 10; ward++) for (house = 1; house <= 200; house++)
      print ++receipt "," name "," ward "," house ",100" > "payments.csv"
  }
}'
expect_exit 0 large.csv round-* --tariff tariff.csv --payments payments.csv --print bills
right=$(awk '$NF == "घर" && $3 == $2 && $8 == ($2 > 20 ? ($2 - 20) * 8.25 * 240 : 0)' out | wc -l)
[ "$right" -eq 2000 ] || { echo "only $right of 2000 bills are right"; exit 1; }
expect_text out 'Owed 322542000.00, in credit 0.00, paid this month 200000.00'

# The same again, with every house marked empty in every round. No unit that the dials show is lost.
for file in round-*; do
  awk '{ print } $1 ~ /^[0-9]+$/ { print $1, "खाली" }' "$file" > "empty-$file"
done
expect_exit 0 large.csv empty-round-* --print csv
right=$(awk -F, '$5 == $2 * 240 && $7 == "empty"' out | wc -l)
[ "$right" -eq 2000 ] || { echo "only $right of 2000 empty houses are right"; exit 1; }
expect_exit 0 large.csv empty-round-* --tariff tariff.csv --payments payments.csv --print bills
right=$(awk '$9 == "empty" && $3 == $2 && $8 == ($2 > 20 ? ($2 - 20) * 8.25 * 240 : 0)' out | wc -l)
[ "$right" -eq 2000 ] || { echo "only $right of 2000 empty houses' bills are right"; exit 1; }

expect_exit 0 homes.csv पुस.txt --tariff lost.csv --payments broken.txt
