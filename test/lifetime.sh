#!/bin/sh
# Runs sixty years of spending, 216,000 expenses, through the built program.
set -e

awk 'BEGIN {
  print "partners Ann Ben"
  for (year = 1960; year < 2020; year++) for (number = 1; number <= 12; number++) {
    month = sprintf("%d-%02d", year, number)
    print "income " month "-01 Ann 6000"
    print "income " month "-01 Ben 4000"
    for (i = 0; i < 150; i++) {
      print "spend " month "-05 Ann 10 food"
      print "spend " month "-06 Ben 10 fun"
    }
    if (year < 2000) print "final " month " Ann\nfinal " month " Ben"
  }
  print "resplit\nagree 1960-01 by-income food"
}' > journal

"$PROGRAM" journal --limit 700 --expenses > out

# Each of the 240 open months moves a tenth of its 1,500 of food. That's 51 times 700, and 300.
grep -qx 'Ann owes Ben 36,000.00.' out
grep -qx 'Catch-up plan: Ann pays extra for 52 months' out
tail -n 3 out | head -n 1 | grep -Eq '^2024-04 .* 300\.00 +0\.00$'
tail -n 1 out | grep -q '^Each month, Ann pays the Extra on top of their share'
test "$(grep -c ' final$' out)" = 480

# An adopted plan of a cent a month has a row for every month that's left in the calendar. By the
# current month Ann owes 239 times 150, and the 95,761 from then on each repay their cent.
awk '$0 == "resplit" { print "plan 2000-02 Ann 0.01" } { print }' journal > adopted
"$PROGRAM" adopted > out
test "$(grep -c '^[0-9-]*  Ann ' out)" = 95999
grep -qx 'To finish 2019-12, Ann hands Ben 150.01.' out
tail -n 1 out | grep -qx 'The plan leaves 34,892.39 unpaid.'

# A plan that's over at once leaves all of that debt uncovered.
awk '$0 == "resplit" { print "plan 2000-02 Ben 5" } { print }' journal > over
"$PROGRAM" over | tail -n 1 > out
grep -qx "Ann would still owe Ben 36,000.00, which the plan doesn't cover." out

# Paying it all off in the current month is noticed, however far ahead the plan's rows run.
awk '$0 == "resplit" { print "settle 2019-12-31 Ann 36000" } { print }' adopted > paid
"$PROGRAM" paid | tail -n 1 > out
grep -qx 'To end the plan now instead, add the line: plan 2019-12 Ann 35850.00' out

# The final months left them even, so it's the first open month that refuses an early forecast.
status=0
"$PROGRAM" journal --limit 700 --from 1900-01 > out 2> errors || status=$?
test "$status" = 1
grep -q '2000-01 is already part of the balance' errors

# Cancelling all 72,000 expenses of the open months, oldest first, is as if they'd never been there.
grep -v '^spend 20' journal > never
{
  sed '/^resplit$/,$d' journal
  sed -n 's/^spend 20/cancel &/p' journal
  sed -n '/^resplit$/,$p' journal
} > cancelled
test "$(grep -c '^cancel ' cancelled)" = 72000
"$PROGRAM" never --expenses > expected
"$PROGRAM" cancelled --expenses > out
cmp expected out

# A report that couldn't be written isn't taken for a success.
if [ -c /dev/full ]; then
  status=0
  "$PROGRAM" journal > /dev/full 2> errors || status=$?
  test "$status" = 3
  grep -q 'the output is incomplete' errors
fi
