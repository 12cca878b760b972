#!/bin/sh
# Runs each kind of command on a shop that's larger than a real one: 100 donors of a model with 80
# parts, and 300 waiting parts.
set -eu

# Every fourth part is inside the one before it, and is also after a part outside that assembly.
# `describe` refuses such a line unless the part is `in-place`, so it says that, and `after` its own
# assembly keeps it from really coming out in place. That records the model just as an older build
# did, with lines that do nothing, and such models have to go on working.
{
  echo 'model laptop'
  echo 'area left'
  n=0
  while [ $n -lt 80 ]; do
    echo "part p$n"
    if [ $n -ge 3 ]; then echo "after p$((n - 3))"; fi
    if [ $((n % 4)) = 3 ]; then printf 'inside p%s\nin-place\nafter p%s\n' $((n - 1)) $((n - 1)); fi
    if [ $((n % 7)) = 0 ] && [ $n -lt 75 ]; then echo "destroys p$((n + 4))"; fi
    n=$((n + 1))
  done
} > laptop.model
"$PROGRAM" describe laptop.model > out

for n in $(seq 100); do "$PROGRAM" add "d$n" laptop > out; done
for n in $(seq 100); do
  "$PROGRAM" need "j$n" laptop "p$((n % 80))" "p$((n * 7 % 80))" p78 > out
done

"$PROGRAM" water d1 left > out
"$PROGRAM" plan > first-plan
"$PROGRAM" plan > second-plan
cmp first-plan second-plan
grep -q '^Job j1, p78: from ' first-plan
grep -q '^Job j79, p79: comes with p78$' first-plan

"$PROGRAM" done j1 > out
grep -q 'Job j1 is closed' out
"$PROGRAM" undo > out
"$PROGRAM" plan > third-plan
cmp first-plan third-plan
"$PROGRAM" list > out
[ "$(wc -l < out)" = 101 ]
"$PROGRAM" show d100 > out
[ "$(wc -l < out)" = 82 ]

"$PROGRAM" done j79 > out
grep -q 'Job j79 is closed' out
donor=$("$PROGRAM" history j79 | awk '$2 == "p78" { print $1 }')
"$PROGRAM" return "$donor" p79 > out
grep -q "^Back in $donor: p79.\$" out
"$PROGRAM" reject "$donor" p78 > out
grep -q '^Job j79 is waiting for p78.$' out
"$PROGRAM" jobs | sed -n 2p | grep -q '^j79 '
"$PROGRAM" add spare laptop > out
"$PROGRAM" failed spare p0 > out
"$PROGRAM" pull spare p0 > out
grep -q '^Warning: p0 failed a test.$' out
sed 's/^part p2$/&\ninside p0/' laptop.model > corrected.model
"$PROGRAM" describe corrected.model > out
grep -q '^Now gone from spare: p2, p3.$' out
"$PROGRAM" return spare p0 > out
grep -q '^Back in spare: p0, with p2, p3.$' out

# Strip a donor, promise what's left in it, and close it up again.
"$PROGRAM" add closed laptop > out
"$PROGRAM" open closed p76 > out
"$PROGRAM" open closed p77 > out
"$PROGRAM" plan > out
grep -q ': from closed ' out
aside=$("$PROGRAM" show closed | awk '$2 == "set" { print $1 }')
"$PROGRAM" refit closed $aside > out
grep -q '^Logged as refitted in closed: ' out
grep -q "no longer has closed's " out
"$PROGRAM" show closed > out
[ "$(grep -c 'set aside' out)" = 0 ]
"$PROGRAM" plan > out

# Reprint a promise's sheet as its part comes out, and then put that part back.
"$PROGRAM" need again laptop p1 > out
"$PROGRAM" plan > out
donor=$("$PROGRAM" jobs | awk '$1 == "again" { print $4 }')
"$PROGRAM" open "$donor" p1 > out
"$PROGRAM" plan > out
"$PROGRAM" refit "$donor" p1 > out
grep -q "^Job again no longer has $donor's p1" out

# A failed part that can't come out whole is still handed over.
"$PROGRAM" add dead laptop > out
"$PROGRAM" failed dead $(seq -f 'p%g' 0 79) > out
"$PROGRAM" pull dead p74 > out
grep -q '^Warning: p74 failed a test.$' out
