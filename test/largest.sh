#!/bin/sh
# Plans the largest recipe over the longest time: a whole free week, in a cool kitchen.
set -eu

cat > bake.txt <<END
flour 1000000g
water 1000000g
salt 20000g
loaves 1000000
starter doubled in 6h at 22C fed 1:2:2
kitchen 16C
start Mon 00:00
ready Sun
END

"$PROGRAM" bake.txt --hourly > out
grep -q 'ready to cut Sun' out
grep -Eq '^Total +1000000 g +1000000 g$' out

# The totals stay exact with a step that doesn't divide them.
echo 'weigh to 49g' >> bake.txt
"$PROGRAM" bake.txt --cold-rest skip > out
grep -Eq '^Total +1000000 g +1000000 g$' out

# Replans a week that's nearly all free. No plan fits, so every five-minute mark is tried.
cat > bake.txt <<END
flour 1000000g
water 720000g
salt 20000g
loaves 4000
oven holds 1000
starter doubled in 6h at 22C fed 1:2:2
kitchen 18C
start Mon 00:05
ready Sat 23:00-24:00
busy Fri 23:38-18:41
did feed Mon 00:00 with 40000g starter 160000g flour 160000g water
END

code=0
timeout 55 "$PROGRAM" bake.txt 2> err || code=$?
test "$code" = 1
grep -q 'would overproof' err
