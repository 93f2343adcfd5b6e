#!/bin/sh
# Plans the largest recipe over the longest time: a whole free week, in a cool kitchen.
set -eu

cat > bake.txt <<END
flour 1000000g
water 1000000g
salt 20000g
loaves 1000000
starter doubled in 6h at 22C fed 1:2:2
kitchen 16C
start Mon 00:00
ready Sun
END

"$PROGRAM" bake.txt --hourly > out
grep -q 'ready to cut Sun' out
grep -Eq '^Total +1000000 g +1000000 g$' out
