#!/bin/sh
# Replans with many oven loads, and only the feeding done, have to be answered in ten seconds.
set -eu

# That's on four cores. Counting processor time keeps other work on the machine out of it.
ulimit -t 40

# Takes the exit code, some words of the answer and any options.
expect_answer() {
  expected_code=$1
  words=$2
  shift 2
  code=0
  "$PROGRAM" bake.txt "$@" > out 2>&1 || code=$?
  if [ "$code" != "$expected_code" ] || ! grep -qF -- "$words" out; then
    echo "expected exit code $expected_code and '$words', but got $code: $(cat out bake.txt)"
    exit 1
  fi
}

cat > bake.txt <<END
flour 6000g
water 4320g
salt 120g
loaves 12
oven holds 1
starter doubled in 720m at 22C fed 1:2:2
kitchen 17C
fridge 4C
start Wed 10:00
ready Sun
asleep 23:00-07:00
did feed Wed 10:00 with 400g starter 400g flour 400g water
END

expect_answer 0 '20% starter, water at 24C, 48 h in the fridge after shaping'
expect_answer 1 'would overproof' --cold-rest bulk

cat > bake.txt <<END
flour 1000g
water 720g
salt 20g
loaves 16
oven holds 1
starter doubled in 8h at 22C fed 1:1:1
kitchen 14C
fridge 4C
start Sun 21:05
ready Sat
asleep 23:00-07:00
busy Sun 11:00-12:00
did feed Sun 13:05 with 20g starter 20g flour 20g water
END

expect_answer 0 '6% starter, water at 12C, 49 h in the fridge after shaping'

cat > bake.txt <<END
flour 1000g
water 720g
salt 20g
loaves 12
oven holds 1
starter doubled in 6h at 24C fed 1:2:1
kitchen 11C at 05:00
kitchen 16C at 16:00
fridge 2C
start Fri 17:50
ready Thu 21:00-00:00
did feed Fri 17:20 with 20g starter 20g flour 20g water
END

expect_answer 0 '6% starter, water at 24C, 72 h in the fridge after shaping'

# This one only just overproofs, at almost any times. With a starter that's a minute slower, it fits.
cat > bake.txt <<END
flour 1000g
water 720g
salt 20g
loaves 12
oven holds 1
starter doubled in 684m at 22C fed 1:2:2
kitchen 16C
fridge 2C
start Sun 01:20
ready Thu
did feed Sun 00:50 with 66g starter 20g flour 20g water
END

expect_answer 1 'would overproof' --cold-rest bulk
sed 's/684m/685m/' bake.txt > slower.txt
mv slower.txt bake.txt
expect_answer 0 '12 loaves, ready to cut Thu 05:40' --cold-rest bulk

# Whichever cold rests fit, and whichever nearly do, the answer comes in time.
for loaves in 6 10 14; do
  for kitchen in 14C 20C; do
    for fridge in 3C 12C; do
      for ready in Fri Sun; do
        cat > bake.txt <<END
flour $((500 * loaves))g
water $((360 * loaves))g
salt $((10 * loaves))g
loaves $loaves
oven holds 1
starter doubled in 10h at 22C fed 1:2:2
kitchen $kitchen
fridge $fridge
start Wed 10:00
ready $ready
did feed Wed 10:00 with $((20 * loaves))g starter $((40 * loaves))g flour $((40 * loaves))g water
END

        case "$loaves $kitchen $fridge $ready" in
          *"20C 12C Sun" | "14 14C "*" Fri") expect_answer 1 'would overproof' ;;
          *) expect_answer 0 "$loaves loaves, ready to cut" ;;
        esac
      done
    done
  done
done
