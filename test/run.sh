#!/bin/sh
# Runs the built program, $PROGRAM, at real sizes. It runs in an empty folder.
set -eu

# Checks that the workers and faults in $2 change the account of experiment $1, and not its record.
expect_same_record() {
  "$PROGRAM" $1 --csv --workers 1 > alone 2> alone.account
  "$PROGRAM" $1 --csv $2 > troubled 2> troubled.account
  cmp alone troubled
  grep -q 'places the copies' troubled.account

  # In each round, no copy is on two rungs and no rung has two copies.
  awk -F, 'NR > 1 && (copies[$1, $4]++ || rungs[$1, $2]++) { exit 1 }' troubled
}

expect_same_record "" "--speed 3=30 --crash 0@150ms..400ms --cut 1,2@500ms..600ms --loss 5"
expect_same_record "--start random" "--crash 0@150ms..400ms --cut 1,2@500ms..600ms --loss 5"
expect_same_record "" "--loss 80 --duplicates 50"
expect_same_record "--side 500 --sweeps 2 --rounds 40" "--crash 1@3500ms --speed 2=40@1s"
expect_same_record "--copies 500 --sweeps 5 --rounds 50" "--workers 32 --crash 0,5@50ms"
expect_same_record "--side 2 --sweeps 1 --rounds 50000" "--crash 0,1@5s --crash 2,3@9s..10s"
expect_same_record "--side 32 --sweeps 5 --fit 40" \
  "--crash 0,1,2,3@300ms..310ms --crash 0@500ms..1500ms --cut 1,2@900ms..2s --speed 3=30@1s --loss 5"
expect_same_record "--temperatures $(seq -s, 1 500) --sweeps 1 --rounds 20" "--speed 0=1"
expect_same_record "--side 16 --sweeps 5 --fit 60" "--slots 2 --crash 0@100ms..400ms --loss 5"

# With just enough slots left after two crashes, no worker is given more.
expect_same_record "--copies 600 --sweeps 5 --rounds 20" \
  "--workers 32 --slots 20 --speed 7=1000 --crash 0,5@10ms"
sed -n 's/.*places the copies on workers//p' troubled.account |
  awk '{ for (i = 1; i <= NF; i++) if (++hosted[NR, $i] > 20) exit 1 }'

# A fit that grows to hundreds of rungs can be given back.
study="--side 8 --sweeps 1 --rounds 20"
"$PROGRAM" $study --fit 100 --trial-rounds 30 --max-copies 1000000 > fitted 2> account
"$PROGRAM" $study $(sed -n '2s/.*: //p' fitted) > listed 2> account
sed 2d fitted | cmp - listed
[ "$(awk '{ print $1; exit }' fitted)" -gt 200 ]

for format in "" --csv; do
  code=0
  "$PROGRAM" $format > /dev/full 2> err || code=$?
  [ "$code" = 3 ]
  grep -q 'the results are incomplete' err
done
