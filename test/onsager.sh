#!/bin/sh
# Compares a large grid with Onsager's exact solution for an infinite one, away from the transition.
set -eu

for start in ordered random; do
  "$PROGRAM" --side 32 --coldest 2 --hottest 3 --copies 12 --rounds 2000 --sweeps 10 \
    --start $start > out 2> account

  awk '
    function near(found, exact) { return found - exact < 0.005 && exact - found < 0.005 }
    $2 == "2.0000" && near($3, -1.7456) && near($4, 0.9113) { matches++ }
    $2 == "3.0000" && near($3, -0.8173) { matches++ }
    END { exit matches != 2 }
  ' out || { cat out; exit 1; }
done

# The default length of run is enough for the coldest rung of a much larger grid.
"$PROGRAM" --side 128 --seed 3 --copies 2 > out 2> account

awk '
  $2 == "1.8000" && $4 > 0.955 && $4 < 0.959 && $6 > 0.1 && $6 < 0.14 { matches++ }
  END { exit matches != 1 }
' out || { cat out; exit 1; }
