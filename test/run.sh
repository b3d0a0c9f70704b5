#!/bin/sh
# Runs the built program, $PROGRAM, and checks the rules against the table that it prints.
set -eu
. "$(dirname "$0")/jobs.sh"

steel='"strains": [0, 0.5], "rows": [
  {"temperature_c": 800, "mpa": [140, 240]}, {"temperature_c": 1200, "mpa": [50, 85]}]'

other_mill() {
  job slab_mm=203.7 width_mm=2000 length_mm=3000 slab_c=1180 plate_mm=15.25 side=furnace \
    roll_mm=900 force_kn=30000 torque_knm=2500 stiffness=6000 gauge_mm=0.25 strength="$steel" "$@"
}

other_mill min_c=900 max_c=960 > job.json
"$PROGRAM" job.json > out
awk '
  function check(holds, rule) { if (!holds) { print "line " NR ": " rule; failed = 1 } }
  BEGIN { thickness = 203.7 }
  $2 == "runout" || $2 == "furnace" {
    check($3 < thickness, "the thickness falls")
    check($3 * 4 == int($3 * 4), "the thickness is in whole steps")
    check($5 <= 30000 && $6 <= 2500, "the force and torque are within their limits")
    check(($4 + $5 / 6000 - $3) ^ 2 < 0.001 ^ 2, "the gap and the stretch make the thickness")
    passes++; side = $2; thickness = $3; finish = $10
  }
  END {
    check(thickness == 15.25, "it ends at the ordered thickness")
    check(passes % 2 == 0 && side == "furnace", "it ends on the requested side")
    check(900 <= finish && finish <= 960, "it finishes inside the window")
    exit failed
  }
' out

# A window that's out of reach is refused, with nothing on standard output.
code=0
other_mill min_c=1150 max_c=1180 | "$PROGRAM" - > out 2> err || code=$?
[ "$code" = 1 ]
[ ! -s out ]
grep -q 'no schedule found: .* below the window' err
