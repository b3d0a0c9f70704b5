#!/bin/sh
# Runs the built program, $PROGRAM, and checks the rules against the table that it prints.
set -eu

job() {
  cat <<END
{
  "slab": {"thickness_mm": 203.7, "width_mm": 2000, "length_mm": 3000, "temperature_c": 1180},
  "plate": {"thickness_mm": 15.25, "side": "furnace", "finish_min_c": $1, "finish_max_c": $2},
  "mill": {"roll_diameter_mm": 900, "max_force_kn": 30000, "max_torque_knm": 2500,
           "stiffness_kn_per_mm": 6000, "gauge_step_mm": 0.25},
  "steel": {"strength": {"strains": [0, 0.5], "rows": [
    {"temperature_c": 800, "mpa": [140, 240]}, {"temperature_c": 1200, "mpa": [50, 85]}]}}
}
END
}

job 900 960 > job.json
"$PROGRAM" job.json > out
awk '
  function check(holds, rule) { if (!holds) { print "line " NR ": " rule; failed = 1 } }
  BEGIN { thickness = 203.7 }
  $2 == "runout" || $2 == "furnace" {
    check($3 < thickness, "the thickness falls")
    check($3 * 4 == int($3 * 4), "the thickness is in whole steps")
    check($5 <= 30000 && $6 <= 2500, "the force and torque are within their limits")
    check(($4 + $5 / 6000 - $3) ^ 2 < 0.001 ^ 2, "the gap and the stretch make the thickness")
    passes++; side = $2; thickness = $3; finish = $10
  }
  END {
    check(thickness == 15.25, "it ends at the ordered thickness")
    check(passes % 2 == 0 && side == "furnace", "it ends on the requested side")
    check(900 <= finish && finish <= 960, "it finishes inside the window")
    exit failed
  }
' out

# A window that's out of reach is refused, with nothing on standard output.
code=0
job 1150 1180 | "$PROGRAM" - > out 2> err || code=$?
[ "$code" = 1 ]
[ ! -s out ]
grep -q 'no schedule found: .* below the window' err
