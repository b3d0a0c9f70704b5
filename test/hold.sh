#!/bin/sh
# Runs full-size jobs with a hold through the built program. Each of the example's should take about
# a second, and the limit leaves room for a slow, busy machine.
set -eu

# The slab, the plate, the gauge step, the window and the hold.
job() {
  cat <<END
{
  "slab": {"thickness_mm": $1, "width_mm": 2400, "length_mm": 2800, "temperature_c": 1150},
  "plate": {"thickness_mm": $2, "side": "runout", "finish_min_c": $4, "finish_max_c": $5},
  "mill": {"roll_diameter_mm": 1000, "max_force_kn": 42000, "max_torque_knm": 4400,
           "stiffness_kn_per_mm": 7000, "gauge_step_mm": $3},
  "steel": {"strength": {"strains": [0, 0.1, 0.2, 0.4, 0.6], "rows": [
    {"temperature_c": 750, "mpa": [130, 205, 237, 272, 288]},
    {"temperature_c": 900, "mpa": [92, 143, 165, 189, 198]},
    {"temperature_c": 1000, "mpa": [72, 112, 129, 146, 150]},
    {"temperature_c": 1100, "mpa": [56, 87, 100, 111, 110]},
    {"temperature_c": 1250, "mpa": [39, 60, 68, 72, 69]}]}},
  "hold": {$6}
}
END
}

stages='"controlled": {"rough_min_c": 1000, "resume_max_c": 900, "min_reduction_percent": 60}'

job 220 40 0.1 830 880 '"max_s": 900' | timeout 10 "$PROGRAM" - > out
grep -q '^220 mm to 40 mm in 7 passes' out
grep -q '^Waits [0-9]* s after pass 6,' out

job 220 20 0.1 800 860 "\"max_s\": 900, $stages" | timeout 10 "$PROGRAM" - > out
grep -q '^220 mm to 20 mm in 9 passes' out
grep -q '^Finishing starts with pass 6, and takes 60.0% off' out

code=0
job 220 20 0.1 800 860 "\"max_s\": 50, $stages" | timeout 10 "$PROGRAM" - > out 2> err || code=$?
[ "$code" = 1 ]
[ ! -s out ]
grep -q max_s err

job 220 40 0.1 830 880 '"max_s": 900, "step_s": 30' | timeout 10 "$PROGRAM" - > out
grep -q '^220 mm to 40 mm in 7 passes' out
grep -q '^Waits 240 s after pass 6,' out

job 220 20 0.1 800 860 "\"max_s\": 900, \"step_s\": 60, $stages" | timeout 10 "$PROGRAM" - > out
grep -q '^220 mm to 20 mm in 9 passes' out
grep -q '^Waits 240 s after pass 5, at 50 mm' out

# Heavy plate with just few enough gauge steps for the survey to try each, and with the longest wait.
code=0
job 300 60 5 950 1000 "\"max_s\": 3600, $stages" | timeout 20 "$PROGRAM" - > out 2> err || code=$?
[ "$code" = 1 ]
grep -q 'finish_min_c is above the resume_max_c' err

# These are far larger than a mill's: a thick slab, a gauge step of one micron and the longest wait.
start=$(date +%s)
job 600 150 0.001 800 805 '"max_s": 3600' | "$PROGRAM" - > out
grep -q '^600 mm to 150 mm in [12][0-9] passes' out
job 600 100 0.001 800 860 "\"max_s\": 3600, $stages" | "$PROGRAM" - > out
grep -q '^Finishing starts with pass' out
job 600 150 0.001 800 800.2 '"max_s": 3600, "step_s": 60' | "$PROGRAM" - > out
grep -q '^Waits 1020 s after pass 16,' out
echo "The three large jobs took $(( $(date +%s) - start )) s."
