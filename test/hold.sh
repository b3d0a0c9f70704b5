#!/bin/sh
# Runs full-size jobs with a hold through the built program. Each of the example's should take about
# a second, and the limit leaves room for a slow, busy machine.
set -eu
. "$(dirname "$0")/jobs.sh"

stages='"controlled": {"rough_min_c": 1000, "resume_max_c": 900, "min_reduction_percent": 60}'

job plate_mm=40 min_c=830 max_c=880 hold='"max_s": 900' | timeout 10 "$PROGRAM" - > out
grep -q '^220 mm to 40 mm in 7 passes' out
grep -q '^Waits [0-9]* s after pass 6,' out

job plate_mm=20 min_c=800 max_c=860 hold="\"max_s\": 900, $stages" | timeout 10 "$PROGRAM" - > out
grep -q '^220 mm to 20 mm in 9 passes' out
grep -q '^Finishing starts with pass 6, and takes 60.0% off' out

code=0
job plate_mm=20 min_c=800 max_c=860 hold="\"max_s\": 50, $stages" |
  timeout 10 "$PROGRAM" - > out 2> err || code=$?
[ "$code" = 1 ]
[ ! -s out ]
grep -q max_s err

job plate_mm=40 min_c=830 max_c=880 hold='"max_s": 900, "step_s": 30' |
  timeout 10 "$PROGRAM" - > out
grep -q '^220 mm to 40 mm in 7 passes' out
grep -q '^Waits 240 s after pass 6,' out

job plate_mm=20 min_c=800 max_c=860 hold="\"max_s\": 900, \"step_s\": 60, $stages" |
  timeout 10 "$PROGRAM" - > out
grep -q '^220 mm to 20 mm in 9 passes' out
grep -q '^Waits 240 s after pass 5, at 50 mm' out

# Heavy plate with just few enough gauge steps for the survey to try each, and with the longest wait.
code=0
job slab_mm=300 plate_mm=60 gauge_mm=5 min_c=950 max_c=1000 hold="\"max_s\": 3600, $stages" |
  timeout 20 "$PROGRAM" - > out 2> err || code=$?
[ "$code" = 1 ]
grep -q 'finish_min_c is above the resume_max_c' err

# These are far larger than a mill's: a thick slab, a gauge step of one micron and the longest wait.
start=$(date +%s)
job slab_mm=600 plate_mm=150 gauge_mm=0.001 min_c=800 max_c=805 hold='"max_s": 3600' |
  "$PROGRAM" - > out
grep -q '^600 mm to 150 mm in [12][0-9] passes' out
job slab_mm=600 plate_mm=100 gauge_mm=0.001 min_c=800 max_c=860 hold="\"max_s\": 3600, $stages" |
  "$PROGRAM" - > out
grep -q '^Finishing starts with pass' out
job slab_mm=600 plate_mm=150 gauge_mm=0.001 min_c=800 max_c=800.2 hold='"max_s": 3600, "step_s": 60' |
  "$PROGRAM" - > out
grep -q '^Waits 1020 s after pass 16,' out
echo "The three large jobs took $(( $(date +%s) - start )) s."
