#!/bin/sh
# Times the built program on a job far larger than a mill's: a thick slab, a gauge step of one
# micron, and a window that takes over a hundred passes to cool into.
set -eu
. "$(dirname "$0")/jobs.sh"

steel='"strains": [0, 0.5], "rows": [
  {"temperature_c": 750, "mpa": [140, 240]}, {"temperature_c": 1200, "mpa": [50, 85]}]'

job slab_mm=600 width_mm=3000 length_mm=3000 slab_c=1200 plate_mm=150 min_c=800 max_c=805 \
  roll_mm=1200 force_kn=90000 torque_knm=8000 stiffness=9000 gauge_mm=0.001 strength="$steel" > job.json

start=$(date +%s)
"$PROGRAM" job.json > out
grep -q '^600 mm to 150 mm in 1[0-9][13579] passes' out
echo "$(head -n 1 out) That took $(( $(date +%s) - start )) s."
