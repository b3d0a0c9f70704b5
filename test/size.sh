#!/bin/sh
# Times the built program on a job far larger than a mill's: a thick slab, a gauge step of one
# micron, and a window that takes over a hundred passes to cool into.
set -eu

cat > job.json <<END
{
  "slab": {"thickness_mm": 600, "width_mm": 3000, "length_mm": 3000, "temperature_c": 1200},
  "plate": {"thickness_mm": 150, "side": "runout", "finish_min_c": 800, "finish_max_c": 805},
  "mill": {"roll_diameter_mm": 1200, "max_force_kn": 90000, "max_torque_knm": 8000,
           "stiffness_kn_per_mm": 9000, "gauge_step_mm": 0.001},
  "steel": {"strength": {"strains": [0, 0.5], "rows": [
    {"temperature_c": 750, "mpa": [140, 240]}, {"temperature_c": 1200, "mpa": [50, 85]}]}}
}
END

start=$(date +%s)
"$PROGRAM" job.json > out
grep -q '^600 mm to 150 mm in 1[0-9][13579] passes' out
echo "$(head -n 1 out) That took $(( $(date +%s) - start )) s."
