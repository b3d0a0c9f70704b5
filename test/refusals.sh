#!/bin/sh
# A heavy plate takes over a hundred passes to cool into a low window. Refusing one mustn't take
# much longer than planning one does on the same machine.
set -eu

# The plate, the gauge step, the force limit and the window.
job() {
  cat <<END
{
  "slab": {"thickness_mm": 300, "width_mm": 2400, "length_mm": 2800, "temperature_c": 1150},
  "plate": {"thickness_mm": $1, "side": "runout", "finish_min_c": $4, "finish_max_c": $5},
  "mill": {"roll_diameter_mm": 1000, "max_force_kn": $3, "max_torque_knm": 4400,
           "stiffness_kn_per_mm": 7000, "gauge_step_mm": $2},
  "steel": {"strength": {"strains": [0, 0.1, 0.6], "rows": [
    {"temperature_c": 750, "mpa": [130, 205, 288]}, {"temperature_c": 1000, "mpa": [72, 112, 150]},
    {"temperature_c": 1250, "mpa": [39, 60, 69]}]}}
}
END
}

start=$(date +%s)
job 150 0.01 42000 760 780 | "$PROGRAM" - > out
limit=$(( 8 * ($(date +%s) - start + 1) ))

refused() {
  code=0
  job "$@" | timeout "$limit" "$PROGRAM" - > out 2> err || code=$?
  [ "$code" = 1 ] || { echo "$*: exited with $code, given $limit s"; exit 1; }
}

# The window is colder than the strength table goes.
refused 150 0.01 42000 700 740
refused 150 0.1 42000 700 750

# The steel gets too hard for the mill before it's cold enough.
refused 150 0.5 14000 760 780
refused 100 1 15000 760 780
refused 100 0.5 13000 755 765
