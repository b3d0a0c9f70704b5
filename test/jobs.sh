# The job that the scripts share. This file is read by them, and isn't run itself.

# Prints examples/plate.json, but with the settings that are named, as in `job plate_mm=40 min_c=830`.
# `hold` and `strength` are what goes inside their braces.
job() (
  slab_mm=220 width_mm=2400 length_mm=2800 slab_c=1150
  plate_mm=12 side=runout min_c=880 max_c=1050
  roll_mm=1000 force_kn=42000 torque_knm=4400 stiffness=7000 gauge_mm=0.1
  strength='"strains": [0, 0.1, 0.2, 0.4, 0.6], "rows": [
    {"temperature_c": 750, "mpa": [130, 205, 237, 272, 288]},
    {"temperature_c": 900, "mpa": [92, 143, 165, 189, 198]},
    {"temperature_c": 1000, "mpa": [72, 112, 129, 146, 150]},
    {"temperature_c": 1100, "mpa": [56, 87, 100, 111, 110]},
    {"temperature_c": 1250, "mpa": [39, 60, 68, 72, 69]}]'
  hold=

  for setting in "$@"; do
    eval ": \"\${${setting%%=*}?is not a setting}\""
    export "$setting"
  done

  [ -z "$hold" ] || hold="\"hold\": {$hold},"
  cat <<END
{
  "slab": {"thickness_mm": $slab_mm, "width_mm": $width_mm, "length_mm": $length_mm,
           "temperature_c": $slab_c},
  "plate": {"thickness_mm": $plate_mm, "side": "$side", "finish_min_c": $min_c, "finish_max_c": $max_c},
  "mill": {"roll_diameter_mm": $roll_mm, "max_force_kn": $force_kn, "max_torque_knm": $torque_knm,
           "stiffness_kn_per_mm": $stiffness, "gauge_step_mm": $gauge_mm},
  $hold
  "steel": {"strength": {$strength}}
}
END
)
