#!/bin/sh
# A heavy plate takes over a hundred passes to cool into a low window. Refusing one mustn't take
# much longer than planning one does on the same machine.
set -eu
. "$(dirname "$0")/jobs.sh"

steel='"strains": [0, 0.1, 0.6], "rows": [{"temperature_c": 750, "mpa": [130, 205, 288]},
  {"temperature_c": 1000, "mpa": [72, 112, 150]}, {"temperature_c": 1250, "mpa": [39, 60, 69]}]'

heavy() { job slab_mm=300 strength="$steel" "$@"; }

start=$(date +%s)
heavy plate_mm=150 gauge_mm=0.01 force_kn=42000 min_c=760 max_c=780 | "$PROGRAM" - > out
limit=$(( 8 * ($(date +%s) - start + 1) ))

refused() {
  code=0
  heavy "$@" | timeout "$limit" "$PROGRAM" - > out 2> err || code=$?
  [ "$code" = 1 ] || { echo "$*: exited with $code, given $limit s"; exit 1; }
}

# The window is colder than the strength table goes.
refused plate_mm=150 gauge_mm=0.01 force_kn=42000 min_c=700 max_c=740
refused plate_mm=150 gauge_mm=0.1 force_kn=42000 min_c=700 max_c=750

# The steel gets too hard for the mill before it's cold enough.
refused plate_mm=150 gauge_mm=0.5 force_kn=14000 min_c=760 max_c=780
refused plate_mm=100 gauge_mm=1 force_kn=15000 min_c=760 max_c=780
refused plate_mm=100 gauge_mm=0.5 force_kn=13000 min_c=755 max_c=765
