#!/bin/sh
# A run is refused, and changes nothing, if a link makes its scene one of the pictures.
set -eu

scene='{"basin": {"length": 1, "width": 1, "depth": 1}, "sun": {"elevation": 90, "azimuth": 90},
  "ripples": [], "loop": {"frames": 1}, "view": {"width": 8, "height": 8}}'

# Takes where the scene is kept, a command that makes a link, and the run's two arguments.
refused() (
  cd "$(mktemp -d ./case.XXXXXX)"
  mkdir out
  echo "$scene" > "$1"
  $2
  before=$(ls -Ai out)
  code=0
  "$PROGRAM" "$3" "$4" 2> err || code=$?
  test "$(cat "$3")" = "$scene"
  test "$code" = 2
  test "$(ls -Ai out)" = "$before"
  grep -q "\"$3\" is the scene" err
)

refused out/strip.svg true out/strip.svg out
refused out/strip.svg 'ln -s out/strip.svg pool.json' pool.json out
refused out/view-001.ppm 'ln -s out alias' out/view-001.ppm alias
refused out/pool.json 'ln -s pool.json out/loop.svg' out/pool.json out
refused out/pool.json 'ln -s pool.json out/view-000.ppm' out/pool.json out
refused pool.json 'ln -s ../pool.json out/strip.svg' pool.json out
refused out/hours.svg 'ln -s out/hours.svg pool.json' pool.json out

# A save would clear this away, as what's left of an earlier one.
unfinished='out/.loop.svg.ccb2b1b5295e69c3.saving~'
refused "$unfinished" true "$unfinished" out
