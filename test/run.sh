#!/bin/sh
# Tests the exit codes of the built program, $PROGRAM. It runs in an empty folder.
set -eu

"$PROGRAM" --help | grep -q usage

code=0
"$PROGRAM" missing.json out 2> err || code=$?
test "$code" = 2
grep -q 'no such file or folder' err

# A huge scene is refused before it can use up the memory: a 9 m pool typed in centimeters, and a
# patch of a million cells each way.
for fields in \
  '"basin": {"length": 900, "width": 600, "depth": 500}' \
  '"basin": {"length": 0.1, "width": 0.1, "depth": 0.1}, "grain": 0.001, "gauge": {"patch": 1000}'
do
  echo '{"sun": {"elevation": 90, "azimuth": 90}, "ripples": [], "loop": {"frames": 1},
    "view": {"width": 8, "height": 8},' "$fields}" > huge.json
  code=0
  timeout 10 "$PROGRAM" huge.json out 2> err || code=$?
  test "$code" = 2
  grep -q 'coarser grain' err
  test ! -e out
done
