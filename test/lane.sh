#!/bin/sh
# A basin's cost goes by its area, so a square meter is quick even if it's a kilometer long.
set -eu

cat > lane.json <<'SCENE'
{
  "basin": { "length": 1000, "width": 0.001, "depth": 0.01 },
  "sun": { "elevation": 90, "azimuth": 0 },
  "ripples": [],
  "loop": { "frames": 1 },
  "view": { "width": 8, "height": 8 },
  "gauge": { "patch": 0.1 },
  "grain": 0.005
}
SCENE

timeout 30 "$PROGRAM" lane.json out > report
grep -q '^all  *1,9[12][0-9],[0-9]* ' report
