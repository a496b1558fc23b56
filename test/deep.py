#!/usr/bin/env python3
"""Runs the built program's full-size gauge down a pool that's 40 m deep."""
import re

from tool import run


def survey(elevation, wavelength, height):
    """Returns the depth that's named, and the contrast at each depth."""
    scene = {
        "basin": {"length": 1, "width": 1, "depth": 40},
        "sun": {"elevation": elevation, "azimuth": 90},
        "ripples": [{"wavelength": wavelength, "height": height, "heading": 90}],
        "loop": {"frames": 1},
        "view": {"width": 8, "height": 8},
    }
    report = run(scene)
    rows = re.findall(r"^([\d.]+) m +([\d.]+)", report.split("Contrast in")[1], re.MULTILINE)
    named = float(re.search(r"Sharpest at ([\d.]+) m", report)[1])
    return named, {float(depth): float(contrast) for depth, contrast in rows}


# The sun's disc blurs a calm ripple's net away before it comes to a focus.
named, contrasts = survey(90, 0.25, 0.0005)
assert 17.5 <= named <= 21, named
for depth, expected in [(10, 0.249), (20, 0.335), (40, 0.064)]:
    assert abs(contrasts[depth] - expected) <= 0.02, (depth, contrasts[depth])

# A short, steep ripple focuses at once, and far below there's only the gauge's own speckle.
named, contrasts = survey(40, 0.1, 0.012)
assert named <= 1, named
assert contrasts[25.75] < 0.05, contrasts[25.75]
