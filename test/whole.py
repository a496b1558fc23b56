#!/usr/bin/env python3
"""Runs the built program on ripples that beat, whose net is strong in only part of the pool."""
import re

from tool import run


def beating(first, second, **fields):
    return {
        "basin": {"length": 20, "width": 6, "depth": 10},
        "sun": {"elevation": 70, "azimuth": 180},
        "ripples": [{"wavelength": 1, "height": 0.03, **ripple} for ripple in [first, second]],
        "loop": {"frames": 1},
        "view": {"width": 8, "height": 8},
        **fields,
    }


def check(scene, opening="Sharpest"):
    found = re.search(opening + r" at ([\d.]+) m, where the contrast is (\d\.\d+)", run(scene))
    assert 4 <= float(found[1]) <= 5 and 1.08 <= float(found[2]) <= 1.24, found[0]


SIMILAR = {"heading": 90}, {"wavelength": 0.95, "heading": 90, "phase": 120}
MIRRORED = {"heading": 270}, {"wavelength": 0.95, "heading": 270, "phase": 139}
FANNED = {"heading": 85}, {"heading": 95}

for pair in [SIMILAR, MIRRORED, FANNED]:
    check(beating(*pair))

check(beating(*SIMILAR, loop={"frames": 5}))

nice = {"latitude": 43.7, "longitude": 7.3, "utc_offset": 2, "date": "2027-06-21"}
check(beating(*SIMILAR, site=nice, day={"from": "13:15", "to": "13:45"}), "Over the day, sharpest")
