#!/usr/bin/env python3
"""Runs the built program on a full-size pool, and reads its pictures with Python's own decoders."""
from pathlib import Path
from xml.etree import ElementTree

from tool import SVG, png_rows, run

FRAMES, SECONDS = 5, 1.5
SCENE = {
    "basin": {"length": 21, "width": 18, "depth": 42},
    "steps": [{"name": "terrace", "x": [0, 10], "y": [0, 18], "depth": 5}],
    "ledges": [{"name": "ledge", "x": [12, 18], "y": [16, 18], "depth": 8, "thickness": 0.3}],
    "line": {"x": 15, "y": 9, "length": 41},
    "sun": {"elevation": 60, "azimuth": 150},
    "ripples": [
        {"wavelength": 1.5, "height": 0.05, "heading": 10},
        {"wavelength": 1.2, "height": 0.04, "heading": 110},
    ],
    "loop": {"seconds": SECONDS, "frames": FRAMES},
    "grain": 0.05,
}


def images_in(path):
    images = ElementTree.parse(path).iter(SVG + "image")
    return [b"".join(png_rows(image)) for image in images]


def is_showing(page, time):
    """Says whether a page of the loop is visible `time` seconds in, by SVG's rules."""
    animation = page.find(SVG + "animate")
    if animation is None:
        return page.get("visibility") != "hidden"
    assert animation.get("attributeName") == "visibility"
    assert (animation.get("calcMode"), animation.get("repeatCount")) == ("discrete", "indefinite")
    share = time / float(animation.get("dur").removesuffix("s")) % 1
    changes = zip(animation.get("keyTimes").split(";"), animation.get("values").split(";"))
    return [value for start, value in changes if float(start) <= share][-1] == "visible"


def output(folder):
    report = run(SCENE, folder)
    return report, {file.name: file.read_bytes() for file in Path(folder).iterdir()}


report, files = output("out")
assert "\nSharpest at " in report

pages = images_in("out/loop.svg")
assert len(pages) == len(set(pages)) == FRAMES
for frame, pixels in enumerate(pages):
    assert Path(f"out/view-{frame:03}.ppm").read_bytes() == b"P6\n640 400\n255\n" + pixels

assert len(set(images_in("out/strip.svg"))) == 7

# Twice around the loop, the topmost page that shows is the frame whose turn it is.
loop = ElementTree.parse("out/loop.svg").getroot()
assert loop.get("viewBox") == "0 0 640 400"
for image in loop.iter(SVG + "image"):
    assert (image.get("width"), image.get("height")) == ("640", "400")
for turn in range(2 * FRAMES):
    for part in (0.01, 0.99):
        time = (turn + part) * SECONDS / FRAMES
        assert max(at for at, page in enumerate(loop) if is_showing(page, time)) == turn % FRAMES

# The frames are traced on several threads, and yet a second run gives the very same bytes.
assert output("again") == (report, files)
