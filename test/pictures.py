#!/usr/bin/env python3
"""Runs the built program on a full-size pool, and reads its pictures with Python's own decoders."""
import base64
import json
import os
import struct
import subprocess
import zlib
from pathlib import Path
from xml.etree import ElementTree

SVG = "{http://www.w3.org/2000/svg}"
FRAMES, SECONDS = 5, 1.5
SCENE = {
    "basin": {"length": 21, "width": 18, "depth": 42},
    "steps": [{"name": "terrace", "x": [0, 10], "y": [0, 18], "depth": 5}],
    "ledges": [{"name": "ledge", "x": [12, 18], "y": [16, 18], "depth": 8, "thickness": 0.3}],
    "line": {"x": 15, "y": 9, "length": 41},
    "sun": {"elevation": 60, "azimuth": 150},
    "ripples": [
        {"wavelength": 1.5, "height": 0.05, "heading": 10},
        {"wavelength": 1.2, "height": 0.04, "heading": 110},
    ],
    "loop": {"seconds": SECONDS, "frames": FRAMES},
    "grain": 0.05,
}


def png_pixels(png):
    assert png[:8] == b"\x89PNG\r\n\x1a\n"
    chunks, at = {}, 8
    while at < len(png):
        (size,) = struct.unpack_from(">I", png, at)
        chunk = png[at + 4 : at + 8 + size]
        assert struct.unpack_from(">I", png, at + 8 + size) == (zlib.crc32(chunk),)
        chunks[chunk[:4]] = chunk[4:]
        at += 12 + size
    width, height = struct.unpack_from(">II", chunks[b"IHDR"])
    assert chunks[b"IHDR"][8:] == bytes([8, 2, 0, 0, 0]), "it's 8-bit RGB, and not interlaced"
    rows, stride = zlib.decompress(chunks[b"IDAT"]), 1 + 3 * width
    assert len(rows) == stride * height
    assert not any(rows[::stride]), "no row is filtered"
    return b"".join(rows[y * stride + 1 : (y + 1) * stride] for y in range(height))


def images_in(path):
    images = ElementTree.parse(path).iter(SVG + "image")
    return [png_pixels(base64.b64decode(image.get("href").split(",")[1])) for image in images]


def is_showing(page, time):
    """Says whether a page of the loop is visible `time` seconds in, by SVG's rules."""
    animation = page.find(SVG + "animate")
    if animation is None:
        return page.get("visibility") != "hidden"
    assert animation.get("attributeName") == "visibility"
    assert (animation.get("calcMode"), animation.get("repeatCount")) == ("discrete", "indefinite")
    share = time / float(animation.get("dur").removesuffix("s")) % 1
    changes = zip(animation.get("keyTimes").split(";"), animation.get("values").split(";"))
    return [value for start, value in changes if float(start) <= share][-1] == "visible"


def run(folder):
    report = subprocess.check_output([os.environ["PROGRAM"], "pool.json", folder]).decode()
    return report, {file.name: file.read_bytes() for file in Path(folder).iterdir()}


Path("pool.json").write_text(json.dumps(SCENE))
report, files = run("out")
assert "\nSharpest at " in report

pages = images_in("out/loop.svg")
assert len(pages) == len(set(pages)) == FRAMES
for frame, pixels in enumerate(pages):
    assert Path(f"out/view-{frame:03}.ppm").read_bytes() == b"P6\n640 400\n255\n" + pixels

assert len(set(images_in("out/strip.svg"))) == 7

# Twice around the loop, the topmost page that shows is the frame whose turn it is.
loop = ElementTree.parse("out/loop.svg").getroot()
assert loop.get("viewBox") == "0 0 640 400"
for image in loop.iter(SVG + "image"):
    assert (image.get("width"), image.get("height")) == ("640", "400")
for turn in range(2 * FRAMES):
    for part in (0.01, 0.99):
        time = (turn + part) * SECONDS / FRAMES
        assert max(at for at, page in enumerate(loop) if is_showing(page, time)) == turn % FRAMES

# The frames are traced on several threads, and yet a second run gives the very same bytes.
assert run("again") == (report, files)
