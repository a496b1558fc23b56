#!/usr/bin/env python3
"""Runs the built program on a full-size pool, and reads its pictures with Python's own decoders."""
import base64
import json
import os
import struct
import subprocess
import zlib
from pathlib import Path
from xml.etree import ElementTree

FRAMES = 5
SCENE = {
    "basin": {"length": 21, "width": 18, "depth": 42},
    "steps": [{"name": "terrace", "x": [0, 10], "y": [0, 18], "depth": 5}],
    "ledges": [{"name": "ledge", "x": [12, 18], "y": [16, 18], "depth": 8, "thickness": 0.3}],
    "line": {"x": 15, "y": 9, "length": 41},
    "sun": {"elevation": 60, "azimuth": 150},
    "ripples": [
        {"wavelength": 1.5, "height": 0.05, "heading": 10},
        {"wavelength": 1.2, "height": 0.04, "heading": 110},
    ],
    "loop": {"seconds": 1, "frames": FRAMES},
    "grain": 0.05,
}


def png_pixels(png):
    assert png[:8] == b"\x89PNG\r\n\x1a\n"
    chunks, at = {}, 8
    while at < len(png):
        (size,) = struct.unpack_from(">I", png, at)
        chunk = png[at + 4 : at + 8 + size]
        assert struct.unpack_from(">I", png, at + 8 + size) == (zlib.crc32(chunk),)
        chunks[chunk[:4]] = chunk[4:]
        at += 12 + size
    width, height = struct.unpack_from(">II", chunks[b"IHDR"])
    rows, stride = zlib.decompress(chunks[b"IDAT"]), 1 + 3 * width
    assert len(rows) == stride * height
    return b"".join(rows[y * stride + 1 : (y + 1) * stride] for y in range(height))


def images_in(path):
    images = ElementTree.parse(path).iter("{http://www.w3.org/2000/svg}image")
    return [png_pixels(base64.b64decode(image.get("href").split(",")[1])) for image in images]


Path("pool.json").write_text(json.dumps(SCENE))
report = subprocess.check_output([os.environ["PROGRAM"], "pool.json", "out"]).decode()
assert "\nSharpest at " in report

pages = images_in("out/loop.svg")
assert len(pages) == len(set(pages)) == FRAMES
for frame, pixels in enumerate(pages):
    assert Path(f"out/view-{frame:03}.ppm").read_bytes() == b"P6\n640 400\n255\n" + pixels

assert len(set(images_in("out/strip.svg"))) == 7
