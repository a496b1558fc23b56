"""Runs the built program for the scripts, and decodes the pictures inside its SVGs."""
import base64
import json
import os
import struct
import subprocess
import zlib
from pathlib import Path

SVG = "{http://www.w3.org/2000/svg}"


def run(scene, folder="out"):
    """Runs a scene that has to be accepted, and returns the report."""
    Path("pool.json").write_text(json.dumps(scene))
    return subprocess.check_output([os.environ["PROGRAM"], "pool.json", folder]).decode()


def png_rows(image):
    """Checks the PNG in an SVG's image, and returns the red, green and blue bytes of each row."""
    png = base64.b64decode(image.get("href").split(",")[1])
    assert png[:8] == b"\x89PNG\r\n\x1a\n"
    chunks, at = {}, 8
    while at < len(png):
        (size,) = struct.unpack_from(">I", png, at)
        chunk = png[at + 4 : at + 8 + size]
        assert struct.unpack_from(">I", png, at + 8 + size) == (zlib.crc32(chunk),)
        chunks[chunk[:4]] = chunk[4:]
        at += 12 + size
    width, height = struct.unpack_from(">II", chunks[b"IHDR"])
    assert chunks[b"IHDR"][8:] == bytes([8, 2, 0, 0, 0]), "it's 8-bit RGB, and not interlaced"
    rows, stride = zlib.decompress(chunks[b"IDAT"]), 1 + 3 * width
    assert len(rows) == stride * height
    assert not any(rows[::stride]), "no row is filtered"
    return [rows[y * stride + 1 : (y + 1) * stride] for y in range(height)]
