#!/usr/bin/env python3
"""Runs the built program through whole days, and reads the maps by their own key and rulers."""
import re
from xml.etree import ElementTree

from tool import SVG, png_rows, run

SCENE = {
    "basin": {"length": 6, "width": 4, "depth": 3},
    "steps": [{"name": "step", "x": [0, 1], "y": [0, 3], "depth": 2}],
    "ledges": [{"name": "shelf", "x": [3.5, 5], "y": [3, 4], "depth": 0.5, "thickness": 0.4}],
    "line": {"x": 2.5, "y": 1, "length": 2.5, "thickness": 0.1},
    "site": {"latitude": 43.7, "longitude": 7.3, "utc_offset": 2, "date": "2027-06-21"},
    "day": {"from": "09:00", "to": "14:00", "every": 60},
    "sun": {"time": "12:00"},
    "ripples": [{"wavelength": 1, "height": 0.01, "heading": 70}],
    "loop": {"frames": 1},
    "view": {"width": 8, "height": 8},
    "gauge": {"spacing": 1, "patch": 2},
    "grain": 0.1,
}


def tables_of(scene):
    """Returns the rows of each table in the report, by the table's first word."""
    tables = [table.splitlines() for table in run(scene).split("\n\n")]
    return {lines[0].split()[0]: [re.split(r"  +", row) for row in lines[2:]] for lines in tables}


def pixels(image):
    return [[row[at : at + 3] for at in range(0, len(row), 3)] for row in png_rows(image)]


def ruler(texts, unit, axis):
    """Returns what a place on the page measures, by the labels along one axis."""
    labels = [text for text in texts if re.fullmatch(rf"[\d.]+ {unit}", text.text)]
    # Only the labels down a map's side are set off to the left of their places.
    labels = [text for text in labels if (text.get("dx") is None) == (axis == "x")]
    marks = [(float(text.get(axis)), float(text.text.split()[0])) for text in labels]
    (first, low), (last, high) = marks[0], marks[-1]
    return lambda place: low + (high - low) * (place - first) / (last - first)


def middles(image, count, axis):
    size = float(image.get("width" if axis == "x" else "height"))
    return [float(image.get(axis)) + size * (at + 0.5) / count for at in range(count)]


tables = tables_of(SCENE)
page = ElementTree.parse("out/hours.svg").getroot()
maps = {group.find(SVG + "text").text: group for group in page.findall(SVG + "g")}
listed = {row[0]: float(row[3]) for row in tables["Hours"] if row[0] != "shelf, underside"}
assert list(maps) == list(listed) and "guide line, top" not in maps

widened = [name for name, group in maps.items() if "not to scale" in group.itertext()]
assert widened == [name for name in maps if name.startswith("guide line")]

bar = page.find(SVG + "image")
[colors] = pixels(bar)
hours_at = ruler(page.findall(SVG + "text"), "h", "x")
key = list(zip(colors, map(hours_at, middles(bar, len(colors), "x"))))


def hours_of(color):
    if color == bytes(3):
        return 0
    _, hours = min(key, key=lambda entry: sum((a - b) ** 2 for a, b in zip(entry[0], color)))
    assert abs(hours - round(hours)) < 0.03, "each slot is an hour long"
    return round(hours)


def cells(name):
    """Returns each cell's place in the scene's meters, its hours, and whether it's hatched."""
    group = maps[name]
    image, texts = group.find(SVG + "image"), group.findall(SVG + "text")
    across, down, rows = ruler(texts, "m", "x"), ruler(texts, "m", "y"), pixels(image)
    stretch = abs(across(100) - across(0)) / abs(down(100) - down(0))
    assert (abs(stretch - 1) < 1e-3) == (name not in widened), name
    paths = group.findall(SVG + "path[@fill='url(#buried)']")
    boxes = [[float(number) for number in re.findall(r"[\d.]+", path.get("d"))] for path in paths]
    for y, row in zip(middles(image, len(rows), "y"), rows):
        for x, color in zip(middles(image, len(row), "x"), row):
            is_hatched = any(box[0] < x < box[2] and box[1] < y < box[3] for box in boxes)
            yield across(x), down(y), hours_of(color), is_hatched


# Each map's sunniest cell has the table's hours, and no two maps overlap.
covered = []
for name, group in maps.items():
    image = group.find(SVG + "image")
    assert max(hours_of(color) for row in pixels(image) for color in set(row)) == listed[name], name
    x, y, width, height = (float(image.get(field)) for field in ["x", "y", "width", "height"])
    assert x + width < float(page.get("width")) and y + height < float(page.get("height"))
    assert all(x > right or y > bottom for right, bottom in covered), name
    covered.append((x + width, y + height))

# The morning sun is in the east, so the east wall shades the floor beside it.
for x, y, hours, is_hatched in cells("floor"):
    assert is_hatched == (x < 1 and y < 3), (x, y)
    assert hours <= 1 or x < 5.5, (x, y)
    assert hours >= 4 or not (1.3 < x < 2 and 2 < y < 2.8), (x, y)

# The shelf shades the north wall below it.
for x, depth, hours, is_hatched in cells("north wall"):
    assert is_hatched == (3.5 < x < 5 and 0.5 < depth < 0.9), (x, depth)
    assert hours == 0 or not (3.6 < x < 4.4 and 0.7 < depth < 1.2), (x, depth)
    assert hours >= 2 or not (1 < x < 3 and 0.1 < depth < 0.4), (x, depth)

for y, depth, hours, is_hatched in cells("west wall"):
    assert is_hatched == (y < 3 and depth > 2), (y, depth)

# The line's maps are widened, and their rulers still put each cell in its place. Its top is 5 mm
# above the still surface, with the crests.
for name in widened:
    image = maps[name].find(SVG + "image")
    assert float(image.get("height")) == 20 * float(image.get("width")), name
    middle = 1 if "east" in name or "west" in name else 2.5
    places = [(across, depth) for across, depth, _, _ in cells(name)]
    assert len(places) == 25, name
    for row, (across, depth) in enumerate(places):
        assert abs(across - middle) < 1e-4, name
        assert abs(depth - (2.505 * (row + 0.5) / 25 - 0.005)) < 1e-4, name

# The sun is east of south in the first four slots, and follows the line all the way down.
assert {hours for _, _, hours, _ in cells("guide line, east side")} == {4}

# The most slots that a day can have, all lit by the midnight sun.
tables = tables_of(
    {
        **SCENE,
        "site": {**SCENE["site"], "latitude": 90},
        "day": {"every": 1},
        "ledges": [{**SCENE["ledges"][0], "x": [2, 3], "y": [2, 3], "depth": 0}],
        "grain": 0.5,
    }
)
assert len(tables["The"]) == 1440 and tables["The"][-1][0] == "23:59-24:00"
assert ["shelf, top", "00:00", "24:00", "24.00", "1.00 m²", "00:00-00:01"] in tables["Hours"]
