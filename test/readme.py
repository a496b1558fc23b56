#!/usr/bin/env python3
"""Runs README.md's first scene just as it's shown, and looks for what README.md promises."""
import json
import re
from pathlib import Path

from tool import run

TOP = Path(__file__).resolve().parent.parent

readme = (TOP / "README.md").read_text(encoding="utf-8")
scene = json.loads(re.search(r"^    \{$.*?^    \}$", readme, re.MULTILINE | re.DOTALL)[0])
assert scene == json.loads((TOP / "examples/first.json").read_text())

report = run(scene, "pictures")
assert f"\n    {report.splitlines()[-1]}\n" in readme and "Note:" not in report
for name in ["loop.svg", "strip.svg", "view-000.ppm", "view-001.ppm"]:
    assert Path("pictures", name).is_file(), name
