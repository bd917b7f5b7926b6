#!/usr/bin/env python3
"""Runs the built program on banners far larger than real ones, in shapes that could make it slow."""
import json
import os
import subprocess
from pathlib import Path

COUNT = 2000


def inspect(name, files, exit_code):
    """Returns the report's lines, with runs of spaces squeezed."""
    Path(name).mkdir()
    for path, text in files.items():
        Path(name, path).write_text(text)
    command = [os.environ["PROGRAM"], name, "--limits", "limits.json"]
    run = subprocess.run(command, capture_output=True, text=True, timeout=60)
    assert run.returncode == exit_code, (name, run.returncode, run.stderr)
    return [" ".join(line.split()) for line in run.stdout.splitlines()]


def expect_load(name, files, left_out=()):
    loaded = [text for path, text in files.items() if path not in left_out]
    lines = inspect(name, files, 0)
    assert f"Total bytes {sum(map(len, loaded)):,}" in lines, name
    assert f"Requests {len(loaded):,}" in lines, name


placements = [
    {"publisher": "Daily", "name": f"Slot {n}", "width": 300 + n % 5, "height": 250, "densities": [2]}
    for n in range(50)
]
Path("limits.json").write_text(json.dumps({"placements": placements}))

# Each picture shares an alternative with the next, so at worst only the lightest file is spared.
page = "".join(f'<img sizes=auto srcset="{n}.png 1w, {n + 1}.png 2w">' for n in range(COUNT))
pictures = {f"{n}.png": "x" * n for n in range(COUNT + 1)}
expect_load("pictures", {"index.html": page * 10, **pictures}, left_out=["0.png"])

# Each sheet or page leads to the next twice, and the last leads back to the first.
sheets = {f"{n}.css": f'@import "{(n + 1) % COUNT}.css" (hover);' * 2 for n in range(COUNT)}
expect_load("sheets", {"index.html": "<link rel=stylesheet href=0.css>", **sheets})
frames = {f"{n}.html": f"<iframe src={(n + 1) % COUNT}.html></iframe>" * 2 for n in range(COUNT)}
expect_load("frames", {"index.html": "<iframe src=0.html></iframe>", **frames})

# A page that frames itself may have any number of widths, so it can load each of its alternatives.
srcset = ", ".join(f"{name} {n + 1}w" for n, name in enumerate(pictures))
expect_load("widths", {"index.html": f'<iframe src=index.html></iframe><img srcset="{srcset}">', **pictures})

# Each element's picture is replaced by a rule that has to find it among all the others.
many = range(COUNT * 10)
css = "".join(f".a{n} > div {{ mask: url(old.png) }} div #b{n} {{ mask: url({n % COUNT}.png) }}" for n in many)
page = f"<style>{css}</style>" + "".join(f"<div class=a{n}><div id=b{n}></div></div>" for n in many)
expect_load("rules", {"index.html": page, "old.png": "x", **pictures}, left_out=["old.png", f"{COUNT}.png"])

# A search that backtracked would try every way to place this selector among the ancestors.
page = "<style>p " + "div " * 40 + "{ mask: url(a.png) }</style>" + "<div>" * 400
expect_load("ancestors", {"index.html": page, "a.png": "x"}, left_out=["a.png"])

expect_load("embedded", {"index.html": '<img src="data:image/png;base64,' + "A" * 10_000_000 + '">'})

lines = inspect("unclosed", {"index.html": "<a " * 100_000}, 3)
assert "index.html has a tag or a comment that never ends" in lines
