#!/usr/bin/env python3
"""Runs the built program on banners far larger than real ones, in shapes that could make it slow."""
import json
import os
import subprocess
from pathlib import Path

COUNT = 2000


def inspect(name, files, exit_code, options=(), limits="limits.json"):
    """Returns the report's lines, with runs of spaces squeezed."""
    Path(name).mkdir()
    for path, text in files.items():
        Path(name, path).write_text(text)
    command = [os.environ["PROGRAM"], name, "--limits", limits, *options]
    run = subprocess.run(command, capture_output=True, text=True, timeout=60)
    assert run.returncode == exit_code, (name, run.returncode, run.stderr)
    return [" ".join(line.split()) for line in run.stdout.splitlines()]


def expect_load(name, files, left_out=(), exit_code=0):
    loaded = [text for path, text in files.items() if path not in left_out]
    lines = inspect(name, files, exit_code)
    assert f"Total bytes {sum(map(len, loaded)):,}" in lines, name
    assert f"Requests {len(loaded):,}" in lines, name


placements = [
    {"publisher": "Daily", "name": f"Slot {n}", "width": 300 + n % 5, "height": 250, "densities": [2]}
    for n in range(50)
]
Path("limits.json").write_text(json.dumps({"placements": placements}))

# Each picture shares an alternative with the next, so at worst only the lightest file is spared.
page = "".join(f'<img sizes=auto srcset="{n}.png 1w, {n + 1}.png 2w">' for n in range(COUNT))
pictures = {f"{n}.png": "x" * n for n in range(COUNT + 1)}
expect_load("pictures", {"index.html": page * 10, **pictures}, left_out=["0.png"])

# Each sheet or page leads to the next twice, and the last leads back to the first.
sheets = {f"{n}.css": f'@import "{(n + 1) % COUNT}.css" (hover);' * 2 for n in range(COUNT)}
expect_load("sheets", {"index.html": "<link rel=stylesheet href=0.css>", **sheets})
sheets = {f"{n}.css": "".join(f'@import "{(n + 1) % COUNT}.css" ({q}: {n});' for q in "ab") for n in range(COUNT)}
expect_load("routes", {"index.html": "<link rel=stylesheet href=0.css>", **sheets})
frames = {f"{n}.html": f"<iframe src={(n + 1) % COUNT}.html></iframe>" * 2 for n in range(COUNT)}
expect_load("frames", {"index.html": "<iframe src=0.html></iframe>", **frames})

# A page that frames itself may have any number of widths, so it can load each of its alternatives.
srcset = ", ".join(f"{name} {n + 1}w" for n, name in enumerate(pictures))
expect_load("widths", {"index.html": f'<iframe src=index.html></iframe><img srcset="{srcset}">', **pictures})

# Each element's picture is replaced by a rule that has to find it among all the others.
many = range(COUNT * 10)
css = "".join(f".a{n} > div {{ mask: url(old.png) }} div #b{n} {{ mask: url({n % COUNT}.png) }}" for n in many)
page = f"<style>{css}</style>" + "".join(f"<div class=a{n}><div id=b{n}></div></div>" for n in many)
expect_load("rules", {"index.html": page, "old.png": "x", **pictures}, left_out=["old.png", f"{COUNT}.png"])

# No rule's conditions cover another's, so each is an alternative to all the rest.
css = "".join(f"@media (hover) and (color: {n}) and (grid) {{ p {{ mask: url({n % 2}.png) }} }}" for n in many)
expect_load("conditions", {"index.html": f"<style>{css}</style><p>", "0.png": "", "1.png": "x"}, left_out=["0.png"])

# Each tile has its own picture in a variable, and many rules share a long one from the root.
css = f":root {{ --logo: url(data:,{'A' * 1_000_000}) }} .tile {{ mask: var(--tile), var(--logo) }}"
css += "".join(f"#a{n} {{ --c{n}: red; color: var(--c{n}); background: var(--logo) }}" for n in range(COUNT))
page = "".join(f'<div id=a{n} class=tile style="--tile: url({n}.png)"></div>' for n in range(COUNT))
expect_load("tiles", {"index.html": f"<style>{css}</style>{page}", **pictures}, left_out=[f"{COUNT}.png"])

# Each variable is twice the next, so their values can't be written out.
css = "".join(f"--a{n}: var(--a{n + 1}) var(--a{n + 1}); mask: var(--a{n});" for n in range(COUNT))
page = f"<style>p {{ {css} --a{COUNT}: url(a.png); background: var(--a0) }}</style><p>"
expect_load("doubling", {"index.html": page, "a.png": "x"}, exit_code=3)

# A search that backtracked would try every way to place this selector among the ancestors.
page = "<style>p " + "div " * 40 + "{ mask: url(a.png) }</style>" + "<div>" * 400
expect_load("ancestors", {"index.html": page, "a.png": "x"}, left_out=["a.png"])

# Each script names a picture and the next script, and the last names the first.
scripts = {f"{n}.js": f"load('{(n + 1) % COUNT}.js', '{n}.png')" for n in range(COUNT)}
page = "<script src=0.js></script>"
expect_load("scripts", {"index.html": page, **scripts, **pictures}, left_out=[f"{COUNT}.png"], exit_code=3)

# Many pages share a large library, which ends in templates that are nested deeply.
library = "".join(f"f('s{n}', a / 2, /['/]/);" for n in range(100_000)) + "`${" * 100_000 + "'a.png'"
page = '<iframe srcdoc="<script src=lib.js></script>"></iframe>' * COUNT
expect_load("library", {"index.html": page, "lib.js": library, "a.png": "x"}, exit_code=3)

# Each address loads the next, and the last loads the first.
addresses = [
    {"address": f"https://a.test/{n}", "bytes": 3, "loads": [f"https://a.test/{(n + 1) % len(many)}"]}
    for n in many
]
Path("weights.json").write_text(json.dumps({"addresses": addresses}))
lines = inspect("weights", {"index.html": "<img src=//a.test/7>"}, 1, ["--weights", "weights.json"])
assert "Total bytes 60,020" in lines and "Requests 20,001" in lines

# Each picture is a file or a free address, and no two placements list the same free hosts.
generous = [
    {**each, "allowed_hosts": ["a.test"], "free_hosts": ["a.test", f"{n}.test"]}
    for n, each in enumerate(placements)
]
Path("generous.json").write_text(json.dumps({"placements": generous}))
page = "".join(f'<img sizes=auto srcset="{n}.png 1w, //a.test/{n} 2w">' for n in range(COUNT + 1))
lines = inspect("free", {"index.html": page, **pictures}, 3, ["--weights", "weights.json"], "generous.json")
counted = len(page) + sum(map(len, pictures.values()))
assert sum(f"x250 {counted:,} -" in line for line in lines) == len(generous)

expect_load("embedded", {"index.html": '<img src="data:image/png;base64,' + "A" * 10_000_000 + '">'})

lines = inspect("unclosed", {"index.html": "<a " * 100_000}, 3)
assert "index.html has a tag or a comment that never ends" in lines
