#!/usr/bin/env python3
"""Names each input through each kind of link, and with each spelling of the output folder.

The system says where a path leads. It's refused just when a link in the output folder is on the way
and it ends outside that folder, and the refusal always says so.
"""

import os
import shutil
import subprocess
import tempfile
from itertools import product
from pathlib import Path

EXAMPLE = Path(__file__).resolve().parent.parent / "example"
REFUSAL = "a link in the output folder leads out of it, so name the real file or choose another output folder"

# Each layout has the links to make in march/, and the input's path from there. {name} is the input's
# name, and {top} is the folder above. That has example/, `alias` for march/, and `back` for a copy of
# the input in march/sub/.
LAYOUTS = [
    ({"in": "../example/{name}"}, "in"),
    ({"in": "{top}/example/{name}"}, "in"),
    ({"in": "../example/missing"}, "in"),
    ({"in": "sub/in", "sub/in": "../../example/{name}"}, "in"),
    ({"shared": "../example"}, "shared/{name}"),
    ({"down": "sub"}, "down/../../example/{name}"),
    ({"in": "sub/copy"}, "in"),
    ({"in": "../march/sub/copy"}, "in"),
    ({"in": "{top}/march/sub/copy"}, "in"),
    ({"in": "{top}/alias/sub/copy"}, "in"),
    ({"in": "../back"}, "in"),
    ({"up": ".."}, "up/march/sub/copy"),
    ({}, "../example/{name}"),
]

# The working folder, how the input's path begins, the output folder, and whether those two are alike.
SPELLINGS = [
    (".", "march/", "march", True),
    (".", "./march//", "march/", True),
    ("march", "", ".", True),
    (".", "alias/", "alias", True),
    (".", "{top}/march/", "march", True),
    (".", "alias/", "march", False),
]


def check(top, name, links, below, spelling):
    def fill(text):
        return text.format(top=top, name=name)

    cwd, start, out, is_alike = spelling
    march = top / "march"
    shutil.copytree(EXAMPLE, top / "example")
    (march / "sub").mkdir(parents=True)
    shutil.copy(EXAMPLE / "report.txt", march)
    (top / "alias").symlink_to("march")
    (top / "back").symlink_to("march/sub/copy")
    for at, target in links.items():
        (march / at).symlink_to(fill(target))

    path = fill(start + below)
    real = (top / cwd / path).resolve()
    if real.is_relative_to(march):
        shutil.copy(EXAMPLE / name, real)

    # The other input is a plain file in the output folder.
    (other,) = {"plan.json", "clocks.json"} - {name}
    inputs = {name: path, other: shutil.copy(EXAMPLE / other, march)}
    before = sorted(os.listdir(march))
    command = [os.environ["PROGRAM"], inputs["plan.json"], inputs["clocks.json"], out]
    run = subprocess.run(command, cwd=top / cwd, capture_output=True, text=True)

    if not links or real.is_relative_to(march):
        assert (run.returncode, run.stdout, run.stderr) == (1, (EXAMPLE / "report.txt").read_text(), ""), run
        return

    assert (run.returncode, run.stdout, sorted(os.listdir(march))) == (2, "", before), run
    *earlier, last = run.stderr.splitlines()
    assert last == f"coverage: {path}: {REFUSAL}", run

    # README.md says when the runtime's own line may come first.
    assert [line.startswith("Limits: ") for line in earlier] == ([] if is_alike else [True]), run


for name, (links, below), spelling in product(["plan.json", "clocks.json"], LAYOUTS, SPELLINGS):
    with tempfile.TemporaryDirectory(dir=".") as folder:
        check(Path(folder).resolve(), name, links, below, spelling)
