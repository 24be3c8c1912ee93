#!/usr/bin/env python3
"""Runs each example in README.md, and compares what it prints with the output below it."""

import re
import subprocess
import tempfile
from pathlib import Path

readme = Path("README.md").read_text(encoding="utf-8")
examples = re.findall(r"```stet\n([^`]*)```\n```text\n([^`]*)```", readme)
assert 0 < len(examples) == readme.count("```stet"), "each example needs its output below it"

# A first `stet add` takes over a minute. A program in a subfolder sees just what a user's does.
Path("tmp").mkdir(exist_ok=True)
with tempfile.TemporaryDirectory(dir="tmp") as folder:
    source = Path(folder, "main.stet")
    for program, expected in examples:
        source.write_text(program.replace("import local/number", "import number"), encoding="utf-8")
        printed = subprocess.run(["stet", "run", source], encoding="utf-8", stdout=subprocess.PIPE, check=True).stdout
        assert printed == expected, f"{program}printed\n{printed}"

print(f"{len(examples)} examples run as shown")
