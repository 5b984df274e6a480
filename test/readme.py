#!/usr/bin/env python3
"""Runs each example in README.md, which has to print just what's shown."""
import os
import re
import shlex
import shutil
import textwrap
from pathlib import Path

from harness import run

project = Path(__file__).parent.parent
shutil.copytree(project / "examples", "examples")
os.mkdir("tmp")

readme = (project / "README.md").read_text()
examples = re.findall(r"^    \$ tmp/pathfinder (.*)\n((?:    [^$\n].*\n)*)", readme, re.MULTILINE)
assert len(examples) == readme.count("    $ ") > 0
for line, shown in examples:
    done = run(*shlex.split(line))
    assert done.stderr + done.stdout == textwrap.dedent(shown), (line, done)
