#!/usr/bin/env python3
"""Runs each command that README.md shows after a $, and compares all that it prints."""
import os
import re
import subprocess
import textwrap
from pathlib import Path

project = Path(__file__).resolve().parent.parent
os.mkdir("out")
os.symlink(os.environ["PROGRAM"], "out/soundmatch")
os.symlink(project / "sample", "sample")

readme = (project / "README.md").read_text(encoding="utf-8")
examples = re.findall(r"^    \$ (.*)\n((?:    [^$].*\n|\n)*)", readme, re.MULTILINE)
assert examples
for command, shown in examples:
    done = subprocess.run(command, shell=True, capture_output=True, encoding="utf-8")
    assert (done.stdout.rstrip(), done.stderr) == (textwrap.dedent(shown).rstrip(), ""), done
