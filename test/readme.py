#!/usr/bin/env python3
"""Runs each command that README.md shows after a $, and expects the output that's shown below it."""
import os
import pathlib
import re
import shutil
import subprocess
import textwrap

from common import PROGRAM

project = pathlib.Path(__file__).parent.parent
shutil.copytree(project / "examples", "examples")
os.mkdir("tmp")
os.symlink(PROGRAM, "tmp/decades")

# The output goes on until the next command, or the end of the indented block.
readme = (project / "README.md").read_text()
examples = re.findall(r"^    \$ (.*)\n((?:\n*    [^$].*\n)*)", readme, re.MULTILINE)
assert examples and len(examples) == readme.count("    $ ")
for command, shown in examples:
    output = subprocess.check_output(command, shell=True, text=True)
    assert output == textwrap.dedent(shown), f"{command} printed:\n{output}"
