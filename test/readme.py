#!/usr/bin/env python3
# Runs the examples in README.md, in order, and compares what they print with what it shows.
import os
import re
import subprocess

from common import program, readme

os.mkdir("path")
os.symlink(program, "path/knots")
os.environ["PATH"] = os.path.abspath("path") + os.pathsep + os.environ["PATH"]

examples = re.findall(r"^    \$ (.*)\n((?:    [^$].*\n)*)", readme(), re.MULTILINE)
assert len(examples) == readme().count("    $ ") > 0
for command, shown in examples:
    run = subprocess.run(command, shell=True, stdout=subprocess.PIPE, stderr=subprocess.STDOUT, text=True)
    assert run.stdout == re.sub(r"(?m)^    ", "", shown), (command, run.stdout)
