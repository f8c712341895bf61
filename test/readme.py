#!/usr/bin/env python3
"""Runs the commands that README.md shows after a "$", in order, and checks what they print.

A line of three dots stands for any lines.
"""
import os
import pathlib
import re
import shutil
import subprocess
import textwrap

PROJECT = pathlib.Path(__file__).resolve().parent.parent


def main():
    shutil.copytree(PROJECT / "example", "example")
    os.mkdir("tmp")
    os.symlink(os.environ["PROGRAM"], "tmp/main")
    readme = (PROJECT / "README.md").read_text()
    examples = re.findall(r"^    \$ (.*)\n((?:\n?    [^$].*\n)*)", readme, re.M)
    assert len(examples) == readme.count("    $ ") > 0
    for command, shown in examples:
        printed = subprocess.check_output(command, shell=True, text=True, stderr=subprocess.STDOUT)
        pattern = r"(?:.*\n)*".join(map(re.escape, textwrap.dedent(shown).split("...\n")))
        assert re.fullmatch(pattern, printed), f"{command}\n{printed}"


main()
