#!/usr/bin/env python3
"""Runs the commands under "Try it" in README.md as they're shown, with the built program."""
import os
import subprocess
from pathlib import Path

from interview import PROGRAM, Watcher

top = Path(__file__).resolve().parent.parent
section = (top / "README.md").read_text().split("## Try it")[1].split("\n## ")[0]
start, solve, printed, review = [
    [line.strip() for line in block.splitlines()]
    for block in section.split("\n\n")
    if block.startswith("    ")
]

assert start == ["stet build", "tmp/main watch example tmp/work tmp/session"]
os.mkdir("tmp")
os.symlink(PROGRAM, "tmp/main")
os.symlink(top / "example", "example")

with Watcher(folders=start[1].split()[2:]) as watcher:
    assert watcher.next_verdict() == "check test failed with exit code 1"
    subprocess.run(solve[0], shell=True, check=True)
    watcher.wait_for("running the checks")
    assert watcher.next_lines(len(printed)) == printed
    watcher.next_verdict()
    assert "def total_with_coupon" in Path("tmp/work/cart.py").read_text()

    timeline, diff, _ = [subprocess.check_output(line, shell=True, text=True) for line in review]
    assert "Passed 1 of 3 stages" in timeline and "\n+    return sum(" in diff
    assert "return sum(" in Path("tmp/stage-1/cart.py").read_text()
