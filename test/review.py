#!/usr/bin/env python3
"""Reviews a session of the built program, $PROGRAM, while its watcher replaces a large copy."""
import os
import shutil
import subprocess
from concurrent.futures import ThreadPoolExecutor
from pathlib import Path

PROGRAM = os.environ["PROGRAM"]
SOLVED = "def total(cart):\n    return sum(cart)\n"

for stage, word in [("1-totals", "sum"), ("2-coupons", "100")]:
    os.makedirs(f"ex/{stage}/checks")
    os.makedirs(f"ex/{stage}/files")
    Path(f"ex/{stage}/checks/test").write_text(f"#!/bin/sh\ngrep -q {word} *.py\n")
    Path(f"ex/{stage}/checks/test").chmod(0o755)
first = "def total(cart):\n    return 0\n"
Path("ex/1-totals/files/cart.py").write_text(first)
Path("ex/2-coupons/files/cart.py").write_text(first + "\n\ndef discount(cart, percent):\n    return 0\n")


def run(*arguments):
    return subprocess.check_output([PROGRAM, *arguments], text=True)


def wait_for(words):
    if not any(words in line for line in watcher.stdout):
        raise SystemExit(f"the watcher ended before it said: {words}")


def save(name, contents):
    Path("draft").write_bytes(contents)
    os.rename("draft", f"work/{name}")


def exported(folder):
    shutil.rmtree(folder, ignore_errors=True)
    assert run("export", "session", "1", folder) == ""
    return {path.name: path.read_bytes() for path in Path(folder).iterdir()}


def keep_reviewing(folder):
    while is_saving:
        assert exported(folder)["data"] in saves
        assert run("diff", "session") == "== 1-totals ==\nadded data\n"


saves = [b"\0" + os.urandom(999_999) for _ in range(50)]
command = ["timeout", "120", PROGRAM, "watch", "ex", "work", "session", "--settle", "20ms"]
watcher = subprocess.Popen(command, stdout=subprocess.PIPE, text=True)
try:
    wait_for("exit code 1")
    save("data", saves[0])
    wait_for("exit code 1")
    is_saving = True
    with ThreadPoolExecutor() as pool:
        reviewers = [pool.submit(keep_reviewing, folder) for folder in ["one", "two"]]
        try:
            for contents in saves[1:]:
                save("data", contents)
                wait_for("exit code 1")
        finally:
            is_saving = False
        for reviewer in reviewers:
            reviewer.result()

    save("cart.py", SOLVED.encode())
    wait_for("all checks passed")
    assert exported("one") == {"cart.py": SOLVED.encode(), "data": saves[-1]}
    assert run("diff", "session", "2") == "== 2-coupons ==\nno changes\n"
finally:
    watcher.terminate()
    watcher.wait()

assert sum(path.stat().st_size for path in Path("session").rglob("*")) < 10_000_000
