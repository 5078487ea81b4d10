#!/usr/bin/env python3
"""Reviews a session of the built program, $PROGRAM, while its watcher replaces a large copy."""
import os
import shutil
from concurrent.futures import ThreadPoolExecutor
from pathlib import Path

from interview import Watcher, add_check, add_file, run, save

SOLVED = "def total(cart):\n    return sum(cart)\n"

for stage, word in [("1-totals", "sum"), ("2-coupons", "100")]:
    add_check(stage, "test", f"grep -q {word} *.py")
first = "def total(cart):\n    return 0\n"
add_file("1-totals", "cart.py", first)
add_file("2-coupons", "cart.py", first + "\n\ndef discount(cart, percent):\n    return 0\n")


def exported(folder):
    shutil.rmtree(folder, ignore_errors=True)
    assert run("export", "session", "1", folder) == ""
    return {path.name: path.read_bytes() for path in Path(folder).iterdir()}


def keep_reviewing(folder):
    while is_saving:
        assert exported(folder)["data"] in saves
        assert run("diff", "session") == "== 1-totals ==\nadded data\n"


saves = [b"\0" + os.urandom(999_999) for _ in range(50)]
with Watcher("--settle", "20ms") as watcher:
    watcher.wait_for("exit code 1")
    save("data", saves[0])
    watcher.wait_for("exit code 1")
    is_saving = True
    with ThreadPoolExecutor() as pool:
        reviewers = [pool.submit(keep_reviewing, folder) for folder in ["one", "two"]]
        try:
            for contents in saves[1:]:
                save("data", contents)
                watcher.wait_for("exit code 1")
        finally:
            is_saving = False
        for reviewer in reviewers:
            reviewer.result()

    save("cart.py", SOLVED)
    watcher.wait_for("all checks passed")
    assert exported("one") == {"cart.py": SOLVED.encode(), "data": saves[-1]}
    assert run("diff", "session", "2") == "== 2-coupons ==\nno changes\n"

assert sum(path.stat().st_size for path in Path("session").rglob("*")) < 10_000_000
