#!/usr/bin/env python3
"""Takes the built program, $PROGRAM, through an exercise far larger than an interview's."""
import os
import time
from pathlib import Path

from interview import Watcher, add_check, add_file, put, run

FILES = 2000
FUNCTIONS = 20_000


def functions(numbers, body):
    return "".join(f"def f{n}():\n    {body(n)}\n\n" for n in numbers)


def module(n):
    return "".join(f"value_{n}_{line} = {line}\n" for line in range(100))


def wait_for(words):
    started = time.monotonic()
    watcher.wait_for(words)
    print(f"{time.monotonic() - started:5.1f} s until: {words}")


def review(*arguments):
    started = time.monotonic()
    printed = run(*arguments)
    print(f"{time.monotonic() - started:5.1f} s for: {arguments[0]}")
    return printed


every, even = range(FUNCTIONS), range(0, FUNCTIONS, 2)
for n in range(FILES):
    add_file("1-one", f"src/m{n}.py", module(n))
for n in range(0, FILES, 20):
    add_file("2-two", f"src/m{n}.py", module(n) + "added = True\n")
add_file("1-one", "big.py", functions(even, lambda n: "todo"))
add_file("2-two", "big.py", functions(every, lambda n: "todo"))
add_check("1-one", "test", "head -c 100000000 /dev/zero; test -e done")
add_check("2-two", "test", "exit 7")

with Watcher(seconds=300) as watcher:
    wait_for("exit code 1")

    # The candidate moves every module, fills in every function and makes a large file.
    os.rename("work/src", "work/lib")
    mine = functions(even, lambda n: f"return {n}")
    put("work/big.py", mine)
    put(os.fsdecode(b"work/not \xff utf-8"), "x" * 100_000_000)
    put("work/done", "")
    wait_for("exit code 7")

    merged = functions(every, lambda n: "todo" if n % 2 else f"return {n}")
    assert Path("work/big.py").read_text() == merged
    for n in range(FILES):
        added = "" if n % 20 else "added = True\n"
        assert Path(f"work/lib/m{n}.py").read_text() == module(n) + added

    put("work/big.py", "# typed\n" + mine)
    wait_for("merged again")
    assert Path("work/big.py").read_text() == "# typed\n" + merged

    put("work/big.py", mine.replace("    ", "\t"))
    wait_for("merged again")
    assert Path("work/big.py").read_text() == merged.replace("    ", "\t")

    # The interviewer looks, with the watcher still running.
    assert f"(+{len(even)} -{len(even)})" in review("timeline", "session")
    assert "--- a/src/m7.py\n+++ b/lib/m7.py\n---" in review("diff", "session")
    assert review("export", "session", "1", "out") == ""
    assert Path("out/big.py").read_text() == mine
    assert os.path.getsize(os.fsdecode(b"out/not \xff utf-8")) == 100_000_000
    assert len(os.listdir("out/lib")) == FILES
