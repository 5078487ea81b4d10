#!/usr/bin/env python3
"""Has the built program, $PROGRAM, pick up from real checks that fail in each way."""
import os
import signal
import time
from pathlib import Path

from interview import Watcher, add_check, add_file, save

STARTED = Path("started").absolute()


def check(name, commands, shell="/bin/sh"):
    add_check("1-cart", name, f"echo {name} >> '{STARTED}'\n{commands}", shell)


def start():
    return Watcher("--settle", "100ms", "--timeout", "3s", start_new_session=True)


def expect(lines, started):
    printed = watcher.next_lines(len(lines))
    assert printed == lines, printed
    assert STARTED.read_text().split() == started, STARTED.read_text()
    STARTED.write_text("")


check("a", "true")
check("b", "if grep -q crash cart.py; then kill -KILL $$; fi")
check("c", "if grep -q loop cart.py; then sleep 60; fi")
check("d", "true", shell="/no/such/shell")
add_file("1-cart", "cart.py", "crash")

stage = "== Stage 1 of 1: 1-cart =="
killed = "check b was killed by signal 9"
unstarted = "check d couldn't be started"
with start() as watcher:
    expect([stage, "added cart.py", "running the checks", killed], ["a", "b"])
    save("cart.py", "loop")
    expect(["running the checks, from b", "check c ran out of time"], ["b", "c"])
    save("cart.py", "fine")
    expect(["running the checks, from c", unstarted], ["c"])
    save("cart.py", "loop")
    expect(["running the checks, from d", unstarted], [])

    # Ctrl-C goes to the whole group, and isn't a failure of the check that's running.
    check("d", "true")
    save("cart.py", "loop again")
    while "c" not in STARTED.read_text() and watcher.poll() is None:
        time.sleep(0.01)
    os.killpg(watcher.pid, signal.SIGINT)
    expect(["running the checks, from d", ""], ["d", "a", "b", "c"])
    watcher.wait()

save("cart.py", "fine")
with start() as watcher:
    expect([stage, "running the checks, from d", "all checks passed"], ["d", "a", "b", "c"])
    assert watcher.wait() == 0
