#!/usr/bin/env python3
"""Has the built program, $PROGRAM, pick up from real checks that fail in each way."""
import os
import signal
import subprocess
import time
from pathlib import Path

STARTED = Path("started").absolute()


def check(name, commands, shell="/bin/sh"):
    path = Path("ex/1-cart/checks", name)
    path.parent.mkdir(parents=True, exist_ok=True)
    path.write_text(f"#!{shell}\necho {name} >> '{STARTED}'\n{commands}\n")
    path.chmod(0o755)


def start():
    options = ["--settle", "100ms", "--timeout", "3s"]
    command = ["timeout", "120", os.environ["PROGRAM"], "watch", "ex", "work", "session", *options]
    return subprocess.Popen(command, stdout=subprocess.PIPE, text=True, start_new_session=True)


def save(text):
    Path("saving").write_text(text)
    os.rename("saving", "work/cart.py")


def expect(lines, started):
    printed = [watcher.stdout.readline().rstrip("\n") for _ in lines]
    assert printed == lines, printed
    assert STARTED.read_text().split() == started, STARTED.read_text()
    STARTED.write_text("")


check("a", "true")
check("b", "if grep -q crash cart.py; then kill -KILL $$; fi")
check("c", "if grep -q loop cart.py; then sleep 60; fi")
check("d", "true", shell="/no/such/shell")
Path("ex/1-cart/files").mkdir()
Path("ex/1-cart/files/cart.py").write_text("crash")

stage = "== Stage 1 of 1: 1-cart =="
killed = "check b was killed by signal 9"
unstarted = "check d couldn't be started"
watcher = start()
try:
    expect([stage, "added cart.py", "running the checks", killed], ["a", "b"])
    save("loop")
    expect(["running the checks, from b", "check c ran out of time"], ["b", "c"])
    save("fine")
    expect(["running the checks, from c", unstarted], ["c"])
    save("loop")
    expect(["running the checks, from d", unstarted], [])

    # Ctrl-C goes to the whole group, and isn't a failure of the check that's running.
    check("d", "true")
    save("loop again")
    while "c" not in STARTED.read_text() and watcher.poll() is None:
        time.sleep(0.01)
    os.killpg(watcher.pid, signal.SIGINT)
    expect(["running the checks, from d", ""], ["d", "a", "b", "c"])
    watcher.wait()

    save("fine")
    watcher = start()
    expect([stage, "running the checks, from d", "all checks passed"], ["d", "a", "b", "c"])
    assert watcher.wait() == 0
finally:
    watcher.terminate()
    watcher.wait()
