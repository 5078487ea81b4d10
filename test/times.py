#!/usr/bin/env python3
"""Has the built program, $PROGRAM, run real checks that go by the files' times."""
import contextlib
import os
import subprocess
import time
from pathlib import Path

PROGRAM = os.environ["PROGRAM"]


@contextlib.contextmanager
def interview(name, files, checks):
    """Starts a two-stage interview in a new folder, and yields a reader of the next verdict."""
    os.mkdir(name)
    os.chdir(name)
    for stage, stage_checks in [("1-one", checks), ("2-two", {"last": "false"})]:
        Path("ex", stage, "files").mkdir(parents=True)
        Path("ex", stage, "checks").mkdir()
        for check, commands in stage_checks.items():
            Path("ex", stage, "checks", check).write_text(f"#!/bin/sh\n{commands}\n")
            Path("ex", stage, "checks", check).chmod(0o755)
    for file, text in files.items():
        Path("ex/1-one/files", file).write_text(text)

    command = ["timeout", "120", PROGRAM, "watch", "ex", "work", "session"]
    watcher = subprocess.Popen(command, stdout=subprocess.PIPE, text=True)

    def verdict():
        return next(line.strip() for line in watcher.stdout if line.startswith(("check ", "all ")))

    try:
        verdict()
        yield verdict
    finally:
        watcher.terminate()
        watcher.wait()
        os.chdir("..")


def expect(found, wanted):
    assert found == wanted, found


def review(*arguments):
    return subprocess.check_output([PROGRAM, *arguments], text=True)


def build_and_save(verdict, built, saved):
    """Returns the verdict on `saved`, which is newer than the candidate's own build of `built`."""
    Path("work/cart.c").write_text(built)
    verdict()

    # It's built outside the folder and moved in, so that a slow compiler is still one change.
    subprocess.run(["cc", "-o", "test_cart", "work/cart.c"], check=True)
    os.rename("test_cart", "work/test_cart")
    verdict()
    Path("work/cart.c").write_text(saved)
    return verdict()


cart = {
    "cart.c": "int main(){return 2;}\n",
    "Makefile": "test_cart: cart.c\n\tcc -o test_cart cart.c\n",
}
cart_checks = {"a": "make && ./test_cart", "b": "grep -q done cart.c"}

with interview("broken", cart, cart_checks) as verdict:
    found = build_and_save(verdict, "int main(){return 0;}\n", "done, but not C\n")
    expect(found, "check a failed with exit code 2")
    assert "Passed 0 of 2" in review("timeline", "session")

with interview("mended", cart, cart_checks) as verdict:
    found = build_and_save(verdict, "int main(){return 1;}\n", "int main(){return 0;} // done\n")
    expect(found, "all checks passed")

# Saves that change only the times reach the check, and count for nothing in the review.
compare = {"newer": "if [ a -nt z ]; then exit 3; else exit 4; fi"}
with interview("order", {"a": "a", "z": "z"}, compare) as verdict:
    for older, newer, code in [("z", "a", 3), ("a", "z", 4)]:
        Path("work", older).write_text(older)
        time.sleep(0.05)
        Path("work", newer).write_text(newer)
        expect(verdict(), f"check newer failed with exit code {code}")

    expect(review("diff", "session"), "== 1-one ==\nno changes\n")
    assert "with 0 failed runs" in review("timeline", "session")
