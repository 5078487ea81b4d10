#!/usr/bin/env python3
"""Has the built program, $PROGRAM, run real checks that go by the files' times."""
import contextlib
import os
import subprocess
import time
from pathlib import Path

from interview import Watcher, add_check, add_file, run


@contextlib.contextmanager
def interview(name, files, checks):
    """Starts a two-stage interview in a new folder, and yields a reader of the next verdict."""
    os.mkdir(name)
    os.chdir(name)
    for file, text in files.items():
        add_file("1-one", file, text)
    for check, commands in checks.items():
        add_check("1-one", check, commands)
    add_check("2-two", "last", "false")

    with Watcher() as watcher:
        watcher.next_verdict()
        yield watcher.next_verdict
    os.chdir("..")


def expect(found, wanted):
    assert found == wanted, found


def build_and_save(verdict, built, saved):
    """Returns the verdict on `saved`, which is newer than the candidate's own build of `built`."""
    Path("work/cart.c").write_text(built)
    verdict()

    # It's built outside the folder and moved in, so that a slow compiler is still one change.
    subprocess.run(["cc", "-o", "test_cart", "work/cart.c"], check=True)
    os.rename("test_cart", "work/test_cart")
    verdict()
    Path("work/cart.c").write_text(saved)
    return verdict()


cart = {
    "cart.c": "int main(){return 2;}\n",
    "Makefile": "test_cart: cart.c\n\tcc -o test_cart cart.c\n",
}
cart_checks = {"a": "make && ./test_cart", "b": "grep -q done cart.c"}

with interview("broken", cart, cart_checks) as verdict:
    found = build_and_save(verdict, "int main(){return 0;}\n", "done, but not C\n")
    expect(found, "check a failed with exit code 2")
    assert "Passed 0 of 2" in run("timeline", "session")

with interview("mended", cart, cart_checks) as verdict:
    found = build_and_save(verdict, "int main(){return 1;}\n", "int main(){return 0;} // done\n")
    expect(found, "all checks passed")

# Saves that change only the times reach the check, and count for nothing in the review.
compare = {"newer": "if [ a -nt z ]; then exit 3; else exit 4; fi"}
with interview("order", {"a": "a", "z": "z"}, compare) as verdict:
    for older, newer, code in [("z", "a", 3), ("a", "z", 4)]:
        Path("work", older).write_text(older)
        time.sleep(0.05)
        Path("work", newer).write_text(newer)
        expect(verdict(), f"check newer failed with exit code {code}")

    expect(run("diff", "session"), "== 1-one ==\nno changes\n")
    assert "with 0 failed runs" in run("timeline", "session")
