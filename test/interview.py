"""What the scripts share, to make an exercise and take the built program, $PROGRAM, through it.

As a rule the exercise is in ex, the candidate's folder is work, and the session is in session.
"""
import os
import subprocess
from pathlib import Path

PROGRAM = os.environ["PROGRAM"]


def put(path, contents, mode=0o644):
    """Writes text or bytes in place, and makes any folders above the file."""
    path = Path(path)
    path.parent.mkdir(parents=True, exist_ok=True)
    path.write_bytes(contents.encode() if isinstance(contents, str) else contents)
    path.chmod(mode)


def add_file(stage, name, text):
    put(f"ex/{stage}/files/{name}", text)


def add_check(stage, name, commands, shell="/bin/sh"):
    put(f"ex/{stage}/checks/{name}", f"#!{shell}\n{commands}\n", 0o755)


def save(name, contents):
    """Saves one of the candidate's files all at once, as an editor that renames does."""
    put("draft", contents)
    os.rename("draft", f"work/{name}")


def run(*arguments):
    """Returns what one of the interviewer's commands prints."""
    return subprocess.check_output([PROGRAM, *arguments], text=True)


class Watcher(subprocess.Popen):
    """A watcher that's stopped at the end of its `with` block, or else by its time limit."""

    def __init__(self, *options, folders=("ex", "work", "session"), seconds=120, **popen_options):
        command = ["timeout", str(seconds), PROGRAM, "watch", *folders, *options]
        super().__init__(command, stdout=subprocess.PIPE, text=True, **popen_options)

    def __exit__(self, *_):
        self.terminate()
        self.wait()

    def next_lines(self, count):
        return [self.stdout.readline().rstrip("\n") for _ in range(count)]

    def wait_for(self, words):
        if not any(words in line for line in self.stdout):
            raise SystemExit(f"the watcher ended before it said: {words}")

    def next_verdict(self):
        """Returns the line that ends the next run of the checks."""
        return next(line.strip() for line in self.stdout if line.startswith(("check ", "all ")))
