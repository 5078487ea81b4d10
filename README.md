# unfold

unfold runs a coding interview whose exercise comes in stages, on Linux. The candidate works in a
folder with any editor. After each save, unfold runs the current stage's checks on a private copy.
When they pass, it brings in the next stage: new files appear, and new lines are merged into the
candidate's files, even ones that they've changed or renamed. Whatever doesn't fit is placed
alongside, with a note. The interviewer gets a timeline, and each stage's code.

## Try it

Build the program, and start the example exercise. Its checks need Python 3.

    stet build
    tmp/main watch example tmp/work tmp/session

The first stage's files appear in tmp/work, and its check fails. Leave that running, and play the
candidate in a second terminal. This command fills in `total`, as you could in an editor:

    sed -i 's/raise NotImplementedError/return sum(cents * n for _, cents, n in cart)/' tmp/work/cart.py

The watcher prints these lines, and tmp/work/cart.py gains the next function, below yours.

    all checks passed
    == Stage 2 of 3: 2-coupons ==
    updated TASK.md
    merged additions into cart.py

Now play the interviewer. These show what has happened, show what the candidate changed in each
stage, and write out the code that passed stage 1.

    tmp/main timeline tmp/session
    tmp/main diff tmp/session
    tmp/main export tmp/session 1 tmp/stage-1

Ctrl-C stops the watcher. To start over, remove tmp/work, tmp/session and tmp/stage-1.

## Running an interview

`watch EXERCISE WORK SESSION` takes the exercise, the candidate's folder, and a folder in which to
keep their progress. Give each candidate a session of their own, and run it as the user who owns
their files. It ends when the last stage is passed. If it's stopped or killed, the same command
resumes it.

**It isn't a sandbox.** The checks run the candidate's code with the watcher's rights, so give each
interview a container or a machine of its own.

Checks run in order of name, and stop at the first failure, which the candidate is shown. The next
run starts from that check, and then goes round to the others, since all have to pass on the same
copy. `--settle 500ms` says how long the folder has to hold still after a save, and `--timeout 60s`
limits each check.

If a change clashes with the candidate's work, they find the stage's version in a file such as
`cart.py.stage-2`, with a note that says why. If their editor saves an old buffer over a stage's
additions, those are merged again or placed alongside.

`timeline SESSION`, `diff SESSION [STAGE]` and `export SESSION STAGE FOLDER` need only the session,
and work during the interview or after it. A diff leaves out what the stage itself brought in. An
export is the copy that passed, or until then the latest that was checked.

## Writing an exercise

An exercise has a numbered folder for each stage, as example/ does.

    1-totals/files/     what the candidate starts with
    1-totals/checks/    executable files, and any data that they need
    2-coupons/files/    only the files that this stage adds or changes, each one whole
    2-coupons/checks/
    ignore              optional gitignore rules, for build output and the like

A check starts in the private copy, and passes by exiting with 0. The candidate isn't given the
checks. Any of them may run first, so none should count on another. Editors' temporary files,
`.git/`, `*.log` and a few others are ignored already, and src/ignored.stet lists them.

A stage merges best if it only adds lines, and indents every block by the same step. unfold tries to
keep out a stub whose name the candidate has already defined. [NOTES.md](NOTES.md) lists the forms
of definition that it knows, along with the finer rules for merges, renames and reviews.

## Limits

unfold reads code by its indentation and a few common forms, so a merge can go wrong, and even a
clean one can make a program that doesn't run.

- A method whose class is gone can join an unrelated class.
- In a class that the candidate has renamed, a stub can override their method.
- `let tax;`, `var Tax int = 20`, `type Cents int` and `private int tax;` aren't recognized as
  definitions.
- An old buffer that the candidate has typed in can undo a stage's removal with no note.
- An addition can clash only because the candidate has its first line elsewhere, or because the one
  next to it clashes.
- Backticks in two Python strings can cause a false note.
- Taking the candidate's indentation can change a triple-quoted string that starts its own line.
- An addition can land inside a shell's here-document.
- A file that the candidate makes into exactly the newest version, or that's exactly a stage's new
  file, counts as the exercise's. A later stage may then change or remove its lines.

There are a few limits outside the merge too.

- A session can't tell whose folder it's given, and resumes in any that isn't empty.
- The watcher has to be restarted after a check is added or removed.
- A save during the last stage's passing run is in no copy.
- What the candidate copies in from alongside counts as theirs in the diff.
- An export doesn't keep the files' times, so clean away any build output before running `make` there.

## What's proved

`stet prove` proves these for every input. The proofs trust the disk to keep what's written, and
other programs to leave the session alone.

- **A merge loses no line.** Every line of the candidate's file stays, byte for byte and in order,
  though the last may gain a line ending.
- **The candidate's work is never replaced.** A stage replaces only a file that's exactly one of the
  exercise's versions. A delivered file that they've changed into anything else stays theirs until
  they change it into the newest version. Telling an earlier version that they've restored from an
  untouched old buffer is only tested.
- **What a stage adds is delivered before its checks run.** Each file is put in place or alongside
  with a note, or else the candidate's file has all the added lines, apart from blank lines and the
  spaces at their ends. That they're in the right place is only tested. That the diff missed none of
  them is checked on every call.
- **An old buffer gets the additions offered again.** Say that a stage after the first brings a new
  name into a file, other than inside a function. If a save lacks it before the candidate has seen
  it, the watcher's next step for that file is a write or a note. The same goes for any additions,
  if the file is back to exactly what it was before them. This ends once the stage's version has
  gone alongside for it, or a later stage takes the name away.
- **The latest stage's definitions aren't lost without a note.** That holds for such names even once
  they've been seen, if the file was there before that stage. For this rule and the one above, a
  name counts wherever the file defines or imports it. Recognizing names, telling classes and
  overloads apart, remembering a write that's been seen and giving just one note are only tested.
- **Stages pass once each, and in order.** A stage passes only if all its checks passed in the run
  that was just made, each on a fresh copy of the same files, as their SHA-256 shows. That those
  files match the candidate's folder is only tested.
- **A run starts with the check that failed last.** No other starts until that one passes, and none
  starts after a failure. The failure that's recorded is from the run that was just made. The order
  of the others, and the output that's shown, are only tested.
- **A stage passes only after its copy has been stored,** and later runs don't replace that copy.
  That its files really are written, and spared when old copies are cleared away, is only tested.
- **Reviewing only reads the session.** `timeline` and `diff` change no file, and `export` writes
  only to a missing or empty folder outside the session. `diff` and `export` search a copy for
  damage before they use it. That the search finds all damage is only tested.

## What's only tested

The proofs say that the watcher takes no wrong step. That its steps come to an end is only tested,
and so is everything else, including these:

- A save that races with a merge is kept. A kill, a power cut or a failing disk loses no stage,
  repeats none and damages no copy. Simulations try these at each file operation.
- A restart reads back what was saved, even by an older build.
- Additions and decorators go in the right place, take the candidate's indentation, follow a renamed
  file, and stay out if they would override the candidate's own definition.
- A save is noticed to lack additions that define no name.
- An export is exactly the copy that passed, and a diff has just the candidate's changes.
- Real checks, signals, permissions and `make` work as described. Files that belong to another user
  aren't tried.

`stet test --scripts` runs the tests. They include the example above, and an exercise with 2,000
files, a 60,000-line merge and a 100 MB file, which takes about 13 s.
