# unfold

A watcher for interview exercises that come in stages, for Linux. The candidate edits a folder with
any editor. After each settled save, unfold runs the current stage's checks on a private copy. When
they pass, it brings in the next stage: new files appear, additions are merged into files that the
candidate has changed or renamed, and whatever clashes is placed alongside with a note.

## Try it

    stet build                                    # writes tmp/main
    tmp/main watch example tmp/work tmp/session

Open tmp/work/cart.py, and make `total` return `sum(cents * count for _, cents, count in cart)`. When
you save, the next function appears below it. The example's checks need Python 3. At any time, the
interviewer can run:

    tmp/main timeline tmp/session
    tmp/main diff tmp/session                     # what the candidate changed in each stage
    tmp/main export tmp/session 1 tmp/stage-1     # stage 1's code, to run

`watch` prints the checks' results for the candidate, and exits with 0 when the last stage is passed.
If it's stopped or killed, the same command resumes it. `--settle 500ms` is how long the folder has
to hold still, and `--timeout 60s` is each check's time limit. It exits with 2 if it refuses its
arguments or the exercise, and with 1 if a folder or the session can't be used.

Checks run in order of name, and stop at the first failure. The stage's next run picks up from that check,
even after a restart, and prints `running the checks, from NAME` unless it's the stage's first. If the rest
pass, the run goes round to those that it skipped, since all have to pass on the same copy.

Each candidate needs a session of their own. Once a session has delivered a file, it won't start on a
candidate's folder that's missing or empty. It can't tell whose any other folder is, and resumes there.

Stages follow a file that's renamed, but a file that has the exercise's own name always comes first.
So after `mv cart.py shop.py`, a new cart.py that only imports shop.py gets the additions.

Run it as the user who owns the candidate's files. **It's not a sandbox:** the checks run the
candidate's code with the watcher's rights, so give each interview a container or machine of its own.
If that user can't read some of the work, the watcher names it, and waits until that's mended.

## Reviewing the code

The session keeps two copies for each unlocked stage, with the files that the checks are given.

- Its **end** is the copy that passed. Until then it's the latest on which its checks began.
- Its **start** is the previous stage's end, with this stage brought in as if the candidate hadn't saved
  since. The first stage's is the exercise's files.

So a save during the passing run belongs to the next stage. A file that several copies have is stored
once, and an end that's replaced is cleared away.

`diff SESSION [STAGE]` compares start with end, for the stage of that number or for every unlocked one.
Text is in unified form, without its line endings, and with control characters other than tabs made safe.
A rename that the watcher followed is one file under both names. A link, a file over 1,000,000 bytes, or
one that has a NUL or isn't UTF-8 gets just `added PATH`, `removed PATH` or `changed PATH`. So does a file
in which only line endings or the executable bit changed. Empty folders aren't shown.

`export SESSION STAGE FOLDER` writes the stage's end into a missing or empty folder outside the session,
with its executable bits and links. It doesn't have the files' times, so if the candidate's folder had
build output, clean that away before running `make` there.

In the timeline, a stage's heading ends with its diff's counts of lines, as in `after 2 failed runs (+7 -1)`.
A failed run on a copy that equals the stage's start is listed, but isn't counted.

All three need only the session, and work while the watcher runs. `diff` and `export` exit with 2 if they
refuse the stage or the folder, and with 1 if a copy is damaged, which the timeline shows by leaving out
the counts. A stage from before copies were kept has the diff `no copy was kept`, and exporting an end
that's missing exits with 1.

## Writing an exercise

    1-totals/files/     what the candidate starts with
    1-totals/checks/    executable files, and any data that they need
    2-coupons/files/    only the files that this stage adds or changes, each one whole
    2-coupons/checks/
    ignore              optional gitignore rules, for build output and the like

A stage's name is its number, alone or with a `-` and any text after it. The exercise is refused if any
other folder or link at its top starts with a digit, as `3_receipt` does.

A check starts in the private copy, and passes by exiting with 0. Each file there has the time of last change
that it has in the candidate's folder, so `make` rebuilds the same things. The candidate isn't given the checks.
A run may begin with any of them, so none should count on another having just run.
To give a stage its best chance of merging cleanly, leave the earlier stubs as they were and only add lines, and indent
every block by the same step, so that additions can follow a candidate who changes it. Editors'
temporary files, `.git/`, `*.log` and a few others are ignored already (src/ignored.stet).

## What counts as a definition

Within the limits below, a stub isn't merged where the candidate has defined its name. Until they've seen it, it's
offered again after any save that doesn't define its name in the same class, or at the top level if
that's where it was. These forms are recognized, after any modifiers such as `export` or `static`.
**Others may be missed.**

| Form | Examples |
|-|-|
| `def`, `fn`, `fun`, `func`, `function`, `proc` or `sub`, and a name | `def total(cart):` |
| `class`, `enum`, `interface`, `struct`, `trait` or `type`, and a name | `class Cart {` |
| A name and its parameters, on a line that opens a block | `total(tax) {`, `int total(int tax) {` |
| The same after a receiver | `func (c *Cart) Total() int {` |
| An assignment or a declaration, at the top level or directly in a class | `TAX = 5`, `const total = () => {`, `int total();` |

The parameters may run over several lines, and the brace may start the next one. A call isn't a
definition, and nor is a comment or a line such as `if (…) {`. An overload of a name that the exercise
already had is still merged. A definition that a stage moves is no overload: the candidate's stays where it is,
and the stage's version goes alongside.

A decorator or an attribute starts with `@` or `#[`, and has its lines to itself. One that a stage adds to an
existing definition goes on the candidate's of that name in the same scope, wherever that is and however its
first line has changed. If they have none, or it's unclear which is meant, it goes alongside. On anything else,
such as a field, it needs that line to be unchanged.

The candidate's own import at the top level counts as defining a name there, as any kind of thing. The
forms are `from m import a, b as c` and `import { a, b as c } from 'm'`, on one line or several, and they
define `a` and `c`. A `*` defines nothing, and nor does an indented import, or one that a stage gave.

## Limits

- A method whose class is gone can join an unrelated class.
- In a class that the candidate has renamed, a stub can override their method.
- `let tax;`, `var Tax int = 20`, `type Cents int` and `private int tax;` aren't recognized as definitions.
- An old buffer that the candidate has typed in can undo a stage's removal with no note.
- An addition can clash only because the candidate has its first line elsewhere, or because the one next to it clashes.
- Backticks in two Python strings can cause a false note.
- Taking the candidate's indentation can change a triple-quoted string that starts its own line.
- If the candidate themselves changes a file into exactly the newest version, it's the exercise's again, and
  a later stage may change or remove its lines. So is a file of theirs that's exactly a stage's new file.
- What the candidate copies in from alongside counts as theirs in the diff.
- A save during the last stage's passing run is in no copy.
- An export that's ended by SIGKILL or a power cut can leave some of its files.
- If the session's disk keeps coarser times than the candidate's, the checks' copy has them rounded.
- An addition can land inside a shell's here-document.
- The checks' copy leaves out a link whose target starts with `/`, or has `.` or `..` after a name, even
  if it stays inside the folder.
- A check that makes the session's scratch folder read-only holds up the watcher, with a message.
- While the top of the candidate's folder is read-only, a change can go alongside and later be merged as
  well, which leaves a stale note.
- If the watcher isn't the files' owner, new files are its own, and so are merged ones unless it may
  change a file's owner.

## What's proved

- **A merge loses no line.** It keeps every line of the candidate's file, byte for byte and in order. At most,
  an unended last line gains its line ending. The only other change that the watcher sets out to make to a file is
  to replace one that's exactly one of the exercise's versions of it, as a later stage is first brought in.
  - A delivered file that they've changed into anything but one of the exercise's versions is their own, and isn't
    replaced. No merge ends that, even one that gives exactly a stage's version. Only a save that changes the
    file into the newest version does.
  - Telling an earlier version that they've restored from an untouched old buffer is only tested.
  - A line that's kept can still be overridden by one that's added. Keeping out a stub of a name that the
    candidate has defined is only tested, whether the stub is new or moved.
- **A stage passes once.** It's recorded as passed only if it's the current one, and the run that was just
  made reports that each of its checks passed on the same files. Passes are recorded in order, once each, and
  are never taken back.
- **A run picks up from the check that failed.** If the stage's latest failed run ended at one of its checks,
  the next run starts no other check until that one has passed. A run starts no check after a failure.
  The failure that's recorded is from the run that was just made, and is saved as the place for the next.
  The order of the other checks is only tested. So are that a run which is cut short leaves the place alone,
  and that the output shown is the failing check's.
- **"The same files" are those that each check was given.** Each check starts in a folder that was removed, made
  again and filled. Its result carries the SHA-256 of the names, contents, modes and links that were written
  there, and the watcher changes nothing else there but times. This trusts the disk to keep what's written, no
  other program to change it, and SHA-256. That the copy matches the candidate's folder, times included, is
  only tested. test/times.py tries a real `make`.
- **What a stage adds is delivered.** Before a stage's checks run, the watcher has put its version of each
  file in place, or alongside with a note, or has left each group of added lines whole in the candidate's file.
  A write counts only once it's found to have landed.
  - This doesn't cover blank lines, the whitespace at a line's ends, or removals.
  - Lines count wherever they are in the file, even in the wrong class, and even if they were there already.
    That they go in the right place is only tested.
  - A group is a run of added lines. It ends where it leaves its block, and a decorator for an existing
    definition is one by itself. Where groups begin and end is only tested.
  - The diff that finds the added lines isn't proved. That it missed none is checked on every call.
- **An old buffer that lacks a new name gets it offered again.** Say that a stage after the first brings a new
  name into a file. If a save lacks that name, the watcher's next step for the file is a write or a note,
  whatever else was typed. That holds until a save defines the name, the stage's version goes alongside, or a
  later stage takes the name away. Any other addition is covered only if the file is back to exactly what it
  was before the merge, and the addition isn't alongside already.
- **The latest stage's definitions aren't lost without a note.** Take a new name that the watcher's latest
  write brought into an existing file. If a save lacks it, or the file is gone, the next step for the file is a
  write or a note, even if the candidate had seen the name. That holds until the stage's version has gone
  alongside because something was missing, or a later stage takes the name away. That the watcher still
  remembers the write once it's been seen is only tested, and so is that there's just one note.
- **A stage passes only with its copy kept.** The checks begin only once their copy has been stored. A pass
  records that copy as its stage's end, and later runs don't replace a passed stage's start or end. Old copies
  are cleared away only after the session is saved, with orders to spare every copy that it names.
  That those files really are stored and spared is only tested.
- **Reviewing only reads the session.** `diff` and `timeline` change no file. `export` writes only after
  finding its folder to be outside the session, and missing or empty, and by no call that replaces a file.
  Neither `diff` nor `export` uses a copy until the search for damage in it has passed. That this search
  finds all damage is only tested, and so is that a failed export removes just what it made.

Several of these share their limits:

- They say that the watcher takes no wrong step. That its steps come to an end is only tested, and so is
  that a restart reads back what was saved.
- A stage's checks are those that it had when the watcher started, so restart it after adding or removing one.
- A "new name" is one that the file didn't define before, and that isn't directly inside a function. In the
  proofs, a save has the name if it defines it anywhere, or has the candidate's import of it. That it has to be
  in the same class is only tested, and so are overloads, and recognizing definitions and imports.

## What's only tested

- That the swap loses no save that races with it, that the watcher tells correctly whether it landed,
  and that a kill, a power cut or a failing disk loses or repeats no stage. Simulations try these at
  each file operation.
- That an export has exactly the copy that passed, and that a kill, a power cut or a failing disk damages
  no copy. test/review.py reviews a session while it's being saved to, and measures its size.
- That a stage's start is what delivery would have made of the previous end, which is tried against the
  real delivery on generated interviews. Also the diff's text, its renames and its counts.
- That a check which is killed, runs out of time or can't be started is picked up from. test/pick_up.py tries
  real ones, and Ctrl-C.
- Refusing a misnamed stage or an empty folder, and giving the stages back to a file of the exercise's name.
- Reading the exercise, copying the folder, reading a check's exit code, waiting for saves to settle,
  the wording of the notes and printing the timeline.
- Where additions and decorators go, and that they take the candidate's step of indentation. That an insertion doesn't
  split a line is checked on every call. Keeping them out of the candidate's comments and strings
  goes by `#`, `//`, `/* */`, backticks and triple quotes.
- Finding renamed files, and noticing that a typed-in buffer lacks additions which define no new name,
  or an earlier stage's that were seen already. These go by likeness, so they can be wrong, which never removes a line.
  A clean merge can still make a program that doesn't run.
- Files and folders that their owner can't read or write. test/permissions.sh tries them on the built
  program, which under root it starts without the privilege to ignore permissions. Files that belong
  to another user aren't tried.

test/large.py takes 2,000 files, a 60,000-line merge and a 100 MB file through two stages in about 13 s.
Its timeline, diff and export each take under a second.
