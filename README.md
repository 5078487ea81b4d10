# unfold

A watcher for interview exercises that come in stages, for Linux. The candidate edits a folder with
any editor. After each settled save, unfold runs the current stage's checks on a private copy. When
they pass, it brings in the next stage: new files appear, additions are merged into files that the
candidate has changed or renamed, and whatever clashes is placed alongside with a note.

## Try it

    stet build                                    # writes tmp/main
    tmp/main watch example tmp/work tmp/session

Open tmp/work/cart.py, and make `total` return `sum(cents * count for _, cents, count in cart)`. When
you save, the next function appears below it. The example's checks need Python 3. At any time, the
interviewer can run:

    tmp/main timeline tmp/session

`watch` prints the checks' results for the candidate, and exits with 0 when the last stage is passed.
If it's stopped or killed, the same command resumes it. `--settle 500ms` is how long the folder has
to hold still, and `--timeout 60s` is each check's time limit. It exits with 2 if it refuses its
arguments or the exercise, and with 1 if a folder or the session can't be used.

Run it as the user who owns the candidate's files. **It's not a sandbox:** the checks run the
candidate's code with the watcher's rights, so give each interview a container or machine of its own.

## Writing an exercise

    1-totals/files/     what the candidate starts with
    1-totals/checks/    executable files, and any data that they need
    2-coupons/files/    only the files that this stage adds or changes, each one whole
    2-coupons/checks/
    ignore              optional gitignore rules, for build output and the like

A check starts in the private copy, and passes by exiting with 0. The candidate isn't given the checks.
To have a stage merge cleanly, leave the earlier stubs as they were and only add lines, and indent
every block by the same step, so that additions can follow a candidate who changes it. Editors'
temporary files, `.git/`, `*.log` and a few others are ignored already (src/ignored.stet).

## What counts as a definition

A stub isn't merged into a file where the candidate has defined its name. Until they've seen it, it's
offered again after any save that doesn't define its name. These forms are recognized, after any
modifiers such as `export` or `static`. **Others may be missed.**

| Form | Examples |
|-|-|
| `def`, `fn`, `fun`, `func`, `function`, `proc` or `sub`, and a name | `def total(cart):` |
| `class`, `enum`, `interface`, `struct`, `trait` or `type`, and a name | `class Cart {` |
| A name and its parameters, on a line that opens a block | `total(tax) {`, `int total(int tax) {` |
| The same after a receiver | `func (c *Cart) Total() int {` |
| An assignment or a declaration, at the top level or directly in a class | `TAX = 5`, `const total = () => {`, `int total();` |

The parameters may run over several lines, and the brace may start the next one. A call isn't a
definition, and nor is a comment or a line such as `if (…) {`. An overload of a name that the exercise
already had is still merged.

## What's proved

- A merge keeps every line of the candidate's file, byte for byte and in order. At most, an unended
  last line gains its line ending. Every rewrite that the watcher sets out to make is such a merge, or
  is of a file that's exactly one of the exercise's versions. Looking those up is only tested.
- A stage is recorded as passed exactly when it's the current one, and a run reports that each of its
  checks passed against the same copy. Passes are recorded in order, once each, and are never removed
  from the progress.
- If a file is back to exactly what it was before a stage was merged, the watcher's next step for it
  is a write or a note, unless those additions are alongside already.

## What's only tested

- That the swap loses no save that races with it, and that a kill, a power cut or a failing disk
  loses or repeats no stage. Simulations try these at each file operation.
- Copying the folder, running the checks, waiting for saves to settle and printing the timeline.
- Where additions go, that they take the candidate's step of indentation, and that each one is merged
  or reported. That an insertion doesn't split a line is checked on every call.
- Recognizing definitions, finding renamed files, and noticing an old buffer that was typed in. These
  go by names and likeness, so they can be wrong, which never removes a line. A clean merge can still
  make a program that doesn't run.

test/large.py takes 2,000 files, a 60,000-line merge and a 100 MB file through two stages in about 13 s.
