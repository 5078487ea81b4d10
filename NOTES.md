# Notes

## Open questions
There are none.

## Rules that must always hold
README.md's limits are the known exceptions, to these and to the other rules.

1. No line that the candidate wrote is removed or altered, by a merge or by any stage after it. That holds even
   if the line restores an earlier version, or is saved during a merge.
2. Each stage unlocks once and in order, even across a crash, and only when all the checks of the stage before it
   have passed against the same copy.
3. Everything that a stage adds reaches the candidate, in their file or alongside it with a note.
4. Additions that an old buffer is saved over are offered again. A new definition that the candidate hasn't seen
   comes back or goes alongside, whatever else was typed, unless the save defines or imports its name in the same
   scope. Seen or not, one that the latest stage added to an existing file is never lost without a note.
5. Changing a file's step of indentation never changes which block an addition goes into.
6. Moving or decorating a recognized definition never gives the candidate a second one, or decorates another.
7. The checks run on a copy, so nothing that they write lands in the candidate's folder. If one file is newer
   than another in that folder, it's newer in the copy.
8. While the check that failed last goes on failing, a save runs no other check, even after a restart. The
   failure that's shown is from the run that was just made.
9. A stage isn't passed until the copy that its checks passed on is kept. Its export is exactly that copy,
   whatever was saved since, and wherever the watcher was killed.
10. No change of the candidate's falls between two stages' diffs, and a stage with no save shows no change.
11. Reviewing never changes the session or overwrites a file. A damaged copy is never shown or exported.

## Other rules

### Starting and resuming
- `watch` exits with 0 when the last stage is passed, with 2 if it refuses its arguments or the exercise, and with
  1 if a folder or the session can't be used. That includes a missing or empty candidate's folder, once the
  session has delivered a file.
- A stage's name is its number, alone or with a `-` and any text after it. The exercise is refused if any other
  folder or link at its top starts with a digit, as `3_receipt` does.
- The three folders have to be apart, and one watcher at a time may use a session or a candidate's folder.
- The watcher won't start if it can't read the whole exercise or write in the candidate's folder, or on a disk
  that can't swap two files, such as NFS. It ends if the candidate's folder is removed.
- A session resumes with mended files or checks, but not with other stage names, or if its state is damaged. A
  mend to a file that's been delivered doesn't reach the candidate, and there's no note.
- After a disk error, or while some of the work can't be read and isn't ignored, the watcher checks and delivers
  nothing. It says so once, and tries again every 5 s. A check that makes the session's scratch folder read-only
  holds it up in the same way.

### Checks
- Only the current stage's checks run. They also run when the watcher starts and after each delivery, so work
  that already meets the next stage passes it at once.
- A file that was written to and is still open gets 5 s more to settle. A file that never stops changing holds
  up the checks, and the watcher names it every 15 s.
- Each check gets the copy afresh. It leaves out ignored files, pipes, devices and links that lead out of the
  folder, or whose target starts with `/` or has `.` or `..` after a name. Files, folders and links keep their
  times in it, rounded if the session's disk keeps coarser ones.
- Running out of time, being killed and not starting are failures too. The last 4,000 bytes of a failing check's
  output are shown.
- A run picks up from the stage's last failure in the timeline, so one that's cut short doesn't move the place.
  It begins with the first check if the exercise no longer has that one, or if the last run failed only because
  a check altered the private copy. One that doesn't begin with the first prints `running the checks, from NAME`.
- A save doesn't stop checks that are running. If they pass, the stage unlocks on the earlier copy.

### Whose a file is
- A stage may change or remove lines only in a file that is, byte for byte, the last of the exercise's versions
  to have been put there. In any other file that's a clash. A version counts as put there if it's the newest
  delivered one when the file becomes it, by a save that changes it, or by the watcher's write to a file that
  isn't the candidate's own work.
- An earlier or a later version that the candidate saves is their own work. The exception is an earlier one
  that's saved over a file which they haven't changed, if the newest only adds to it. That's an untouched old
  buffer, and is the exercise's again once the additions are back.
- A stage can't delete a file or change its permissions. A file that the candidate has made read-only is merged
  if its folder can be written, and stays read-only. If the watcher isn't the files' owner, new files are its own,
  and so are merged ones unless it may change a file's owner.

### Renames
- A file counts as renamed once its name is gone, and one other file is the best match and has more than half of
  its text. A file of over four times its size, plus 100 kB, may be passed over.
- A file that has the exercise's own name is the exercise's file, even if it only imports the renamed one,
  or was renamed from another of the exercise's files. The file that was renamed from that name is left alone. While
  it stays as it was then, it isn't taken for a rename again, and it isn't one in the diff.
- New files don't follow a renamed folder. They go to the exercise's path, which is made again.

### Definitions
- These forms are recognized, after any modifiers such as `export` or `static`, and others may be missed. The
  parameters may run over several lines, and the brace may start the next one. A call isn't a definition, and nor
  is a comment or a line such as `if (…) {`.

  | Form | Examples |
  |-|-|
  | `def`, `fn`, `fun`, `func`, `function`, `proc` or `sub`, and a name | `def total(cart):` |
  | `class`, `enum`, `interface`, `struct`, `trait` or `type`, and a name that no plain type follows | `class Cart {` |
  | A name and its parameters, on a line that opens a block | `total(tax) {`, `int total(int tax) {` |
  | The same after a receiver | `func (c *Cart) Total() int {` |
  | At the top level or directly in a class, an assignment or a function with no body | `TAX = 5`, `const total = () => {`, `int total();` |

- The candidate's own import at the top level defines a name there, as any kind of thing. The forms are
  `from m import a, b as c` and `import { a, b as c } from 'm'`, on one line or several, and they define `a` and
  `c`. A `*` defines nothing, and nor does an indented import, or one that a stage gave.
- A decorator or an attribute starts with `@` or `#[`, and has its lines to itself.

### Merging
- An addition clashes if the lines on both sides of it were changed, or if no block is left that could be its
  own. It may clash if its block was moved past others. A clash doesn't hold up additions elsewhere in the file.
- Added lines that leave the block they began in, such as a method and a function below its class, are separate
  additions if each is made of whole statements. Each goes or clashes as it would alone.
- An addition doesn't go inside a string, a comment or a statement of the candidate's, or above a line that has
  to come first, such as `#!` or one with a byte order mark. A comment or a string at the left edge doesn't end a
  block. If a row of code there hides where the block ends, the addition clashes.
- A stub clashes if the candidate has defined its name. An overload of a name that the exercise already had is
  merged, and giving that name to another class or receiver clashes if they've defined it there. A variable is in
  the way of a function of its name only if both are at the top level, or in the same class.
- A definition that a stage moves clashes if the candidate has its name in that scope, as any kind of thing, or
  in a class that may be that one renamed. What the stage adds right beside it clashes too, and so may what it
  adds inside. If they don't have the name, it's merged. An overload counts as a move if the same stage changes
  or removes another definition of its name.
- A decorator that a stage adds goes on the candidate's definition of that name in the same scope, wherever that
  is and however its first line has changed. On anything else, such as a field, it needs that line to be unchanged.
- It goes above the candidate's own decorators, unless the stage has one of those above it, and takes its
  definition's margin. It isn't added if it's there already. Among overloads it goes on the one with the same
  first line and parameters, or else on the only one that they've changed. A function's doesn't go on a name
  that's only assigned.
- It clashes if they have no such definition or it's unclear which is meant, if it replaces another, or if it
  comes with a change to the line below. It also clashes if they've renamed its method's class, since that can't
  be told from another class.
- Additions take the file's line endings. If the candidate has changed the exercise's step of indentation
  throughout a file, they take that step too, apart from the inside of a string of several lines that's in
  backticks, or in triple quotes that open partway through a line.
- A step is clear if every block is indented by the same amount. Continued statements and the insides of comments
  and strings don't count. If the candidate's step or the exercise's isn't clear, an addition inside a re-indented
  block clashes, and the others are merged as they're written. So are all additions to a file that the exercise
  hadn't indented yet.

### What goes alongside
- A clash leaves the stage's version as `FILE.stage-N` and the note as `FILE.stage-N.note`, with a number added
  if the name is taken. They go at the top of the folder if they can't go beside the file.
- A stage's file goes alongside whole if the candidate deleted it, or has something else of a new file's name,
  or if it can't be merged by lines, can't be written, or stays open for writing for 5 s.
- While the top of the candidate's folder is read-only, no file can be merged. A change goes beside its file if
  that folder can be written, and otherwise the stage waits. Such a change can later be merged as well, which
  leaves a stale note.
- If a crash or a second save stops a racing save from being put back, it's kept at the top of the folder as
  `NAME.rescued-N`, with a note.

### Additions that go missing
- Additions count as seen once the candidate saves a change with them in it. Until then, if all are missing they
  are merged again, three times at most, and otherwise they go alongside once. After that, removing some of them
  is the candidate's business, apart from the latest stage's definitions.
- Offering again only adds lines. If a save is just the file from before a stage changed or removed some, the
  stage's version goes alongside, once.
- An unseen definition is missing from any save that doesn't define its name, so a stub that's renamed in that
  first save is offered again. A variable doesn't stand in for a function, and nor does an earlier overload, or a
  definition in another class or inside a function. One that the save has only inside a comment goes alongside.
  One that a later stage takes away isn't missed.
- An unseen addition that defines nothing is missing unless the save has half of the outermost lines that are new
  in it. So a call whose arguments are changed in that first save goes alongside, once.
- The definitions from the latest stage that wrote to a file are judged like unseen ones, unless that stage was
  the first to give the file. If a save lacks one that isn't merged again, or the file is gone and no rename is
  found, the stage's version goes alongside. That happens once for each file and stage, so removing or renaming
  a stub or its class costs one note. A stage that went alongside whole didn't write to the file.

### Reviewing
- A stage's *end* is the copy that passed, or until then the latest on which its checks began. Its *start* is the
  previous end, with this stage brought in as if the candidate hadn't saved since, so a save during the passing
  run belongs to the next stage. The first stage starts from the exercise's files. A file that several copies have
  is stored once, and an end that's replaced is cleared away.
- A diff compares start with end in unified form, without line endings, and with control characters other than
  tabs made safe. A rename that was followed is one file under both names. A link, a file over 1,000,000 bytes,
  or one that has a NUL or isn't UTF-8 gets just `added PATH`, `removed PATH` or `changed PATH`. So does a file in
  which only line endings or the executable bit changed.
- In the timeline, a stage's heading ends with its diff's counts of lines, as in `after 2 failed runs (+7 -1)`. A
  failed run on a copy that equals the stage's start is listed, but isn't counted.
- `diff` and `export` exit with 2 if they refuse the stage or the folder, and with 1 if a copy is damaged.
- The timeline's times are from the session's start, and include time when the watcher wasn't running.
- Files' times and empty folders count for nothing in a diff, or in whether a copy equals the stage's start.
- A renamed file that would get one line in the diff has its two names, and then `changed NEW` if it changed. A
  new or removed file that's empty has its two names and no hunks.
- A line ends with LF or CR LF. Gaining or losing the last line's ending is a change of line endings.
- An export has the copy's executable bits, links and empty folders. FOLDER is made if it's missing, with any
  folders above it. One that fails removes what it made, unless it's ended by SIGKILL or a power cut.
- A stage has no end between its unlocking and its first run of the checks. Its diff is then `no changes`, and
  its export exits with 1.
- A stage's file that can't be written and goes alongside isn't in the stage's start. A file that a mended
  exercise brings partway through a stage joins that stage's start.
- Damage to any file of a stage's start or end takes away its diff and its counts. `diff` still prints the other
  stages. The watcher goes on, and a stage whose start it can't work out for damage has none.
- A stage from before copies were kept has the diff `no copy was kept`, and exporting it exits with 1. If it's
  still under way it gets an end and no start, unless it's the first stage.
