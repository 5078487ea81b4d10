# Notes

## Open questions
- Is a class that I've renamed "the same scope" for a stage's decorator? It can't be told from another class
  with a method of that name, so today the decorator clashes.

## Rules that must always hold
1. No line that I wrote is removed or altered, even one that restores an earlier version, and even if I
   save during a merge.
2. Each stage unlocks once, and in order, even across a crash or a restart.
3. A stage unlocks only when all of its predecessor's checks passed against the same copy of my work.
4. Everything that a stage adds reaches me: in my file, or alongside it with a note.
5. If my editor saves an old buffer over the additions, they are offered again. A new definition that I
   haven't seen comes back or is placed alongside, whatever else I typed, unless I defined its name
   in the same scope, or imported it there.
6. The checks run on a copy, so what they write doesn't land in my folder.
7. Changing my file's step of indentation never changes which block an addition goes into.
8. A definition that the latest stage added to my existing file is never lost without a note.
9. A passed stage's export is exactly the copy that its checks passed on, whatever was saved since, and
   wherever the watcher was killed. A stage isn't passed until that copy is kept.
10. No change of mine falls between two stages' diffs, and a stage in which I saved nothing shows no change.
11. Reviewing never changes the session, or overwrites a file. A damaged copy is never shown or exported.
12. While the check that failed last goes on failing, a save runs no other check, even after a restart.
13. The failure that I'm shown is from the run that was just made.
14. If one of my files is newer than another in my folder, it's newer in the checks' copy.
15. Moving or decorating a definition never gives me a second one, or decorates another.
16. No merge makes a line that I wrote into one that a later stage may remove.

## Other rules
- An old buffer looks just like additions that were deleted on purpose. So they're merged again while
  the candidate seems not to have seen them, three times at most. Otherwise they go alongside with a note.
- A stage may change or remove lines only in a file that is, byte for byte, the last of the exercise's
  versions to have been put there, which is taken to hold no line of the candidate's. In any other file
  that's a clash. A version counts as put there if it's the newest delivered one when the file becomes it,
  by a save that changes it, or by the watcher's write to a file that isn't the candidate's own work.
- An earlier or a later version that the candidate saves is their own work, and stays so through any merge.
  The exception is an earlier one that's saved over a file which they haven't changed, if the newest only
  adds to it. That's an untouched old buffer, and is the exercise's again once the additions are back.
- Offering again only adds lines. A change or a removal that's been undone goes alongside, once.
- Only the current stage's checks run, so a check that should go on applying has to be in each stage.
- There's no sandbox. The checks, and so the candidate's code, run with the watcher's rights.
- The checks run when the watcher starts and after each delivery too, so work that already meets the
  next stage passes it at once.
- A run begins with the check that failed last in this stage, or with the first if there's none or the
  exercise no longer has it. It goes on in order of name, then round to those it skipped, and stops at the
  first that doesn't pass. Running out of time, being killed and not starting are failures too.
- After a run in which no check failed, but one altered the private copy, the next begins with the stage's first.
- A run that's cut short by stopping or killing the watcher doesn't move the place. An older session picks up
  from the last failure in its timeline.
- Each check gets the copy afresh, so one can't use what another built. The last 4,000 bytes of a failing
  one's output are shown.
- A save doesn't stop checks that are running. If they pass, the stage unlocks on the earlier copy.
- A file that was written to and is still open gets 5 s more to settle. A file that never stops changing
  holds up the checks, and the watcher names it every 15 s.
- The copy leaves out ignored files, pipes, devices and links that lead out of the folder.
- Folders and links keep their times in the copy, as files do. Times count for nothing in a diff, or in
  the count of failed runs.
- A file or folder that can't be read holds up the checks and all deliveries until it's mended or ignored,
  since a stage could otherwise unlock on part of the work.
- A file that the candidate has made read-only is merged if its folder can be written, and stays read-only.
- New files don't follow a renamed folder. They go to the exercise's path, which is made again.
- A mend to a file that's been delivered doesn't reach the candidate, and there's no note.
- A clash leaves the stage's version as `FILE.stage-N` and the note as `FILE.stage-N.note`, with a number
  added if the name is taken. They go at the top of the folder if they can't go beside the file.
- An addition clashes if the lines on both sides of it were changed, if its block is gone, or if the
  candidate has a definition of the same name. It may if its block was moved past others. The file's
  other additions are still merged.
- Added lines that leave the block they began in, such as a method and a function below its class, are
  separate additions if each is made of whole statements. Each goes or clashes as it would alone.
- An addition doesn't go inside a string, a comment or a statement of the candidate's, or above a line
  that has to come first, such as `#!`. A comment or a string at the left edge doesn't end a block. If a
  row of code there hides where the block ends, the addition clashes.
- An overload of a name that the exercise already had is merged. Giving that name to another class or
  receiver clashes only if the candidate has defined it there. A variable is in the way of a function of
  its name only if both are at the top level, or in the same class.
- A definition that a stage moves clashes if the candidate has its name in that scope, as any kind of thing,
  or in a class that may be that one renamed. What the stage adds right beside it clashes too, and so may
  what it adds inside. If they don't have the name, it's merged. An overload counts as a move if the same
  stage changes or removes another definition of its name.
- A decorator goes above the candidate's own, unless the stage has one of those above it, and takes its
  definition's margin. It isn't added if it's on that definition already. Among overloads it goes on the one
  with the same first line and parameters, or else on the only one that they've changed. A function's doesn't
  go on a name that's only assigned. It clashes if it replaces another, or comes with a change to the line below.
- A stage's file goes alongside whole if the candidate deleted it, or has something else of a new file's
  name, or if it can't be merged by lines, can't be written, or stays open for writing for 5 s.
- If the candidate has changed the exercise's step of indentation throughout a file, additions go where
  they would have gone otherwise, and take that step, apart from the inside of a string of several lines
  in backticks or triple quotes that isn't a docstring.
- A step is clear if every block is indented by the same amount. Continued statements and the insides of
  comments and strings don't count. If the candidate's step or the exercise's isn't clear, an addition
  inside a re-indented block clashes, and the others are merged as they're written. So are all additions
  to a file that the exercise hadn't indented yet.
- Additions take the file's line endings. A stage can't delete a file or change its permissions.
- A file counts as renamed once its name is gone, and one other file is the best match and has more
  than half of its text. A file of over four times its size, plus 100 kB, may be passed over.
- A file that has the exercise's own name is the exercise's file, whenever it appeared, and even if it
  was renamed from another of the exercise's files. Additions that it lacks are offered again by the usual
  rules. The file that was renamed from that name is left alone, and while it stays as it was then, it
  isn't taken for a rename again.
- Additions count as seen once the candidate saves a change with them in it. If only some are missing
  before that, they go alongside once. After that, removing some of them is the candidate's business,
  apart from the latest stage's definitions.
- Until then, an added definition is missing from any save that doesn't define its name, whatever other
  lines it has, so a stub that's renamed in that first save is offered again. A variable doesn't stand in
  for a function, and nor does an earlier overload, or a definition in another class or inside a
  function. One that a later stage takes away isn't missed. One that the save has only inside a comment
  goes alongside.
- The definitions that were added by the latest stage to write to a file are watched, seen or not, unless
  that stage was the first to give it. If a save lacks one, judged as for an unseen one, or the file is gone
  and no rename is found, the stage's version goes alongside with a note, unless it's merged again. That
  happens once for each file and stage, so removing or renaming a stub or its class costs one note. Unseen
  additions are still merged again if the file comes back. A stage that went alongside whole didn't write
  to the file, so the one before it is still watched.
- An unseen addition that defines nothing is missing unless the save has half of the outermost lines
  that are new in it. So a call whose arguments are changed in that first save goes alongside, once.
- If a crash or a second save stops a racing save from being put back, it's kept at the top of the
  folder as `NAME.rescued-N`, with a note.
- After a disk error, or while it can't read the work, the watcher says so once, and tries again every
  5 s. It ends if the candidate's folder is removed. It won't start if it can't read the whole exercise
  or write in the candidate's folder, or on a disk that can't swap two files, such as NFS.
- While the top of the candidate's folder is read-only, no file can be merged. A change goes beside its
  file if that folder can be written, and otherwise the stage waits.
- The three folders have to be apart, and one watcher at a time may use a session or a candidate's
  folder. A session resumes with mended files or checks, but not with other stage names, or if its state
  is damaged.
- The timeline's times are from the session's start, and include time when the watcher wasn't running.
- A file that was renamed and then given up, because its old name was used again, isn't a rename in the diff.
- A renamed file that would get one line in the diff has its two names, and then `changed NEW` if it changed.
  A new or removed file that's empty has its two names and no hunks.
- A line ends with LF or CR LF. Gaining or losing the last line's ending is a change of line endings.
- Damage to any file of a stage's start or end takes away its diff and its counts. `diff` still prints the
  other stages. The watcher goes on, and a stage whose start it can't work out for damage has none.
- An older session's stage that's under way gets an end and no start, unless it's the first stage.
- An export has the copy's empty folders too. FOLDER is made if it's missing, with any folders above it.
- A stage has no end between its unlocking and its first run of the checks. Its diff is then `no changes`,
  and its export exits with 1.
- A stage's file that can't be written and goes alongside isn't in the stage's start. A file that a mended
  exercise brings partway through a stage joins that stage's start.
- A copy that differs from the stage's start only by an empty folder equals it, so a failed run on it isn't counted.
