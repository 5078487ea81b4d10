# Notes

## Open questions about the spec
- **What does "offered again" mean?** From the outside, an old buffer looks just like a candidate who
  deleted the additions on purpose. So they're merged again while the candidate seems not to have
  seen them, three times at most. Otherwise they're placed alongside with a note.
- **May a stage change or remove lines?** Only in a file that's still, byte for byte, as the exercise
  gave it, which is taken to hold no line of the candidate's. In any other file that's a clash.
- **Are "the current checks" those of earlier stages too?** No, since a stage may change what's
  asked. A check that should go on applying has to be in each stage.
- **Is the candidate trusted?** The spec asks for a private copy, and not for a sandbox. The checks,
  and so the candidate's code, run with the watcher's rights.

## Rules that must always hold
1. A merge never removes a line that I wrote, even if I save while it's happening.
2. Each stage unlocks once, and in order, even across a crash or a restart.
3. A stage unlocks only when all of its predecessor's checks passed against the same copy of my work.
4. Everything that a stage adds reaches me: in my file, or alongside it with a note.
5. If my editor saves an old buffer over the additions, they are offered again.
6. The checks run on a copy, so what they write doesn't land in my folder.
