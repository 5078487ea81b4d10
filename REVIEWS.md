# Reviews

## 2027-01-09, of 21a5289

All of this was seen in the built program.

**Tried, and found right:** picking up after a kill, and going round to a check that a later save broke; checks
that flood, hang, stop, kill their group, leave a child or remove their folder; SIGTERM to the watcher and its
check together; odd file names, links, and folders that are moved while watched; a second watcher; a state file
and copies that are cut short; 100 interviews of 40 racing saves with random SIGKILLs; and diffs and merges of
450,000 lines. In about 1,350 generated Python interviews, whose stages only add and whose editor saves old
buffers, the one wrong merge was a case of bug 3.

### Bugs, worst first

**1. A stage that moves a definition puts its stub back in, where it overrides the candidate's.**
- Input: the example exercise, with `total` moved to the end of 3-receipt/files/cart.py. Solve stages 1 and 2.
- Right: the stub of `total` stays out of the file, and the clash goes alongside. README.md says "A stub isn't
  merged into a file where the candidate has defined its name", and this is no overload.
- Seen: `merged additions into cart.py`. The file gains a second `def total(cart):`, which raises
  NotImplementedError, below the candidate's own. Their finished work now fails at `cart.total([]) == 0`. There's
  a note about other lines, which doesn't say that the stub was put in.
- It can happen with no note at all. Stage 1 has `TAX = None` above `def total`, and stage 2 has it below. The
  candidate has written `TAX = 20`. Their file gains `TAX = None` at its end.

**2. A check that uses `make` can judge an old build, and not the saved source.**
- Input: stage 1 gives cart.c, and a Makefile that builds `test_cart` from it. Check `a` is
  `make && ./test_cart`, and `b` is `grep -q done cart.c`. There's no `ignore` file, which is optional. Save
  `int main(){return 0;}`, and run `make` in the candidate's folder. Then save `this doesn't compile, done`.
- Right: `a` fails, as it does in the candidate's folder, where cart.c is newer than `test_cart`.
- Seen: `all checks passed`, and the stage's export doesn't compile. It goes the other way too: after a build
  of wrong code, a correct save fails with `make: 'test_cart' is up to date.`, until the candidate builds again.
  README.md suggests ignoring build output, but doesn't say that the verdict depends on it.

**3. A method whose class is gone is merged into an unrelated class, with no note.**
- Input: stage 1's cart.py has `class Cart:` with `def total(self):`, and stage 2 adds `def tax(self):` to it.
  Both bodies are `raise NotImplementedError`. The candidate moves Cart to shop.py, and leaves this as cart.py:

      from shop import Cart


      class Discount:
          def apply(self, cart):
              raise NotImplementedError

- Right: a clash and a note. NOTES.md says that an addition clashes "if its block is gone". Discount isn't Cart
  under a new name: it has none of Cart's methods, and the file imports Cart.
- Seen: `merged additions into cart.py`. `tax` becomes a method of Discount, and nothing goes alongside.

**4. A check that's removed while the watcher runs fails every later save.**
- Input: the ticket's case 6, without stopping the watcher. After `c` has failed, remove it from the exercise,
  and save `sum 100`.
- Right: `running the checks`, and `a b d` pass. The ticket says "If the exercise has been mended and no longer has
  that check, the run begins with the stage's first", and neither it nor README.md asks for a restart.
- Seen: every save prints `running the checks, from c` and `check c couldn't be started`, and counts as a failed
  run of the candidate's. A check that's added meanwhile isn't run either, so the stage passes without it. An
  edit to an existing check does take effect at once. Restarting the watcher gets past this.

### Known gaps that could hurt, for the owner to decide

README.md or NOTES.md names each of these, and each was tried.

- **A form that isn't recognized is overridden with no note.** Below the candidate's `TAX, FEE = 20, 3`, a stage's
  `TAX = None` is merged. So is `def tax` below their `import tax`.
- **A line of the candidate's can be removed.** The stages are the lines `a z`, `a mine z b` and `a z b`, and the
  candidate writes `a mine z` in stage 1. Stage 3 removes `mine` with no note, where SPEC.md says "never".
- **An old buffer undoes a rename.** After `mv cart.py shop.py`, one save from an editor that still has cart.py
  open sends the later stages to cart.py. The watcher does say so.
- **Another candidate's folder is accepted** if it isn't empty. Resuming there at once replaces the first
  candidate's latest copy of the stage that's under way, so its diff shows the other person's code.
- **A save during the last stage's passing run is in no copy,** so the interviewer doesn't see a last tidying.
- **Some files are silently missing from the checks' copy.** A check couldn't find the candidate's `sample.log`,
  or a link made by `ln -s $PWD/cart.py l.py`.
- **A mend to a delivered file never reaches the candidate,** and nobody is told.
- **An addition can land inside a here-document,** with no note.
- **Later stages can be read from a check,** and so by the candidate's code. A traceback shows the exercise's path.

Not counted as a bug, since it's an unlikely exercise: a stage that changes 2,000 files of 3 kB took 58 s to
deliver, where adding them took 1 s.
