# Reviews

## 2027-01-09, of 21a5289

All of this was seen in the built program.

**Tried, and found right:** picking up after a kill, and going round to a check that a later save broke; checks
that flood, hang, stop, kill their group, leave a child or remove their folder; SIGTERM to the watcher and its
check together; odd file names, links, and folders that are moved while watched; a second watcher; a state file
and copies that are cut short; 100 interviews of 40 racing saves with random SIGKILLs; and diffs and merges of
450,000 lines. In about 1,350 generated Python interviews, whose stages only add and whose editor saves old
buffers, the one wrong merge was a case of bug 3.

### Bugs, worst first

**1. A stage that moves a definition puts its stub back in, where it overrides the candidate's.**
- Input: the example exercise, with `total` moved to the end of 3-receipt/files/cart.py. Solve stages 1 and 2.
- Right: the stub of `total` stays out of the file, and the clash goes alongside. README.md says "A stub isn't
  merged into a file where the candidate has defined its name", and this is no overload.
- Seen: `merged additions into cart.py`. The file gains a second `def total(cart):`, which raises
  NotImplementedError, below the candidate's own. Their finished work now fails at `cart.total([]) == 0`. There's
  a note about other lines, which doesn't say that the stub was put in.
- It can happen with no note at all. Stage 1 has `TAX = None` above `def total`, and stage 2 has it below. The
  candidate has written `TAX = 20`. Their file gains `TAX = None` at its end.

**2. A check that uses `make` can judge an old build, and not the saved source.**
- Input: stage 1 gives cart.c, and a Makefile that builds `test_cart` from it. Check `a` is
  `make && ./test_cart`, and `b` is `grep -q done cart.c`. There's no `ignore` file, which is optional. Save
  `int main(){return 0;}`, and run `make` in the candidate's folder. Then save `this doesn't compile, done`.
- Right: `a` fails, as it does in the candidate's folder, where cart.c is newer than `test_cart`.
- Seen: `all checks passed`, and the stage's export doesn't compile. It goes the other way too: after a build
  of wrong code, a correct save fails with `make: 'test_cart' is up to date.`, until the candidate builds again.
  README.md suggests ignoring build output, but doesn't say that the verdict depends on it.

**3. A method whose class is gone is merged into an unrelated class, with no note.**
- Input: stage 1's cart.py has `class Cart:` with `def total(self):`, and stage 2 adds `def tax(self):` to it.
  Both bodies are `raise NotImplementedError`. The candidate moves Cart to shop.py, and leaves this as cart.py:

      from shop import Cart


      class Discount:
          def apply(self, cart):
              raise NotImplementedError

- Right: a clash and a note. NOTES.md says that an addition clashes "if its block is gone". Discount isn't Cart
  under a new name: it has none of Cart's methods, and the file imports Cart.
- Seen: `merged additions into cart.py`. `tax` becomes a method of Discount, and nothing goes alongside.

**4. A check that's removed while the watcher runs fails every later save.**
- Input: the ticket's case 6, without stopping the watcher. After `c` has failed, remove it from the exercise,
  and save `sum 100`.
- Right: `running the checks`, and `a b d` pass. The ticket says "If the exercise has been mended and no longer has
  that check, the run begins with the stage's first", and neither it nor README.md asks for a restart.
- Seen: every save prints `running the checks, from c` and `check c couldn't be started`, and counts as a failed
  run of the candidate's. A check that's added meanwhile isn't run either, so the stage passes without it. An
  edit to an existing check does take effect at once. Restarting the watcher gets past this.

### Known gaps that could hurt, for the owner to decide

README.md or NOTES.md names each of these, and each was tried.

- **A form that isn't recognized is overridden with no note.** Below the candidate's `TAX, FEE = 20, 3`, a stage's
  `TAX = None` is merged. So is `def tax` below their `import tax`.
- **A line of the candidate's can be removed.** The stages are the lines `a z`, `a mine z b` and `a z b`, and the
  candidate writes `a mine z` in stage 1. Stage 3 removes `mine` with no note, where SPEC.md says "never".
- **An old buffer undoes a rename.** After `mv cart.py shop.py`, one save from an editor that still has cart.py
  open sends the later stages to cart.py. The watcher does say so.
- **Another candidate's folder is accepted** if it isn't empty. Resuming there at once replaces the first
  candidate's latest copy of the stage that's under way, so its diff shows the other person's code.
- **A save during the last stage's passing run is in no copy,** so the interviewer doesn't see a last tidying.
- **Some files are silently missing from the checks' copy.** A check couldn't find the candidate's `sample.log`,
  or a link made by `ln -s $PWD/cart.py l.py`.
- **A mend to a delivered file never reaches the candidate,** and nobody is told.
- **An addition can land inside a here-document,** with no note.
- **Later stages can be read from a check,** and so by the candidate's code. A traceback shows the exercise's path.

Not counted as a bug, since it's an unlikely exercise: a stage that changes 2,000 files of 3 kB took 58 s to
deliver, where adding them took 1 s.

## 2027-01-09, of 0d8f203

A second review of the same code, which looks where the one above didn't. All of this was seen in the built
program. In each input, the candidate's file is what they save as they pass stage 1.

**Tried, and found right:** links among an exercise's files and checks, which are refused; the three folders
reached through links; paths with `..`; very long time limits; a check's input, signals and open files, and one
that reads the terminal; a running check when the watcher is killed; folders renamed into and out of an ignored
name; 150 diffs of text that looks like a diff, applied by `patch` and compared with the export and the timeline's
counts; a re-sorted CSV of 45,000 rows, a renamed folder of 2,000 fixtures, and 20,000 files in node_modules, each
within 5 s. In 3,200 generated JavaScript interviews, with an old buffer each and judged by running them, the two
wrong merges were both bug 3.

### Bugs, worst first

**1. A stage's decorator lands on the wrong function, with no note.**
- Input: stage 1's cart.py is `import functools`, two blank lines and a stub of `def price(name):`. Stage 2 only
  adds `@functools.cache` above that. The candidate has added type hints and a helper:

      import functools


      def load(names):
          return {n: 1 for n in names}


      def price(name: str) -> int:
          return load([name])[name]

- Right: the decorator goes on `price`, as it does without the type hints, or alongside with a note.
- Seen: `merged additions into cart.py`. `load` is decorated and `price` isn't, so `price("tea")`, which worked,
  raises TypeError. With an `import os` in place of the helper, the decorator goes between the two imports, which is
  a SyntaxError. In a class, a stage's `@property` went on the candidate's own `add` in the same way.

**2. In a class that the candidate has renamed, a stub overrides their method, with no note.**
- Input: stage 1 has `class Item:` with `def __str__(self):`, and then `class Cart:` with stubs of `total` and
  `count`. Stage 2 adds a stub of `def __str__(self):` at the end of Cart. The candidate renames Cart to Basket,
  gives it `def __str__(self) -> str:` as its first method, and fills in `total`.
- Right: a clash, as there is without the rename. README.md says "A stub isn't merged into a file where the
  candidate has defined its name", and the merge itself takes Basket to be Cart.
- Seen: `merged additions into cart.py`. Basket gains a second `__str__`, and `str(Basket())` now raises
  NotImplementedError. In JavaScript, a renamed class gained a second `constructor` in the same way.

**3. A method is merged with its closing brace above it, with no note.**
- Input: stage 1's cart.js has `class Cart {` with stubs of `count()` and `total()`. Stage 2 adds `tax()` at the
  end of the class, and `function receipt(cart)` below the class. Each stub's body is `throw new Error("todo");`.
  The candidate swaps the two methods, makes both `return 0;`, and adds a class with one method below Cart.
- Right: `tax` goes in whole, or clashes. NOTES.md says that an addition may clash "if its block was moved past
  others".
- Seen: a merge with no clash, after which the file doesn't parse. Cart ends like this:

        count() {
          return 0;
        }
        }

        tax() {
          throw new Error("todo");
      }

**4. Forms that README.md calls recognized aren't, so a name is defined twice, with no note.**
- Input: the candidate has the first of each pair at the top level, and stage 2 adds the second. In JavaScript,
  `let tax;` and `let tax = 0;`. In Go, `var Tax int = 20` and `var Tax = 0`, or `type Cents int` and
  `type Cents int64`. Directly in a Java class, `private int tax;` and `private int tax = 0;`.
- Right: a clash. README.md's table has "An assignment or a declaration", and `type` with a name.
- Seen: each is merged. Node and Go then refuse the file, since the name is already declared.

**5. An old buffer that's been typed in undoes a stage's removal, with no note.**
- Input: stage 2 only removes the line `@unittest.skip("stage 2")` from test_cart.py, which the candidate hasn't
  changed. After `updated test_cart.py`, they save stage 1's text with `# mine` added at its end.
- Right: a note. NOTES.md says "A change or a removal that's been undone goes alongside, once", and it does if
  nothing was typed.
- Seen: nothing is said, and their test stays skipped. It's the same if the stage re-indents or reorders lines.

**6. A stage that only adds lines clashes with ordinary work.** Nothing is lost, but the candidate has to merge by
hand, and the note gives a reason that's misleading or false. Each should merge: none meets NOTES.md's rule for a
clash, and README.md says that such a stage merges cleanly.
- Stage 1's cart.py ends with `class Cart:` and its stub of `total`. Stage 2 adds a method to Cart and a function
  below it. The candidate has only replaced `raise NotImplementedError` with `return 0`. Both additions go alongside.
- Stage 2 adds `pub struct Coupon` under `#[derive(Debug, Clone)]`, and the candidate has that same line on a
  `struct Line` of their own. The note says "You seem to have your own version of this already". It says so too
  for a stage's `var Fee int = 3`, where the candidate has `var count int = 0`.
- Stage 1 has an `__init__(self, name)` in Item, and stage 2 gives Cart a `def __init__(self):`. The candidate has
  that line only in a `class Helper:`. It clashes, where NOTES.md says "only if the candidate has defined it there".
- Stage 2 adds `tax` and `receipt` next to each other, and the candidate has their own `tax`. `receipt` goes
  alongside too, where NOTES.md says "The file's other additions are still merged".

**7. Backticks in two Python strings hide the code between them.** An exercise on Markdown would have these.
- Input: the candidate's `inline` has ``return t.replace("`", "")``, and stage 2 adds a stub of `block` below it.
  They fill that in with ````return t.startswith("```")````.
- Right: no note, since `block` is there.
- Seen: `additions are missing from cart.py`, in the timeline too, and a note that tells them to copy the stub back
  in. A stub that belongs between two such functions clashes.

**8. Taking the candidate's indentation changes a string's value.**
- Input: the exercise indents by 4 and the candidate by 2. Stage 2 adds a function with `return parse(`, and on the
  lines below, `"""`, `tea`, `milk` one step further in, `"""` and `)`.
- Right: the string's inside is left alone. NOTES.md says so of any in triple quotes "that isn't a docstring".
- Seen: it's re-indented, with no note, so `milk` is 2 spaces further in than `tea`, and not 4.

### More known gaps that could hurt, for the owner to decide

README.md or NOTES.md names or allows each of these, and each was tried. None gives a note or a message.

- **An addition is dropped if the same line is elsewhere in the file.** A stage's `serde = "1"` under
  `[dependencies]` never arrives if the candidate has it under `[dev-dependencies]`. Nor does a stub that they have,
  word for word, inside triple quotes.
- **Keys and targets aren't definitions.** Below the candidate's `"milk": 20,` in a dict, a stage's `"milk": None,`
  is merged, and wins. A second `test:` recipe is merged below theirs in a Makefile too.
- **An exercise's file or folder named `4913` is never delivered,** since Vim uses that name. With numbered
  fixtures, `o/4912` arrived and `o/4913/a.json` didn't. Nor does an empty folder, or a fixture's `.git/`.
- **A compiled check that has lost its executable bit is taken for data,** and isn't run. A script is refused.

Not counted as bugs, since they're unlikely: a save through a hard link from outside the folder isn't noticed, and
a run on folders nested 300 deep took 10 s, where 200 took 0.1 s.
