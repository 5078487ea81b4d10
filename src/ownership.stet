// Whose a file's text is, which decides whether a stage may change or remove its lines.
//
// `delivered` is always the versions of the file that have been dealt with, oldest first.
import ./exercise { Version }
import ./lines

// - `given`: it was the newest version when it got there, and no merge made it of the candidate's
//   own work.
// - `behind`: it comes of an untouched old buffer of a given file, and is given again once the
//   additions are back.
// - `own`: it may have a line that the candidate wrote, so it's never replaced.
// - `unknown`: nothing has been seen or written there yet, or an older build didn't keep this.
pub type Ownership = given | behind | own | unknown

// The candidate has changed the file into `mine`.
pub fn Ownership.after_save(self, mine: [u8], delivered: [Version]) -> Ownership {
  if is_newest(mine, delivered) { return :given }
  if @is_untouched() and is_old_version(mine, delivered) { :behind } else { :own }
}

// The watcher has added lines to the file, to make `text`. The candidate's work stays theirs,
// whatever it now equals.
pub fn Ownership.after_adding(self, text: [u8], delivered: [Version]) -> Ownership {
  if @is_untouched() { of_untouched(text, delivered) } else { :own }
}

// For a text that the watcher has written, and that has none of the candidate's work in it.
pub fn of_untouched(text: [u8], delivered: [Version]) -> Ownership {
  if is_newest(text, delivered) { :given } else { :behind }
}

// Whether a new stage's version may take the place of `mine`.
pub fn Ownership.allows_replacing(self, mine: [u8], delivered: [Version]) -> Bool {
  match self {
    :given => delivered.any(version => version.file.contents == mine)
    :unknown => is_newest(mine, delivered)
    :behind | :own => false
  }
}

fn Ownership.is_untouched(self) -> Bool { self is :given | :behind }

pub fn is_newest(text: [u8], delivered: [Version]) -> Bool {
  delivered.last()?.file.contents == text
}

// Whether the text is an earlier version that the newest only adds to. One with any other line may
// be the candidate's fix, which happens to restore that version.
fn is_old_version(text: [u8], delivered: [Version]) -> Bool {
  newest = delivered.last() else return false
  delivered[..delivered.size - 1].any(earlier => earlier.file.contents == text)
    and lines.is_extended(text, newest.file.contents)
}
