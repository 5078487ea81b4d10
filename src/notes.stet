// The wording of the notes that the candidate finds beside a file.
import ./lines
import ./merge { Clash }

pub const name_taken = "You already have something of that name, so it was left alone.\n"
pub const file_gone = "The file seems to have been deleted, and so it wasn't put back.\n"

const change_undone =
  "Your file is back to what it was before this stage. If you meant that, there's nothing to do.\n"

pub const not_writable = "The file couldn't be written. It may be in a read-only folder, or held open by another program.\n"

pub fn whole(path: Str, stage: Int, placed_at: Str, body: Str) -> Text {
  """
    Stage {stage + 1} has something for {path} that needs your hand.
    None of your lines were changed. The stage's own version of the file is
    {placed_at}. Take what you need from it, and then delete it and this note.

    {body}
    """
}

pub fn about_rescue(path: Str, kept_as: Str) -> Text {
  """
    You saved {path} just as a stage was being merged into it.
    That save is kept as {kept_as}. Take what you need from it, and then delete it and this note.

    """
}

pub fn about_clashes(clashes: [Clash]) -> Text {
  clashes
    .map(clash => {
      "{clash.reason.explanation}\n{quoted("-", clash.removed)}{quoted("+", clash.added)}"
    })
    .join("\n")
}

pub fn about_missing(additions: [List<u8>]) -> Text {
  if additions.is_empty() { return change_undone }
  """
    These additions are no longer in your file. If your editor saved an old buffer over them, copy
    them back in. If you took them out yourself, there's nothing to do.
    {additions.map(added => quoted("+", added)).join("\n")}
    """
}

fn quoted(mark: Str, text: [u8]) -> Text {
  lines.split(text).map(line => "  {mark} {lines.key(line).utf8_lossy()}\n").join("")
}
