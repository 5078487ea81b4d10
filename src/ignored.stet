// Which files aren't the candidate's work. They don't count as saves, and aren't copied.
import glob

// What editors and tools leave in any folder, in gitignore's syntax.
const litter = """
  .git/
  .hg/
  __pycache__/
  .pytest_cache/
  *~
  .*.sw?
  *.kate-swp
  .goutputstream-*
  *___jb_???___
  .#*
  \\#*#
  4913
  .DS_Store
  """

// These change without the work changing, or would pass for a renamed file.
const usual = """
  .idea/
  .vscode/
  *.log
  *.bak
  *.orig
  """

// These come last, so that an exercise can't take them back.
const own = """
  /.unfold-*
  *.stage-[0-9]*
  /*.rescued-[0-9]*
  """

pub type Ignored { rules: glob.Gitignore }

pub fn Ignored.new(exercise_rules: Str = "") -> Ignored {
  Ignored { rules: glob.parse_gitignore("{litter}\n{usual}\n{exercise_rules}\n{own}") }
}

pub fn Ignored.only_litter() -> Ignored { Ignored { rules: glob.parse_gitignore(litter) } }

pub fn Ignored.has(self, path: Str, is_folder: Bool = false) -> Bool {
  @rules.ignores(path, is_folder)
}

test "editors' files are ignored, and an exercise can change the list" {
  ignored = Ignored("/target/\n!*.log\n!*.stage-2")
  for path in ["src/.a.py.swp", "#a.py#", ".git/index", "target/a", "a.py.stage-2"] {
    expect ignored.has(path)
  }

  for path in ["a.py", ".gitignore", "src/target/a", "sample.log"] { expect not ignored.has(path) }
}
