// Which files aren't the candidate's work. They don't count as saves, and aren't copied.
import glob

// What editors, tools and this program leave in a folder, in gitignore's syntax.
const usual = """
  .git/
  .hg/
  .idea/
  .vscode/
  __pycache__/
  .pytest_cache/
  *.log
  *~
  *.bak
  *.orig
  .*.sw?
  *.kate-swp
  .goutputstream-*
  *___jb_???___
  .#*
  \\#*#
  4913
  .DS_Store
  """

// These come last, so that an exercise can't take them back.
const own = """
  /.unfold-*
  *.stage-[0-9]*
  /*.rescued-[0-9]*
  """

pub type Ignored { rules: glob.Gitignore }

pub fn Ignored.new(exercise_rules: Str = "") -> Ignored {
  Ignored { rules: glob.parse_gitignore("{usual}\n{exercise_rules}\n{own}") }
}

pub fn Ignored.has(self, path: Str, is_folder: Bool = false) -> Bool {
  @rules.ignores(path, is_folder)
}

test "editors' files are ignored, and an exercise can change the list" {
  ignored = Ignored("/target/\n!*.log\n!*.stage-2")
  for path in ["src/.a.py.swp", "#a.py#", ".git/index", "target/a", "a.py.stage-2"] {
    expect ignored.has(path)
  }

  for path in ["a.py", ".gitignore", "src/target/a", "sample.log"] { expect not ignored.has(path) }
}
