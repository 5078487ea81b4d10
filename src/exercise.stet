// An exercise is a folder with a numbered folder for each stage:
//
//   1-totals/files/    the files that the stage adds or changes, each one whole
//   1-totals/checks/   the programs that have to pass, and any data that they need
//   ignore             optional gitignore rules for the candidate's folder
import file_details
import io
import ./ignored { Ignored }

pub data Exercise { stages: List<Stage>, ignored: Ignored }

pub data Stage { name: Text, files: Map<Text, File>, checks: List<Text> }

pub data File { contents: List<u8>, is_executable: Bool = false }

pub data Invalid { problem: Text }

// A file as one stage gives it. Stages are counted from 0.
pub data Version { stage: Int, file: read File }

// Returns the file's versions in the first `stage_count` stages, oldest first.
pub fn Exercise.versions(self, path: Str, stage_count: Int) -> List<Version> {
  claim are_in_order(result)
  claim every version in result {
    0 <= version.stage < stage_count
      and @stages[version.stage].files.get(path) is some(file)
      and file == version.file
  }

  claim every index in 0..stage_count {
    if @stages[index].files.has(path) { result.any(version => version.stage == index) }
  }

  var found = List<Version>()
  for index, stage in @stages[..stage_count] {
    if stage.files.get(path) is some(file) { found.push(Version { stage: index, file }) }
  }

  found
}

pub spec fn are_in_order(versions: [Version]) -> Bool {
  every j in 0..versions.size {
    every i in 0..j { versions[i].stage < versions[j].stage }
  }
}

pub fn load(top: io.Folder) -> Exercise {
  rules = top.read_text("ignore") catch io.Error { reason: :missing, .. } { "" }
  ignored = Ignored(rules)
  stages = stage_names(top).map(name => {
    Stage { name, files: read_files(top, name, ignored), checks: list_checks(top, name) }
  })

  Exercise { stages, ignored }
}

fn stage_names(top: io.Folder) -> List<Text> {
  var numbered = List<(Int, Text)>()
  for entry in top.list() {
    number = entry.name.cut('-').0.to_int() else {
      // Links aren't followed, so one may be a folder too.
      if entry.name[0].is_digit() and entry.stat.kind is :folder | :link {
        fail Invalid { problem: "{entry.name} starts with a digit, but isn't named like 1-basics" }
      }

      continue
    }

    if entry.stat.kind is not :folder { fail Invalid { problem: "{entry.name} isn't a folder" } }
    numbered.push((number, entry.name))
  }

  if numbered.is_empty() {
    fail Invalid { problem: "it has no stages, such as 1-basics/" }
  }

  numbered.sort()
  for index, (number, name) in numbered {
    if number != index + 1 {
      fail Invalid { problem: "expected stage {index + 1}, but found {name}" }
    }
  }

  numbered.map(((_, name)) => name)
}

fn read_files(top: io.Folder, stage: Str, ignored: Ignored) -> Map<Text, File> {
  var files = Map<Text, File>()
  if not top.exists("{stage}/files") { return files }
  folder = top.subfolder("{stage}/files")
  litter = Ignored.only_litter()
  for entry in folder.walk(
    enter: path => not (litter.has(path, true) and ignored.has(path, true))
  ) {
    if entry.stat.kind is :folder { continue }
    if ignored.has(entry.name) {
      if litter.has(entry.name) { continue }

      // The candidate would get a file that no check could see.
      fail Invalid {
        problem: "{stage}/files/{entry.name} is ignored. Allow it with a ! rule in ignore",
      }
    }

    files[entry.name] = File {
      contents: folder.read(entry.name),
      is_executable: is_executable(folder, entry.name),
    }
  }

  files
}

// A script that lacks its executable bit is refused, since a stage would unlock without it.
fn list_checks(top: io.Folder, stage: Str) -> List<Text> {
  var checks = List<Text>()
  folder = top.subfolder("{stage}/checks")
  for entry in folder.list() {
    if entry.stat.kind is :folder or Ignored.only_litter().has(entry.name) { continue }
    if entry.stat.kind is :file and is_executable(folder, entry.name) {
      checks.push(entry.name)
    } else if folder.read(entry.name).starts_with("#!") {
      fail Invalid { problem: "{stage}/checks/{entry.name} starts with #! but isn't executable" }
    }
  }

  if checks.is_empty() {
    fail Invalid { problem: "{stage}/checks has no executable file" }
  }

  checks
}

pub fn is_executable(folder: io.Folder, path: Str) -> Bool {
  details = file_details.metadata_in(folder, path) else fail folder.error(path, :missing)
  (details.mode & 0o100) != 0
}
