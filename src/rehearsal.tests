import file_details
import io
import system { FakeDisk }
import ./checks { Checker }
import ./exercise { File, Stage }
import ./ignored { Ignored }
import ./progress { CheckResult, Run }
import ./session { Journal }

with Fs, Disk, FileInfo, FileControl = FakeDisk.new()

// With so few, the candidate's files often get in the way of the exercise's.
table Place | path: Str {
  a         | "a"
  b         | "b"
  folder    | "d"
  below     | "d/c"
  beside    | "d.e"
  spare     | "mine"
}

type Move =
  | type_in(Place)
  | cut_short(Place)
  | rename(Place, Place)
  | delete(Place)
  | link(Place)
  | link_out(Place)
  | lock(Place)
  | make_executable(Place)
  | pass

fn stubs(name: Str, count: Int) -> Text {
  List.filled_by(count, number => "def {name}{number}():\n  todo {name}\n").join("\n")
}

// Each stage adds to every file so far and brings another. The third also changes a line.
fn four_stages() -> Exercise {
  places: List<Place> = [:a, :below, :b, :beside]
  stages = List.filled_by(4, stage => {
    files = Map.of(places[..min(stage + 2, 4)], place => {
      text = "LIMIT = {stage / 2}\n{stubs(place.name, stage + 1)}"
      (copy place.path, File { contents: text.bytes, is_executable: place is :b })
    })

    Stage { name: "", files, checks: ["test"] }
  })

  Exercise { stages, ignored: Ignored() }
}

fn take_copy(work: io.Folder) -> PrivateCopy {
  checker = Checker { exercise_folder: "", scratch: "scratch", time_limit: 1s }
  checker.take_copy(work, Ignored()) else panic("nothing else writes")
}

fn catch_up(edit journal: Journal, exercise: Exercise, work: io.Folder) -> PrivateCopy {
  loop {
    save = take_copy(work)
    if not delivery.deliver(edit journal, exercise, save.folder, work) { return save }
  }
}

fn make(move: Move, work: io.Folder) {
  match move {
    :type_in(place) => {
      text = work.read_text(place.path) catch _ { "" }
      work.save(place.path, "# mine\n{text}")
    }
    :cut_short(place) => work.save(place.path, work.read_text(place.path).cut_text("\n\n").0)
    :rename(from, to) => work.rename(from.path, to.path)
    :delete(place) => work.remove_tree(place.path)
    :link(place) => file_details.make_symlink_below(work, place.path, "elsewhere")
    :link_out(place) => {
      top: Path = "work"
      file_details.make_symlink("/elsewhere", top.inside(place.path) else panic("it's inside"))
    }
    :lock(place) => file_details.set_metadata(work, place.path, mode: 0o555)
    :make_executable(place) => file_details.set_metadata(work, place.path, mode: 0o755)
    :pass => {}
  }
}

fn expect_same_as_delivery(moves: [Move]) {
  exercise = four_stages()
  (work, session_folder) = (io.Folder.open_or_create("work"), io.Folder.open_or_create("session"))
  store = Store { session_folder }
  _ = session.load_or_start(session_folder, exercise.stages.map(stage => stage.name))
  var journal = Journal.open(session_folder), first = Rehearsal {}
  first.deliver(exercise, 1, Map(), store)
  expect first.manifest() == catch_up(edit journal, exercise, work).manifest.without_folders()

  for move in moves + [Move.pass, :pass, :pass] {
    make(move, work) catch _ {}  // Many moves can't be made, such as renaming what isn't there.
    end = catch_up(edit journal, exercise, work)
    stage = journal.session.progress.stage()
    if move is not :pass or stage == 3 { continue }

    _ = store.keep(end.folder, end.manifest)
    var rehearsal = Rehearsal.from(end, journal.session)
    results: List<CheckResult> = [CheckResult { check: "test", copy_digest: "", outcome: :passed }]
    expect journal.session.progress.record(
      exercise,
      Run { stage, copy_digest: "", results },
      Clock.now(),
    )
    journal.session.offered.clear()
    delivered = catch_up(edit journal, exercise, work)
    rehearsal.deliver(exercise, stage + 2, journal.session.offered, store)
    store.verify([rehearsal.manifest()])
    expect rehearsal.manifest() == delivered.manifest.without_folders()
  }
}

test "a rehearsal gives just the files that the real delivery does" (moves: List<Move>) {
  set_time_limit(120s)
  expect_same_as_delivery(moves.first_items(10))
}

test "that holds where files share a path, or a folder is gone, read-only or in the way" {
  moves: List<Move> = match each(0..9) {
    0 => [:rename(:a, :b)]
    1 => [:delete(:folder)]
    2 => [:delete(:folder), :type_in(:folder)]
    3 => [:delete(:a), :link(:b), :delete(:folder)]
    4 => [:rename(:folder, :b), :delete(:b)]
    5 => [:rename(:folder, :beside), :pass, :delete(:beside)]
    6 => [:lock(:folder)]
    7 => [:link_out(:b)]
    else => [:type_in(:a), :rename(:a, :spare), :pass, :type_in(:a), :link(:beside)]
  }

  expect_same_as_delivery(moves)
}

test "a rehearsal goes by what was delivered, though the exercise has been mended since" {
  var exercise = four_stages()
  (work, session_folder) = (io.Folder.open_or_create("work"), io.Folder.open_or_create("session"))
  _ = session.load_or_start(session_folder, exercise.stages.map(stage => stage.name))
  var journal = Journal.open(session_folder), rehearsal = Rehearsal {}
  delivered = catch_up(edit journal, exercise, work)
  exercise.stages[0].files = Map.of_pairs([("a", File { contents: "mended" })])
  rehearsal.deliver(exercise, 1, journal.session.offered, Store { session_folder })
  expect rehearsal.manifest() == delivered.manifest.without_folders()
}
