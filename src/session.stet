// All that's known about one interview, apart from the copies that it names in the store. It's one
// file that is replaced whole, so a pass, what the pass leaves to be delivered and the timeline can
// never disagree.
import bytes { Bytes }
import crc
import io
import ./copies { Copies }
import ./progress { Progress }
import ./rehearsal { Offered }
import ./timeline { Event, Happening }
import ./track { Step, Track }

const file_name = "state"

pub data Session {
  stage_names: List<Text>,
  progress: Progress,
  events: List<Event> = [],
  tracks: Map<Text, Track> = Map(),
  pending: Step? = none,  // a rewrite that has begun, and may or may not have landed

  // Renamed files whose old name was used again, as they were then.
  given_up: Map<Text, List<u8>> = Map(),

  copies: Map<Int, Copies> = Map(),  // by stage
  keeps_copies: Bool = false,        // false for as long as only an older build has run the checks

  // The digest of the stored Rehearsal that gives the current stage's start.
  rehearsal: Text? = none,

  // The files that have had a first offer since the checks last began.
  offered: Map<Text, Offered> = Map(),
}

Session is Bytes { is_saved = true }

pub data Damaged {}

// It ends with a checksum, since most damage would still decode.
fn encode(session: Session) -> List<u8> {
  var saved = bytes.encode(session)
  saved.put_le32(crc.crc32(0, saved))
  saved
}

pub fn load(folder: io.Folder) -> Session {
  saved = folder.read(file_name)
  end = saved.size - 4
  is_checked = saved.le32(end) is some(checksum) and checksum == crc.crc32(0, saved[..end])

  // Older builds wrote no checksum. One that's wrong is left over, and so fails to decode.
  encoded = if is_checked { saved[..end] } else { saved }
  session = bytes.try_decode<Session>(encoded) else fail Damaged {}
  if not session.is_consistent() { fail Damaged {} }
  session
}

// What the watcher takes for granted, which matters where there's no checksum.
fn Session.is_consistent(self) -> Bool {
  @progress.stage() <= @stage_names.size
    and @tracks.all((source, each) => each.source == source)
    and (@pending is none or @pending is some(step) and step.write is :rewrite(_, _))
}

pub fn Session.unlocked_names(self) -> [Text] { @stage_names.first_items(@progress.stage() + 1) }

// Starts a session in the folder, unless it has one already.
pub fn load_or_start(folder: io.Folder, stage_names: [Text]) -> Session {
  if not folder.exists(file_name) {
    started = Session { stage_names, progress: Progress(Clock.now()), keeps_copies: true }
    folder.save_new(file_name, encode(started))
  }

  load(folder)
}

// Whether the folder has a session that has given the candidate a file.
pub fn has_delivered(folder: io.Folder) -> Bool {
  folder.exists(file_name) and load(folder).tracks.any((_, each) => each.next_stage > 0)
}

// A session that's being changed. Events are printed only once they're saved.
pub type Journal { pub session: Session, folder: read io.Folder, saved_events: Size }

pub fn Journal.open(folder: io.Folder) -> Journal {
  folder.sync()  // Nothing may be delivered for a pass that a power cut could still take back.
  session = load(folder)
  Journal { saved_events: session.events.size, session, folder }
}

pub fn Journal.note(edit self, what: Happening, is_on_start: Bool = false) {
  @session.events.push(Event {
    at: Clock.now(),
    stage: @session.progress.stage(),
    what,
    is_on_start,
  })
}

pub fn Journal.save(edit self) {
  @folder.save(file_name, encode(@session))
  for event in @session.events[@saved_events..] { Console.print(event.what.describe()) }
  @saved_events = @session.events.size
}
