// All that's known about one interview. It's one file that is replaced whole, so a pass, what the
// pass leaves to be delivered and the timeline can never disagree.
import bytes { Bytes }
import io
import ./progress { Progress }
import ./timeline { Event, Happening }
import ./track { Step, Track }

const file_name = "state"

pub data Session {
  stage_names: List<Text>,
  progress: Progress,
  events: List<Event> = [],
  tracks: Map<Text, Track> = Map(),
  pending: Step? = none,  // a rewrite that has begun, and may or may not have landed
}

Session is Bytes { is_saved = true }

pub data Damaged {}

pub fn load(folder: io.Folder) -> Session {
  bytes.try_decode<Session>(folder.read(file_name)) else fail Damaged {}
}

// Starts a session in the folder, unless it has one already.
pub fn load_or_start(folder: io.Folder, stage_names: [Text]) -> Session {
  if not folder.exists(file_name) {
    folder.save_new(file_name, bytes.encode(Session {
      stage_names,
      progress: Progress(Clock.now()),
    }))
  }

  load(folder)
}

// A session that's being changed. Events are printed only once they're saved.
pub type Journal { pub session: Session, folder: read io.Folder, saved_events: Size }

pub fn Journal.open(folder: io.Folder) -> Journal {
  folder.sync()  // Nothing may be delivered for a pass that a power cut could still take back.
  session = load(folder)
  Journal { saved_events: session.events.size, session, folder }
}

pub fn Journal.note(edit self, what: Happening) {
  @session.events.push(Event { at: Clock.now(), stage: @session.progress.stage(), what })
}

pub fn Journal.save(edit self) {
  @folder.save(file_name, bytes.encode(@session))
  for event in @session.events[@saved_events..] { Console.print(event.what.describe()) }
  @saved_events = @session.events.size
}
