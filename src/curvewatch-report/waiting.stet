// Finds the files that have been left in the export folders, for a report. It opens no file, since
// one may be leased, and other threads make its calls, since any of them may hang.
import cli
import cores
import io
import system
import tasks
import unix { FileInfo }
import ../patterns { Ignored }

// A file whose time is this close to now may simply not have been taken yet.
const recent = 1m

// How long a folder may go without an answer.
const patience = 10s

locked port Pulse = LastAnswer { note_answer, time_left }

type LastAnswer { at: MonotonicTime }

fn LastAnswer.note_answer(edit self) { @at = Clock.monotonic() }
fn LastAnswer.time_left(self) -> Duration { @at + patience - Clock.monotonic() }

// Returns each folder's findings in turn.
pub fn find(folders: [cli.File], ignored: Ignored) -> List<Text> {
  tasks.map(folders, folder => find_in(folder, ignored)).flatten()
}

fn find_in(folder: cli.File, ignored: Ignored) -> List<Text> {
  paths = list_if_it_answers(folder.path(), ignored) else return ["can't list: {folder.text()}"]
  paths.sorted_by(path => system.raw_name_bytes(path)).map(path => "waiting: {path}")
}

fn list_if_it_answers(path: Path, ignored: Ignored) -> List<Text>? {
  with Pulse = LastAnswer { at: Clock.monotonic() } {
    tasks.cancel_when(
      () => cores.without_blocking(() => waiting_in(io.Folder.open_to_read(path), ignored)),
      () => while Pulse.time_left() > 0s and tasks.sleep(Pulse.time_left()) is :woke {},
    ) catch _ {
      none
    }
  }
}

// A watcher or a controller may remove any name meanwhile, and that's no fault.
fn waiting_in(folder: io.Folder, ignored: Ignored) -> List<Text> {
  var paths = List<Text>()
  for name in names_in(folder) {
    found = folder.stat(name)
    Pulse.note_answer()
    if found is some(file) and file.kind is :file {
      if ignored.has(name) { continue }
      now = Clock.now()
      if not (now - recent <= file.modified.moment() <= now + recent) {
        paths.push(folder.name_of(name))
      }
    } else if found?.kind == :folder {
      paths += waiting_in(folder.subfolder(name), ignored) catch io.Error { reason: :missing, .. } {
        []
      }

      Pulse.note_answer()
    }
  }

  paths
}

// `list_names` would make all of these calls in one go, so a slow share would look like a dead one.
fn names_in(folder: io.Folder) -> List<Text> {
  var names = Set<Text>()
  loop {
    Pulse.note_answer()
    batch = match FileInfo.read_names(folder.handle, names.is_empty()) {
      :ok(entries) => entries
      :failed(reason) => fail folder.error("", reason)
    }

    if batch.is_empty() { break }
    for entry in batch { names.add(entry.text()) }
  }

  Pulse.note_answer()
  names.keys()
}
