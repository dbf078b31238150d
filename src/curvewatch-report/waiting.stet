// Finds the files that have been left in the export folders, for a report. Other threads make its
// calls, since any of them may hang. It only opens ignored files, and only once they're all listed.
import cli
import cores
import io
import semaphore { Semaphore }
import system
import tasks
import unix { FileInfo }
import ../curves { Flaw }
import ../patterns { Ignored }
import ../screening { default_max_bytes }

// A file whose time is this close to now may simply not have been taken yet.
const recent = 1m

// How long a folder may go without an answer.
const patience = 10s

// Ignored files are read side by side, so that one that doesn't answer hides no other. The
// folders share a limit, since each read takes two descriptors.
fn max_reads(export_count: Int) -> Int { (256 / export_count).clamp(1, 64) }

// Larger files are read one at a time, to save memory.
const small_size = 1_000_000

locked port Pulse = LastAnswer { note_answer, time_left }
locked port LargeReads = Semaphore

type LastAnswer { at: MonotonicTime }

fn LastAnswer.note_answer(edit self) { @at = Clock.monotonic() }
fn LastAnswer.time_left(self) -> Duration { @at + patience - Clock.monotonic() }

// `name` is its path below the export folder.
data Leftover { name: Text, shown_path: Text, size: Int }

// Returns each folder's findings in turn.
pub fn find(export_folders: [cli.File], ignored: Ignored) -> List<Text> {
  with LargeReads = Semaphore.new(1) {
    count = export_folders.size
    tasks.map(export_folders, one => find_in(one, ignored, max_reads(count))).flatten()
  }
}

fn find_in(export_folder: cli.File, ignored: Ignored, reads: Int) -> List<Text> {
  with Pulse = LastAnswer { at: Clock.monotonic() } {
    files =
      list_if_it_answers(export_folder.path()) else return ["can't list: {export_folder.text()}"]
    are_left_out = tasks.cancel_when(
      () => tasks.map(files, reads, file => {
        ignored.has(file.name) and is_surely_no_curve(export_folder.path(), file)
      }),
      wait_for_silence,
    )

    var paths = List<Text>()
    for at, file in files {
      if not are_left_out[at] { paths.push(file.shown_path) }
    }

    paths.sorted_by(path => system.raw_name_bytes(path)).map(path => "waiting: {path}")
  }
}

fn wait_for_silence() {
  while Pulse.time_left() > 0s and tasks.sleep(Pulse.time_left()) is :woke {}
}

fn list_if_it_answers(path: Path) -> List<Leftover>? {
  tasks.cancel_when(
    () => cores.without_blocking(() => left_in(io.Folder.open_to_read(path), "")),
    wait_for_silence,
  ) catch _ {
    none
  }
}

// A watcher or a controller may remove any name meanwhile, and that's no fault.
fn left_in(opened: io.Folder, prefix: Str) -> List<Leftover> {
  var files = List<Leftover>()
  for name in names_in(opened) {
    found = opened.stat(name)
    Pulse.note_answer()
    if found is some(file) and file.kind is :file {
      now = Clock.now()
      if now - recent <= file.modified.moment() <= now + recent { continue }
      files.push(Leftover {
        name: "{prefix}{name}",
        shown_path: opened.name_of(name),
        size: file.size,
      })
    } else if found?.kind == :folder {
      below = "{prefix}{name}/"
      files += left_in(opened.subfolder(name), below) catch io.Error { reason: :missing, .. } { [] }
      Pulse.note_answer()
    }
  }

  files
}

// This is false for a file that can't be read, or doesn't answer.
fn is_surely_no_curve(path: Path, file: Leftover) -> Bool {
  if file.size == 0 { return true }
  cores.without_blocking(() => {
    top = io.Folder.open_to_read(path)
    Pulse.note_answer()
    check_contents(top.open(file.name))
  }) catch e {
    return e is Flaw(_) | io.Error { reason: :missing, .. }
  }

  false
}

// Fails with a Flaw if it finds one. It looks no further than the ends of a huge file.
fn check_contents(file: io.File) {
  Pulse.note_answer()
  size = file.size()
  screening.check_ends(file, size)
  Pulse.note_answer()
  if size <= small_size {
    _ = curves.parse(file.read_all(size))
  } else if size <= default_max_bytes {
    semaphore.with_permit(LargeReads, () => {
      Pulse.note_answer()
      _ = curves.parse(file.read_all(size))
    })
  }
}

// `list_names` would make all of these calls in one go, so a slow share would look like a dead one.
fn names_in(opened: io.Folder) -> List<Text> {
  var names = Set<Text>()
  loop {
    Pulse.note_answer()
    batch = match FileInfo.read_names(opened.handle, names.is_empty()) {
      :ok(entries) => entries
      :failed(reason) => fail opened.error("", reason)
    }

    if batch.is_empty() { break }
    for entry in batch { names.add(entry.text()) }
  }

  Pulse.note_answer()
  names.keys()
}
