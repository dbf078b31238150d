// Follows one export folder, and passes each file to the intake when it's due.
import file_watch { TreeWatch }
import io
import logging
import system
import tasks
import unix
import ./curves { Flaw }
import ./intake { Busy, InArchive, Intake, TooLarge }
import ./results { Untrusted }
import ./schedule { Schedule }
import ./verdicts { UnknownTool }

// Listing the folder finds what no event reports, such as another machine's writes to a share.
const scan_interval = 10s

// How long a backlog may keep the folder's changes waiting.
const turn_length = 1s

pub type Export {
  path: Path,
  schedule: Schedule,
  watch: TreeWatch? = none,
  changes: List<unix.Change> = [],
  next_scan: MonotonicTime = MonotonicTime.distant_past(),
  // What went wrong in the last scan, so that a lasting fault is only logged once.
  faults: Set<Text> = Set(),
}

pub fn Export.new(path: Path, settle: Duration) -> Export {
  Export { path, schedule: Schedule.new(settle) }
}

pub fn Export.next_work(self) -> MonotonicTime {
  min(@next_scan, @schedule.next_due() else @next_scan)
}

// Returns when something has changed, or the task is canceled.
pub fn Export.wait(edit self) {
  edit watch = @watch else {
    _ = tasks.sleep(forever)
    return
  }

  @changes = watch.next() catch e {
    logging.error("lost the watch on a folder", [("reason", "{e}")])
    @watch = none  // The next scan starts another.
    return
  } else []
}

// Does the work that's due. Only a results log that can't be trusted makes it fail.
pub fn Export.take_turn(edit self, intake: Intake) fails Untrusted {
  @apply_changes()
  if Clock.monotonic() >= @next_scan { @scan() }
  start = Clock.monotonic()
  for (name, seen) in @schedule.due_files(start) {
    if tasks.is_canceled() or Clock.monotonic() - start >= turn_length { return }

    // A signal lets the file in hand finish.
    tasks.uncanceled(forever, () => @take_file(intake, name, seen))
  }
}

fn Export.apply_changes(edit self) {
  var names = Set<Text>()
  for change in replace(edit @changes, []) {
    if change.kind is :watch_ended { @watch = none }
    if change.kind is :watch_ended | :events_lost | :unreadable {
      @next_scan = MonotonicTime.distant_past()
    } else {
      @schedule.notice(change)
      if not change.is_folder { names.add(system.decode_file_name(change.name)) }
    }
  }

  for name in names { @look_again(name) }
}

// If the name can't be looked at, it counts as gone until the next scan finds it or says why not.
fn Export.stat(self, name: Str) -> io.Stat? {
  io.Folder.open_to_read(@path).stat(name) catch _ { none }
}

// Whether Linux says that nobody has the file open for writing. It can't always tell.
fn Export.is_closed(self, name: Str) -> Bool {
  (io.Folder.open_to_read(@path).is_open_for_writing(name) catch _ { none }) == false
}

fn Export.look_again(edit self, name: Str) {
  is_closed = @schedule.awaits_close(name) and @is_closed(name)
  if @stat(name) is some(seen) and seen.kind is :file {
    @schedule.restart(name, seen, Clock.monotonic(), is_closed)
  } else {
    @schedule.forget(name)
  }
}

fn Export.scan(edit self) {
  var faults = Set<Text>()

  // The watch begins before the listing, so that no file can arrive unseen between the two.
  if @watch is none {
    @watch = file_watch.watch_tree(@path, []) catch e {
      faults.add(e.unquoted())
      none
    }
  }

  listing = list_files(@path, edit faults) catch e {
    faults.add(e.unquoted())
    Map()
  }

  if tasks.is_canceled() { return }
  for fault in faults.difference(@faults) {
    logging.error("can't watch a folder", [("reason", "{fault}")])
  }

  @faults = faults
  @schedule.match_listing(listing, Clock.monotonic())
  @next_scan = Clock.monotonic() + scan_interval
}

// Every regular file below the folder. `io.walk` won't do, since one name that can't be looked up,
// such as a stale mount, makes it leave out all the others in that folder.
fn list_files(path: Path, edit faults: Set<Text>) -> Map<Text, io.Stat> {
  top = io.Folder.open_to_read(path)
  var listing = Map<Text, io.Stat>(), subfolders: List<Text> = [""]
  while subfolders.pop() is some(subfolder) {
    entries = top.list_names(subfolder) catch e {
      if e.reason is not :missing { faults.add(e.unquoted()) }
      continue
    }

    for entry in entries {
      name = if subfolder.is_empty() { entry } else { "{subfolder}/{entry}" }
      found = top.stat(name) catch e {
        faults.add(e.unquoted())
        continue
      } else continue

      if found.kind is :file { listing[name] = found }
      if found.kind is :folder { subfolders.push(name) }
    }
  }

  listing
}

fn Export.take_file(edit self, intake: Intake, name: Str, seen: io.Stat) fails Untrusted {
  intake.take_file(io.Folder.open_to_edit(@path), name, seen) catch e {
    match e {
      Untrusted(problem) => fail problem
      Flaw(flaw) => {
        is_partial = flaw is :unfinished | :miscounted(_, _)
        @complain(
          name,
          :warn,
          if is_partial { "incomplete file" } else { "invalid file" },
          "{flaw}",
        )
        @schedule.turn_down(name, Clock.monotonic())
      }
      UnknownTool(unknown) => {
        @complain(name, :warn, "unknown tool", "{unknown.tool} has no windows")
        @schedule.turn_down(name, Clock.monotonic())
      }
      TooLarge(_) => {
        @complain(name, :warn, "file too large", "it's over --max-bytes")
        @schedule.turn_down(name, Clock.monotonic())
      }
      InArchive(_) => {
        @complain(name, :error, "the archive overlaps a folder", "this is the archive's own copy")
        @schedule.turn_down(name, Clock.monotonic())
      }
      Busy(:open) => {
        @complain(name, :warn, "incomplete file", "it's still open for writing")
        @schedule.retry_later(name, Clock.monotonic())
      }
      Busy(:changed) => @look_again(name)
      // A call also fails if a controller renames the file just then, and that's no fault.
      io.Error(_) if @stat(name) != seen => @look_again(name)
      io.Error(error) => {
        @complain(name, :error, "can't take a file, and will try again", "{error}")
        @schedule.retry_later(name, Clock.monotonic())
      }
    }

    return
  }

  @schedule.finish(name)
}

fn Export.complain(edit self, name: Str, level: logging.Level, message: LogLine, reason: LogLine) {
  if not @schedule.complain(name, reason.text()) { return }
  file = "{@path.display()}/{name}"
  logging.log(level, message, [("file", "{file}"), ("reason", reason)])
}
