// The threads that make the calls on export folders. A call that hangs blocks its whole thread, so
// the main thread makes none. It only starts jobs, and handles signals. `cores.without_blocking`
// won't do, since it doesn't cover adding a watch, or a rename under this program's file limits.
import cli
import cores
import io
import logging
import tasks
import ./capacity { Capacity, max_watch_threads }
import ./curves { Flaw }
import ./exports { Export, Exports, news_of }
import ./intake { InArchive, Intake, Progress, TooLarge }
import ./jobs { Answer, Job }
import ./patterns { Ignored }
import ./results { Untrusted }
import ./screening { Busy }
import ./stalls { check_interval, stall_time }
import ./verdicts { UnknownTool }
import ./warnings { error, still_open, unfit, warning }
import ./watches

type Duty = watch(thread: Int) | work(Job)

locked port Threads = cores.Crew<Duty>

// Returns once the task is canceled, and the jobs in hand have ended.
pub fn follow(export_folders: [cli.File], settle: Duration, ignored: Ignored, intake: Intake) {
  count = export_folders.size
  room = Capacity.among(count)
  with Exports = export_folders.map(one => Export.new(one.path(), settle, ignored, room)),
      Threads = cores.Crew<Duty>.new() {
    cores.with_threads(
      Threads,
      () => {
        for thread in 0..min(count, max_watch_threads) { start(:watch(thread)) }
        tasks.each_index(count, export_index => supervise(export_index))
      },
      duty => match duty {
        :watch(thread) => tasks.each_index(count, export_index => {
          if export_index % max_watch_threads == thread {
            watches.watch(export_index, export_folders[export_index].path())
          }
        })
        :work(job) => work(job, export_folders[job.export_index].path(), intake)
      },
    )
  }
}

// With very many folders, the threads can all be busy for a moment when nothing is stuck.
fn start(duty: Duty) {
  began = Clock.monotonic()
  var has_complained = false
  while not Threads.start(duty) and tasks.sleep(check_interval) is :woke {
    if has_complained or Clock.monotonic() - began < stall_time { continue }
    logging.error("no thread is free, and will try again")
    has_complained = true
  }
}

fn supervise(export_index: Int) {
  while not tasks.is_canceled() {
    news_of(export_index).watch(news => {
      while Exports.next_job(export_index) is some(job) { start(:work(job)) }
      _ = news.wait(Exports.check(export_index) - Clock.monotonic())
    })
  }
}

type JobProgress { export_index: Int, id: Int }

JobProgress is Progress {
  fn wait_for_folder(self) { Exports.time_job(@export_index, @id, Clock.monotonic()) }
  fn wait_for_ledger(self) { Exports.time_job(@export_index, @id, none) }
  fn set_aside(self, name: Str) { Exports.set_aside(@export_index, @id, name) }
  fn cant_tell_if_open(self) { Exports.cant_tell_if_open(@export_index) }
}

// Does jobs for as long as the export folder has another. A signal lets the one in hand finish.
fn work(first: Job, path: Path, intake: Intake) {
  var next: Job? = first, scanned: io.Folder? = none
  while next.take() is some(job) and not tasks.is_canceled() {
    with Progress = JobProgress { export_index: job.export_index, id: job.id } {
      Progress.wait_for_folder()
      if job.purpose is not :for_lane(_, _, :survey) { scanned = none }
      answer = tasks.uncanceled(forever, () => perform(job, path, intake, edit scanned))
      next = Exports.finish(job.export_index, job, answer)
    }
  }
}

fn perform(job: Job, path: Path, intake: Intake, edit scanned: io.Folder?) -> Answer {
  :for_lane(_, _, action) = job.purpose else return probe(path, job.name)
  match action {
    :look(awaits_close) => look(path, job.name, awaits_close)
    :list => list(path, job.name)
    :survey => survey(path, job.name, edit scanned)
    :judge(seen) => take_file(intake, path, job.name, seen)
  }
}

// If the name can't be looked at, it counts as gone until the next scan finds it or says why not.
fn stat(path: Path, name: Str) -> io.Stat? {
  io.Folder.open_to_read(path).stat(name) catch _ { none }
}

fn look(path: Path, name: Str, awaits_close: Bool) -> Answer {
  // Unless Linux says that the file is closed, the schedule goes by the events.
  var is_open: Bool? = true
  if awaits_close {
    is_open = io.Folder.open_to_read(path).is_open_for_writing(name) catch _ { true }
  }

  seen = stat(path, name) else return :gone
  if seen.kind is not :file { return :gone }

  // This can't wait for the read, since a file that's written again and again may never be due.
  if is_open is none { Progress.cant_tell_if_open() }
  :looked(seen, is_closed: is_open == false)
}

// Only the export folder's own lane says why that can't be opened.
fn list(path: Path, name: Str) -> Answer {
  top = io.Folder.open_to_read(path) catch e {
    return if name.is_empty() { :cant_list(e.unquoted()) } else { :no_folder }
  }

  entries = top.list_names(name) catch e {
    is_gone = e.reason is :missing | :not_folder | :link
    return if is_gone { :no_folder } else { :cant_list(e.unquoted()) }
  }

  :listed(if name.is_empty() { entries } else { entries.map(entry => "{name}/{entry}") })
}

// A scan is a job for each name, so that one that fails or hangs hides no other. `scanned` keeps
// the export folder open from one to the next.
fn survey(path: Path, name: Str, edit scanned: io.Folder?) -> Answer {
  if scanned is none {
    scanned = io.Folder.open_to_read(path) catch e { return :found_fault(e.unquoted()) }
  }

  top = scanned else panic("it was just opened")
  found = top.stat(name) catch e {
    return if e.reason is :missing { :nothing } else { :found_fault(e.unquoted()) }
  } else return :nothing

  match found.kind {
    :file => :found_file(found)
    :folder => :found_folder
    else => :nothing
  }
}

// A share is likelier to be asked for a listing than for a Stat. A failure is an answer too.
fn probe(path: Path, name: Str) -> Answer {
  _ = io.Folder.open_to_read(path).list_names(name) catch _ { [] }
  :nothing
}

fn take_file(intake: Intake, path: Path, name: Str, seen: io.Stat) -> Answer {
  intake.take_file(io.Folder.open_to_edit(path), name, seen) catch e {
    Progress.wait_for_folder()
    return match e {
      // Failing would wait for the other threads, and one of them may be stuck.
      Untrusted(problem) => tasks.quit(io.report(1, "curvewatch: {problem}"))
      Flaw(flaw) => {
        is_partial = flaw is :unfinished | :miscounted(_, _)
        :turned_down(unfit(if is_partial { "incomplete file" } else { "invalid file" }, "{flaw}"))
      }
      UnknownTool(unknown) => :turned_down(warning("unknown tool", "{unknown.tool} has no windows"))
      TooLarge(_) => :turned_down(unfit("file too large", "it's over --max-bytes"))
      InArchive(_) =>
        :turned_down(error("the archive overlaps a folder", "this is the archive's own copy"))
      Busy(:open) => :put_off(still_open())
      Busy(:changed) => :changed
      // A call also fails if a controller renames the file just then, and that's no fault.
      io.Error(_) if stat(path, name) != seen => :changed
      io.Error(fault) => :put_off(error("can't take a file, and will try again", "{fault}"))
    }
  }

  :taken
}
