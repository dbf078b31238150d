import io
import system { FakeLog, FileTime }

with Log = FakeLog.new()

fn event(kind: unix.ChangeKind, name: Str) -> unix.Change {
  unix.Change { id: 1, kind, name: copy name.bytes }
}

test "changes don't pile up behind a stuck job, and a scan makes up for those that were dropped" {
  var export = Export.new("in", 1s, Ignored.of([]), Capacity.among(1))
  export.note_watch(0, none)
  scan = export.next_job(0) else panic("a scan follows the watch")
  for name in 0..16_384 * 2 { export.notice(0, [event(:written, "{name}")]) }

  var job = export.finish(0, scan, :listed([])), looks = 0
  while job is some(look) and look.purpose is :for_lane(_, _, :look(_)) {
    looks += 1
    job = export.finish(0, look, :gone)
  }

  expect looks == 16_384 and job?.purpose is some(:for_lane(_, _, :list))
}

// Stands in for a worker, in a folder whose files are all invalid apart from new.csv. Linux won't
// say whether they're open.
type FakeWorker { export: Export, files: List<Text>, call_time: Duration = 0s, job: Job? = none }

fn FakeWorker.new(take files: List<Text>) -> FakeWorker {
  var export = Export.new("in", 500ms, Ignored.of([]), Capacity.among(1))
  export.note_watch(0, none)
  FakeWorker { export, files }
}

fn FakeWorker.answer(edit self, job: Job) -> Answer {
  seen = io.Stat { kind: :file, size: 1, modified: FileTime.from_seconds(0), device: 1, inode: 1 }
  :for_lane(_, _, action) = job.purpose else return :nothing
  match action {
    :look(_) => :looked(seen, is_closed: false)
    :list => :listed(@files)
    :survey => :found_file(seen)
    :judge(_) if job.name == "new.csv" => {
      @files.retain(name => name != job.name)
      :taken
    }
    :judge(_) => :turned_down(warnings.unfit("invalid file", "it isn't a curve file"))
  }
}

fn FakeWorker.work_for(edit self, time: Duration) {
  until = Clock.monotonic() + time
  while Clock.monotonic() < until {
    @export.hear_from_watch(0)
    if (@job.take() else @export.next_job(0)) is some(job) {
      calls = if job.purpose is :for_lane(_, _, :judge(_)) { 15 } else { 1 }
      _ = tasks.sleep(@call_time * calls)
      answer = @answer(job)
      @job = @export.finish(0, job, answer)
    } else {
      _ = tasks.sleep(50ms)
    }
  }
}

// The simulated disk can't make each call slow. slow/shares.py has this case with the real program.
test "a new curve doesn't wait for 200 invalid files that are being read again on a slow share" {
  var worker = FakeWorker.new(List.filled_by(200, at => "{at}"))
  worker.work_for(1s)
  expect Log.lines.count(line => line.contains("invalid file")) == 200
  worker.call_time = 20ms
  worker.work_for(16s)
  expect worker.job?.purpose is some(:for_lane(_, _, :judge(_)))

  worker.files.push("new.csv")
  worker.export.notice(0, [event(:closed_after_write, "new.csv")])
  worker.work_for(10s)
  expect not worker.files.has("new.csv")
}

test "a close that was never reported doesn't hold the next file of that name" {
  var worker = FakeWorker.new(["new.csv"])
  worker.export.notice(0, [event(:written, "new.csv")])
  worker.work_for(close_wait - 1s)
  expect worker.files == ["new.csv"]
  worker.work_for(2s)
  expect worker.files.is_empty()

  // No event reports the first file's removal either, or this one, so the next scan finds it.
  worker.files.push("new.csv")
  worker.work_for(11s)
  expect worker.files.is_empty()
}
