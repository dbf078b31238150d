import io
import system { FakeLog, FileTime }

with Log = FakeLog.new()

fn write_to(name: Str) -> unix.Change {
  unix.Change { id: 1, kind: :written, name: copy name.bytes }
}

test "changes don't pile up behind a stuck job, and a scan makes up for those that were dropped" {
  var export = Export.new("in", 1s, Ignored.of([]), Capacity.among(12))
  export.note_watch(0, none)
  scan = export.next_job(0) else panic("a scan follows the watch")
  for name in 0..16_384 * 2 { export.notice(0, [write_to("{name}")]) }

  var job = export.finish(0, scan, :listed([])), looks = 0
  while job is some(look) and look.purpose is :for_lane(_, _, :look(_)) {
    looks += 1
    job = export.finish(0, look, :gone)
  }

  expect looks == 16_384 and job?.purpose is some(:for_lane(_, _, :list))
}

// Stands in for a worker, in a folder whose files are all invalid apart from new.csv. The simulated
// disk can't make each call slow, so slow/shares.py has this case with the real program.
type FakeWorker { export: Export, files: List<Text>, call_time: Duration = 0s, job: Job? = none }

fn FakeWorker.answer(edit self, job: Job) -> Answer {
  seen = io.Stat { kind: :file, size: 1, modified: FileTime.from_seconds(0), device: 1, inode: 1 }
  :for_lane(_, _, action) = job.purpose else return :nothing
  match action {
    :look(_) => :looked(seen, is_closed: true)
    :list => :listed(@files)
    :survey => :found_file(seen)
    :judge(_) if job.name == "new.csv" => {
      @files.retain(name => name != job.name)
      :taken
    }
    :judge(_) => :turned_down(warnings.unfit("invalid file", "it isn't a curve file"))
  }
}

fn FakeWorker.work_for(edit self, time: Duration) {
  until = Clock.monotonic() + time
  while Clock.monotonic() < until {
    @export.hear_from_watch(0)
    if (@job.take() else @export.next_job(0)) is some(job) {
      calls = if job.purpose is :for_lane(_, _, :judge(_)) { 15 } else { 1 }
      _ = tasks.sleep(@call_time * calls)
      answer = @answer(job)
      @job = @export.finish(0, job, answer)
    } else {
      _ = tasks.sleep(50ms)
    }
  }
}

test "a new curve doesn't wait for 200 invalid files that are being read again on a slow share" {
  var worker = FakeWorker {
    export: Export.new("in", 500ms, Ignored.of([]), Capacity.among(12)),
    files: List.filled_by(200, at => "{at}"),
  }

  worker.export.note_watch(0, none)
  worker.work_for(1s)
  expect Log.lines.count(line => line.contains("invalid file")) == 200
  worker.call_time = 20ms
  worker.work_for(16s)
  expect worker.job?.purpose is some(:for_lane(_, _, :judge(_)))

  worker.files.push("new.csv")
  worker.export.notice(0, [write_to("new.csv")])
  worker.work_for(10s)
  expect not worker.files.has("new.csv")
}
