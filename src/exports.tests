import system { FakeLog }

with Log = FakeLog.new()

fn write_to(name: Str) -> unix.Change {
  unix.Change { id: 1, kind: :written, name: copy name.bytes }
}

test "changes don't pile up behind a stuck job, and a scan makes up for those that were dropped" {
  var export = Export.new("in", 1s, Ignored.of([]), max_busy: 8)
  export.note_watch(0, none)
  scan = export.next_job(0) else panic("a scan follows the watch")
  for name in 0..16_384 * 2 { export.notice(0, [write_to("{name}")]) }

  var job = export.finish(0, scan, :listed([])), looks = 0
  while job is some(look) and look.action is :look(_) {
    looks += 1
    job = export.finish(0, look, :gone)
  }

  expect looks == 16_384 and job?.action == :list
}
