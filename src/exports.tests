import system { FakeLog }

with Log = FakeLog.new()

test "changes don't pile up behind a stuck job, and a scan makes up for those that were dropped" {
  var export = Export.new("in", 1s, Ignored.of([]))
  export.note_watch(0, none)
  scan = export.next_job(0) else panic("a scan follows the watch")
  for _ in 0..max_changes * 2 {
    export.notice(0, [unix.Change { id: 1, kind: :written, name: "a" }])
  }

  expect export.changes.size == max_changes

  look = export.finish(0, scan, :found_folder([])) else panic("a has changed")
  expect look.name == "a" and export.finish(0, look, :gone)?.action == :survey
}
