import system
import unix

fn at(time: Duration) -> MonotonicTime { MonotonicTime.distant_past() + time }

fn stat(modified: Int) -> io.Stat {
  io.Stat {
    kind: :file,
    size: 1,
    modified: system.FileTime.from_seconds(modified),
    device: 1,
    inode: 1,
  }
}

fn Schedule.names_due(self, time: Duration) -> List<Text> {
  @due_files(at(time)).map(file => file.0)
}

fn Schedule.event(
  edit self,
  edit writers: Writers,
  kind: unix.ChangeKind,
  name: Str,
  time: Duration,
  move_id: Int = 0,
) {
  writers.notice(unix.Change { id: 1, kind, name: copy name.bytes, move_id }, at(time))
  if kind is :moved_away { return @forget(name) }
  @restart(name, stat(0), at(time), writers.awaits_close(name))
}

test "a file is due once it has been closed and left alone" {
  var schedule = Schedule.new(1s), writers = Writers.new()
  schedule.event(edit writers, :written, "a", 0s)
  expect schedule.next_due() == at(close_wait)
  schedule.event(edit writers, :closed_after_write, "a", 5s)
  expect schedule.names_due(5999ms).is_empty() and schedule.names_due(6s) == ["a"]
}

test "a rename carries an open file's wait to its new name, and only that file's" {
  var schedule = Schedule.new(1s), writers = Writers.new()
  schedule.event(edit writers, :written, "a", 0s)
  schedule.event(edit writers, :moved_away, "a", 0s, move_id: 5)
  schedule.event(edit writers, :moved_here, "b", 0s, move_id: 5)
  expect schedule.next_due() == at(close_wait)
  schedule.event(edit writers, :moved_here, "b", 0s, move_id: 6)
  expect schedule.next_due() == at(1s)
}

test "a write with no close holds a file for a minute, through a listing, but not its successor" {
  var schedule = Schedule.new(1s), writers = Writers.new()
  schedule.event(edit writers, :written, "a", 0s)
  schedule.match_listing(Map.of_pairs([("a", stat(1))]), writers, at(10s))
  expect schedule.next_due() == at(70s)
  schedule.event(edit writers, each(:created, :removed), "a", 20s)
  expect schedule.next_due() == at(21s)
}

test "a listing adds what's new or changed, oldest first, and drops what's gone" {
  var schedule = Schedule.new(1s), writers = Writers.new()
  schedule.match_listing(
    Map.of_pairs([("a", stat(3)), ("b", stat(2)), ("c", stat(1))]),
    writers,
    at(0s),
  )
  expect schedule.names_due(1s) == ["c", "b", "a"]
  for name in ["a", "b"] { schedule.turn_down(name, at(5s)) }
  schedule.match_listing(Map.of_pairs([("a", stat(3)), ("b", stat(4))]), writers, at(10s))
  expect schedule.next_due() == at(11s) and schedule.names_due(14s) == ["b"]
  expect schedule.names_due(1h) == ["b", "a"]  // It's older, but it was turned down.
}

test "a file that's turned down is read again, ever more seldom" {
  var schedule = Schedule.new(1s), writers = Writers.new(), now = at(1s), reads = 0
  schedule.event(edit writers, :moved_here, "a", 0s)
  while now < at(24h * 365) {
    schedule.turn_down("a", now)
    now = schedule.next_due() else panic("it's still due")
    reads += 1
  }

  expect reads == 23
}

test "retries get further apart, but never stop" {
  var schedule = Schedule.new(1s), writers = Writers.new(), now = at(1s), waits = List<Duration>()
  schedule.event(edit writers, :moved_here, "a", 0s)
  for _ in 0..10 {
    schedule.retry_later("a", now)
    due = schedule.next_due() else panic("it's still due")
    waits.push(due - now)
    now = due
  }

  expect waits == [2s, 3s, 6s, 12s, 24s, 48s, 96s, 192s, 5m, 5m]
}

test "a complaint is news once, however often the file grows" {
  var schedule = Schedule.new(1s), writers = Writers.new()
  schedule.event(edit writers, :written, "a", 0s)
  expect schedule.complain("a", "short")
  schedule.event(edit writers, :written, "a", 1s)
  expect not schedule.complain("a", "short") and schedule.complain("a", "malformed")
}
