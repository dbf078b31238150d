import ./capacity { Capacity }

fn at(time: Duration) -> MonotonicTime { MonotonicTime.distant_past() + time }

fn Stalls.start(edit self, name: Str, time: Duration, purpose: Purpose? = none) -> Int {
  id = @begin(name, purpose else :for_lane(parent(name) else "", :light, :survey))
  @time_from(id, at(time))
  id
}

// Whether every lane that isn't held may go on.
fn Stalls.is_clear(self) -> Bool {
  Capacity.among(12).has_room(self, "", :light) and not @jobs.any((_, job) => job.is_in_the_way())
}

fn Stalls.probe(edit self, expected: Str, time: Duration) -> Int {
  expect @wanted_probe(at(time)) == expected
  @start(expected, time, :probe)
}

test "a late job is passed over once its folder has answered, and keeps its name until it ends" {
  var stalls = Stalls.new()
  job = stalls.start("sub/a", 0s)
  expect stalls.wanted_probe(at(999ms)) is none
  probe = stalls.probe("sub", 1s)
  expect not stalls.is_clear() and stalls.wanted_probe(at(1s)) is none
  stalls.end(probe, at(1s))
  expect stalls.is_clear() and stalls.wanted_probe(at(1h)) is none
  expect stalls.holds("sub/a") and not stalls.holds("sub/ab") and not stalls.holds("sub")
  stalls.end(job, at(1h))
  expect stalls.is_idle() and not stalls.holds("sub/a")
}

test "a dead share gets one probe for each level, and nothing else begins" {
  var stalls = Stalls.new()
  _ = stalls.start("sub/a", 0s)
  _ = stalls.probe("sub", 1s)
  _ = stalls.probe("", 2s)
  expect stalls.wanted_probe(at(24h * 7)) is none and not stalls.is_clear()
}

test "a dead subfolder holds all that's below it, and nothing beside it" {
  var stalls = Stalls.new()
  _ = stalls.start("sub/a", 0s)
  _ = stalls.probe("sub", 1s)
  stalls.end(stalls.probe("", 2s), at(2s))
  expect stalls.is_clear() and stalls.holds("sub/b") and not stalls.holds("sub2/b")
}

test "on a slow share, a job is only passed over if it's far slower than the rest" {
  var stalls = Stalls.new()
  _ = stalls.start("a", 0s)
  stalls.end(stalls.probe("", 1s), at(7s))
  expect not stalls.is_clear()
  stalls.end(stalls.probe("", 1m), at(66s))
  expect stalls.is_clear()
}

test "a job that waits for the log is never late" {
  var stalls = Stalls.new()
  stalls.time_from(stalls.start("a", 0s), none)
  expect stalls.wanted_probe(at(1h)) is none and not stalls.is_clear()
}

test "only so many stuck files are passed over" {
  var stalls = Stalls.new(), now = 0s
  while stalls.is_clear() {
    _ = stalls.start("{now}", now)
    now += patience
    stalls.end(stalls.probe("", now), at(now))
  }

  expect stalls.jobs.size == 50
}

table Place | path: Str {
  top       | ""
  file      | "a"
  sub       | "sub"
  sub_file  | "sub/a"
  sub_other | "sub/b"
  deep_file | "sub/deep/a"
}

type Step = stop(Place) | resume(Place) | use(Place) | tick | second

type Share { stalls: Stalls = Stalls.new(), dead: Set<Place> = Set(), now: Duration = 0s }

// Begins the probes that are wanted, and answers each job that nothing dead is in the way of.
fn Share.run(edit self, time: Duration) {
  until = @now + time
  while @now < until {
    @now += 250ms
    while @stalls.wanted_probe(at(@now)) is some(folder) { _ = @stalls.start(folder, @now, :probe) }
    for id, job in copy @stalls.jobs {
      is_stuck = @dead.any(place => job.name == place.path or is_below(job.name, place.path))
      if not is_stuck { @stalls.end(id, at(@now)) }
    }
  }
}

test "however stalls come and go, only a dead export folder stops the rest" (steps: List<Step>) {
  var share = Share {}
  for step in steps {
    match step {
      :stop(place) => _ = share.dead.add(place)
      :resume(place) => _ = share.dead.swap_remove(place)
      :use(place) => if share.stalls.is_clear() and not share.stalls.holds(place.path) {
        _ = share.stalls.start(place.path, share.now)
      }
      :tick => share.run(250ms)
      :second => share.run(1s)
    }
  }

  share.run(5s)
  expect share.stalls.is_clear() or share.dead.has(:top)
  share.run(1m)
  expect share.stalls.jobs.size <= Place.all.size + 3  // There are three folders to probe.
  share.dead.clear()
  share.run(1s)
  expect share.stalls.is_idle()
}

test "a job that began below a late probe is passed over too" {
  var stalls = Stalls.new()
  _ = stalls.start("sub", 0s, :probe)
  probe = stalls.probe("", 1s)
  _ = stalls.start("sub/a", 1s)
  stalls.end(probe, at(1s))
  stalls.end(stalls.probe("", 2s), at(2s))
  expect stalls.is_clear()
}

test "a slow share is reported once, until it answers promptly" {
  var stalls = Stalls.new()
  job = stalls.start("a", 0s)
  first = stalls.probe("", 1s)
  expect stalls.report(at(4999ms)) is none and stalls.report(at(5s)) == ""
  stalls.end(job, at(6s))
  stalls.end(first, at(7s))
  second = stalls.probe("", 7s)
  expect stalls.report(at(12s)) is none
  stalls.end(second, at(13s))
  stalls.end(stalls.probe("", 13s), at(13s))
  expect stalls.wanted_probe(at(13s)) is none
  _ = stalls.start("", 20s)
  expect stalls.report(at(24s)) == ""
}

test "a folder that's back isn't reported again for a job of its own that's about to end" {
  var stalls = Stalls.new()
  _ = stalls.start("sub", 0s)
  stalls.end(stalls.probe("", 1s), at(1s))
  expect stalls.report(at(4s)) == "sub"
  stalls.end(stalls.start("sub", 10s, :probe), at(10s))
  expect stalls.report(at(10s)) is none
}
