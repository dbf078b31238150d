// Says when each of an export folder's lanes is due for a scan, and when a resting one has to wake.
import ./lanes { Lane, Lanes }
import ./names { parent }
import ./stalls { check_interval }

// A watch that hasn't been heard from for this long is held up, as by walking a slow subfolder. The
// lanes are then blind, since no events come.
const watch_patience = check_interval * 2

// An alarm looks at every lane, so the listings that end within this time share one.
const listing_delay = 50ms

// `file_due` is when the lane next has a file to look at or to take.
data Rest { since: MonotonicTime, file_due: MonotonicTime? }

pub type Timetable {
  watch_heard_at: MonotonicTime,
  rests: Map<Text, Rest> = Map(),
  // When to see whether any resting lane has work.
  pub readonly alarm: MonotonicTime = MonotonicTime.distant_past(),
}

pub fn Timetable.new(now: MonotonicTime) -> Timetable { Timetable { watch_heard_at: now } }
pub fn Timetable.forget_lanes(edit self) { self = Timetable { watch_heard_at: @watch_heard_at } }
pub fn Timetable.hear_from_watch(edit self, now: MonotonicTime) { @watch_heard_at = now }

// A folder has been listed, so the scans of its subfolders may be due.
pub fn Timetable.note_listing(edit self, now: MonotonicTime) {
  @alarm = min(@alarm, now + listing_delay)
}

pub fn Timetable.is_scan_due(self, lane: Lane, all_lanes: Lanes, now: MonotonicTime) -> Bool {
  @scan_time(lane, all_lanes, now) is some(time) and time <= now
}

// This is none while the scan waits for the folder above to be listed. Otherwise, a dead share
// would take a thread for each of its subfolders.
fn Timetable.scan_time(self, lane: Lane, all_lanes: Lanes, now: MonotonicTime) -> MonotonicTime? {
  if lane.needs_scan { return MonotonicTime.distant_past() }
  is_blind = now - @watch_heard_at >= watch_patience
  if parent(lane.folder) is some(folder) and all_lanes.get(folder) is some(above) {
    // A blind lane can't wait out that folder's rest, so it only waits for a listing that's due.
    is_awaited = not is_blind or above.listed_at < above.next_blind_scan <= now
    if is_awaited and above.listed_at <= lane.listed_at { return none }
  }

  if is_blind { lane.next_blind_scan } else { lane.next_scan }
}

pub fn Timetable.begin_rest(edit self, lane: Lane, all_lanes: Lanes, now: MonotonicTime) {
  @rests[lane.folder] = Rest { since: now, file_due: lane.next_due(now) }
  if @wake_time(lane, all_lanes, now) is some(time) { @alarm = min(@alarm, time) }
}

// Returns whether the folder's lane was resting.
pub fn Timetable.end_rest(edit self, folder: Str) -> Bool { @rests.swap_remove(folder) is not none }

fn Timetable.wake_time(self, lane: Lane, all_lanes: Lanes, now: MonotonicTime) -> MonotonicTime? {
  rest = try @rests.get(lane.folder)
  time = try earlier(rest.file_due, @scan_time(lane, all_lanes, now))

  // Work that was already due when the lane began to rest is held by a stuck job.
  if time <= rest.since { rest.since + check_interval } else { time }
}

fn earlier(one: MonotonicTime?, other: MonotonicTime?) -> MonotonicTime? {
  if one is some(first) and other is some(second) { min(first, second) } else { one else other }
}

// Returns the folders whose resting lanes have work now, and sets the alarm for the others.
pub fn Timetable.ring(edit self, all_lanes: Lanes, now: MonotonicTime) -> List<Text> {
  if now < @alarm { return [] }
  blind_at = @watch_heard_at + watch_patience
  var ready = List<Text>(), alarm = if now < blind_at { blind_at } else { now + watch_patience }
  for folder, lane in all_lanes {
    time = @wake_time(lane, all_lanes, now) else continue
    if time <= now { ready.push(folder) } else { alarm = min(alarm, time) }
  }

  @alarm = alarm
  ready
}
