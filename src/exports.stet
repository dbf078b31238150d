// Decides what to do next in each export folder. It makes no calls on files, since any of those may
// hang: it hands them out as jobs, and takes in their answers whenever they come.
//
// Each folder in it has a lane of its own. A few lanes are at work at once, and the rest queue.
import system
import tasks
import unix
import ./capacity { Capacity, is_log_queue_short }
import ./fair_queue { FairQueue }
import ./jobs { Answer, Job, Load, Purpose }
import ./lanes { Lane, blind_scan_interval }
import ./names { parent }
import ./patterns { Ignored }
import ./schedule { close_wait }
import ./stalls { Stalls }
import ./warnings { Warnings, still_open }
import ./writers { Writers }

// How often to ask whether the jobs that are under way are late.
pub const check_interval = 250ms

// A watch that hasn't been heard from for this long is held up, as by walking a slow subfolder.
const watch_patience = check_interval * 2

// A file that was only written once is due after `close_wait`, and gets a moment to be taken.
const open_patience = close_wait + 1s

// How long a lane may keep its thread while others wait.
const visit_length = 50ms

// Each operation's first argument is the export folder's place on the command line.
pub locked port Exports = Export {
  notice,
  note_watch,
  hear_from_watch,
  start_over,
  next_job,
  check,
  time_job,
  set_aside,
  cant_tell_if_open,
  finish,
}

const news = tasks.Notify.new()

// This is woken when the export folder may have a job, or a new time for its next check.
pub fn news_of(export_index: Int) -> tasks.Notify { news.derive(export_index) }

type Standing =
  | resting(since: MonotonicTime, due: MonotonicTime?)
  | queued
  | working(until: MonotonicTime, load: Load)

type Seat { lane: Lane, standing: Standing }

pub type Export {
  settle: Duration,
  warnings: Warnings,
  capacity: Capacity,
  seats: Map<Text, Seat>,
  watch_heard_at: MonotonicTime,
  stalls: Stalls = Stalls.new(),
  writers: Writers = Writers.new(),
  // A heavy lane is one with a backlog. The light ones get every other visit, however many there
  // are of each.
  light: FairQueue = FairQueue.new(),
  heavy: FairQueue = FairQueue.new(),
  favors_light: Bool = true,
  // When to see whether any resting lane has work.
  alarm: MonotonicTime = MonotonicTime.distant_past(),
  next_open_check: MonotonicTime = MonotonicTime.distant_past(),
}

pub fn Export.new(path: Path, settle: Duration, ignored: Ignored, capacity: Capacity) -> Export {
  (seats, watch_heard_at) = (top_seat(settle), Clock.monotonic())
  Export { settle, warnings: Warnings.new(path, ignored), capacity, seats, watch_heard_at }
}

// The first scan follows the start of the watch, unless that's stuck.
fn top_seat(settle: Duration) -> Map<Text, Seat> {
  now = Clock.monotonic()
  lane = Lane.new("", settle, next_scan: now + blind_scan_interval)
  Map.of_pairs([("", Seat { lane, standing: :resting(now, none) })])
}

fn Export.notice(edit self, export_index: Int, take changes: List<unix.Change>) {
  now = Clock.monotonic()
  for change in changes {
    if change.kind is :watch_ended | :events_lost | :unreadable {
      @scan_all()
      continue
    }

    @writers.notice(change, now)
    if change.is_folder { continue }
    name = system.decode_file_name(change.name)
    lane = parent(name) else continue
    if not @seats.has(lane) { @scan(lane) }
    @seats[lane].lane.notice(name, is_another_file: change.kind is :created | :moved_here)
    @wake(lane)
  }

  news_of(export_index).wake_all()
}

// A scan follows each new watch, so that no file can arrive unseen between the two.
fn Export.note_watch(edit self, export_index: Int, take fault: Text?) {
  if fault is none or fault != @seats[""].lane.watch_fault { @scan_all() }
  @seats[""].lane.watch_fault = fault
  news_of(export_index).wake_all()
}

fn Export.hear_from_watch(edit self, _export_index: Int) { @watch_heard_at = Clock.monotonic() }

// The path names another folder now, so what was known of the old one's files no longer counts.
fn Export.start_over(edit self, _export_index: Int) {
  @stalls.abandon_all()
  @seats = top_seat(@settle)
  @writers = Writers.new()
  @light = FairQueue.new()
  @heavy = FairQueue.new()
  @alarm = MonotonicTime.distant_past()
}

// Has the folder scanned, and gives it a lane if it's new.
fn Export.scan(edit self, name: Str) {
  now = Clock.monotonic()
  edit seat = @seats.get_or_insert_by(name, () => {
    Seat { lane: Lane.new(name, @settle, now), standing: :resting(now, none) }
  })

  seat.lane.needs_scan = true
  @wake(name)
}

fn Export.scan_all(edit self) {
  for name in @seats.keys() { @scan(name) }
}

fn Export.wake(edit self, name: Str) {
  if @seats[name].standing is :resting(_, _) { @enqueue(name) }
}

fn Export.end_visit(edit self, name: Str) {
  if @seats[name].standing is :working(_, _) { @enqueue(name) }
}

fn Export.enqueue(edit self, name: Str) {
  @seats[name].standing = :queued
  if @seats[name].lane.has_backlog(Clock.monotonic()) { @heavy.add(name) } else { @light.add(name) }
}

// A subfolder's scan waits for the folder above to be listed, or a dead share would take a thread
// for each of its subfolders. But with no events to go by, it can't wait out that folder's rest.
fn Export.scan_time(self, name: Str, now: MonotonicTime) -> MonotonicTime? {
  lane = @seats[name].lane
  if lane.needs_scan { return MonotonicTime.distant_past() }
  is_blind = now - @watch_heard_at >= watch_patience
  if parent(name) is some(outer) and @seats.get(outer) is some(seat) {
    above = seat.lane
    is_awaited = not is_blind or above.listed_at < above.next_blind_scan <= now
    if is_awaited and above.listed_at <= lane.listed_at { return none }
  }

  if is_blind { lane.next_blind_scan } else { lane.next_scan }
}

// Work that was already due when the lane began to rest is held by a stuck job.
fn Export.wake_time(self, name: Str, now: MonotonicTime) -> MonotonicTime? {
  :resting(since, due) = @seats[name].standing else return none
  scan = @scan_time(name, now)
  time = min(try (due else scan), try (scan else due))
  if time <= since { since + check_interval } else { time }
}

fn Export.wake_due(edit self, now: MonotonicTime) {
  if now < @alarm { return }
  blind_at = @watch_heard_at + watch_patience
  var ready = List<Text>(), alarm = if now < blind_at { blind_at } else { now + watch_patience }
  for name, _ in @seats {
    time = @wake_time(name, now) else continue
    if time <= now { ready.push(name) } else { alarm = min(alarm, time) }
  }

  @alarm = alarm
  for name in ready { @wake(name) }
}

// A file whose writes go on is never due, so no job would find that it's open.
fn Export.warn_of_open_files(edit self, now: MonotonicTime) {
  if now < @next_open_check { return }
  @next_open_check = now + check_interval
  for name in @writers.unclosed_since(now - open_patience) {
    edit seat = @seats.get(parent(name) else "") else continue
    if not seat.lane.has_file(name) { continue }
    @writers.mark_reported(name)
    if seat.lane.if_news(name, still_open()) is some(complaint) {
      @warnings.complain(name, complaint)
    }
  }
}

// Logs any new stall or file that stays open, and returns when to check again.
fn Export.check(edit self, _export_index: Int) -> MonotonicTime {
  now = Clock.monotonic()
  @warn_of_open_files(now)
  while @stalls.report(now) is some(name) { @warnings.not_answering(name) }
  if @stalls.is_idle() { return @alarm }
  min(@alarm, now + if @is_any_waiting() { visit_length } else { check_interval })
}

fn Export.time_job(edit self, _export_index: Int, id: Int, since: MonotonicTime?) {
  @stalls.time_from(id, since)
}

fn Export.set_aside(edit self, _export_index: Int, id: Int, name: Str) {
  @stalls.set_aside(id, name)
}

fn Export.cant_tell_if_open(edit self, _export_index: Int) { @warnings.cant_tell_if_open() }

// Whoever gets a job has to do it, and pass its answer to `finish`.
fn Export.next_job(edit self, export_index: Int) -> Job? {
  now = Clock.monotonic()
  @wake_due(now)
  @next_probe(export_index, now) else @next_visit(export_index, now)
}

fn Export.next_probe(edit self, export_index: Int, now: MonotonicTime) -> Job? {
  name = try @stalls.wanted_probe(now)
  Job { export_index, id: @stalls.begin(name, :probe), name, purpose: :probe }
}

fn Export.first_light(self) -> Text? {
  @light.first(name => @capacity.has_room(@stalls, name, :light))
}

fn Export.first_heavy(self) -> Text? {
  @heavy.first(name => @capacity.has_room(@stalls, name, :heavy))
}

fn Export.is_any_waiting(self) -> Bool { (@first_light() else @first_heavy()) is not none }

fn Export.next_visit(edit self, export_index: Int, now: MonotonicTime) -> Job? {
  if not is_log_queue_short(@stalls, :light) { return none }
  loop {
    light = @first_light()
    may_be_heavy = is_log_queue_short(@stalls, :heavy) or (light is not none and not @favors_light)
    heavy = if may_be_heavy { @first_heavy() } else { none }
    is_light = light is not none and (@favors_light or heavy is none)
    name = try if is_light { light } else { heavy }
    if is_light { @light.remove(name) } else { @heavy.remove(name) }
    @seats[name].standing =
      :working(until: now + visit_length, load: if is_light { :light } else { :heavy })
    if @next_in_lane(export_index, name, now) is some(job) {
      @favors_light = not is_light
      return job
    }
  }
}

// If the lane has nothing to do, it rests.
fn Export.next_in_lane(edit self, export_index: Int, lane: Str, now: MonotonicTime) -> Job? {
  if @stalls.is_busy_in(lane) { return none }
  is_scan_due = @scan_time(lane, now) is some(time) and time <= now
  edit seat = @seats[lane]
  if seat.lane.next_action(edit @stalls, @writers, is_scan_due, now) is some((name, action)) {
    :working(_, load) = seat.standing else panic("the lane is on a visit")
    purpose = Purpose.for_lane(lane, load, action)
    return Job { export_index, id: @stalls.begin(name, purpose), name, purpose }
  }

  due = seat.lane.next_due(now)
  seat.standing = :resting(now, due)
  if seat.lane.is_gone and due is none and not lane.is_empty() and not @stalls.has_jobs_in(lane) {
    _ = @seats.swap_remove(lane)
  } else if @wake_time(lane, now) is some(time) {
    @alarm = min(@alarm, time)
  }

  none
}

// Returns the next job, so that the same thread can go on with it.
fn Export.finish(edit self, export_index: Int, job: Job, take answer: Answer) -> Job? {
  (now, alarm) = (Clock.monotonic(), @alarm)
  was_taken = answer is :taken
  lane: Str? = match job.purpose {
    :for_lane(folder, _, _) if not @stalls.was_abandoned(job.id) => folder
    else => none
  }

  if lane is some(name) and not @stalls.is_replaced(job.id) { @apply(name, job.name, answer, now) }
  @stalls.end(job.id, now)
  var next = @next_probe(export_index, now)
  if lane is some(name) {
    @wake(name)
    may_stay = @seats[name].standing is :working(until, _) and now < until and not was_taken
    if next is none and may_stay and @capacity.has_room(@stalls, name, :light) {
      next = @next_in_lane(export_index, name, now)
    } else {
      @end_visit(name)
    }
  } else {
    for name in @stalls.lanes_passed_over() { @end_visit(name) }
  }

  if next is none { next = @next_visit(export_index, now) }
  has_room = is_log_queue_short(@stalls, :heavy)
  if next is none or @alarm < alarm or (has_room and @is_any_waiting()) {
    news_of(export_index).wake_all()
  }

  next
}

fn Export.apply(edit self, lane: Str, name: Str, take answer: Answer, now: MonotonicTime) {
  if answer is :found_folder { @scan(name) }
  if answer is :listed(_) | :no_folder | :cant_list(_) { @alarm = min(@alarm, now + visit_length) }

  // A subfolder may be slow, so only its own lane asks about it.
  if edit answer is :listed(names) {
    names.retain(entry => not (@seats.get(entry) is some(seat) and not seat.lane.is_gone))
  }

  complaint = @seats[lane].lane.apply(name, answer, edit @writers, now) else return
  @warnings.complain(name, complaint)
}
