// Decides what to do next in each export folder. It makes no calls on files, since any of those may
// hang: it hands them out as jobs, and takes in their answers whenever they come.
//
// Each folder in it has a lane of its own. A few lanes are at work at once, and the rest queue.
import system
import tasks
import unix
import ./capacity { Capacity, is_log_queue_short }
import ./fair_queue { FairQueue }
import ./jobs { Answer, Job, Load, Purpose }
import ./lanes { Lane, Lanes, blind_scan_interval }
import ./names { parent }
import ./patterns { Ignored }
import ./schedule { close_wait }
import ./stalls { Stalls, check_interval }
import ./timetable { Timetable }
import ./warnings { Warnings, still_open }
import ./writers { Writers }

// A file that was only written once is due after `close_wait`, and gets a moment to be taken.
const open_patience = close_wait + 1s

// How long a lane may keep its thread while others wait.
const visit_length = 50ms

// Each operation's first argument is the export folder's place on the command line.
pub locked port Exports = Export {
  notice,
  note_watch,
  hear_from_watch,
  start_over,
  next_job,
  check,
  time_job,
  set_aside,
  cant_tell_if_open,
  finish,
}

const news = tasks.Notify.new()

// This is woken when the export folder may have a job, or a new time for its next check.
pub fn news_of(export_index: Int) -> tasks.Notify { news.derive(export_index) }

data Visit { until: MonotonicTime, load: Load }

pub type Export {
  settle: Duration,
  warnings: Warnings,
  capacity: Capacity,
  timetable: Timetable,
  lanes: Lanes = Map(),
  visits: Map<Text, Visit> = Map(),
  stalls: Stalls = Stalls.new(),
  writers: Writers = Writers.new(),
  // A heavy lane is one with a backlog. The light ones get every other visit, however many there
  // are of each.
  light: FairQueue = FairQueue.new(),
  heavy: FairQueue = FairQueue.new(),
  favors_light: Bool = true,
  next_open_check: MonotonicTime = MonotonicTime.distant_past(),
}

pub fn Export.new(path: Path, settle: Duration, ignored: Ignored, capacity: Capacity) -> Export {
  var export = Export {
    settle,
    warnings: Warnings.new(path, ignored),
    capacity,
    timetable: Timetable.new(Clock.monotonic()),
  }

  export.add_top_lane()
  export
}

// It rests at first, since its scan follows the start of the watch, unless that's stuck.
fn Export.add_top_lane(edit self) {
  now = Clock.monotonic()
  @lanes[""] = Lane.new("", @settle, next_scan: now + blind_scan_interval)
  @timetable.begin_rest(@lanes[""], @lanes, now)
}

fn Export.notice(edit self, export_index: Int, take changes: List<unix.Change>) {
  now = Clock.monotonic()
  for change in changes {
    if change.kind is :watch_ended | :events_lost | :unreadable {
      @scan_all()
      continue
    }

    @writers.notice(change, now)
    if change.is_folder { continue }
    name = system.decode_file_name(change.name)
    folder = parent(name) else continue
    if not @lanes.has(folder) { @scan(folder) }
    @lanes[folder].notice(name, is_another_file: change.kind is :created | :moved_here)
    @wake(folder)
  }

  news_of(export_index).wake_all()
}

// A scan follows each new watch, so that no file can arrive unseen between the two.
fn Export.note_watch(edit self, export_index: Int, take fault: Text?) {
  if fault is none or fault != @lanes[""].watch_fault { @scan_all() }
  @lanes[""].watch_fault = fault
  news_of(export_index).wake_all()
}

fn Export.hear_from_watch(edit self, _export_index: Int) {
  @timetable.hear_from_watch(Clock.monotonic())
}

// The path names another folder now, so what was known of the old one's files no longer counts.
fn Export.start_over(edit self, _export_index: Int) {
  @stalls.abandon_all()
  @timetable.forget_lanes()
  @visits.clear()
  @light = FairQueue.new()
  @heavy = FairQueue.new()
  @writers = Writers.new()
  @lanes = Map()
  @add_top_lane()
}

// Has the folder scanned, and gives it a lane if it's new.
fn Export.scan(edit self, folder: Str) {
  is_new = not @lanes.has(folder)
  if is_new {
    @lanes[folder] = Lane.new(folder, @settle, Clock.monotonic())
  }

  @lanes[folder].needs_scan = true
  if is_new { @enqueue(folder) } else { @wake(folder) }
}

fn Export.scan_all(edit self) {
  for folder in @lanes.keys() { @scan(folder) }
}

fn Export.wake(edit self, folder: Str) {
  if @timetable.end_rest(folder) { @enqueue(folder) }
}

fn Export.end_visit(edit self, folder: Str) {
  if @visits.swap_remove(folder) is not none { @enqueue(folder) }
}

fn Export.enqueue(edit self, folder: Str) {
  if @lanes[folder].has_backlog(Clock.monotonic()) {
    @heavy.add(folder)
  } else {
    @light.add(folder)
  }
}

// A file whose writes go on is never due, so no job would find that it's open.
fn Export.warn_of_open_files(edit self, now: MonotonicTime) {
  if now < @next_open_check { return }
  @next_open_check = now + check_interval
  for name in @writers.unclosed_since(now - open_patience) {
    edit lane = @lanes.get(parent(name) else "") else continue
    if not lane.has_file(name) { continue }
    @writers.mark_reported(name)
    if lane.if_news(name, still_open()) is some(complaint) { @warnings.complain(name, complaint) }
  }
}

// Logs any new stall or file that stays open, and returns when to check again.
fn Export.check(edit self, _export_index: Int) -> MonotonicTime {
  now = Clock.monotonic()
  @warn_of_open_files(now)
  while @stalls.report(now) is some(name) { @warnings.not_answering(name) }
  if @stalls.is_idle() { return @timetable.alarm }
  min(@timetable.alarm, now + if @is_any_waiting() { visit_length } else { check_interval })
}

fn Export.time_job(edit self, _export_index: Int, id: Int, since: MonotonicTime?) {
  @stalls.time_from(id, since)
}

fn Export.set_aside(edit self, _export_index: Int, id: Int, name: Str) {
  @stalls.set_aside(id, name)
}

fn Export.cant_tell_if_open(edit self, _export_index: Int) { @warnings.cant_tell_if_open() }

// Whoever gets a job has to do it, and pass its answer to `finish`.
fn Export.next_job(edit self, export_index: Int) -> Job? {
  now = Clock.monotonic()
  for folder in @timetable.ring(@lanes, now) { @wake(folder) }
  @next_probe(export_index, now) else @next_visit(export_index, now)
}

fn Export.next_probe(edit self, export_index: Int, now: MonotonicTime) -> Job? {
  name = try @stalls.wanted_probe(now)
  Job { export_index, id: @stalls.begin(name, :probe), name, purpose: :probe }
}

fn Export.first_light(self) -> Text? {
  @light.first(name => @capacity.has_room(@stalls, name, :light))
}

fn Export.first_heavy(self) -> Text? {
  @heavy.first(name => @capacity.has_room(@stalls, name, :heavy))
}

fn Export.is_any_waiting(self) -> Bool { (@first_light() else @first_heavy()) is not none }

fn Export.next_visit(edit self, export_index: Int, now: MonotonicTime) -> Job? {
  if not is_log_queue_short(@stalls, :light) { return none }
  loop {
    light = @first_light()
    may_be_heavy = is_log_queue_short(@stalls, :heavy) or (light is not none and not @favors_light)
    heavy = if may_be_heavy { @first_heavy() } else { none }
    is_light = light is not none and (@favors_light or heavy is none)
    name = try if is_light { light } else { heavy }
    if is_light { @light.remove(name) } else { @heavy.remove(name) }
    @visits[name] = Visit {
      until: now + visit_length,
      load: if is_light { :light } else { :heavy },
    }

    if @next_in_lane(export_index, name, now) is some(job) {
      @favors_light = not is_light
      return job
    }
  }
}

// If the lane has nothing to do, it rests.
fn Export.next_in_lane(edit self, export_index: Int, folder: Str, now: MonotonicTime) -> Job? {
  if @stalls.is_busy_in(folder) { return none }
  is_scan_due = @timetable.is_scan_due(@lanes[folder], @lanes, now)
  (name, action) = @lanes[folder].next_action(edit @stalls, @writers, is_scan_due, now) else {
    @rest(folder, now)
    return none
  }

  purpose = Purpose.for_lane(folder, @visits[folder].load, action)
  Job { export_index, id: @stalls.begin(name, purpose), name, purpose }
}

// A subfolder that's gone loses its lane instead, once that has no files or jobs left.
fn Export.rest(edit self, folder: Str, now: MonotonicTime) {
  _ = @visits.swap_remove(folder)
  lane = @lanes[folder]
  is_finished = lane.is_gone and lane.next_due(now) is none and not @stalls.has_jobs_in(folder)
  if is_finished and not folder.is_empty() {
    _ = @lanes.swap_remove(folder)
  } else {
    @timetable.begin_rest(lane, @lanes, now)
  }
}

// Returns the next job, so that the same thread can go on with it.
fn Export.finish(edit self, export_index: Int, job: Job, take answer: Answer) -> Job? {
  (now, alarm) = (Clock.monotonic(), @timetable.alarm)
  was_taken = answer is :taken
  lane: Str? = match job.purpose {
    :for_lane(folder, _, _) if not @stalls.was_abandoned(job.id) => folder
    else => none
  }

  if lane is some(name) and not @stalls.is_replaced(job.id) { @apply(name, job.name, answer, now) }
  @stalls.end(job.id, now)
  var next = @next_probe(export_index, now)
  if lane is some(name) {
    @wake(name)
    may_stay = @visits.get(name) is some(visit) and now < visit.until and not was_taken
    if next is none and may_stay and @capacity.has_room(@stalls, name, :light) {
      next = @next_in_lane(export_index, name, now)
    } else {
      @end_visit(name)
    }
  } else {
    for name in @stalls.lanes_passed_over() { @end_visit(name) }
  }

  if next is none { next = @next_visit(export_index, now) }
  has_room = is_log_queue_short(@stalls, :heavy)
  if next is none or @timetable.alarm < alarm or (has_room and @is_any_waiting()) {
    news_of(export_index).wake_all()
  }

  next
}

fn Export.apply(edit self, folder: Str, name: Str, take answer: Answer, now: MonotonicTime) {
  if answer is :found_folder { @scan(name) }
  if answer is :listed(_) | :no_folder | :cant_list(_) { @timetable.note_listing(now) }

  // A subfolder may be slow, so only its own lane asks about it.
  if edit answer is :listed(names) {
    names.retain(entry => not (@lanes.get(entry) is some(lane) and not lane.is_gone))
  }

  complaint = @lanes[folder].apply(name, answer, edit @writers, now) else return
  @warnings.complain(name, complaint)
}
