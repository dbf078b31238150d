// Decides what to do next in each export folder. It makes no calls on files, since any of those may
// hang: it hands them out as jobs, and takes in their answers whenever they come.
//
// Each folder in it has a lane of its own, which goes through that folder's work in turns. At any
// moment, a lane is either resting in the Timetable, or else queued or on a visit in Visits.
import system
import tasks
import unix
import ./capacity { Capacity }
import ./jobs { Answer, Job, Purpose }
import ./lanes { Lane, Lanes, blind_scan_interval }
import ./names { parent }
import ./patterns { Ignored }
import ./schedule { close_wait }
import ./stalls { Stalls, check_interval }
import ./timetable { Timetable }
import ./visits { Visits, visit_length }
import ./warnings { Warnings, still_open }
import ./writers { Writers }

// A file that was only written once is due after `close_wait`, and gets a moment to be taken.
const open_patience = close_wait + 1s

// Each operation's first argument is the export folder's place on the command line.
pub locked port Exports = Export {
  notice,
  note_watch,
  hear_from_watch,
  start_over,
  next_job,
  check,
  time_job,
  set_aside,
  cant_tell_if_open,
  finish,
}

const news = tasks.Notify.new()

// This is woken when the export folder may have a job, or a new time for its next check.
pub fn news_of(export_index: Int) -> tasks.Notify { news.derive(export_index) }

pub type Export {
  settle: Duration,
  timetable: Timetable,
  visits: Visits,
  warnings: Warnings,
  lanes: Lanes = Map(),
  stalls: Stalls = Stalls.new(),
  writers: Writers = Writers.new(),
  next_open_check: MonotonicTime = MonotonicTime.distant_past(),
}

pub fn Export.new(path: Path, settle: Duration, ignored: Ignored, capacity: Capacity) -> Export {
  var export = Export {
    settle,
    timetable: Timetable.new(Clock.monotonic()),
    visits: Visits.new(capacity),
    warnings: Warnings.new(path, ignored),
  }

  export.add_top_lane()
  export
}

// It rests at first, since its scan follows the start of the watch, unless that's stuck.
fn Export.add_top_lane(edit self) {
  now = Clock.monotonic()
  @lanes[""] = Lane.new("", @settle, next_scan: now + blind_scan_interval)
  @timetable.begin_rest(@lanes[""], @lanes, now)
}

fn Export.notice(edit self, export_index: Int, take changes: List<unix.Change>) {
  now = Clock.monotonic()
  for change in changes {
    if change.kind is :watch_ended | :events_lost | :unreadable {
      @scan_all()
      continue
    }

    @writers.notice(change, now)
    if change.is_folder { continue }
    name = system.decode_file_name(change.name)
    folder = parent(name) else continue
    if not @lanes.has(folder) { @scan(folder) }
    @lanes[folder].notice(name, is_another_file: change.kind is :created | :moved_here)
    @wake(folder)
  }

  news_of(export_index).wake_all()
}

// A scan follows each new watch, so that no file can arrive unseen between the two.
fn Export.note_watch(edit self, export_index: Int, take fault: Text?) {
  if fault is none or fault != @lanes[""].watch_fault { @scan_all() }
  @lanes[""].watch_fault = fault
  news_of(export_index).wake_all()
}

fn Export.hear_from_watch(edit self, _export_index: Int) {
  @timetable.hear_from_watch(Clock.monotonic())
}

// The path names another folder now, so what was known of the old one's files no longer counts.
fn Export.start_over(edit self, _export_index: Int) {
  @stalls.abandon_all()
  @timetable.forget_lanes()
  @visits.forget_lanes()
  @writers = Writers.new()
  @lanes = Map()
  @add_top_lane()
}

// Has the folder scanned, and gives it a lane if it's new.
fn Export.scan(edit self, folder: Str) {
  is_new = not @lanes.has(folder)
  if is_new {
    @lanes[folder] = Lane.new(folder, @settle, Clock.monotonic())
  }

  @lanes[folder].needs_scan = true
  if is_new { @enqueue(folder) } else { @wake(folder) }
}

fn Export.scan_all(edit self) {
  for folder in @lanes.keys() { @scan(folder) }
}

fn Export.wake(edit self, folder: Str) {
  if @timetable.end_rest(folder) { @enqueue(folder) }
}

fn Export.end_visit(edit self, folder: Str) {
  if @visits.end(folder) { @enqueue(folder) }
}

fn Export.enqueue(edit self, folder: Str) {
  @visits.enqueue(folder, @lanes[folder].load(Clock.monotonic()))
}

// A file whose writes go on is never due, so no job would find that it's open.
fn Export.warn_of_open_files(edit self, now: MonotonicTime) {
  if now < @next_open_check { return }
  @next_open_check = now + check_interval
  for name in @writers.unclosed_since(now - open_patience) {
    edit lane = @lanes.get(parent(name) else "") else continue
    if not lane.has_file(name) { continue }
    @writers.mark_reported(name)
    if lane.if_news(name, still_open()) is some(complaint) { @warnings.complain(name, complaint) }
  }
}

// Logs any new stall or file that stays open, and returns when to check again.
fn Export.check(edit self, _export_index: Int) -> MonotonicTime {
  now = Clock.monotonic()
  @warn_of_open_files(now)
  while @stalls.report(now) is some(name) { @warnings.not_answering(name) }
  if @stalls.is_idle() { return @timetable.alarm }
  min(
    @timetable.alarm,
    now + if @visits.is_any_ready(@stalls) { visit_length } else { check_interval },
  )
}

fn Export.time_job(edit self, _export_index: Int, id: Int, since: MonotonicTime?) {
  @stalls.time_from(id, since)
}

fn Export.set_aside(edit self, _export_index: Int, id: Int, name: Str) {
  @stalls.set_aside(id, name)
}

fn Export.cant_tell_if_open(edit self, _export_index: Int) { @warnings.cant_tell_if_open() }

// Whoever gets a job has to do it, and pass its answer to `finish`.
fn Export.next_job(edit self, export_index: Int) -> Job? {
  now = Clock.monotonic()
  for folder in @timetable.ring(@lanes, now) { @wake(folder) }
  @next_probe(export_index, now) else @next_visit(export_index, now)
}

fn Export.next_probe(edit self, export_index: Int, now: MonotonicTime) -> Job? {
  name = try @stalls.wanted_probe(now)
  Job { export_index, id: @stalls.begin(name, :probe), name, purpose: :probe }
}

fn Export.next_visit(edit self, export_index: Int, now: MonotonicTime) -> Job? {
  loop {
    folder = try @visits.begin_next(@stalls, now)
    job = @next_in_lane(export_index, folder, now) else continue
    @visits.note_used(folder)
    return job
  }
}

// If the lane has nothing to do, it rests.
fn Export.next_in_lane(edit self, export_index: Int, folder: Str, now: MonotonicTime) -> Job? {
  if @stalls.is_busy_in(folder) { return none }
  is_scan_due = @timetable.is_scan_due(@lanes[folder], @lanes, now)
  (name, action) = @lanes[folder].next_action(edit @stalls, @writers, is_scan_due, now) else {
    @rest(folder, now)
    return none
  }

  purpose = Purpose.for_lane(folder, @visits.load_of(folder), action)
  Job { export_index, id: @stalls.begin(name, purpose), name, purpose }
}

// A subfolder that's gone loses its lane instead, once that has no files or jobs left.
fn Export.rest(edit self, folder: Str, now: MonotonicTime) {
  _ = @visits.end(folder)
  lane = @lanes[folder]
  is_finished = lane.is_gone and lane.next_due(now) is none and not @stalls.has_jobs_in(folder)
  if is_finished and not folder.is_empty() {
    _ = @lanes.swap_remove(folder)
  } else {
    @timetable.begin_rest(lane, @lanes, now)
  }
}

// Returns the next job, so that the same thread can go on with it.
fn Export.finish(edit self, export_index: Int, job: Job, take answer: Answer) -> Job? {
  (now, old_alarm) = (Clock.monotonic(), @timetable.alarm)
  sequel = match job.purpose {
    :for_lane(folder, _, _) if not @stalls.was_abandoned(job.id) =>
      @finish_in_lane(folder, job, answer, now)
    else => @finish_outside_lanes(job, now)
  }

  next = sequel else @next_visit(export_index, now)

  // A busy thread goes from job to job by itself, and only wakes the supervisor if there's news.
  if next is none or @timetable.alarm < old_alarm or @visits.wants_another_thread(@stalls) {
    news_of(export_index).wake_all()
  }

  next
}

// Returns a probe if one is wanted, or else the lane's next job if its visit goes on.
fn Export.finish_in_lane(
  edit self,
  folder: Str,
  job: Job,
  take answer: Answer,
  now: MonotonicTime,
) -> Job? {
  was_taken = answer is :taken
  if not @stalls.is_replaced(job.id) { @apply(folder, job.name, answer, now) }
  @stalls.end(job.id, now)
  @wake(folder)  // If the job was passed over, the lane may have gone to rest without it.

  // Each curve queues for the log, and that queue is only rationed as a visit begins. So a visit
  // takes one curve at most, or backlogs could keep the queue full ahead of a new curve.
  if was_taken { @end_visit(folder) }
  probe = @next_probe(job.export_index, now)
  if probe is none and @visits.may_go_on(folder, @stalls, now) {
    return @next_in_lane(job.export_index, folder, now)
  }

  @end_visit(folder)
  probe
}

// No lane wants the answer of a probe, or of an abandoned job. Returns a probe if one is wanted.
fn Export.finish_outside_lanes(edit self, job: Job, now: MonotonicTime) -> Job? {
  @stalls.end(job.id, now)

  // A job that's passed over keeps its visit's thread, so its lane has to queue for another.
  for folder in @stalls.lanes_passed_over() { @end_visit(folder) }
  @next_probe(job.export_index, now)
}

fn Export.apply(edit self, folder: Str, name: Str, take answer: Answer, now: MonotonicTime) {
  if answer is :found_folder { @scan(name) }
  if answer is :listed(_) | :no_folder | :cant_list(_) { @timetable.note_listing(now) }

  // A subfolder may be slow, so only its own lane asks about it.
  if edit answer is :listed(names) {
    names.retain(entry => not (@lanes.get(entry) is some(lane) and not lane.is_gone))
  }

  complaint = @lanes[folder].apply(name, answer, edit @writers, now) else return
  @warnings.complain(name, complaint)
}
