// Decides what to do next in each export folder. It makes no calls on files, since any of those may
// hang: it hands them out as jobs, and takes in their answers whenever they come.
import io
import logging
import system
import tasks
import unix
import ./patterns { Ignored }
import ./schedule { Schedule }
import ./stalls { Stalls }
import ./writers { Writers }

// Listing the folder finds what no event reports, such as another machine's writes to a share.
pub const scan_interval = 10s

// While something is stuck, the watch may be stuck on it too, and then only scans find new curves.
const stalled_scan_interval = 3s

// How long a backlog may keep the folder's changes waiting.
const turn_length = 1s

// How often to ask whether the jobs that are under way are late.
pub const check_interval = 250ms

// As in Linux's own queue, further changes are dropped, and a scan makes up for them.
const max_changes = 16_384

pub data Job { folder: Int, id: Int, name: Text, action: Action }

pub type Action =
  | look(awaits_close: Bool)  // at a name that has changed
  | survey                    // one name of a scan
  | judge(seen: io.Stat)
  | probe

pub type Answer =
  | looked(file: io.Stat, is_closed: Bool)
  | gone
  | found_file(io.Stat)
  | found_folder(entries: List<Text>)
  | found_fault(Text)
  | nothing
  | taken
  | changed
  | turned_down(Complaint)
  | put_off(Complaint)

// `can_be_ignored` is for what's to be expected of a file that isn't an export.
pub data Complaint {
  level: logging.Level,
  message: LogLine,
  reason: LogLine,
  can_be_ignored: Bool = false,
}

// A turn looks at what has changed, scans if it's time to, and takes the files that are due.
type Step = look(Text) | survey(Text) | end_scan | pick_due | judge(Text, io.Stat)

// Each operation's first argument is the folder's place on the command line.
pub locked port Exports = Export {
  notice,
  note_watch,
  start_over,
  next_job,
  check,
  time_job,
  set_aside,
  doubt,
  finish,
}

const news = tasks.Notify.new()

// This is woken when the folder may have a job, or a new time for its next check.
pub fn news_of(folder: Int) -> tasks.Notify { news.derive(folder) }

pub type Export {
  shown_path: Text,
  ignored: Ignored,
  schedule: Schedule,
  next_scan: MonotonicTime,
  stalls: Stalls = Stalls.new(),
  writers: Writers = Writers.new(),
  changes: List<unix.Change> = [],
  needs_scan: Bool = false,
  // The names that have changed, and haven't been looked at since.
  changed: Set<Text> = Set(),
  // The rest of this turn, last step first.
  steps: List<Step> = [],
  turn_end: MonotonicTime = MonotonicTime.distant_past(),
  // What the next scan to end has found so far.
  listing: Map<Text, io.Stat> = Map(),
  new_faults: Set<Text> = Set(),
  // What went wrong in the last scan, so that a lasting fault is only logged once.
  faults: Set<Text> = Set(),
  watch_fault: Text? = none,
  has_doubted: Bool = false,
}

// The first scan follows the start of the watch, unless that's stuck.
pub fn Export.new(path: Path, settle: Duration, ignored: Ignored) -> Export {
  next_scan = Clock.monotonic() + stalls.patience
  Export { shown_path: path.display(), ignored, schedule: Schedule.new(settle), next_scan }
}

fn Export.notice(edit self, folder: Int, take changes: List<unix.Change>) {
  if @changes.size < max_changes { @changes.append(changes) } else { @needs_scan = true }
  news_of(folder).wake_all()
}

// A scan follows each new watch, so that no file can arrive unseen between the two.
fn Export.note_watch(edit self, folder: Int, take fault: Text?) {
  if fault is none or fault != @watch_fault { @needs_scan = true }
  @watch_fault = fault
  news_of(folder).wake_all()
}

// The path names another folder now, so what was known of the old one's files no longer counts.
fn Export.start_over(edit self, _folder: Int) {
  @stalls.abandon_all()
  @schedule.clear()
  @writers = Writers.new()
  @changes = []
  @changed = Set()
  @steps = []
  @listing = Map()
}

// Logs any new stall, and returns when to check again.
fn Export.check(edit self, _folder: Int) -> MonotonicTime {
  now = Clock.monotonic()
  while @stalls.report(now) is some(name) {
    path = if name.is_empty() { @shown_path } else { "{@shown_path}/{name}" }
    logging.warn("not answering", [("path", "{path}")])
  }

  if not @stalls.is_idle() { return now + check_interval }
  min(@next_scan, @schedule.next_due() else @next_scan)
}

fn Export.time_job(edit self, _folder: Int, id: Int, since: MonotonicTime?) {
  @stalls.time_from(id, since)
}

fn Export.set_aside(edit self, _folder: Int, id: Int, name: Str) { @stalls.set_aside(id, name) }

// Linux won't say whether one of the folder's files is open.
fn Export.doubt(edit self, _folder: Int) {
  if replace(edit @has_doubted, true) { return }
  logging.warn("can't tell if files are open", [
    ("folder", "{@shown_path}"),
    ("advice", "controllers must give each curve a new name"),
  ])
}

// Whoever gets a job has to do it, and pass its answer to `finish`.
fn Export.next_job(edit self, folder: Int) -> Job? {
  (name, action) = try @next_action(Clock.monotonic())
  Job { folder, id: @stalls.begin(name, is_probe: action is :probe), name, action }
}

fn Export.next_action(edit self, now: MonotonicTime) -> (Text, Action)? {
  if @stalls.wanted_probe(now) is some(name) { return (name, :probe) }
  if not @stalls.has_room() { return none }
  if @continue_turn(now) is some(next) { return next }
  @plan_turn(now)
  @continue_turn(now)
}

fn Export.plan_turn(edit self, now: MonotonicTime) {
  for change in replace(edit @changes, []) {
    if change.kind is :watch_ended | :events_lost | :unreadable {
      @needs_scan = true
    } else {
      @writers.notice(change)
      if change.is_folder { continue }
      name = system.decode_file_name(change.name)
      if change.kind is :created | :moved_here { @stalls.replace_file(name) }
      @changed.add(name)
    }
  }

  @steps = [:pick_due]
  if replace(edit @needs_scan, false) or now >= @next_scan { @steps += [:end_scan, :survey("")] }
  for name in reverse @changed.keys() { @steps.push(:look(name)) }
}

// A name that's held is left for a later turn.
fn Export.continue_turn(edit self, now: MonotonicTime) -> (Text, Action)? {
  while @steps.pop() is some(step) {
    match step {
      :look(name) => if not @stalls.holds(name) {
        _ = @changed.swap_remove(name)
        return (name, :look(@writers.awaits_close(name)))
      }
      :survey(name) => if not @stalls.holds(name) { return (name, :survey) }
      :end_scan => @end_scan(now)
      :pick_due => @pick_due(now)
      :judge(name, seen) => if now < @turn_end and not @stalls.holds(name) {
        return (name, :judge(seen))
      }
    }
  }

  none
}

// A file that's held is left out now, since its job may be done with it by the time its step comes.
fn Export.pick_due(edit self, now: MonotonicTime) {
  @turn_end = now + turn_length
  for (name, seen) in reverse @schedule.due_files(now) {
    if not @stalls.holds(name) and not @changed.has(name) { @steps.push(:judge(name, seen)) }
  }
}

fn Export.end_scan(edit self, now: MonotonicTime) {
  var listing = replace(edit @listing, Map()), faults = replace(edit @new_faults, Set())
  if @watch_fault is some(fault) { faults.add(fault) }
  for fault in faults.difference(@faults) {
    logging.error("can't watch a folder", [("reason", "{fault}")])
  }

  // A file that hasn't answered isn't gone.
  for (name, seen) in @schedule.files_where(name => @stalls.hides(name)) {
    if not listing.has(name) { listing[name] = seen }
  }

  @faults = faults
  @schedule.match_listing(listing, @writers, now)
  @next_scan = now + if @stalls.is_idle() { scan_interval } else { stalled_scan_interval }
}

// Returns the next job, so that the same thread can go on with it.
fn Export.finish(edit self, folder: Int, job: Job, take answer: Answer) -> Job? {
  now = Clock.monotonic()
  if not @stalls.is_replaced(job.id) { @apply(job.name, answer, now) }
  @stalls.end(job.id, now)
  next = @next_job(folder)
  if next is none { news_of(folder).wake_all() }
  next
}

fn Export.apply(edit self, name: Str, take answer: Answer, now: MonotonicTime) {
  match answer {
    :looked(seen, is_closed) =>
      @schedule.restart(name, seen, now, @writers.awaits_close(name) and not is_closed)
    :gone => @schedule.forget(name)
    :found_file(seen) => @listing[name] = seen
    :found_folder(entries) => for entry in reverse entries {
      @steps.push(:survey(if name.is_empty() { entry } else { "{name}/{entry}" }))
    }
    :found_fault(fault) => _ = @new_faults.add(fault)
    :nothing => {}
    // If the job was passed over, a controller may have begun the name's next file by now.
    :taken => if not @changed.has(name) {
      @schedule.forget(name)
      @writers.forget(name)  // A close that no event reported mustn't hold up that next file.
    }
    :changed => _ = @changed.add(name)
    :turned_down(complaint) => {
      @complain(name, complaint)
      @schedule.turn_down(name, now)
    }
    :put_off(complaint) => {
      @complain(name, complaint)
      @schedule.retry_later(name, now)
    }
  }
}

fn Export.complain(edit self, name: Str, complaint: Complaint) {
  if not @schedule.complain(name, complaint.reason.text()) { return }
  if complaint.can_be_ignored and @ignored.has(name) { return }
  file = "{@shown_path}/{name}"
  logging.log(complaint.level, complaint.message, [
    ("file", "{file}"),
    ("reason", complaint.reason),
  ])
}
