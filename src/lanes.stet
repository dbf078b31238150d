// Decides what to do next about the files that lie directly in one folder. A lane does one job at a
// time, which keeps the oldest version of a cycle first, and knows nothing of other lanes.
import io
import logging
import ./jobs { Action, Answer, Load }
import ./schedule { Schedule }
import ./stalls { Stalls }
import ./warnings { Complaint }
import ./writers { Writers }

// Listing a folder finds what no event reports, such as another machine's writes to a share.
pub const scan_interval = 10s

// While the watch is held up, only scans find new curves, and a controller may be reusing a name.
pub const blind_scan_interval = 500ms

// How long a backlog may keep the folder's changes waiting.
const turn_length = 1s

// As in Linux's own queue, further changes are dropped, and a scan makes up for them.
const max_changes = 16_384

// More than a controller writes for one cycle.
const few_files = 3

// A turn looks at what has changed, scans if it's time to, and takes the files that are due.
type Step = look(Text) | list | survey(Text) | end_scan | pick_due | judge(Text, io.Stat)

pub type Lane {
  pub readonly folder: Text,
  schedule: Schedule,
  // The names that have changed, and haven't been looked at since.
  changed: Set<Text> = Set(),
  // Those of them that another file has taken.
  reused: Set<Text> = Set(),
  // The rest of this turn, last step first.
  steps: List<Step> = [],
  turn_end: MonotonicTime = MonotonicTime.distant_past(),
  pub needs_scan: Bool = false,
  pub readonly next_scan: MonotonicTime,
  pub readonly next_blind_scan: MonotonicTime,
  scan_began: MonotonicTime = MonotonicTime.distant_past(),
  last_scan_took: Duration = 0s,
  pub readonly listed_at: MonotonicTime = MonotonicTime.distant_past(),
  pub readonly is_gone: Bool = false,
  // What the next scan to end has found so far.
  listing: Map<Text, io.Stat> = Map(),
  new_faults: Set<Text> = Set(),
  // What went wrong in the last scan, so that a lasting fault is only logged once.
  faults: Set<Text> = Set(),
  pub watch_fault: Text? = none,
}

// All of an export folder's lanes, by their folders.
pub type Lanes = Map<Text, Lane>

pub fn Lane.new(folder: Str, settle: Duration, next_scan: MonotonicTime) -> Lane {
  Lane { folder, schedule: Schedule.new(settle), next_scan, next_blind_scan: next_scan }
}

pub fn Lane.notice(edit self, name: Str, is_another_file: Bool) {
  if @changed.size >= max_changes {
    @needs_scan = true
    return
  }

  @changed.add(name)
  if is_another_file { @reused.add(name) }
}

// When it next has a file to look at or to take.
pub fn Lane.next_due(self, now: MonotonicTime) -> MonotonicTime? {
  if @changed.is_empty() { @schedule.next_due() } else { now }
}

pub fn Lane.load(self, now: MonotonicTime) -> Load {
  if @steps.size > few_files or @schedule.count_new(now) > few_files { :heavy } else { :light }
}

pub fn Lane.next_action(
  edit self,
  edit stalls: Stalls,
  writers: Writers,
  is_scan_due: Bool,
  now: MonotonicTime,
) -> (Text, Action)? {
  last_scan = @next_scan  // If this turn ends a scan, no other is due after all.
  if @continue_turn(stalls, writers, now) is some(next) { return next }
  for name in replace(edit @reused, Set()) { stalls.replace_file(name) }
  @steps = [:pick_due]
  if @needs_scan or (is_scan_due and @next_scan == last_scan) { @steps.push(:list) }
  for name in reverse @changed.keys() { @steps.push(:look(name)) }
  @continue_turn(stalls, writers, now)
}

// A name that's held is left for a later turn.
fn Lane.continue_turn(
  edit self,
  stalls: Stalls,
  writers: Writers,
  now: MonotonicTime,
) -> (Text, Action)? {
  while @steps.pop() is some(step) {
    match step {
      :look(name) => if not stalls.holds(name) {
        _ = @changed.swap_remove(name)
        return (name, :look(writers.awaits_close(name)))
      }
      :list => if not stalls.holds(@folder) {
        @needs_scan = false
        @scan_began = now
        return (@folder, :list)
      }
      :survey(name) => if not stalls.holds(name) { return (name, :survey) }
      :end_scan => @end_scan(stalls, writers, now)
      :pick_due => @pick_due(stalls, now)
      :judge(name, seen) => if now < @turn_end and not stalls.holds(name) {
        return (name, :judge(seen))
      }
    }
  }

  none
}

// A file that's held is left out now, since its job may be done with it by the time its step comes.
fn Lane.pick_due(edit self, stalls: Stalls, now: MonotonicTime) {
  @turn_end = now + turn_length
  for (name, seen) in reverse @schedule.due_files(now) {
    if not stalls.holds(name) and not @changed.has(name) { @steps.push(:judge(name, seen)) }
  }
}

// If the listing was passed over, the turn has gone on, and may have picked files that are gone.
fn Lane.begin_scan(edit self, take names: List<Text>, is_gone: Bool, now: MonotonicTime) {
  @listed_at = now
  @is_gone = is_gone
  @steps.retain(step => step is not :judge(_, _))
  @steps.push(:end_scan)
  while names.pop() is some(name) { @steps.push(:survey(name)) }
}

fn Lane.end_scan(edit self, stalls: Stalls, writers: Writers, now: MonotonicTime) {
  var listing = replace(edit @listing, Map()), faults = replace(edit @new_faults, Set())
  if @watch_fault is some(fault) { faults.add(fault) }
  for fault in faults.difference(@faults) {
    logging.error("can't watch a folder", [("reason", "{fault}")])
  }

  // A file that hasn't answered isn't gone.
  for (name, seen) in @schedule.files_where(name => stalls.hides(name)) {
    if not listing.has(name) { listing[name] = seen }
  }

  @faults = faults
  @schedule.match_listing(listing, writers, now)
  @next_scan = now + scan_interval

  // A slow or crowded folder keeps most of its time for curves. One slow scan doesn't count, since
  // it may only have met a slow subfolder for the first time.
  took = now - @scan_began
  usual = min(took, replace(edit @last_scan_took, took))
  @next_blind_scan = now + min(max(usual * 4, blind_scan_interval), scan_interval)
}

// Takes in a job's answer, and returns its complaint if that's news.
pub fn Lane.apply(
  edit self,
  name: Str,
  take answer: Answer,
  edit writers: Writers,
  now: MonotonicTime,
) -> Complaint? {
  match take answer {
    :looked(seen, is_closed) => {
      if is_closed and not @changed.has(name) { writers.forget(name) }
      @schedule.restart(name, seen, now, writers.awaits_close(name) and not is_closed)
    }
    :gone => @schedule.forget(name)
    :listed(names) => @begin_scan(names, is_gone: false, now)
    :no_folder => @begin_scan([], is_gone: true, now)
    :cant_list(fault) => {
      @new_faults.add(fault)
      @begin_scan([], is_gone: false, now)
    }
    :found_file(seen) => @listing[name] = seen
    :found_fault(fault) => _ = @new_faults.add(fault)
    :found_folder | :nothing => {}
    // A controller may have begun the name's next file by now.
    :taken => if not @changed.has(name) {
      @schedule.forget(name)
      writers.forget(name)  // A close that no event reported mustn't hold up that next file.
    }
    :changed => _ = @changed.add(name)
    :turned_down(complaint) => {
      @schedule.turn_down(name, now)
      return @if_news(name, complaint)
    }
    :put_off(complaint) => {
      @schedule.retry_later(name, now)
      return @if_news(name, complaint)
    }
  }

  none
}

pub fn Lane.has_file(self, name: Str) -> Bool { @schedule.has(name) }

pub fn Lane.if_news(edit self, name: Str, take complaint: Complaint) -> Complaint? {
  if @schedule.complain(name, complaint.reason.text()) { complaint } else { none }
}
