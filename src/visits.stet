// Shares out an export folder's threads among the lanes that have work. A visit is a spell in which
// one lane has a thread, and may do one job after another.
import ./capacity { Capacity, is_log_queue_short }
import ./fair_queue { FairQueue }
import ./jobs { Load }
import ./stalls { Stalls }

// How long a lane may keep its thread before it queues again.
pub const visit_length = 50ms

data Visit { load: Load, until: MonotonicTime }

pub type Visits {
  capacity: Capacity,
  under_way: Map<Text, Visit> = Map(),
  // The light lanes get every other visit, however many there are of each kind.
  light: FairQueue = FairQueue.new(),
  heavy: FairQueue = FairQueue.new(),
  favors_light: Bool = true,
}

pub fn Visits.new(capacity: Capacity) -> Visits { Visits { capacity } }

pub fn Visits.forget_lanes(edit self) {
  self = Visits { capacity: @capacity, favors_light: @favors_light }
}

// The folder's lane mustn't be queued already, or on a visit.
pub fn Visits.enqueue(edit self, folder: Str, load: Load) { @queue(load).add(folder) }

fn Visits.queue(self, load: Load) -> edit FairQueue {
  if load is :light { @light } else { @heavy }
}

// The first lane in this queue that there's room for.
fn Visits.first(self, load: Load, stalls: Stalls) -> (Text, Load)? {
  (try @queue(load).first(folder => @capacity.has_room(stalls, folder, load)), load)
}

fn Visits.choose(self, stalls: Stalls) -> (Text, Load)? {
  if not is_log_queue_short(stalls, :light) { return none }
  light = @first(:light, stalls)

  // Left to themselves, backlogs keep the last place in the log's queue free for a new curve.
  if light is none {
    return if is_log_queue_short(stalls, :heavy) { @first(:heavy, stalls) } else { none }
  }

  // Otherwise they may take it, or a stream of light lanes would shut them out.
  if @favors_light { light } else { @first(:heavy, stalls) else light }
}

// Returns the folder whose visit has begun.
pub fn Visits.begin_next(edit self, stalls: Stalls, now: MonotonicTime) -> Text? {
  (folder, load) = try @choose(stalls)
  @queue(load).remove(folder)
  @under_way[folder] = Visit { load, until: now + visit_length }
  folder
}

pub fn Visits.load_of(self, folder: Str) -> Load { @under_way[folder].load }

// This visit found something to do, so the other kind of lane is next.
pub fn Visits.note_used(edit self, folder: Str) { @favors_light = @load_of(folder) is :heavy }

// The lower limit for backlogs only applies as a visit begins.
pub fn Visits.may_go_on(self, folder: Str, stalls: Stalls, now: MonotonicTime) -> Bool {
  @under_way.get(folder) is some(visit)
    and now < visit.until
    and @capacity.has_room(stalls, folder, :light)
}

// Returns whether the folder's lane was on a visit.
pub fn Visits.end(edit self, folder: Str) -> Bool { @under_way.swap_remove(folder) is not none }

// Whether a lane is queued that there's room for.
pub fn Visits.is_any_ready(self, stalls: Stalls) -> Bool {
  (@first(:light, stalls) else @first(:heavy, stalls)) is not none
}

// While the log is what holds the work up, another thread would only queue for it too.
pub fn Visits.wants_another_thread(self, stalls: Stalls) -> Bool {
  is_log_queue_short(stalls, :heavy) and @is_any_ready(stalls)
}
