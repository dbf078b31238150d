// Times the jobs that are under way in one export folder, and decides when to go on without one.
//
// A call on a file can't be taken back, so a stuck job keeps its thread and its name until it ends.
// Its lane's next job normally waits for it. But if it's late, the folder around it is probed. An
// answer shows that it isn't the whole share that's slow or dead, and the job is then passed over.
import ./jobs { Purpose }
import ./names { is_below, parent }

// How often to ask whether the jobs that are under way are late.
pub const check_interval = 250ms

// How long a job may go without an answer before it's late.
pub const patience = 1s

// After this long with no answer, it's a stall. An idle folder's next scan may be 10 seconds away,
// and the warning is due within 15.
pub const stall_time = 4s

// A job that's under way.
pub data Pending {
  name: Text,
  purpose: Purpose,
  // The name that it has moved its file to.
  aside: Text? = none,
  // When it last had an answer. It's none while it waits for a thread, the log or the archive.
  since: MonotonicTime? = none,
  is_passed_over: Bool = false,
  // Another file has its name now.
  is_replaced: Bool = false,
}

pub type Stalls {
  pub readonly jobs: Map<Int, Pending> = Map(),
  last_id: Int = 0,
  // A stall lasts until its place answers a probe promptly, so a slow share is only reported once.
  reported: Set<Text> = Set(),
}

pub fn Stalls.new() -> Stalls { Stalls {} }

fn Pending.waited(self, now: MonotonicTime) -> Duration { now - (@since else now) }
fn Pending.is_late(self, now: MonotonicTime) -> Bool { @waited(now) >= patience }
pub fn Pending.is_probe(self) -> Bool { @purpose is :probe }
fn Pending.probes(self, folder: Str) -> Bool { @is_probe() and @name == folder }

// Whether its lane is waiting for it.
pub fn Pending.is_in_the_way(self) -> Bool { not @is_probe() and not @is_passed_over }

fn Pending.works_in(self, folder: Str) -> Bool {
  @purpose is :for_lane(own, _, _) and own == folder
}

fn Pending.holds(self, name: Str) -> Bool {
  (name == @name and not @is_replaced) or @aside == name or (@is_probe() and is_below(name, @name))
}

// Returns the job's id.
pub fn Stalls.begin(edit self, name: Str, take purpose: Purpose) -> Int {
  @last_id += 1
  @jobs[@last_id] = Pending { name, purpose }
  @last_id
}

// The jobs that are under way go on, but they hold nothing up, and their answers no longer count.
pub fn Stalls.abandon_all(edit self) { self = Stalls { last_id: @last_id } }

pub fn Stalls.was_abandoned(self, id: Int) -> Bool { not @jobs.has(id) }

pub fn Stalls.time_from(edit self, id: Int, since: MonotonicTime?) {
  if edit @jobs.get(id) is some(job) { job.since = since }
}

pub fn Stalls.set_aside(edit self, id: Int, name: Str) {
  if edit @jobs.get(id) is some(job) { job.aside = name }
}

// A controller that reuses a name mustn't lose its next curves to a file that's no longer there.
pub fn Stalls.replace_file(edit self, name: Str) {
  for _, edit job in @jobs {
    if job.name == name and not job.is_probe() { job.is_replaced = true }
  }
}

pub fn Stalls.is_replaced(self, id: Int) -> Bool { @jobs[id].is_replaced }

pub fn Stalls.end(edit self, id: Int, now: MonotonicTime) {
  ended = @jobs.swap_remove(id) else return
  if not ended.is_probe() { return }
  took = ended.waited(now)
  is_back = took < stall_time and @reported.swap_remove(ended.name)
  for _, edit job in @jobs {
    is_inside = is_below(job.name, ended.name)

    // What was stuck along with the folder gets its own chance to answer.
    if is_back and (is_inside or job.name == ended.name) and job.since is not none {
      job.since = now
      job.is_passed_over = false
    }

    // On a slow share, a job has to be far slower than the probe to be at fault.
    if is_inside and job.is_late(now) and (took < stall_time or took * 10 < job.waited(now)) {
      job.is_passed_over = true
    }
  }
}

pub fn Stalls.is_idle(self) -> Bool { @jobs.is_empty() }

pub fn Stalls.is_busy_in(self, folder: Str) -> Bool {
  @jobs.any((_, job) => job.is_in_the_way() and job.works_in(folder))
}

pub fn Stalls.has_jobs_in(self, folder: Str) -> Bool { @jobs.any((_, job) => job.works_in(folder)) }

// The folders whose lanes have a job that was passed over.
pub fn Stalls.lanes_passed_over(self) -> List<Text> {
  @jobs.filter_map((_, job) => {
    if job.is_passed_over and job.purpose is :for_lane(folder, _, _) { folder } else { none }
  })
}

// Whether a job on this name would only get stuck behind one that was passed over.
pub fn Stalls.holds(self, name: Str) -> Bool {
  @jobs.any((_, job) => job.is_passed_over and job.holds(name))
}

// Whether this name, or a folder above it, has yet to answer.
pub fn Stalls.hides(self, name: Str) -> Bool {
  @jobs.any((_, job) => job.is_passed_over and (name == job.name or is_below(name, job.name)))
}

// The nearest folder above the name whose answer would tell, unless it's being probed already.
fn Stalls.probe_for(self, name: Str) -> Text? {
  var folder: Str = try parent(name)
  while @jobs.any((_, job) => job.probes(folder) and job.is_passed_over) {
    folder = try parent(folder)
  }

  if @jobs.any((_, job) => job.probes(folder)) { none } else { folder }
}

// A probe can be late too, as when a subfolder is a share, and then the folder above is next.
pub fn Stalls.wanted_probe(self, now: MonotonicTime) -> Text? {
  for _, job in @jobs {
    if job.is_passed_over or not job.is_late(now) { continue }
    if @probe_for(job.name) is some(folder) { return folder }
  }

  for place in @reported {
    if not @jobs.any((_, job) => job.name == place) { return place }
  }

  none
}

// Returns a place that has stalled, once for each stall. A folder stands for all that's below it.
pub fn Stalls.report(edit self, now: MonotonicTime) -> Text? {
  claim if result is some(place) { @reported.has(place) and not (old @reported).has(place) }

  for _, job in @jobs {
    is_at_fault = (job.is_passed_over or job.name.is_empty())
      and not @jobs.any((_, other) => other.is_late(now) and is_below(job.name, other.name))
    is_known = @reported.has(job.name) or @reported.any(place => is_below(job.name, place))
    if job.waited(now) >= stall_time and is_at_fault and not is_known {
      @reported.add(job.name)
      return job.name
    }
  }

  none
}
