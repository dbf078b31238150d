// Rations the threads and the results log. Every limit on how many jobs may be under way is here.
import ./jobs { Load }
import ./names { is_within, shared_depth }
import ./stalls { Pending, Stalls }

// Any more export folders share these threads for their watches, which leaves the rest for jobs.
pub const max_watch_threads = 128

// So that one export folder can't use up the threads. Stuck jobs count, and probes don't.
const max_jobs = 50

// With this many jobs waiting for the log, one more would only make a new curve's wait longer.
table max_queueing(load: Load) -> Int {
  :heavy => 2
  :light => 3
}

// One export folder's share of the threads. At most `max_busy` of its lanes are at work at once.
pub type Capacity { max_busy: Int }

// If there are many export folders, each gets less, so that slow ones can't use up the threads.
pub fn Capacity.among(export_count: Int) -> Capacity {
  Capacity { max_busy: (100 / export_count).clamp(2, 16) }
}

// Whether few enough jobs are waiting for a thread, the log or the archive for a visit to begin.
pub fn is_log_queue_short(stalls: Stalls, load: Load) -> Bool {
  stalls.jobs.count((_, job) => job.is_in_the_way() and job.since is none) < max_queueing(load)
}

// Whether this folder's lane may have a thread. If not, none below it may either. Backlogs only get
// half of the places.
pub fn Capacity.has_room(self, stalls: Stalls, folder: Str, load: Load) -> Bool {
  not is_shut(stalls, folder)
    and is_under(max_jobs, stalls, folder, _ => true)
    and is_under(@max_busy, stalls, folder, job => job.is_in_the_way())
    and (load is :light or is_under(@max_busy / 2, stalls, folder, is_busy_with_backlog))
}

fn is_busy_with_backlog(job: Pending) -> Bool {
  job.is_in_the_way() and job.purpose is :for_lane(_, :heavy, _)
}

fn is_busy_within(job: Pending, folder: Str) -> Bool {
  job.is_in_the_way() and job.purpose is :for_lane(own, _, _) and is_within(own, folder)
}

// A folder that's being probed may be dead. So all that's within it only has one job at a time, and
// none once the probe has been passed over.
fn is_shut(stalls: Stalls, folder: Str) -> Bool {
  stalls.jobs.any((_, probe) => {
    probe.is_probe()
      and is_within(folder, probe.name)
      and (probe.is_passed_over or stalls.jobs.any((_, job) => is_busy_within(job, probe.name)))
  })
}

// The limit is one lower for each subfolder that the new job would share with another. So however
// many folders a slow share has, it leaves room for one that's outside it.
fn is_under(limit: Int, stalls: Stalls, folder: Str, counts: fn(Pending) -> Bool) -> Bool {
  var count = 0, depth = 0
  for _, job in stalls.jobs {
    if job.purpose is :for_lane(own, _, _) and counts(job) {
      count += 1
      depth = max(depth, shared_depth(folder, own))
    }
  }

  count < max(limit - depth, 2)
}
