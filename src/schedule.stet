// Decides when each file in one folder is worth reading. Names only matter here: they say
// where to look, and nothing about which curve a file holds.
import io
import ./writers { Writers }

// How long to wait for a close after a write. Some writes have none, such as truncating by name or
// setting the modification time.
pub const close_wait = 1m

const min_retry = 2s
const max_retry = 5m
const min_second_look = 10s

type Tracked {
  seen: io.Stat,
  changed_at: MonotonicTime,
  due: MonotonicTime,
  was_turned_down: Bool = false,
  complaint: Text? = none,
}

pub type Schedule { settle: Duration, files: Map<Text, Tracked> = Map() }

pub fn Schedule.new(settle: Duration) -> Schedule { Schedule { settle } }

// Starts the file's wait over, because something has happened to it.
pub fn Schedule.restart(
  edit self,
  name: Str,
  seen: io.Stat,
  now: MonotonicTime,
  awaits_close: Bool,
) {
  claim @files.get(name) is some(file)
    and file.seen == seen
    and now + @settle <= file.due <= now + max(close_wait, @settle)

  claim if not awaits_close { @files.get(name) is some(file) and file.due == now + @settle }

  wait = if awaits_close { max(close_wait, @settle) } else { @settle }
  complaint = @files.get(name)?.complaint
  @files[name] = Tracked { seen, changed_at: now, due: now + wait, complaint }
}

pub fn Schedule.has(self, name: Str) -> Bool { @files.has(name) }

pub fn Schedule.forget(edit self, name: Str) { _ = @files.swap_remove(name) }

// Whether a listed file has kept its time to be read, or has a new one if it's new or changed.
spec fn Schedule.follows_listing(
  self,
  earlier: Schedule,
  name: Str,
  stat: io.Stat,
  now: MonotonicTime,
) -> Bool {
  @files.get(name) is some(file)
    and file.seen == stat
    and if earlier.files.get(name) is some(known) and known.seen == stat {
      file.due == known.due
    } else {
      file.due >= now + earlier.settle
    }
}

// Takes in a listing of all the folder's files, which shows the changes that no event reported.
pub fn Schedule.match_listing(
  edit self,
  listing: Map<Text, io.Stat>,
  writers: Writers,
  now: MonotonicTime,
) {
  claim every name, stat in listing { @follows_listing(old self, name, stat, now) }

  @files.retain((name, _) => listing.has(name))
  for name, stat in listing {
    invariant every other, listed in listing {
      if _rest.has(other) {
        @files.get(other) == (old @files).get(other)
      } else {
        @follows_listing(old self, other, listed, now)
      }
    }

    if @files.get(name)?.seen != stat { @restart(name, stat, now, writers.awaits_close(name)) }
  }
}

// Oldest first, so that of two versions of a cycle, the one that was written first is judged.
// Files that were turned down come last, so that they don't hold up new curves.
pub fn Schedule.due_files(self, now: MonotonicTime) -> List<(Text, io.Stat)> {
  // None is read early, and none that's due is left out.
  claim every (name, seen) in result {
    @files.get(name) is some(file) and file.seen == seen and file.due <= now
  }

  claim every name, file in @files {
    if file.due <= now { result.has((name, file.seen)) }
  }

  var ready = List<(Text, io.Stat)>()
  for name, file in @files {
    if file.due <= now { ready.push((name, file.seen)) }
  }

  ready.sort_by(((name, seen)) => (@files[name].was_turned_down, seen.modified))
  ready
}

// How many of the due files haven't been turned down.
pub fn Schedule.count_new(self, now: MonotonicTime) -> Int {
  @files.count((_, file) => file.due <= now and not file.was_turned_down)
}

pub fn Schedule.files_where(self, is_wanted: fn(Str) -> Bool) -> List<(Text, io.Stat)> {
  @files.filter_map((name, file) => if is_wanted(name) { (name, file.seen) } else { none })
}

pub fn Schedule.next_due(self) -> MonotonicTime? { @files.map((_, file) => file.due).min() }

// On a share, a file can be completed with no event and no change to its size or time. So one that
// can't be judged is still read again, after as long as it has already looked the same.
pub fn Schedule.turn_down(edit self, name: Str, now: MonotonicTime) {
  claim @files[name].due <= now + max(now - @files[name].changed_at, min_second_look)

  edit file = @files[name]
  file.due = now + max(now - file.changed_at, min_second_look)
  file.was_turned_down = true
}

// Each wait is as long as all those before it, so a lasting fault costs little.
pub fn Schedule.retry_later(edit self, name: Str, now: MonotonicTime) {
  claim @files[name].due <= now + max_retry

  edit file = @files[name]
  file.due = now + min(max(now - file.changed_at, min_retry), max_retry)
}

// Remembers what's wrong with a file, and returns whether that's news.
pub fn Schedule.complain(edit self, name: Str, complaint: Str) -> Bool {
  edit file = @files[name]
  is_news = file.complaint != complaint
  file.complaint = complaint
  is_news
}
