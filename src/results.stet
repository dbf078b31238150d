// The results log, which has a line of JSON for each verdict. It's the only record of which cycles
// have been judged, so a crash can't leave it disagreeing with another.
import io
import json { Json }
import logging
import system
import tasks
import ./curves { Curve, CurveId, Sample, Serial }
import ./verdicts { Judgment, Tools, Verdict, Windows }

// A Judgment's fields are repeated here, since JSON isn't proved to read back through a
// `format.Flat`.
pub data Entry {
  time: Moment,
  tool: Serial,
  cycle: u64,
  verdict: Verdict,
  torque: Int,
  angle: Int,
  windows: Windows,
  file: Text,
  archived_as: Text,
}

Entry is Json { is_saved = true }

fn Entry.of(judgment: Judgment, time: Moment, file: Str, archived_as: Str) -> Entry {
  Judgment { tool, cycle, verdict, torque, angle, windows } = judgment
  Entry { time, tool, cycle, verdict, torque, angle, windows, file, archived_as }
}

pub fn Entry.last(self) -> Sample { Sample { torque: @torque, angle: @angle } }

spec fn Entry.states(self, judgment: Judgment) -> Bool {
  @tool == judgment.tool
    and @cycle == judgment.cycle
    and @verdict == judgment.verdict
    and @torque == judgment.torque
    and @angle == judgment.angle
    and @windows == judgment.windows
}

pub fn read_entry(line: [u8]) -> Entry? { json.try_decode<Entry>(try line.utf8()) }

// Whether the line has an entry's first bytes, as far as it goes before any zeros.
spec fn began_as_entry(line: [u8]) -> Bool {
  start = `{"time":"`.bytes
  every at in 0..min(line.size, start.size) { line[at] == start[at] or line[..at + 1].has(0) }
}

// Whether a line that this call has read from the log is a verdict for the cycle.
spec fn has_read_verdict(id: CurveId) -> Bool {
  any io.Reader.read_until(_, _, _) returned some(line) {
    read_entry(line) is some(entry) and entry.tool == id.tool and entry.cycle == id.cycle
  }
}

// Whether this call has read the log from `start` to its end, or to a torn last line, and has
// synced it.
spec fn has_read_from(start: Size) -> Bool {
  io.File.reader(at: start, max_bytes: system.no_limit) returned _
    and (last io.Reader.read_until returned none or is_torn returned true)
    and io.Appender.sync returned _
}

// Whether all that lies beyond `size` is the last line that was read, which began as a verdict does
// and isn't one.
spec fn is_only_torn_beyond(size: Int, log_size: Int) -> Bool {
  last io.Reader.read_until returned some(line)
    and read_entry(line) is none
    and began_as_entry(line)
    and log_size - size <= line.size + 1
}

spec fn cuts_only_a_torn_line(size: Int) -> Bool {
  any io.open_appender(_, _, _, _) returned log { is_only_torn_beyond(size, log.size) }
}

// Whether this call has read all of the log that's new since its bookmark, or else the whole log.
spec fn has_caught_up() -> Bool {
  any io.open_appender(_, _, _, _) returned log {
    match log.change {
      :same => true
      :grown(from) => has_read_from(from)
      :other => has_read_from(0)
    }
  }
}

// Going on with such a log could give a joint a second verdict.
pub type Untrusted = damaged(at: Int) | lost_verdicts

pub Untrusted is Shown {
  fn text(self) -> LogLine {
    match self {
      :damaged(at) => "the results log has a line that isn't a verdict, at byte {at}"
      :lost_verdicts => "the results log has lost verdicts, so put the whole log back"
    }
  }
}

// The cycles that have verdicts. There may be millions, so each serial is only stored once.
type Judged { cycles: Map<Serial, Set<u64>> = Map() }

fn Judged.has(self, id: CurveId) -> Bool {
  @cycles.get(id.tool) is some(cycles) and cycles.has(id.cycle)
}

fn Judged.add(edit self, id: CurveId) {
  claim every other: CurveId { @has(other) == (other == id or (old self).has(other)) }

  _ = @cycles.get_or_insert(id.tool, Set()).add(id.cycle)
}

fn Judged.has_all(self, other: Judged) -> Bool {
  claim if result {
    every id: CurveId {
      if other.has(id) { @has(id) }
    }
  }

  other.cycles.all((tool, cycles) => @cycles.get(tool) is some(own) and own.has_all(cycles))
}

pub type Results { path: Path, judged: Judged = Judged {}, bookmark: io.Bookmark? = none }

// Reads the log, or creates it. `check` may refuse it, and sees it before any of it is changed.
pub fn Results.open<E>(path: Path, check: fn(Results) fails E) -> Results {
  claim before io.open_appender(opened, _, _, _) { opened == path }
  claim if succeeds { result.path == path }

  // A restart knows of every verdict in the log, and of no others.
  claim if succeeds {
    has_read_from(0) and every id: CurveId { result.judged.has(id) == has_read_verdict(id) }
  }

  claim before io.Appender.cut_to(_, size) { cuts_only_a_torn_line(size) }
  claim if fails {
    io.Appender.cut_to never called and io.Appender.add never called
  }

  var log = io.open_appender(path), results = Results { path }
  ending = read_verdicts(edit log, 0, edit results.judged)
  check(results)

  // The log may have changed by the time this fails, so it's too late to refuse the start.
  mend(edit log, ending) catch e {
    logging.error("can't mend the results log, and will try again", [("reason", "{e}")])
    return results
  }

  results.bookmark = log.into_bookmark()
  results
}

pub fn Results.has_tool(self, tool: Serial) -> Bool { @judged.cycles.has(tool) }
pub fn Results.has_cycle(self, id: CurveId) -> Bool { @judged.has(id) }

// Appends the curve's verdict and returns it, or returns none if its cycle already has one. Either
// way, the cycle's verdict is then on the disk.
pub fn Results.record(
  edit self,
  curve: Curve,
  tools: Tools,
  file: Str,
  archived_as: Str,
) -> Judgment? {
  claim if succeeds { has_caught_up() and @judged.has(curve.id) }
  claim every id: CurveId {
    if (old self).judged.has(id) { @judged.has(id) }
  }

  // A cycle that has a verdict doesn't get another.
  claim if (old self).judged.has(curve.id) { append never called }
  claim append.calls.size <= 1
  claim never uses io.Appender.add except [append, Results.lock_and_catch_up]
  claim before append(_, appended, _, named) {
    last Judged.has(id: curve.id) returned false
      and appended == verdicts.judge(curve, tools)
      and named == archived_as
  }

  // Nor does one whose verdict another run has logged.
  claim before append(_, _, _, _) { has_caught_up() and not has_read_verdict(curve.id) }

  // A joint is only passed over, now or later, if it really has a verdict.
  claim if succeeds and result is none {
    (old self).judged.has(curve.id) or has_read_verdict(curve.id)
  }

  claim if succeeds {
    every id: CurveId {
      if @judged.has(id) {
        id == curve.id or (old self).judged.has(id) or has_read_verdict(id)
      }
    }
  }

  // A log that's refused is left as it was.
  claim if fails Untrusted(_) {
    io.Appender.cut_to never called and io.Appender.add never called
  }

  // A verdict is in the log before it's reported.
  claim if succeeds and result is some(new) {
    new == verdicts.judge(curve, tools) and append(judgment: new) returned _
  }

  var log = @lock_and_catch_up()
  if @judged.has(curve.id) {
    @bookmark = log.into_bookmark()
    return none
  }

  judgment = verdicts.judge(curve, tools) catch e {
    @bookmark = log.into_bookmark()
    fail e
  }

  append(edit log, judgment, file, archived_as)
  @judged.add(curve.id)
  @bookmark = log.into_bookmark()
  judgment
}

fn append(edit log: io.Appender, judgment: Judgment, file: Str, archived_as: Str) {
  claim if succeeds { log.size > old log.size and log.synced_size == log.size }

  // It adds one whole line, which a later run reads back as this very verdict.
  claim io.Appender.add.calls.size <= 1
  claim before io.Appender.add(_, added) {
    added.size > 0
      and added.find('\n') == added.size - 1
      and read_entry(added[..added.size - 1]) is some(entry)
      and entry.states(judgment)
      and entry.file == file
      and entry.archived_as == archived_as
  }

  // If the sync fails, it takes that line back, and no earlier one.
  claim after io.Appender.sync(_) failed _ { take_back called }
  claim before io.Appender.cut_to(_, size) { size == (old log).size }

  start = log.size
  entry = Entry.of(judgment, Clock.now(), file, archived_as)
  log.add("{json.encode(entry)}\n")
  log.sync() catch e {
    take_back(edit log, start)
    fail e
  }
}

const take_back_interval = 2s

// A line whose sync failed still reads back, though it may never reach the disk. The Appender tries
// once to remove it. If it stayed, the next read would trust it and let its curve be archived, so
// this keeps the log locked until it's gone.
fn take_back(edit log: io.Appender, start: Size) {
  var has_complained = false
  loop {
    log.cut_to(start) catch e {
      if e.reason is :changed { return }  // It's no longer the file that was locked.
      if not has_complained {
        logging.error("can't take back an unsaved verdict, and will try again", [("reason", "{e}")])
      }

      has_complained = true
      if tasks.sleep(take_back_interval) is not :woke { return }
      continue
    }

    return
  }
}

// Reads what has been added since the bookmark, as by another copy of this program. That uses the
// bookmark up, so if the caller fails before it leaves another, the next call reads the whole log.
fn Results.lock_and_catch_up(edit self) -> io.Appender {
  claim every id: CurveId {
    if (old self).judged.has(id) { @judged.has(id) }
  }

  claim if succeeds {
    every id: CurveId {
      @judged.has(id) == ((old self).judged.has(id) or has_read_verdict(id))
    }
  }

  claim if succeeds { has_caught_up() }
  claim before io.open_appender(path, _, _, _) { path == old @path }
  claim before io.Appender.cut_to(_, size) { cuts_only_a_torn_line(size) }

  var log = io.open_appender(@path, @bookmark.take())
  ending = match log.change {
    :same => Ending.whole
    :grown(from) => read_verdicts(edit log, from, edit @judged)
    :other => {
      var found = Judged {}
      found_ending = read_verdicts(edit log, 0, edit found)
      if not found.has_all(@judged) { fail Untrusted.lost_verdicts }
      @judged = found
      found_ending
    }
  }

  mend(edit log, ending)
  log
}

// An `unended` log's last verdict is whole, apart from its line ending.
type Ending = whole | unended | torn(at: Size)

// Adds the verdicts after `from` to `judged`. It changes no byte, since the log may yet be refused.
fn read_verdicts(edit log: io.Appender, from: Size, edit judged: Judged) -> Ending {
  claim every id: CurveId {
    judged.has(id) == ((old judged).has(id) or has_read_verdict(id))
  }

  claim if succeeds { has_read_from(from) }
  claim if succeeds and result is :torn(at) { is_only_torn_beyond(at, (old log).size) }
  claim if is_torn returned true { fails or result is :torn(_) }
  claim before io.Reader.read_until(_, delimiter, _) { delimiter == '\n' }

  var reader = log.file.reader(at: from), at: Int = from, ending = Ending.whole
  while reader.read_until('\n') is some(line) {
    end = at + line.size + 1
    if read_entry(line) is some(entry) {
      judged.add(CurveId { tool: entry.tool, cycle: entry.cycle })
    } else if end >= log.size and is_torn(line, has_ending: end == log.size) {
      ending = :torn(at)
      break
    } else {
      fail Untrusted.damaged(at)
    }

    at = end
  }

  // Whoever wrote these lines may have been killed before syncing them.
  log.sync()
  if ending is :whole and at > log.size { :unended } else { ending }
}

// Leaves the log ending in a whole line.
fn mend(edit log: io.Appender, ending: Ending) {
  claim before io.Appender.add(_, added) { added == "\n" }

  match ending {
    :whole => return
    :unended => log.add("\n")
    :torn(at) => {
      logging.warn("removing an unfinished line from the results log", [("at", "{at}")])
      log.cut_to(at)
    }
  }

  log.sync()
}

const entry_start = `{"time":"`

// Whether a crash could have left this as the last line: a kill leaves the start of an entry, and
// a power cut can leave zeros.
pub fn is_torn(line: [u8], has_ending: Bool) -> Bool {
  claim if result { began_as_entry(line) }

  (written, after_zero) = line.cut(0)
  (written.starts_with(entry_start) or entry_start.bytes.starts_with(written))
    and (after_zero is not none or not has_ending)
}
