// The rules for what a report finds among a tool's cycles, and how each finding is worded.
import ./archive { Contents }
import ../archive_names { ArchiveName }
import ../curves { Curve, Sample, Serial }
import ./history { History }
import ../results { Entry }
import ../verdicts { Window, Windows }

// An end that's none is unbounded.
pub data Period { from: Moment? = none, to: Moment? = none }

pub fn Period.has(self, time: Moment) -> Bool {
  claim result == ((@from else time) <= time and (@to is none or time < (@to else time)))

  not (@from is some(from) and time < from) and not (@to is some(to) and time >= to)
}

// Whatever happened in a period happened in just one of its halves.
pub proof fn halves_add_up(whole: Period, split: Moment, time: Moment) {
  require whole.has(split)
  claim whole.has(time)
    == (Period { ..whole, to: split }.has(time) or Period { ..whole, from: split }.has(time))

  claim not (Period { ..whole, to: split }.has(time) and Period { ..whole, from: split }.has(time))
}

pub data Finding { tool: Serial, cycle: u64, problem: Problem }

// Each Text is a curve's path within the archive.
pub type Problem =
  | failed(Sample, Windows)
  | no_verdict(last: u64)
  | not_archived(Text)
  | mismatched(Text)
  | came_again(Text, Sample, is_inside: Bool)
  | unjudged(Text)

// How the findings of one cycle are ordered.
fn Problem.rank(self) -> (Int, Str) {
  match self {
    :failed(_, _) => (1, "")
    :no_verdict(_) => (2, "")
    :not_archived(curve) => (3, curve)
    :mismatched(curve) => (4, curve)
    :came_again(curve, _, _) => (5, curve)
    :unjudged(curve) => (6, curve)
  }
}

pub fn Finding.text(self) -> Text {
  match @problem {
    :failed(last, windows) => {
      limits =
        broken("torque", last.torque, windows.torque) + broken("angle", last.angle, windows.angle)

      "{@cycle} fail: {limits.join(", ")}"
    }
    :no_verdict(last) => if last == @cycle {
      "{@cycle} no verdict"
    } else {
      "{@cycle}-{last} no verdict"
    }
    :not_archived(curve) => "{@cycle} not archived: {curve}"
    :mismatched(curve) => "{@cycle} doesn't match: {curve}"
    :came_again(curve, last, is_inside) => {
      side = if is_inside { "inside" } else { "outside" }
      "{@cycle} came again: {curve}, torque {last.torque}, angle {last.angle}, {side} the windows"
    }
    :unjudged(curve) => "{@cycle} archived with no verdict: {curve}"
  }
}

fn broken(name: Str, value: Int, window: Window) -> List<Text> {
  if value < window.min { return ["{name} {value} below {window.min}"] }
  if value > window.max { return ["{name} {value} above {window.max}"] }
  []
}

// What the archive holds for a period.
pub data Holdings {
  // The curves that its verdicts name, by their paths.
  named: Map<Text, Contents>,
  // The curves that were last modified in it, and that no verdict names.
  others: List<(ArchiveName, Contents)>,
}

// Whether the verdict is a pass, and its curve is of that joint and ends inside the windows.
spec fn is_sound(entry: Entry, holdings: Holdings) -> Bool {
  entry.verdict == :pass
    and holdings.named.get(entry.archived_as) is some(:intact(curve))
    and curve.id.tool == entry.tool
    and curve.id.cycle == entry.cycle
    and curve.last.torque == entry.torque
    and curve.last.angle == entry.angle
    and entry.windows.torque.min <= curve.last.torque <= entry.windows.torque.max
    and entry.windows.angle.min <= curve.last.angle <= entry.windows.angle.max
}

// Returns the period's findings, in the order that they're printed.
pub fn find(history: History, period: Period, holdings: Holdings) -> List<Finding> {
  // A clean report hides no bad joint.
  claim if result.is_empty() {
    every entry in history.entries {
      if period.has(entry.time) {
        is_sound(entry, holdings) and history.has_no_gap_below(entry)
      }
    }
  }

  var found = List<Finding>()
  for at, entry in history.entries {
    if period.has(entry.time) { found += of_verdict(history, at, holdings) }
  }

  for (name, contents) in holdings.others {
    if problem_of_other(history, name, contents) is some(problem) {
      found.push(Finding { tool: name.id.tool, cycle: name.id.cycle, problem })
    }
  }

  found.sort_by(finding => (finding.tool[..], finding.cycle, finding.problem.rank()))
  found
}

fn of_verdict(history: History, at: Int, holdings: Holdings) -> List<Finding> {
  require 0 <= at < history.entries.size
  claim result.is_empty()
    == (is_sound(history.entries[at], holdings) and history.has_no_gap_below(history.entries[at]))

  entry = history.entries[at]
  (tool, cycle, last) = (entry.tool, entry.cycle, entry.last())
  var found = List<Finding>()
  if entry.verdict is :failed and entry.windows.judge(last) is :failed {
    found.push(Finding { tool, cycle, problem: :failed(last, entry.windows) })
  }

  if history.skipped_below(at) is some((lowest, highest)) {
    found.push(Finding { tool, cycle: lowest, problem: :no_verdict(highest) })
  }

  if problem_of_curve(entry, holdings.named.get(entry.archived_as) else :missing) is some(problem) {
    found.push(Finding { tool, cycle, problem })
  }

  found
}

fn problem_of_curve(entry: Entry, contents: Contents) -> Problem? {
  match contents {
    :missing => :not_archived(entry.archived_as)
    :intact(curve) if bears_out(curve, entry) => none
    :intact(_) | :corrupt => :mismatched(entry.archived_as)
  }
}

fn bears_out(curve: Curve, entry: Entry) -> Bool {
  curve.id.tool == entry.tool
    and curve.id.cycle == entry.cycle
    and curve.last == entry.last()
    and entry.windows.judge(curve.last) == entry.verdict
}

fn problem_of_other(history: History, name: ArchiveName, contents: Contents) -> Problem? {
  match contents {
    :missing => none
    :corrupt => :mismatched(name.text())
    :intact(curve) => {
      entry = history.verdict_for(name.id) else return :unjudged(name.text())
      if curve.last == entry.last() { return none }
      :came_again(name.text(), curve.last, entry.windows.judge(curve.last) is :pass)
    }
  }
}
