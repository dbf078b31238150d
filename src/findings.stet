// The rules for what a report finds among a tool's cycles, and how each finding is worded.
import ./curves { Sample, Serial }
import ./history { History }
import ./verdicts { Window, Windows }

// An end that's none is unbounded.
pub data Period { from: Moment? = none, to: Moment? = none }

pub fn Period.has(self, time: Moment) -> Bool {
  not (@from is some(from) and time < from) and not (@to is some(to) and time >= to)
}

pub data Finding { tool: Serial, cycle: u64, problem: Problem }

pub type Problem = failed(Sample, Windows) | no_verdict(last: u64)

// How the findings of one cycle are ordered.
fn Problem.rank(self) -> Int {
  match self {
    :failed(_, _) => 1
    :no_verdict(_) => 2
  }
}

pub fn Finding.text(self) -> Text {
  match @problem {
    :failed(last, windows) => {
      limits =
        broken("torque", last.torque, windows.torque) + broken("angle", last.angle, windows.angle)

      "{@cycle} fail: {limits.join(", ")}"
    }
    :no_verdict(last) => if last == @cycle {
      "{@cycle} no verdict"
    } else {
      "{@cycle}-{last} no verdict"
    }
  }
}

fn broken(name: Str, value: Int, window: Window) -> List<Text> {
  if value < window.min { return ["{name} {value} below {window.min}"] }
  if value > window.max { return ["{name} {value} above {window.max}"] }
  []
}

// Returns the period's findings, in the order that they're printed.
pub fn find(history: History, period: Period) -> List<Finding> {
  var found = List<Finding>()
  for at, entry in history.entries {
    if period.has(entry.time) { found += of_verdict(history, at) }
  }

  found.sort_by(finding => (finding.tool[..], finding.cycle, finding.problem.rank()))
  found
}

fn of_verdict(history: History, at: Int) -> List<Finding> {
  entry = history.entries[at]
  (tool, cycle, last) = (entry.tool, entry.cycle, entry.last())
  var found = List<Finding>()
  if entry.verdict is :failed and entry.windows.judge(last) is :failed {
    found.push(Finding { tool, cycle, problem: :failed(last, entry.windows) })
  }

  if history.skipped_below(at) is some((lowest, highest)) {
    found.push(Finding { tool, cycle: lowest, problem: :no_verdict(highest) })
  }

  found
}
