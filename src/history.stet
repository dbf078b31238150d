// All of the log's verdicts, in the order that a report needs.
import ./curves { CurveId }
import ./results { Entry }

// The entries are in order of tool and then cycle, and no cycle has two.
pub type History { pub readonly entries: List<Entry> }

pub data JudgedTwice { id: CurveId }

pub JudgedTwice is Shown {
  fn text(self) -> LogLine {
    "the results log has two verdicts for cycle {@id.cycle} of {@id.tool}"
  }
}

pub fn History.of(take entries: List<Entry>) -> History {
  entries.sort_by(entry => (entry.tool[..], entry.cycle))
  for at in 1..entries.size {
    (entry, previous) = (entries[at], entries[at - 1])
    if entry.tool == previous.tool and entry.cycle == previous.cycle {
      fail JudgedTwice { id: CurveId { tool: entry.tool, cycle: entry.cycle } }
    }
  }

  History { entries }
}

pub fn History.verdict_for(self, id: CurveId) -> read Entry? {
  at = @entries.partition_point(entry => (entry.tool[..], entry.cycle) < (id.tool[..], id.cycle))
  found = try @entries.get(at)
  if found.tool == id.tool and found.cycle == id.cycle { found } else { none }
}

// The first and last of the numbers that the tool skipped just below an entry's cycle.
pub fn History.skipped_below(self, at: Int) -> (u64, u64)? {
  require 0 <= at < @entries.size

  (entry, previous) = (@entries[at], try @entries.get(at - 1))
  if previous.tool != entry.tool or entry.cycle - previous.cycle == 1 { return none }
  (previous.cycle + 1, entry.cycle - 1)
}
