// All of the log's verdicts, in the order that a report needs.
import ../curves { CurveId }
import ../results { Entry }

pub type History { pub readonly entries: List<Entry> }
  // The entries are in order of tool and then cycle, and no cycle has two.
  claim every later in 0..@entries.size {
    every earlier in 0..later { comes_before(@entries[earlier], @entries[later]) }
  }

spec fn comes_before(a: Entry, b: Entry) -> Bool {
  a.tool < b.tool or (a.tool == b.tool and a.cycle < b.cycle)
}

// Whether the cycle just below has a verdict, or else the tool has none that's lower.
pub spec fn History.has_no_gap_below(self, entry: Entry) -> Bool {
  (any other in @entries { other.tool == entry.tool and other.cycle + 1 == entry.cycle })
    or not (any other in @entries { other.tool == entry.tool and other.cycle < entry.cycle })
}

pub data JudgedTwice { id: CurveId }

pub JudgedTwice is Shown {
  fn text(self) -> LogLine {
    "the results log has two verdicts for cycle {@id.cycle} of {@id.tool}"
  }
}

pub fn History.of(take entries: List<Entry>) -> History {
  claim if succeeds { is_permutation(result.entries, old entries) }

  entries.sort_by(entry => (entry.tool[..], entry.cycle))
  for at in 1..entries.size {
    (entry, previous) = (entries[at], entries[at - 1])
    if entry.tool == previous.tool and entry.cycle == previous.cycle {
      fail JudgedTwice { id: CurveId { tool: entry.tool, cycle: entry.cycle } }
    }
  }

  History { entries }
}

pub fn History.verdict_for(self, id: CurveId) -> read Entry? {
  at = @entries.partition_point(entry => (entry.tool[..], entry.cycle) < (id.tool[..], id.cycle))
  found = try @entries.get(at)
  if found.tool == id.tool and found.cycle == id.cycle { found } else { none }
}

// The first and last of the numbers that the tool skipped just below an entry's cycle.
pub fn History.skipped_below(self, at: Int) -> (u64, u64)? {
  require 0 <= at < @entries.size
  claim (result is none) == @has_no_gap_below(@entries[at])

  (entry, previous) = (@entries[at], try @entries.get(at - 1))
  if previous.tool != entry.tool or entry.cycle - previous.cycle == 1 { return none }
  (previous.cycle + 1, entry.cycle - 1)
}
