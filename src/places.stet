// Refuses, at the start, a choice of folders and log that would lose curves or repeat verdicts.
import error
import io
import ./archive_names { possible_cycle }
import ./curves { CurveId, Serial }
import ./results { Results }
import ./verdicts { Tools }

// If the archive and an export folder overlapped, removing an export could remove its only copy.
pub fn check_export(path: Path, log: Path, archive: Path) {
  if io.stat(path)?.kind != :folder { fail error.other("{path.display()} isn't a folder") }
  if io.is_within(archive, path) or io.is_within(path, archive) {
    fail error.other("the archive overlaps the export folder {path.display()}")
  }

  if io.is_within(log, path) {
    fail error.other("the results log is inside the export folder {path.display()}")
  }
}

// Opens the log that goes with this archive. A curve is only archived after its verdict, so one
// that has none means that the log was mistyped, rotated, trimmed or restored from a backup.
pub fn open_results(log: Path, archive: Path, tools: Tools) -> Results {
  // This look comes first, since another copy of the program may be adding to both.
  var archived = Map<Serial, List<Text>>()
  for tool, _ in tools {
    if io.exists("{archive}/{tool}") { archived[tool] = io.list_names("{archive}/{tool}") }
  }

  Results.open(log, opened => check_verdicts(opened, archived))
}

fn check_verdicts(opened: Results, archived: Map<Serial, List<Text>>) {
  for tool, names in archived {
    if not opened.has_tool(tool) and not names.is_empty() {
      fail error.other(
        "the archive has curves of {tool}, but the results log has no verdict for it"
      )
    }

    for name in names {
      if possible_cycle(name) is some(cycle) and not opened.has_cycle(CurveId { tool, cycle }) {
        fail error.other(
          "the archive has {name} of {tool}, but the results log has lost its verdict"
        )
      }
    }
  }
}
