// curvewatch-report --results FILE --archive DIR [--from TIME] [--to TIME]
//   [--ignore PATTERN]... [FOLDER...]
//
// It's a program of its own, so that it and the watcher can have different limits in package.stet.
import cli
import io
import printf
import ./archive { Contents }
import ../archive_names { ArchiveName }
import ../curves { Serial }
import ./findings { Finding, Holdings, Period }
import ./history { History }
import ../patterns { Ignored, Patterns }
import ./snapshot { Snapshot }
import ./waiting

// Says what failed in a shift, and what was never judged.
data Options {
  results: cli.File,        // the watcher's log of verdicts
  archive: cli.File,        // the watcher's archive
  from: Moment?,            // when the shift began, as in 2027-01-07T06:00:00Z
  to: Moment?,              // when the next one began
  ignore: Patterns,         // a name to leave out unless it may be a curve; * stands for anything
  folders: List<cli.File>,  // the export folders to look for waiting files in
} where is_in_order(from, to), "--from isn't before --to"

Options is cli.Cli {
  results as "--results FILE"
  archive as "--archive DIR"
  from as "--from TIME"
  to as "--to TIME"
  ignore as "--ignore PATTERN"
  folders as "FOLDER"
}

fn is_in_order(from: Moment?, to: Moment?) -> Bool {
  not (from is some(start) and to is some(end) and start >= end)
}

// What's printed about one tool.
data Section { passes: Int = 0, failures: Int = 0, findings: List<Finding> = [] }

fn main() -> u8 {
  // It changes no file, and takes no lock that a watcher could be waiting for.
  claim never uses files except [files.read]

  options = cli.read<Options>("curvewatch-report") catch e { return cli.report(e) }
  period = Period { from: options.from, to: options.to }
  sections = review(options.results.path(), options.archive.path(), period) catch e {
    return io.report(2, "curvewatch-report: {e}")
  }

  in_folders = waiting.find(options.folders, Ignored.of(options.ignore))
  (text, finding_count) = lay_out(sections, in_folders)
  io.write_stdout(text) catch e {
    return io.report(2, "curvewatch-report: the report was lost: {e}")
  }

  if finding_count == 0 { 0 } else { 1 }
}

// How long after its verdict a curve may be archived.
const archive_delay = 5s

fn gather(log: Path, archive_path: Path, period: Period) -> (History, Holdings) {
  // The listing comes first, so a working watcher has logged the verdict of every curve in it.
  var unnamed = archive.list(archive_path)
  snapshot = Snapshot.of(log)
  deadline = Clock.monotonic() + archive_delay
  var named = Map<Text, Contents>(), others = List<(ArchiveName, Contents)>()
  for entry in snapshot.entries {
    if period.has(entry.time) and ArchiveName.parse(entry.archived_as) is some(name) {
      named[entry.archived_as] = archive.examine_by(archive_path, name, deadline)
    }
  }

  judged = History.of(snapshot.confirm())
  for entry in judged.entries { _ = unnamed.swap_remove(entry.archived_as) }
  for path in unnamed {
    name = ArchiveName.parse(path) else continue
    if archive.stat(archive_path, name) is some(found) and period.has(found.modified.moment()) {
      others.push((name, archive.examine(archive_path, name)))
    }
  }

  (judged, Holdings { named, others })
}

fn review(log: Path, archive_path: Path, period: Period) -> Map<Serial, Section> {
  (judged, holdings) = gather(log, archive_path, period)
  var sections = Map<Serial, Section>()
  for entry in judged.entries {
    if not period.has(entry.time) { continue }
    edit section = sections.get_or_insert(entry.tool, Section {})
    if entry.verdict is :pass { section.passes += 1 } else { section.failures += 1 }
  }

  for finding in findings.find(judged, period, holdings) {
    sections.get_or_insert(finding.tool, Section {}).findings.push(finding)
  }

  sections
}

// Returns the report, and how many findings it has.
fn lay_out(sections: Map<Serial, Section>, in_folders: [Text]) -> (Text, Int) {
  var lines = List<Text>(), verdict_count = 0, finding_count = 0
  for tool in sections.keys().sorted() {
    section = sections[tool]
    lines.push("tool {tool}: {section.passes} pass, {section.failures} fail")
    for finding in section.findings { lines.push("  {finding.text()}") }
    verdict_count += section.passes + section.failures
    finding_count += section.findings.size
  }

  lines.extend(in_folders)
  finding_count += in_folders.size
  lines.push("verdicts: {verdict_count}, findings: {finding_count}")

  // A name with a line ending in it could otherwise pass for a line of the report.
  (lines.map(line => "{printf.replace_control_chars(line)}\n").join(""), finding_count)
}
