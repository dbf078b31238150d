// curvewatch --tools FILE --results FILE --archive FOLDER [--settle DURATION]
//   [--max-bytes N] [--ignore PATTERN]... FOLDER...
//
// Judges each curve file that appears in the export folders, once, and moves it to the archive.
import cli
import cores
import io
import logging
import settings
import ./intake { Intake }
import ./ledger { Ledger, Shelf }
import ./patterns { Ignored, Patterns }
import ./places
import ./results { Results }
import ./screening { default_max_bytes }
import ./stopping
import ./verdicts { Tools }
import ./workers

// Once the archive and the log are open, only `take_file` changes files, so its claims cover every
// verdict and every removal.
claim never uses files except [
  files.read,
  io.make_folders,
  places.open_results,
  io.Folder.open_to_edit,
  Intake.take_file,
]

// Judges each tightening curve that appears in the export folders, exactly once.
// To report on a shift, see `curvewatch-report --help`.
data Options {
  tools: cli.File,                          // each tool's torque and angle windows, as JSON
  results: cli.File,                        // the log that verdicts are appended to
  archive: cli.File,                        // where judged curves are moved to
  settle: Settle = 500ms,                   // how long a file has to be left alone before it's read
  max_bytes: MaxBytes = default_max_bytes,  // how large a file may be, and still be read
  ignore: Patterns,                         // a name not to warn of; * stands for anything
  folders: Folders,                         // the export folders to watch
}

Options is cli.Cli {
  tools as "--tools FILE"
  results as "--results FILE"
  archive as "--archive FOLDER"
  settle as "--settle DURATION"
  max_bytes as "--max-bytes N"
  ignore as "--ignore PATTERN"
  folders as "FOLDER"
}

type Settle = Duration where it > 0s, "must be more than 0s"
type MaxBytes = Int where it > 0, "must be more than 0"
type Folders = List<cli.File> where it.size > 0

fn prepare(options: Options) -> (Intake, Results) {
  // A start that's refused changes no byte of the results log.
  claim if fails {
    io.Appender.cut_to never called and io.Appender.add never called
  }

  tools = settings.json_file<Tools>(options.tools.path())
  (log, archive) = (options.results.path(), options.archive.path())
  for export_folder in options.folders { places.check_export(export_folder.path(), log, archive) }
  io.make_folders(archive)
  results = places.open_results(log, archive, tools)
  (Intake { tools, archive, max_bytes: options.max_bytes }, results)
}

fn run(options: Options) -> u8 {
  // Other threads make these calls, so that a signal is noticed even if one hangs.
  (intake, results) = cores.without_blocking(() => prepare(options)) catch e {
    return if e is cores.Interrupted(_) {
      stopping.report_unfinished()
    } else {
      io.report(2, "curvewatch: {e}")
    }
  }

  (folders, ignored) = (options.folders, Ignored.of(options.ignore))
  logging.info("watching", [("folders", "{folders.size}"), ("tools", "{intake.tools.size}")])
  with Ledger = Shelf.new(results) { workers.follow(folders, options.settle, ignored, intake) }
  0
}

fn main() -> u8 {
  options = cli.read<Options>("curvewatch") catch e { return cli.report(e) }
  stopping.run_until_signal(() => run(options))
}
