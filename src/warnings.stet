// Words and logs the warnings about one export folder.
import logging
import ./patterns { Ignored }

// What's wrong with a file. `can_be_ignored` is for what's to be expected if it isn't an export.
pub data Complaint {
  level: logging.Level,
  message: LogLine,
  reason: LogLine,
  can_be_ignored: Bool = false,
}

pub fn warning(message: LogLine, reason: LogLine) -> Complaint {
  Complaint { level: :warn, message, reason }
}

pub fn unfit(message: LogLine, reason: LogLine) -> Complaint {
  Complaint { ..warning(message, reason), can_be_ignored: true }
}

pub fn error(message: LogLine, reason: LogLine) -> Complaint {
  Complaint { level: :error, message, reason }
}

pub fn still_open() -> Complaint { unfit("incomplete file", "it's still open for writing") }

pub type Warnings { shown_path: Text, ignored: Ignored, has_doubted: Bool = false }

pub fn Warnings.new(path: Path, ignored: Ignored) -> Warnings {
  Warnings { shown_path: path.display(), ignored }
}

pub fn Warnings.complain(self, name: Str, complaint: Complaint) {
  if complaint.can_be_ignored and @ignored.has(name) { return }
  logging.log(complaint.level, complaint.message, [
    ("file", "{@path_of(name)}"),
    ("reason", complaint.reason),
  ])
}

pub fn Warnings.not_answering(self, name: Str) {
  logging.warn("not answering", [("path", "{@path_of(name)}")])
}

pub fn Warnings.cant_tell_if_open(edit self) {
  if replace(edit @has_doubted, true) { return }
  logging.warn("can't tell if files are open", [
    ("folder", "{@shown_path}"),
    ("advice", "controllers must give each curve a new name"),
  ])
}

fn Warnings.path_of(self, name: Str) -> Text {
  if name.is_empty() { @shown_path } else { "{@shown_path}/{name}" }
}
