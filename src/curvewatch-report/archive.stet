// Reads the archive for a report.
import codec
import io
import sha256
import tasks
import ../archive_names { ArchiveName, digest_of }
import ../curves { Curve, Flaw, Serial }
import ../screening { Busy, default_max_bytes }

// An intact file is a complete curve, with the serial, cycle and digest in its path.
pub type Contents = missing | corrupt | intact(Curve)

// Returns the paths of all that's in the tools' folders.
pub fn list(archive: Path) -> Set<Text> {
  var paths = Set<Text>()
  for tool in io.list_names(archive) {
    if Serial.of(tool) is none { continue }
    tool_path: Path = "{archive}/{tool}"
    names = io.list_names(tool_path) catch e {
      if e.reason is :missing | :not_folder { continue }

      // Only root can read a disk's lost+found, and the watcher can't follow a link that leads out.
      if e.reason is not :denied { fail e }
      if tool == "lost+found" or io.stat_no_follow(tool_path)?.kind == :link { continue }
      fail e
    }

    for name in names { paths.add("{tool}/{name}") }
  }

  paths
}

// Returns none unless it's a regular file.
pub fn stat(archive: Path, name: ArchiveName) -> io.Stat? {
  found = try io.stat(name.path(archive))
  if found.kind is :file { found } else { none }
}

pub fn examine(archive: Path, name: ArchiveName) -> Contents {
  claim if succeeds and result is :intact(curve) {
    curve.id == name.id and any io.read(_, _) returned bytes {
      curves.parse(contents: bytes) returned curve
        and codec.hex(sha256.sha256(bytes)[..8]) == name.digest
    }
  }

  found = stat(archive, name) else return :missing
  path = name.path(archive)
  if found.size > default_max_bytes and not may_be_intact(io.open(path), name) { return :corrupt }
  bytes = io.read(path) catch io.Error { reason: :missing, .. } { return :missing }
  if digest_of(sha256.sha256(bytes)) != name.digest { return :corrupt }
  curve = curves.parse(bytes) catch _ { return :corrupt }
  if curve.id == name.id { :intact(curve) } else { :corrupt }
}

const poll_interval = 50ms

// The watcher saves a curve after its verdict, so one that's missing may be on its way.
pub fn examine_by(archive: Path, name: ArchiveName, deadline: MonotonicTime) -> Contents {
  loop {
    is_last_look = Clock.monotonic() >= deadline
    contents = examine(archive, name)
    if contents is not :missing or is_last_look { return contents }
    _ = tasks.sleep(poll_interval)
  }
}

// A huge file could use up the memory, so it's only read whole if it's what the watcher archived.
fn may_be_intact(file: io.File, name: ArchiveName) -> Bool {
  screening.check_ends(file, file.size()) catch e {
    match e {
      Flaw(_) | Busy(_) => return false
      io.Error(fault) => fail fault
    }
  }

  var hash = sha256.Sha256.new()
  file.read_with(chunk => hash.add(chunk))
  digest_of(hash.digest()) == name.digest
}
