// Takes one file from an export folder: first its verdict, then its copy in the archive, and only
// then its removal. Each step is safe to repeat, so after a crash the file is simply taken again.
import codec
import io
import logging
import sha256
import ./archive_names { ArchiveName }
import ./curves { Curve }
import ./ledger
import ./names
import ./results { Results }
import ./screening { Busy, check_ends, default_max_bytes }
import ./verdicts { Judgment, Tools }

pub data Intake { tools: Tools, archive: Path, max_bytes: Int = default_max_bytes }

// Hears how a take is going.
pub port Progress {
  // These two say what it's about to wait for, so that a file is only blamed for its own calls.
  wait_for_folder()
  wait_for_ledger()

  // The file is about to have this name, and no other job should take it there.
  set_aside(name: Str)

  // Linux won't say whether the file is open, and it's about to be read anyway.
  cant_tell_if_open()
}

// The export folder leads into the archive, by a mount or a link that the start didn't see.
pub data InArchive {}

// Reading it could use up the memory, which would end the program at every start.
pub data TooLarge {}

// `top` is the export folder, and `seen` is how the file looked when it was last at rest.
pub fn Intake.take_file(self, top: io.Folder, name: Str, seen: io.Stat) {
  // What's parsed is all of this file, read while it was at rest.
  claim before curves.parse(parsed) {
    any read_at_rest(_, read_name, read_seen) returned held {
      read_name == name and read_seen == seen and held == parsed
    }
  }

  // Not a byte is read in silence from a file that Linux won't say is closed.
  claim before io.File.read_exact(_, _, _) { was_closed_or_reported() }
  claim before io.File.read_all(_, _) { was_closed_or_reported() }
  claim before Progress.cant_tell_if_open() { last io.Folder.is_open_for_writing returned none }

  // However large the file is or becomes, no more than the limit is read into memory.
  claim before io.File.read_all(_, most) { most <= @max_bytes }

  // Only a complete curve is judged, and only its bytes are archived, after its verdict is logged.
  claim before Results.record(_, judged, tools, _, _) {
    curves.parse returned judged and identical(tools, @tools)
  }

  claim before io.save(_, saved, _) {
    any curves.parse(parsed) returned complete {
      parsed == saved and Results.record(curve: complete) returned _
    }
  }

  // The copy is synced, in the place that the log names. Another curve could only replace it if it
  // had the same tool and cycle, and the same first 64 bits of SHA-256.
  claim before io.save(path, saved, durable) {
    durable and any curves.parse(_) returned complete {
      name_in_archive = "{complete.id.cycle}-{codec.hex(sha256.sha256(saved)[..8])}.curve"
      path == archive_path(@archive, complete.id.tool, name_in_archive)
        and Results.record(archived_as: "{complete.id.tool}/{name_in_archive}") returned _
    }
  }

  claim before io.make_folders(_, durable) { durable }
  claim before remove_if_unchanged(_, removed, _, archived, _) {
    removed == name and io.save(data: archived) returned _
  }

  // A file isn't removed if it has been written to since it settled, even with the same bytes.
  claim before io.Folder.remove(_, removed, _) {
    last io.Folder.stat(path: removed) returned some(found) and found.modified == seen.modified
  }

  // The last copy of a curve is never removed: the archive still has it once the file has left its
  // name, however the two are linked or mounted.
  claim before io.Folder.remove(_, _, _) {
    io.Folder.rename_new(from: name) returned _ and any io.save(path, saved, _) returned _ {
      after io.Folder.rename_new(_, _, _, _, _) returned _ { io.read(path) returned saved }
    }
  }

  claim never uses files except [
    files.read,
    Results.record,
    io.make_folders,
    io.save,
    remove_if_unchanged,
  ]

  if seen.size > @max_bytes { fail TooLarge {} }
  contents = read_at_rest(top, name, seen)
  Progress.wait_for_ledger()
  kept = ledger.with_results((edit results) => {
    @judge_and_archive(edit results, contents, top.name_of(name), seen)
  })

  Progress.wait_for_folder()
  remove_if_unchanged(top, name, seen, contents, kept)
}

// Returns the archived copy's path. Parsing takes the most memory, so it too waits for the ledger.
fn Intake.judge_and_archive(
  self,
  edit results: Results,
  contents: [u8],
  file: Str,
  seen: io.Stat,
) -> Path {
  curve = curves.parse(contents)
  name = ArchiveName.of(curve.id, contents)
  (archived_as, kept) = (name.text(), name.path(@archive))
  if is_at(seen, kept) { fail InArchive {} }
  judgment = results.record(curve, @tools, file, archived_as)
  if judgment is some(new) { log_verdict(new, file) }

  // The archive gets the bytes that were judged, whatever the file holds by now.
  io.make_folders("{@archive}/{curve.id.tool}")
  io.save(kept, contents)
  if judgment is none { log_repeat(curve, file, archived_as) }
  kept
}

// This is only for the claim, which can't write out a Path. If the code called it too, one slip
// would change both.
fn archive_path(archive: Path, tool: Str, name: Str) -> Path { "{archive}/{tool}/{name}" }

// An archive that can't be looked at doesn't hold up the verdict. The save reports it.
fn is_at(file: io.Stat, path: Path) -> Bool {
  (io.stat(path) catch _ { none }) is some(found) and found.is_same_file(file)
}

// Whether the latest looks at the file found it unchanged, and not known to be open for writing.
spec fn was_at_rest(name: Str, seen: io.Stat) -> Bool {
  last io.Folder.is_open_for_writing(path: name) returned none | some(false)
    and last io.Folder.stat(path: name) returned some(found)
    and found == seen
}

spec fn was_closed_or_reported() -> Bool {
  last io.Folder.is_open_for_writing returned some(false) or Progress.cant_tell_if_open called
}

// A file that's being overwritten in place can have one cycle's header and another's samples and
// trailer, and look complete. So this only returns what nobody was writing.
fn read_at_rest(top: io.Folder, name: Str, seen: io.Stat) -> List<u8> {
  claim before io.File.read_all(_, most) {
    was_at_rest(name, seen) and check_ends returned _ and most == seen.size
  }

  claim before io.Folder.open(_, opened) { opened == name }
  claim if succeeds {
    last io.File.read_all returned result
      and after io.File.read_all(_, _) returned _ { was_at_rest(name, seen) }
  }

  is_known_closed = check_at_rest(top, name, seen)
  file = top.open(name)
  if not is_known_closed { Progress.cant_tell_if_open() }
  check_ends(file, seen.size)
  Progress.wait_for_folder()
  contents = file.read_all(seen.size)
  _ = check_at_rest(top, name, seen)
  contents
}

// Returns whether Linux says that the file is closed. It can't always tell.
fn check_at_rest(top: io.Folder, name: Str, seen: io.Stat) -> Bool {
  Progress.wait_for_folder()
  is_open = top.is_open_for_writing(name)
  if is_open == true { fail Busy.open }
  if top.stat(name) != seen { fail Busy.changed }
  Progress.wait_for_folder()
  is_open == false
}

// Linux can't remove a name only if it still has certain contents, and a controller may reuse the
// name at any moment. So this first moves the file out of the controller's reach, and compares it
// there. If a crash leaves it under that name, it's taken like any other file.
fn remove_if_unchanged(top: io.Folder, name: Str, seen: io.Stat, archived: [u8], kept: Path) {
  claim before io.Folder.remove(_, removed, _) {
    last read_at_rest(name: removed) returned held
      and held == archived
      and last io.Folder.stat(path: removed) returned some(found)
      and found.modified == seen.modified
  }

  claim before io.Folder.remove(_, _, _) {
    io.Folder.rename_new(from: name) returned _
      and after io.Folder.rename_new(_, _, _, _, _) returned _ { io.read(kept) returned archived }
  }

  claim before io.File.read_all(_, most) { most == seen.size }
  claim never uses files except [files.read, io.Folder.rename_new, io.Folder.remove]

  aside = names.aside_from(name)
  Progress.set_aside(aside)
  top.rename_new(name, aside, durable: false)
  {
    // The next curve begins with the same bytes, so only the time may show that it has been begun.
    // The whole Stat won't do, since some disks give a renamed file a new inode number.
    moved = top.stat(aside) else fail Busy.changed
    if moved.modified != seen.modified or moved.size != seen.size { fail Busy.changed }
    if read_at_rest(top, aside, moved) != archived { fail Busy.changed }

    // Through a share, the archive's own copy looks like another file, until it's moved.
    if io.read(kept) != archived { fail Busy.changed }
    top.remove(aside, durable: false)  // If a power cut brings it back, it's just a repeat.
  } catch e {
    // If the controller has made yet another file of that name, both stay.
    top.rename_new(aside, name) catch io.Error { reason: :exists, .. } {}
    fail e
  }
}

fn log_verdict(judgment: Judgment, file: Str) {
  logging.info("verdict", [
    ("tool", "{judgment.tool}"),
    ("cycle", "{judgment.cycle}"),
    ("verdict", if judgment.verdict is :pass { "pass" } else { "fail" }),
    ("file", "{file}"),
  ])
}

fn log_repeat(curve: Curve, file: Str, archived_as: Str) {
  logging.warn("repeated cycle", [
    ("tool", "{curve.id.tool}"),
    ("cycle", "{curve.id.cycle}"),
    ("file", "{file}"),
    ("archived_as", "{archived_as}"),
  ])
}
