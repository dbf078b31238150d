test "the watcher's names read back, for a report and for a start" (id: CurveId, file: List<u8>) {
  name = ArchiveName.of(id, file)
  expect ArchiveName.parse(name.text()) == name and possible_cycle(name.file_name()) == id.cycle
}

test "a start counts names that a report doesn't" {
  file_name = each("007-x.curve", "7.curve", "07-0123456789abcdef.curve")
  expect possible_cycle(file_name) == 7 and ArchiveName.parse("A/{file_name}") is none
}
