const header = "tool,NR-1\ncycle,7\ntorque,angle\n"

fn file_of(samples: [Sample], trailer: Int) -> Text {
  lines = samples.map(sample => "{sample.torque},{sample.angle}\n").join("")
  "{header}{lines}samples,{trailer}\n"
}

test "a curve has its identity and its final sample, which needn't be the peak" {
  curve = parse("{header}-5,0\n2700,8000\n2450,9000\nsamples,3\n")
  expect curve.id == CurveId { tool: "NR-1", cycle: 7 }
  expect curve.samples == 3 and curve.last == Sample { torque: 2450, angle: 9000 }
}

test "Windows text, padding and leading zeros don't make it another curve" {
  padded = "\u{feff}tool, NR-1 \r\ncycle,0007\r\ntorque, angle\r\n 1, +2\r\nsamples,01\r\n\r\n"
  expect parse(padded) == parse("{header}1,2\nsamples,1\n")
}

test "a file is accepted exactly when its trailer counts its samples" (samples: List<Sample>) {
  trailer = samples.size + each(-1, 0, 1, 10)
  if trailer < 0 { return }
  file = file_of(samples, trailer)
  if trailer != samples.size {
    expect parse(file) fails :miscounted(_, held) and held == samples.size
  } else if samples.is_empty() {
    expect parse(file) fails :no_samples
  } else {
    expect parse(file).last == samples.last() and parse(file).samples == samples.size
  }
}

test "a file that's cut short anywhere is unfinished" {
  file = file_of(List.filled(each(1, 12), Sample { torque: 10, angle: 20 }), 12)
  for size in 0..file.size { expect parse(file.bytes[..size]) fails :unfinished }
}

test "a line that isn't a sample is never counted as one" {
  line = each("", "1", "1,2,3", "24.50,90", "x,1", "\0\0", "samples,1", "9223372036854775808,1")
  expect parse("{header}1,2\n{line}\n3,4\nsamples,{each(2, 3)}\n") fails :bad_line(5)
}

test "a serial can't lead out of the archive" {
  serial = each("", ".", "..", "../x", "a/b", "a\0", "x".repeat(256))
  expect parse("tool,{serial}\ncycle,7\ntorque,angle\n1,2\nsamples,1\n") fails :bad_line(1)
}

expect parse("tool,a\ncycle,-7\ntorque,angle\n1,2\nsamples,1\n") fails :bad_line(2)
expect parse("tool,a\ncycle,7\nangle,torque\n1,2\nsamples,1\n") fails :bad_line(3)
expect parse([0xff, '\n']) fails :not_a_curve

test "the whole serial, cycle and final sample are read back" (id: CurveId, last: Sample) {
  curve =
    parse("tool,{id.tool}\ncycle,{id.cycle}\ntorque,angle\n{last.torque},{last.angle}\nsamples,1\n")

  expect curve.id == id and curve.last == last
}

test "a cycle number is read exactly or refused, and never wraps" {
  file = file_of([Sample { torque: 1, angle: 2 }], 1)
  cycle: u64 = each(0, 1_000_007, (1 << 32) + 7, (1 << 53) + 1, 18446744073709551615)
  expect parse(file.replace("cycle,7", "cycle,{cycle}")).id.cycle == cycle
  expect parse(file.replace("cycle,7", "cycle,18446744073709551616")) fails :bad_line(2)
}

expect parse("tools,a\ncycle,7\ntorque,angle\n1,2\nsamples,1\n") fails :bad_line(1)
