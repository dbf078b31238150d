// What a curve file means, for the parser's claims. It uses none of the parser's functions, so that
// a slip in one of those can't change both.
part of curves

spec fn left_of(line: [u8]) -> [u8] { line.cut(',').0.trim() }
spec fn right_of(line: [u8]) -> [u8] { (line.cut(',').1 else []).trim() }
spec fn is_labeled(line: [u8], label: [u8]) -> Bool { line.has(',') and left_of(line) == label }

spec fn is_count(text: [u8]) -> Bool {
  text.size > 0
    and (every byte in text { '0' <= byte <= '9' })
    and value_of_digits(text, 10) < 1 << 64
}

spec fn is_measurement(text: [u8]) -> Bool {
  parsed_int(text) is some(number) and -(1 << 63) <= number < 1 << 63
}

spec fn can_name_folder(name: [u8]) -> Bool {
  1 <= name.size <= 255
    and name != "."
    and name != ".."
    and name == name.trim()
    and every byte in name { byte >= ' ' and byte != '/' }
}

spec fn is_sample(line: [u8]) -> Bool {
  is_measurement(left_of(line)) and is_measurement(right_of(line))
}

spec fn has_header(lines: [Str]) -> Bool {
  lines.size >= 3
    and is_labeled(lines[0], "tool")
    and can_name_folder(right_of(lines[0]))
    and is_labeled(lines[1], "cycle")
    and is_count(right_of(lines[1]))
    and is_labeled(lines[2], "torque")
    and right_of(lines[2]) == "angle"
}

// Whether each line between the header and the trailer is a sample, and the trailer counts them.
spec fn is_counted(lines: [Str]) -> Bool {
  lines.size >= 4
    and (every at in 3..lines.size - 1 { is_sample(lines[at]) })
    and is_labeled(lines[lines.size - 1], "samples")
    and is_count(right_of(lines[lines.size - 1]))
    and value_of_digits(right_of(lines[lines.size - 1]), 10) == lines.size - 4
}

spec fn is_complete(lines: [Str]) -> Bool {
  has_header(lines) and is_counted(lines) and lines.size > 4
}

spec fn states_sample(line: [u8], sample: Sample) -> Bool {
  parsed_int(left_of(line)) == sample.torque and parsed_int(right_of(line)) == sample.angle
}

spec fn states_id(lines: [Str], id: CurveId) -> Bool {
  lines.size >= 2
    and id.tool == right_of(lines[0])
    and id.cycle == value_of_digits(right_of(lines[1]), 10)
}

spec fn states_curve(lines: [Str], curve: Curve) -> Bool {
  lines.size > 4
    and states_id(lines, curve.id)
    and states_sample(lines[lines.size - 2], curve.last)
    and curve.samples == lines.size - 4
}
