// The format of a curve file. Torque and angle are whole hundredths, of a newton-meter and a
// degree.
//
//     tool,NR-1042
//     cycle,18231
//     torque,angle
//     120,500
//     2450,9000
//     samples,2
must only panic explicitly

// A serial names its tool's folder in the archive, so it has to be a name that Linux allows.
pub type Serial = Text
  where is_serial(it), "must be able to name a folder, with no spaces around it"

pub data CurveId { tool: Serial, cycle: u64 }
pub data Sample { torque: Int, angle: Int }

// Only `parse` makes one, so a Curve always comes from a complete file.
pub type Curve { pub readonly id: CurveId, pub readonly samples: Size, pub readonly last: Sample }

// Why a file isn't a complete curve.
pub type Flaw =
  | unfinished
  | miscounted(trailer: u64, samples: Size)
  | bad_line(number: Int)
  | no_samples
  | not_a_curve

pub Flaw is Shown {
  fn text(self) -> LogLine {
    match self {
      :unfinished => "it doesn't end with a whole trailer line"
      :miscounted(trailer, samples) =>
        "its trailer counts {trailer} samples, but it holds {samples}"
      :bad_line(number) => "line {number} is malformed"
      :no_samples => "it has no samples"
      :not_a_curve => "it isn't a curve file"
    }
  }
}

const header_lines = 3

// How many of a file's first bytes `is_signature` needs.
pub const signature_size = 7

// Tells a curve file from a stray one, which may be too large to read.
pub fn is_signature(start: [u8]) -> Bool {
  start.starts_with("tool") or start.starts_with("\u{feff}tool")
}

fn is_serial(text: Str) -> Bool {
  1 <= text.size <= 255
    and text is not "." | ".."
    and text == text.trim()
    and text.bytes.all(byte => byte >= ' ' and byte != '/')
}

// The value in a line such as "cycle,7".
fn field(line: Str, name: Str) -> Str? {
  (key, value) = line.cut(',')
  if key.trim() == name { (try value).trim() } else { none }
}

fn number_field(line: Str, name: Str) -> u64? { (try field(line, name)).to_u64() }

fn parse_sample(line: Str) -> Sample? {
  (torque, angle) = line.cut(',')
  Sample { torque: try torque.trim().to_int(), angle: try (try angle).trim().to_int() }
}

fn parse_id(header: [Str]) -> CurveId fails Flaw {
  require header.size == header_lines

  serial = field(header[0], "tool") else fail Flaw.bad_line(1)
  tool = Serial.of(serial) else fail Flaw.bad_line(1)
  cycle = number_field(header[1], "cycle") else fail Flaw.bad_line(2)
  if field(header[2], "torque") != "angle" { fail Flaw.bad_line(3) }
  CurveId { tool, cycle }
}

// Whether each line between the header and the trailer is a sample, and the trailer counts them.
spec fn is_counted(lines: [Str]) -> Bool {
  lines.size > header_lines
    and (every at in header_lines..lines.size - 1 { parse_sample(lines[at]) is not none })
    and number_field(lines[lines.size - 1], "samples") is some(count)
    and count == lines.size - header_lines - 1
}

fn parse_lines(lines: [Str]) -> Curve fails Flaw {
  claim if succeeds {
    is_counted(lines) and parse_sample(lines[lines.size - 2]) == result.last
  }

  claim if fails :miscounted(_, _) | :unfinished { not is_counted(lines) }

  if lines.size <= header_lines { fail Flaw.unfinished }
  id = parse_id(lines[..header_lines])
  trailer_at = lines.size - 1
  trailer = number_field(lines[trailer_at], "samples") else fail Flaw.unfinished
  var last: Sample? = none
  for at in header_lines..trailer_at {
    invariant last == if at == header_lines { none } else { parse_sample(lines[at - 1]) }

    last = parse_sample(lines[at]) else fail Flaw.bad_line(at + 1)
  }

  samples = trailer_at - header_lines
  if trailer != u64(samples) { fail Flaw.miscounted(trailer, samples) }
  Curve { id, samples, last: last else fail Flaw.no_samples }
}

pub fn parse(contents: [u8]) -> Curve fails Flaw {
  claim if succeeds {
    contents.ends_with("\n")
      and contents.utf8() is some(text)
      and is_counted(text.trim_end().lines())
      and result == parse_lines(text.trim_end().lines())
  }

  // Without its line ending, "samples,1" could be the start of "samples,12".
  if not contents.ends_with("\n") { fail Flaw.unfinished }
  text = contents.utf8() else fail Flaw.not_a_curve
  parse_lines(text.trim_end().lines())
}
