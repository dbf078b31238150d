// The format of a curve file. Torque and angle are whole hundredths, of a newton-meter and a
// degree.
//
//     tool,NR-1042
//     cycle,18231
//     torque,angle
//     120,500
//     2450,9000
//     samples,2
must only panic explicitly

part curve_grammar, curve_lemmas

// A serial names its tool's folder in the archive, so it has to be a name that Linux allows.
pub type Serial = Text
  where is_serial(it), "must be able to name a folder, with no spaces around it"

pub data CurveId { tool: Serial, cycle: u64 }
pub data Sample { torque: Int, angle: Int }

// Only `parse` makes one, so a Curve always comes from a complete file.
pub type Curve { pub readonly id: CurveId, pub readonly samples: Size, pub readonly last: Sample }

// Why a file isn't a complete curve.
pub type Flaw =
  | unfinished
  | miscounted(trailer: u64, samples: Size)
  | bad_line(number: Int)
  | no_samples
  | not_a_curve

pub Flaw is Shown {
  fn text(self) -> LogLine {
    match self {
      :unfinished => "it doesn't end with a whole trailer line"
      :miscounted(trailer, samples) =>
        "its trailer counts {trailer} samples, but it holds {samples}"
      :bad_line(number) => "line {number} is malformed"
      :no_samples => "it has no samples"
      :not_a_curve => "it isn't a curve file"
    }
  }
}

const header_lines = 3

// How many of a file's first bytes `is_signature` needs.
pub const signature_size = 7

// Tells a curve file from a stray one, which may be too large to read. Padding can push some or all
// of the first word out of sight.
pub fn is_signature(start: [u8]) -> Bool {
  label = (start.strip_prefix("\u{feff}") else start).trim_start()
  label.starts_with("tool") or "tool".bytes.starts_with(label)
}

// No complete curve is taken for a stray file.
pub proof fn every_curve_has_signature(contents: [u8]) {
  claim if contents.size >= signature_size and parse(contents) returns _ {
    is_signature(contents[..signature_size])
  }

  if contents.size >= signature_size
      and parse(contents) returns _
      and contents.utf8() is some(text) {
    label_comes_first(text.trim_end().lines()[0], without_mark(contents), "tool")
    signature_fits(contents)
  }
}

// How many of a file's last bytes `may_have_trailer` needs.
pub const ending_size = 4096

// Tells when a file can't be complete, since an unfinished one may be too large to read as well.
pub fn may_have_trailer(ending: [u8]) -> Bool {
  (_, last_line) = ending.trim_end().cut_last('\n')
  ending.ends_with("\n") and (last_line?.trim_start().starts_with("samples") else true)
}

// No complete curve is taken for an unfinished one.
pub proof fn every_curve_has_trailer(contents: [u8]) {
  claim if contents.size >= ending_size and parse(contents) returns _ {
    may_have_trailer(contents[contents.size - ending_size..])
  }

  if contents.size >= ending_size and parse(contents) returns _ and contents.utf8() is some(text) {
    lines = text.trim_end().lines()
    last_line_is_suffix(text.trim_end())
    label_comes_first(lines[lines.size - 1], lines[lines.size - 1], "samples")
    last_line_fits(contents, contents.size - ending_size)
  }
}

fn is_serial(text: Str) -> Bool {
  claim result == can_name_folder(text)

  1 <= text.size <= 255
    and text is not "." | ".."
    and text == text.trim()
    and text.bytes.all(byte => byte >= ' ' and byte != '/')
}

// The value in a line such as "cycle,7".
fn field(line: Str, name: Str) -> Str? {
  claim (result is not none) == is_labeled(line, name)
  claim if result is some(value) { value == right_of(line) }

  (key, value) = line.cut(',')
  if key.trim() == name { (try value).trim() } else { none }
}

fn number_field(line: Str, name: Str) -> u64? {
  claim (result is not none) == (is_labeled(line, name) and is_count(right_of(line)))
  claim if result is some(number) { number == value_of_digits(right_of(line), 10) }

  (try field(line, name)).to_u64()
}

fn parse_sample(line: Str) -> Sample? {
  claim (result is not none) == is_sample(line)
  claim if result is some(sample) { states_sample(line, sample) }

  (torque, angle) = line.cut(',')
  Sample { torque: try torque.trim().to_int(), angle: try (try angle).trim().to_int() }
}

fn parse_id(header: [Str]) -> CurveId fails Flaw {
  require header.size == header_lines
  claim succeeds == has_header(header)
  claim if succeeds { states_id(header, result) }

  serial = field(header[0], "tool") else fail Flaw.bad_line(1)
  tool = Serial.of(serial) else fail Flaw.bad_line(1)
  cycle = number_field(header[1], "cycle") else fail Flaw.bad_line(2)
  if field(header[2], "torque") != "angle" { fail Flaw.bad_line(3) }
  CurveId { tool, cycle }
}

fn parse_lines(lines: [Str]) -> Curve fails Flaw {
  claim succeeds == is_complete(lines)
  claim if succeeds { states_curve(lines, result) }
  claim if fails :miscounted(_, _) | :unfinished { not is_counted(lines) }

  if lines.size <= header_lines { fail Flaw.unfinished }
  id = parse_id(lines[..header_lines])
  trailer_at = lines.size - 1
  trailer = number_field(lines[trailer_at], "samples") else fail Flaw.unfinished
  var last: Sample? = none
  for at in header_lines..trailer_at {
    invariant every before in header_lines..at { is_sample(lines[before]) }
    invariant last == if at == header_lines { none } else { parse_sample(lines[at - 1]) }

    last = parse_sample(lines[at]) else fail Flaw.bad_line(at + 1)
  }

  samples = trailer_at - header_lines
  if trailer != u64(samples) { fail Flaw.miscounted(trailer, samples) }
  Curve { id, samples, last: last else fail Flaw.no_samples }
}

pub fn parse(contents: [u8]) -> Curve fails Flaw {
  claim succeeds
    == (contents.ends_with("\n")
      and contents.utf8() is some(text)
      and is_complete(text.trim_end().lines()))

  claim if succeeds {
    contents.utf8() is some(text) and states_curve(text.trim_end().lines(), result)
  }

  // Without its line ending, "samples,1" could be the start of "samples,12".
  if not contents.ends_with("\n") { fail Flaw.unfinished }
  text = contents.utf8() else fail Flaw.not_a_curve
  parse_lines(text.trim_end().lines())
}
