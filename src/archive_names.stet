// How curves are named in the archive: SERIAL/CYCLE-DIGEST.curve.
import codec
import sha256
import ./curves { CurveId, Serial }

// The digest keeps a rewritten curve from replacing the one that was judged.
pub type ArchiveName { pub readonly id: CurveId, pub readonly digest: Text }

pub fn digest_of(sha256_sum: [u8; 32]) -> Text { codec.hex(sha256_sum[..8]) }

pub fn ArchiveName.of(id: CurveId, contents: [u8]) -> ArchiveName {
  ArchiveName { id, digest: digest_of(sha256.sha256(contents)) }
}

fn ArchiveName.file_name(self) -> Text { "{@id.cycle}-{@digest}.curve" }

// Its path within the archive, as the log and a report give it.
pub fn ArchiveName.text(self) -> Text { "{@id.tool}/{@file_name()}" }

pub fn ArchiveName.path(self, archive: Path) -> Path { "{archive}/{@id.tool}/{@file_name()}" }

// Returns the cycle's digits, and whatever follows their dash.
fn split(file_name: Str) -> (Str, Str?)? { (try file_name.strip_suffix(".curve")).cut('-') }

// This only accepts what `text` could have written, so that a report passes over stray files.
pub fn ArchiveName.parse(path: Str) -> ArchiveName? {
  (serial, file_name) = path.cut('/')
  (digits, rest) = try split(try file_name)
  (cycle, digest) = (try digits.to_u64(), try rest)
  if digits != "{cycle}" or digest.size != 16 { return none }
  if not digest.bytes.all(digit => digit is '0'..='9' | 'a'..='f') { return none }
  ArchiveName { id: CurveId { tool: try Serial.of(serial), cycle }, digest }
}

// The cycle that a file in a tool's folder may be a curve of. Unlike `parse`, this allows leading
// zeros, and any digest or none, as in 007-x.curve. A start goes by it, since overlooking a curve
// there could give its joint a second verdict.
pub fn possible_cycle(file_name: Str) -> u64? { (try split(file_name)).0.to_u64() }
