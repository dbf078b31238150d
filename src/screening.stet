// What both programs ask about a file before they read it whole. It changes no file.
import io
import ./curves { Flaw }

// That's room for five million samples.
pub const default_max_bytes = 64_000_000

// A controller is still at work on the file.
pub type Busy = open | changed

// A file is only read whole if both its ends could be a curve's, so most bad ones cost little.
pub fn check_ends(file: io.File, size: Int) {
  claim if succeeds and size >= curves.ending_size { curves.may_have_trailer returned true }

  if file.read_exact(0, curves.signature_size) is some(start) and not curves.is_signature(start) {
    fail Flaw.not_a_curve
  }

  if size < curves.ending_size { return }
  ending = file.read_exact(size - curves.ending_size, curves.ending_size) else fail Busy.changed
  if not curves.may_have_trailer(ending) { fail Flaw.unfinished }
}
