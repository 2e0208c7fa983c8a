// Tells the two kinds of file apart, and refuses one that's of neither kind or of both.
import json { Json }
import ./decode_fault
import ./refusal { InvalidFile }

// A stack has a `clearance`, and an assembly has `gaps`.
pub type FileKind = stack | assembly

// The two fields that say which kind of file this is.
data Outline is Json { clearance: json.RawJson?, gaps: json.RawJson? }

pub fn read(bytes: [u8]) -> FileKind {
  outline = json.decode<Outline>(bytes) catch e { fail InvalidFile { message: "{e}" } }
  if outline.clearance is none and outline.gaps is none { refuse_unknown_field(bytes) }
  if (outline.clearance is none) == (outline.gaps is none) {
    fail InvalidFile { message: `the file needs "clearance" or "gaps", but not both` }
  }

  if outline.gaps is none { :stack } else { :assembly }
}

// All that a StackFile or an AssemblyFile may have.
const top_level_fields = [
  "name", "unit", "drawing_step", "clearance", "target_yield", "processes", "dimensions", "gaps",
]

// In a file of neither kind, an unknown field may be a misspelled `clearance` or `gaps`.
fn refuse_unknown_field(bytes: [u8]) {
  document = decode_fault.parse_leniently(bytes) catch e { fail InvalidFile { message: "{e}" } }
  document.deny_unknown_names(top_level_fields) catch e {
    // The error's own text hides the name.
    is_word =
      not e.path.is_empty() and e.path.bytes.all(c => c.is_letter() or c.is_digit() or c == '_')
    name = if is_word { e.path } else { json.quote(e.path) }
    fail InvalidFile { message: "{name} {e.reason}" }
  }
}
