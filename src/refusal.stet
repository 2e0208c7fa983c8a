// How a file of either kind is refused.
import json

pub data InvalidFile { message: Text }

// An entry is an item in one of a file's lists.
pub type EntryKind = process | dimension | gap

pub fn invalid(kind: EntryKind, name: Str, problem: Str) -> InvalidFile {
  InvalidFile { message: "the {kind.name} {json.quote(name)} {problem}" }
}
