// Finds the entry of a file that the decoder stopped in. Its error only gives a position, such as
// gaps[1], which a report calls Gap 2.
import json
import ./refusal { EntryKind }

pub data BadEntry { kind: EntryKind, name: Str, fields: json.Node }

// Unlike the decoder, this accepts a repeated field, since that may be the fault.
pub fn parse(bytes: [u8]) -> json.Doc {
  json.parse_with(bytes, json.Options { allow_duplicates: true, keep_deeper_raw: true })
}

// Returns none if the error isn't inside an entry, or if that has no name.
pub fn find(document: json.Doc, error: json.Error) -> BadEntry? {
  // The logged path leaves out an unknown field, which could itself be called gaps[1].
  (list, some(rest)) = error.logged_path().cut('[') else return none
  kind: EntryKind = match list {
    "gaps" => :gap
    "dimensions" => :dimension
    "processes" => :process
    else => return none
  }

  fields = (try first_field(document.root(), list)).item(try rest.cut(']').0.to_int())
  BadEntry { kind, name: try (try first_field(fields, "name")).as_text(), fields }
}

// Of a field that's repeated, the decoder reads the first, where `Node.at` would give the last.
pub fn first_field(object: json.Node, name: Str) -> json.Node? {
  for field in try object.as_object() {
    if field.name == name { return field.value }
  }

  none
}
