// Works out what the JSON decoder stopped at, so that the refusal can name it. The decoder's error
// only gives a position, such as gaps[1], which a report calls Gap 2.
import json
import ./dimension { Purchase }
import ./lengths { Extent }
import ./refusal { EntryKind, InvalidFile, invalid }
import ./sigmas { Sigma }

pub type Fault =
  | impossible_sigma(InvalidFile)
  | in_entry(Entry)  // It's in a gap or a dimension that has a name.
  | elsewhere

pub data Entry { kind: EntryKind, name: Text, field_names: List<Text> }

pub fn find(bytes: [u8], error: json.Error) -> Fault {
  document = parse_leniently(bytes) catch _ { return :elsewhere }
  (kind, fields) = entry_at(document, error) else return :elsewhere
  name = name_in(fields) else return :elsewhere
  if sigma_objection(kind, name, fields, error) is some(objection) {
    return :impossible_sigma(objection)
  }

  if kind is :process { return :elsewhere }

  var field_names = List<Text>()
  for field in fields.as_object() else panic("only an object has a name") {
    field_names.push(field.name)
  }

  :in_entry(Entry { kind, name, field_names })
}

pub fn Fault.refusal(self, error: json.Error) -> InvalidFile {
  match self {
    :impossible_sigma(objection) => objection
    :in_entry(entry) => invalid(entry.kind, entry.name, "can't be read: {error}")
    :elsewhere => InvalidFile { message: "{error}" }
  }
}

// Unlike the decoder, this accepts a repeated field, since that may be the fault.
pub fn parse_leniently(bytes: [u8]) -> json.Doc {
  json.parse_with(bytes, json.Options { allow_duplicates: true, keep_deeper_raw: true })
}

// Returns none if the error isn't inside an entry.
fn entry_at(document: json.Doc, error: json.Error) -> (EntryKind, json.Node)? {
  // The logged path leaves out an unknown field, which could itself be called gaps[1].
  (list, some(rest)) = error.logged_path().cut('[') else return none
  kind: EntryKind = match list {
    "gaps" => :gap
    "dimensions" => :dimension
    "processes" => :process
    else => return none
  }

  (kind, (try first_field(document.root(), list)).item(try rest.cut(']').0.to_int()))
}

fn name_in(fields: json.Node) -> Str? { (try first_field(fields, "name")).as_text() }

// Returns none unless the decoder stopped at the entry's sigma, and that's an impossible one.
fn sigma_objection(
  kind: EntryKind,
  name: Str,
  fields: json.Node,
  error: json.Error,
) -> InvalidFile? {
  (_, field) = error.logged_path().cut('.')
  if kind is :process and field == "sigma" {
    return sigmas.objection(name, :process, try written_sigma(fields))
  }

  if field != "purchased.sigma" { return none }

  part = try first_field(fields, "purchased")
  plus = (try first_field(part, "plus")).decode<Extent>() catch _ { return none }
  minus = (try first_field(part, "minus")).decode<Extent>() catch _ { return none }
  sigmas.objection(name, :part(Purchase { plus, minus }), try written_sigma(part))
}

fn written_sigma(object: json.Node) -> Sigma? {
  match (try first_field(object, "sigma")).value() {
    :number(digits) | :text(digits) => :written(digits)
    else => none
  }
}

// Of a field that's repeated, the decoder reads the first, where `Node.at` would give the last.
fn first_field(object: json.Node, name: Str) -> json.Node? {
  for field in try object.as_object() {
    if field.name == name { return field.value }
  }

  none
}
