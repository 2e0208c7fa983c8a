// Reads a stack from the JSON file that a planner writes. README.md describes the format.
import json { Json }
import ./bad_entry { BadEntry, first_field }
import ./dimension { Price, Purchase }
import ./entries { DimensionEntry, ProcessEntry, are_listed, dimensions_of }
import ./lengths { Extent, Step }
import ./names { Name }
import ./refusal { InvalidFile, invalid }
import ./sigmas { Sigma }
import ./stack { Clearance, Effect, Effects, Gap, Stack, Target }

data StackFile is Json {
  name: Name,
  unit: Name = "mm",
  drawing_step: Step?,
  clearance: Clearance,
  target_yield: Target,
  processes: List<ProcessEntry> = [],
  dimensions: List<StackEntry>,
}

// A dimension, and what it does to the stack's gap.
data StackEntry {
  name: Name,
  nominal: Extent,
  effect: Effect,
  costs: Map<Text, Price>?,
  purchased: Purchase?,
}

fn StackEntry.dimension(self) -> DimensionEntry {
  claim result.name == @name and result.nominal == @nominal
  claim identical(result.costs, @costs) and result.purchased == @purchased

  DimensionEntry { name: @name, nominal: @nominal, costs: @costs, purchased: @purchased }
}

// The stack has everything that the file says, in the file's order, and nothing else.
spec fn StackFile.describes(self, stack: Stack) -> Bool {
  stack.gap.name == @name
    and stack.unit == @unit
    and stack.drawing_step == @drawing_step
    and stack.gap.clearance == @clearance
    and stack.gap.target == @target_yield
    and (every at, entry in @dimensions { stack.gap.effects.get(at) == entry.effect })
    and are_listed(stack.dimensions, @processes, @dimensions.map(entry => entry.dimension()))
}

pub fn read(bytes: [u8]) -> Stack {
  claim if succeeds {
    any file: StackFile {
      json.means_strictly(json.unmarked(bytes), file) and file.describes(result)
    }
  }

  file = json.decode_strict<StackFile>(bytes) catch e { fail unreadable(bytes, e) }
  stack_of(file)
}

// The refusal of a file of either kind that the decoder stopped in.
pub fn unreadable(bytes: [u8], error: json.Error, has_gaps: Bool = false) -> InvalidFile {
  unnamed = InvalidFile { message: "{error}" }
  document = bad_entry.parse(bytes) catch _ { return unnamed }
  entry = bad_entry.find(document, error) else return unnamed
  if sigma_objection(entry, error) is some(refusal) { return refusal }
  if entry.kind is :process { return unnamed }
  if has_gaps and entry.kind is :dimension and entry.fields.get("effect") is not none {
    return invalid(entry.kind, entry.name, "can't have an effect in a file with gaps")
  }

  invalid(entry.kind, entry.name, "can't be read: {error}")
}

// The refusal of the sigma that the decoder stopped at, if that's what it did and it's impossible.
fn sigma_objection(entry: BadEntry, error: json.Error) -> InvalidFile? {
  (_, field) = error.logged_path().cut('.')
  if entry.kind is :process and field == "sigma" {
    return sigmas.objection(entry.name, :process, try written_sigma(entry.fields))
  }

  if field != "purchased.sigma" { return none }

  part = try first_field(entry.fields, "purchased")
  plus = (try first_field(part, "plus")).decode<Extent>() catch _ { return none }
  minus = (try first_field(part, "minus")).decode<Extent>() catch _ { return none }
  sigmas.objection(entry.name, :part(Purchase { plus, minus }), try written_sigma(part))
}

fn written_sigma(object: json.Node) -> Sigma? {
  match (try first_field(object, "sigma")).value() {
    :number(digits) | :text(digits) => :written(digits)
    else => none
  }
}

fn stack_of(file: StackFile) -> Stack {
  claim if succeeds { file.describes(result) }

  dimensions = dimensions_of(file.processes, file.dimensions.map(entry => entry.dimension()))
  var effects: Effects = Map()
  for at, entry in file.dimensions { effects[at] = entry.effect }

  gap = Gap { name: file.name, clearance: file.clearance, target: file.target_yield, effects }
  Stack { unit: file.unit, dimensions, gap, drawing_step: file.drawing_step }
}
