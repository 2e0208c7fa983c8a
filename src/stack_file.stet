// Reads a stack from the JSON file that a planner writes. README.md describes the format.
import json { Json }
import ./dimension { Dimension, Effect, Offer, Offers, Price, Process, Purchase, Source }
import ./lengths { Extent }
import ./stack { Clearance, Dimensions, Stack, Target }

// Names go into the report as they are, so none may break a line or steer the terminal.
type Name = Text where is_name(it), "must be one line of text that isn't blank"

fn is_name(text: Str) -> Bool {
  not text.is_blank() and not text.chars.any(c => c is '\n' | '\t' or c.is_unsafe_to_print())
}

data StackFile is Json {
  name: Name,
  unit: Name = "mm",
  clearance: Clearance,
  target_yield: Target,
  processes: List<ProcessEntry> = [],
  dimensions: List<DimensionEntry>,
}

data ProcessEntry { name: Name, sigma: Extent, tightest: Extent = 0 }

data DimensionEntry {
  name: Name,
  nominal: Extent,
  effect: Effect,
  costs: Map<Text, Price>?,
  purchased: Purchase?,
}

pub data InvalidStack { message: Text }

pub fn read(bytes: [u8]) -> Stack {
  file = json.decode_strict<StackFile>(bytes) catch e { fail InvalidStack { message: "{e}" } }
  dimensions = Dimensions.of(read_dimensions(file.dimensions, read_processes(file.processes)))
    else fail InvalidStack { message: "the stack has no dimensions" }

  Stack {
    name: file.name,
    unit: file.unit,
    clearance: file.clearance,
    target: file.target_yield,
    dimensions,
  }
}

fn read_processes(entries: [ProcessEntry]) -> Map<Text, Process> {
  var shop = Map<Text, Process>()
  for entry in entries {
    if shop.has(entry.name) { fail invalid("process", entry.name, "is listed twice") }
    shop[entry.name] = Process { name: entry.name, sigma: entry.sigma, tightest: entry.tightest }
  }

  shop
}

fn read_dimensions(entries: [DimensionEntry], shop: Map<Text, Process>) -> List<Dimension> {
  var names = Set<Text>(), dimensions = List<Dimension>()
  for entry in entries {
    if names.has(entry.name) { fail invalid("dimension", entry.name, "is listed twice") }
    names.add(entry.name)
    dimensions.push(Dimension(entry.name, entry.nominal, entry.effect, read_source(entry, shop)))
  }

  dimensions
}

fn read_source(entry: DimensionEntry, shop: Map<Text, Process>) -> Source {
  match (entry.costs, entry.purchased) {
    (some(costs), none) => :made(read_offers(entry.name, costs, shop))
    (none, some(part)) => :purchased(part)
    else => fail invalid("dimension", entry.name, `needs "costs" or "purchased", but not both`)
  }
}

fn read_offers(name: Str, costs: Map<Text, Price>, shop: Map<Text, Process>) -> Offers {
  var offers = List<Offer>()
  for process_name, cost in costs {
    process = shop.get(process_name)
      else fail invalid("dimension", name, "uses the unknown process {json.quote(process_name)}")
    offers.push(Offer { process, cost })
  }

  Offers.of(offers) else fail invalid("dimension", name, "has no process to make it")
}

fn invalid(kind: Str, name: Str, problem: Str) -> InvalidStack {
  InvalidStack { message: "the {kind} {json.quote(name)} {problem}" }
}
