// Reads an assembly from a file that has `gaps`. README.md describes the format.
import json { Json }
import ./decode_fault
import ./dimension { Dimension }
import ./entries { DimensionEntry, ProcessEntry, are_listed, dimensions_of }
import ./lengths { Step }
import ./names { Name, as_seen }
import ./refusal { InvalidFile, invalid }
import ./stack { Assembly, Clearance, Effect, Effects, Gap, Gaps, Target }

data AssemblyFile is Json {
  name: Name,
  unit: Name = "mm",
  drawing_step: Step?,
  target_yield: Target?,
  processes: List<ProcessEntry> = [],
  dimensions: List<DimensionEntry>,
  gaps: List<GapEntry>,
}

data GapEntry {
  name: Name,
  clearance: Clearance,
  target_yield: Target?,
  opens: List<Text> = [],
  closes: List<Text> = [],
}

// The assembly has everything that the file says, in the file's order, and nothing else.
spec fn AssemblyFile.describes(self, assembly: Assembly) -> Bool {
  assembly.name == @name
    and assembly.unit == @unit
    and assembly.drawing_step == @drawing_step
    and are_listed(assembly.dimensions, @processes, @dimensions)
    and assembly.gaps.size == @gaps.size
    and every i, entry in @gaps {
      entry.describes(assembly.gaps[i], assembly.dimensions, @target_yield)
    }
}

spec fn GapEntry.describes(self, gap: Gap, dimensions: [Dimension], fallback: Target?) -> Bool {
  gap.name == @name
    and gap.clearance == @clearance
    and (@target_yield else fallback) == gap.target
    and @has_effects(gap.effects, dimensions)
}

// No name in either list is passed over, and each dimension is on the side that lists it.
spec fn GapEntry.has_effects(self, effects: Effects, dimensions: [Dimension]) -> Bool {
  (every name in @opens + @closes {
    any dimension in dimensions { dimension.name == name }
  })
    and every at, dimension in dimensions {
      (effects.get(at) is some(:opens)) == @opens.has(dimension.name)
        and (effects.get(at) is some(:closes)) == @closes.has(dimension.name)
    }
}

pub fn read(bytes: [u8]) -> Assembly {
  claim if succeeds {
    any file: AssemblyFile {
      json.means_strictly(json.unmarked(bytes), file) and file.describes(result)
    }
  }

  file = json.decode_strict<AssemblyFile>(bytes) catch e { fail unreadable(bytes, e) }
  assembly_of(file)
}

// A dimension that's copied from a file with a `clearance` still has its effect, so that mistake
// gets its own words.
fn unreadable(bytes: [u8], error: json.Error) -> InvalidFile {
  fault = decode_fault.find(bytes, error)
  if fault is :in_entry(entry) and entry.kind is :dimension and entry.field_names.has("effect") {
    return invalid(:dimension, entry.name, "can't have an effect in a file with gaps")
  }

  fault.refusal(error)
}

fn assembly_of(file: AssemblyFile) -> Assembly {
  claim if succeeds { file.describes(result) }

  dimensions = dimensions_of(file.processes, file.dimensions)
  var names = Set<Text>(), listed = List<Gap>()
  for entry in file.gaps {
    if not names.add(as_seen(entry.name)) { fail invalid(:gap, entry.name, "is listed twice") }

    listed.push(read_gap(entry, dimensions, file.target_yield))
  }

  gaps = Gaps.of(listed) else fail InvalidFile { message: "the list of gaps is empty" }
  for at, dimension in dimensions {
    if not gaps.any(gap => gap.effects.has(at)) {
      fail invalid(:dimension, dimension.name, "is in no gap")
    }
  }

  Assembly { name: file.name, unit: file.unit, dimensions, gaps, drawing_step: file.drawing_step }
}

fn read_gap(entry: GapEntry, dimensions: [Dimension], fallback: Target?) -> Gap {
  claim if succeeds { entry.describes(result, dimensions, fallback) }

  target = (entry.target_yield else fallback)
    else fail invalid(:gap, entry.name, "has no target_yield, and neither has the file")
  effects = read_effects(entry, dimensions)
  if effects.is_empty() { fail invalid(:gap, entry.name, "has no dimensions") }

  Gap { name: entry.name, clearance: entry.clearance, target, effects }
}

fn read_effects(entry: GapEntry, dimensions: [Dimension]) -> Effects {
  claim if succeeds { entry.has_effects(result, dimensions) }

  var sides = Map<Text, Effect>()
  listed = entry.opens + entry.closes
  for i, name in listed {
    invariant every seen in 0..i {
      (any dimension in dimensions { dimension.name == listed[seen] })
        and sides.get(listed[seen])
          == if seen < entry.opens.size { Effect.opens } else { Effect.closes }
    }

    invariant every known, _ in sides { listed[..i].has(known) }

    if not dimensions.any(dimension => dimension.name == name) {
      fail invalid(:gap, entry.name, "names the unknown dimension {json.quote(name)}")
    }

    if sides.has(name) {
      fail invalid(:gap, entry.name, "names the dimension {json.quote(name)} twice")
    }

    sides[name] = if i < entry.opens.size { :opens } else { :closes }
  }

  var effects: Effects = Map()
  for at, dimension in dimensions {
    invariant every seen in 0..at { effects.get(seen) == sides.get(dimensions[seen].name) }
    invariant every known, _ in effects { known < at }

    if sides.get(dimension.name) is some(effect) { effects[at] = effect }
  }

  effects
}
