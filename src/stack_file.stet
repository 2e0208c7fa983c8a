// Reads a stack from a file that has a `clearance`. README.md describes the format.
import json { Json }
import ./decode_fault
import ./dimension { Price, Purchase }
import ./entries { DimensionEntry, ProcessEntry, are_listed, dimensions_of }
import ./lengths { Extent, Step }
import ./names { Name }
import ./stack { Clearance, Effect, Effects, Gap, Stack, Target }

data StackFile is Json {
  name: Name,
  unit: Name = "mm",
  drawing_step: Step?,
  clearance: Clearance,
  target_yield: Target,
  processes: List<ProcessEntry> = [],
  dimensions: List<StackEntry>,
}

// A dimension, and what it does to the stack's gap.
data StackEntry {
  name: Name,
  nominal: Extent,
  effect: Effect,
  costs: Map<Text, Price>?,
  purchased: Purchase?,
}

fn StackEntry.dimension(self) -> DimensionEntry {
  claim result.name == @name and result.nominal == @nominal
  claim identical(result.costs, @costs) and result.purchased == @purchased

  DimensionEntry { name: @name, nominal: @nominal, costs: @costs, purchased: @purchased }
}

// The stack has everything that the file says, in the file's order, and nothing else.
spec fn StackFile.describes(self, stack: Stack) -> Bool {
  stack.gap.name == @name
    and stack.unit == @unit
    and stack.drawing_step == @drawing_step
    and stack.gap.clearance == @clearance
    and stack.gap.target == @target_yield
    and (every at, entry in @dimensions { stack.gap.effects.get(at) == entry.effect })
    and are_listed(stack.dimensions, @processes, @dimensions.map(entry => entry.dimension()))
}

pub fn read(bytes: [u8]) -> Stack {
  claim if succeeds {
    any file: StackFile {
      json.means_strictly(json.unmarked(bytes), file) and file.describes(result)
    }
  }

  file = json.decode_strict<StackFile>(bytes) catch e {
    fail decode_fault.find(bytes, e).refusal(e)
  }

  stack_of(file)
}

fn stack_of(file: StackFile) -> Stack {
  claim if succeeds { file.describes(result) }

  dimensions = dimensions_of(file.processes, file.dimensions.map(entry => entry.dimension()))
  var effects: Effects = Map()
  for at, entry in file.dimensions { effects[at] = entry.effect }

  gap = Gap { name: file.name, clearance: file.clearance, target: file.target_yield, effects }
  Stack { unit: file.unit, dimensions, gap, drawing_step: file.drawing_step }
}
