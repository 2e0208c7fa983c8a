// The report on an assembly with gaps.
import unicode
import ./dimension { Dimension }
import ./gap_outcome { GapOutcome }
import ./joint_planner { Outcome }
import ./plan { Plan }
import ./stack { Assembly, Gap }
import ./verdict { Verdict }
import ./wording { closing_lines, dimension_rows, dimension_table, total_columns, yield_rows }
import ./yields

pub fn report(assembly: Assembly, outcome: Outcome) -> Text {
  // The sections' own claims say what's in them. This says that they reach the reader as they are.
  spec table_rows = dimension_rows(assembly.dimensions, outcome.plan, assembly.drawing_step)
  claim result
    == assembly.name
      + "\n\n"
      + verdict(outcome.verdict)
      + "\n"
      + dimension_table(table_rows, assembly.dimensions)
      + "\nTotal cost  {outcome.plan.cost}\n\n"
      + gap_sections(assembly, outcome).join("\n")
      + "\nAll gaps at once, at worst\n"
      + unicode.format_table(overall_rows(outcome.gaps), total_columns)

  rows = dimension_rows(assembly.dimensions, outcome.plan, assembly.drawing_step)
  [
    "{assembly.name}\n",
    verdict(outcome.verdict),
    dimension_table(rows, assembly.dimensions),
    "Total cost  {outcome.plan.cost}\n",
    gap_sections(assembly, outcome).join("\n"),
    "All gaps at once, at worst\n"
      + unicode.format_table(overall_rows(outcome.gaps), total_columns),
  ].join("\n")
}

fn verdict(kind: Verdict) -> Text {
  claim match kind {
    :cheapest =>
      result.starts_with("This plan meets every target, and is proved to be the cheapest")
    :not_proved_cheapest | :close_rival => result.starts_with(
      "This plan meets every target, but a cheaper one may exist.\n"
    ) and not result.contains("cheapest")
    :out_of_reach => result.starts_with("THE TARGET IS OUT OF REACH")
    :too_close_to_call => result.starts_with("THE TARGET IS TOO CLOSE TO CALL")
  }

  // A table that misses a target is never left to pass for a plan.
  claim if kind is :out_of_reach | :too_close_to_call {
    result.ends_with("It isn't a plan to work to.\n")
  }

  wording.headline(kind, :several) + match kind {
    :cheapest => ""
    :not_proved_cheapest => wording.search_stopped
    :close_rival => wording.close_rival(:several)
    :out_of_reach | :too_close_to_call => wording.not_a_plan
  }
}

fn gap_sections(assembly: Assembly, outcome: Outcome) -> List<Text> {
  claim result.size == assembly.gaps.size
  claim every g, section in result { section == gap_section(assembly, outcome, g) }

  List.filled_by(assembly.gaps.size, g => gap_section(assembly, outcome, g))
}

fn gap_section(assembly: Assembly, outcome: Outcome, g: Int) -> Text {
  // It has this gap's own shortfall and yields.
  claim result.contains(shortfall(assembly, assembly.gaps[g], outcome.plan, outcome.gaps[g]))
  claim result.ends_with(gap_yields(assembly.gaps[g], assembly.dimensions, outcome.gaps[g]))

  (gap, own) = (assembly.gaps[g], outcome.gaps[g])
  title = "Gap {g + 1} of {assembly.gaps.size}: "
  var paragraphs: List<Text> = [title + wording.heading(gap, assembly.dimensions, assembly.unit)]
  if own.standing is not :met { paragraphs.push(shortfall(assembly, gap, outcome.plan, own)) }
  paragraphs.push(effect_table(assembly, gap, outcome.plan, own))
  paragraphs.push(gap_yields(gap, assembly.dimensions, own))
  paragraphs.join("\n")
}

// The paragraph on a gap that misses its target, or nothing if it meets it.
fn shortfall(assembly: Assembly, gap: Gap, plan: Plan, own: GapOutcome) -> Text {
  claim match own.standing {
    :met => result == ""
    :out_of_reach(_) => result.starts_with("THIS GAP'S TARGET IS OUT OF REACH.")
    :too_close_to_call(_) => result.starts_with("THIS GAP'S TARGET IS TOO CLOSE TO CALL.")
  }

  claim if own.standing is :out_of_reach(culprit) | :too_close_to_call(culprit)
      and own.variance > 0 {
    result.contains("Most responsible for the spread: {assembly.dimensions[culprit].name},")
  }

  claim if own.standing is not :met
      and own.variance > 0
      and gap.margins(assembly.dimensions).nearest() <= 0 {
    result.contains("of the variance.\nCheck the nominal sizes")
  }

  (headline, culprit) = match own.standing {
    :met => return ""
    :out_of_reach(at) => ("THIS GAP'S TARGET IS OUT OF REACH.", at)
    :too_close_to_call(at) => ("THIS GAP'S TARGET IS TOO CLOSE TO CALL.", at)
  }

  margins = gap.margins(assembly.dimensions)
  (name, callout) = (assembly.dimensions[culprit].name, plan.callouts[culprit])
  diagnosis = wording.diagnosis(margins, name, callout, own.variance)
  centering = wording.centering(margins, assembly.unit)
  resizable = if centering.is_empty() { "" } else { free_to_resize(assembly, gap) }
  "{headline}\n{diagnosis}{centering}{resizable}"
}

fn free_to_resize(assembly: Assembly, gap: Gap) -> Text {
  var names = List<Text>()
  for at, dimension in assembly.dimensions {
    is_own = gap.effects.has(at) and assembly.gaps.count(each => each.effects.has(at)) == 1
    if is_own and dimension.source is :made(_) { names.push(dimension.name) }
  }

  listed = if names.is_empty() { "none" } else { names.join(", ") }
  "Machined dimensions that are in no other gap: {listed}.\n"
}

fn effect_table(assembly: Assembly, gap: Gap, plan: Plan, own: GapOutcome) -> Text {
  var rows: List<List<Text>> = [["Dimension", "Effect", "Variance"]]
  for at, dimension in assembly.dimensions {
    effect = gap.effects.get(at) else continue
    rows.push([
      dimension.name,
      effect.name,
      wording.share(plan.callouts[at].variance(), own.variance),
    ])
  }

  unicode.format_table(rows, [:left, :left, :right])
}

fn gap_yields(gap: Gap, dimensions: [Dimension], own: GapOutcome) -> Text {
  claim result
    == unicode.format_table(yield_rows(own.yields.normal, "about", own.yields.floor), total_columns)
      + "\n"
      + closing_lines(gap, dimensions, own.yields, own.drawn_yield)

  rows = yield_rows(own.yields.normal, "about", own.yields.floor)
  unicode.format_table(rows, total_columns)
    + "\n"
    + closing_lines(gap, dimensions, own.yields, own.drawn_yield)
}

fn overall_rows(gaps: [GapOutcome]) -> List<List<Text>> {
  // Each figure is the worst case of the gaps' own, and the bell curve's isn't below the floor.
  claim result == yield_rows(
    yields.at_once(gaps.map(own => own.yields.normal)),
    "at most",
    yields.at_once(gaps.map(own => own.yields.floor)),
  )
  claim yields.at_once(gaps.map(own => own.yields.floor))
    <= yields.at_once(gaps.map(own => own.yields.normal))

  normal = yields.at_once(gaps.map(own => own.yields.normal))
  floor = yields.at_once(gaps.map(own => own.yields.floor))
  yield_rows(normal, "at most", floor)
}
