// The report on a stack.
import unicode
import ./plan { Plan }
import ./planner { Outcome, Progress }
import ./stack { Stack }
import ./wording { closing_lines, dimension_table, heading, shows, total_columns, yield_rows }

pub fn report(stack: Stack, outcome: Outcome) -> Text {
  // The sections' own claims say what's in them. This says that they reach the reader as they are.
  claim result
    == heading(stack.gap, stack.dimensions, stack.unit)
      + "\n"
      + verdict(stack, outcome)
      + "\n"
      + dimension_table(rows_with_shares(stack, outcome.plan), stack.dimensions)
      + "\n"
      + totals(outcome)
      + "\n"
      + closing_lines(stack.gap, stack.dimensions, outcome.yields, outcome.drawn_yield)

  [
    heading(stack.gap, stack.dimensions, stack.unit),
    verdict(stack, outcome),
    dimension_table(rows_with_shares(stack, outcome.plan), stack.dimensions),
    totals(outcome),
    closing_lines(stack.gap, stack.dimensions, outcome.yields, outcome.drawn_yield),
  ].join("\n")
}

fn verdict(stack: Stack, outcome: Outcome) -> Text {
  claim match outcome.finding {
    :cheapest(_) =>
      result.starts_with("This plan meets the target, and is proved to be the cheapest")
    :not_proved_cheapest(_) | :close_rival => result.starts_with(
      "This plan meets the target, but a cheaper one may exist."
    ) and not result.contains("cheapest")
    :out_of_reach(_) => result.starts_with("THE TARGET IS OUT OF REACH")
    :too_close_to_call(_) => result.starts_with("THE TARGET IS TOO CLOSE TO CALL")
  }

  claim if outcome.finding is :out_of_reach(culprit) | :too_close_to_call(culprit)
      and outcome.plan.variance > 0 {
    result.contains("Most responsible for the spread: {stack.dimensions[culprit].name},")
  }

  claim if outcome.finding is :out_of_reach(_) | :too_close_to_call(_)
      and outcome.plan.variance > 0
      and stack.margins().nearest() <= 0 {
    result.contains("of the variance.\nCheck the nominal sizes")
  }

  // A table that misses the target is never left to pass for a plan.
  claim if outcome.finding is :out_of_reach(_) | :too_close_to_call(_) {
    result.ends_with("It isn't a plan to work to.\n")
  }

  wording.headline(outcome.finding.verdict(), :single) + match outcome.finding {
    :cheapest(progress) =>
      "{costs_so_far(progress)}, and an exhaustive search {outcome.plan.cost}.\n"
    :not_proved_cheapest(progress) => "{costs_so_far(progress)}. {wording.search_stopped}"
    :close_rival => wording.close_rival(:single)
    :out_of_reach(culprit) | :too_close_to_call(culprit) => shortfall(stack, outcome, culprit)
  }
}

fn costs_so_far(progress: Progress) -> Text {
  // With no "pe", this can't hold the word "cheapest".
  claim every i in 1..result.size { not (result[i - 1] == 'p' and result[i] == 'e') }

  "Tightening gave a cost of {progress.tightened}, swaps {progress.swapped}"
}

fn shortfall(stack: Stack, outcome: Outcome, culprit: Size) -> Text {
  claim result.ends_with("It isn't a plan to work to.\n")

  (name, callout) = (stack.dimensions[culprit].name, outcome.plan.callouts[culprit])
  margins = stack.margins()
  wording.diagnosis(margins, name, callout, outcome.plan.variance)
    + wording.centering(margins, stack.unit)
    + wording.not_a_plan
}

fn rows_with_shares(stack: Stack, plan: Plan) -> List<List<Text>> {
  // Each dimension has one row, which shows its own callout, under the right headings.
  claim result.size == 1 + stack.dimensions.size
  claim result[0] == ["Dimension", "Nominal", "Tolerance", "Process", "Cost", "Variance"]
  claim every i, dimension in stack.dimensions {
    result[1 + i].size == 6
      and shows(result[1 + i], dimension, plan.callouts[i], stack.drawing_step)
  }

  var rows = wording.dimension_rows(stack.dimensions, plan, stack.drawing_step)
  rows[0].push("Variance")
  for i in 0..stack.dimensions.size {
    rows[1 + i].push(wording.share(plan.callouts[i].variance(), plan.variance))
  }

  rows
}

fn totals(outcome: Outcome) -> Text {
  claim result == unicode.format_table(total_rows(outcome), total_columns)

  unicode.format_table(total_rows(outcome), total_columns)
}

fn total_rows(outcome: Outcome) -> List<List<Text>> {
  claim result.size == 3
  claim result[0] == ["Total cost", "{outcome.plan.cost}"]
  claim result[1][..2] == ["Yield on a bell curve", "{outcome.yields.normal}%"]
  claim result[2][..2] == ["Floor for any distribution", "{outcome.yields.floor}%"]

  cost: List<List<Text>> = [["Total cost", outcome.plan.cost.text()]]
  cost + yield_rows(outcome.yields.normal, "about", outcome.yields.floor)
}
