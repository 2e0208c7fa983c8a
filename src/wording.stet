// The pieces that both reports are made of. Here and in the reports, a piece is whole lines that
// each end with a newline, or else is empty. So joining pieces with "\n" leaves a blank line.
import unicode
import ./dimension { Callout, Dimension }
import ./lengths { Step, Variance, short }
import ./plan { Plan }
import ./stack { Gap, Margins, Percent, Target }
import ./verdict { Verdict }
import ./yields { Yields }

pub fn heading(gap: Gap, dimensions: [Dimension], unit: Str) -> Text {
  limits = "{short(gap.clearance.min)} to {short(gap.clearance.max)} {unit}"
  average = "{exact_length(gap.twice_mean(dimensions))} {unit}"
  "{gap.name}\nClearance {limits}, average gap {average}, target yield {percent(gap.target)}\n"
}

// How a report speaks of its targets. One on a file with gaps takes it that there are several.
pub table Targets | all_of: Str    | one_of: Str {
  single          | "the target"   | "the target"
  several         | "every target" | "a target"
}

pub fn headline(verdict: Verdict, targets: Targets) -> Text {
  match verdict {
    :cheapest => "This plan meets {targets.all_of}, and is proved to be the cheapest that does.\n"
    :not_proved_cheapest | :close_rival =>
      "This plan meets {targets.all_of}, but a cheaper one may exist.\n"
    :out_of_reach => "THE TARGET IS OUT OF REACH with these processes and parts.\n"
    :too_close_to_call =>
      "THE TARGET IS TOO CLOSE TO CALL. The best yield is within a billionth of a point of it.\n"
  }
}

pub fn close_rival(targets: Targets) -> Text {
  "One that costs less is within a billionth of a point of {targets.one_of}, "
    + "which is too close to call.\n"
}

pub const search_stopped = "The exhaustive search stopped at its --proof-limit.\n"
pub const not_a_plan = "Below is the tightest that the shop can do. It isn't a plan to work to.\n"

// Why a gap with this variance misses its target, and what to do. The named dimension varies most.
pub fn diagnosis(margins: Margins, name: Str, callout: Callout, variance: Variance) -> Text {
  claim if variance > 0 { result.contains("Most responsible for the spread: {name},") }

  // No part or process can bring the average inside the clearance. So the only advice after the
  // largest spread is to check the sizes, and that's said at no other time.
  claim result.ends_with(
    "of the variance.\nCheck the nominal sizes before changing any part or process.\n"
  ) == (variance > 0 and (margins.lower <= 0 or margins.upper <= 0))

  if variance == 0 { return outside_clearance(margins) }
  outside_clearance(margins) + blame(name, callout, variance) + remedy(margins, callout)
}

fn outside_clearance(margins: Margins) -> Text {
  if is_inside(margins) { return "" }
  "The average gap isn't inside the clearance, and no tolerance can mend that.\n"
}

fn blame(name: Str, callout: Callout, variance: Variance) -> Text {
  part = share(callout.variance(), variance)
  "Most responsible for the spread: {name}, with {part} of the variance.\n"
}

fn remedy(margins: Margins, callout: Callout) -> Text {
  if not is_inside(margins) {
    return "Check the nominal sizes before changing any part or process.\n"
  }

  match callout.process {
    some(process) => "Its best process, {process}, is already in use.\n"
    none => "It's purchased, so only a different part can improve it.\n"
  }
}

fn is_inside(margins: Margins) -> Bool { margins.nearest() > 0 }

// The line on how to center a gap, or nothing if it's centered.
pub fn centering(margins: Margins, unit: Str) -> Text {
  if margins.lower == margins.upper { return "" }

  shift = (margins.upper - margins.lower) / 2
  change = if shift > 0 { "widen" } else { "narrow" }
  "Changing a nominal size to {change} the gap by {exact_length(shift.abs())} {unit} would center it.\n"
}

const dimension_columns: List<unicode.Align> = [:left, :right, :left, :left, :right, :right]

// `rows` are those of `dimension_rows`, with or without a column for the shares of variance.
pub fn dimension_table(rows: [List<Text>], dimensions: [Dimension]) -> Text {
  claim result.starts_with(unicode.format_table(rows, dimension_columns))

  unicode.format_table(rows, dimension_columns) + footnote(dimensions)
}

fn footnote(dimensions: [Dimension]) -> Text {
  if not dimensions.any(has_assumed_sigma) { return "" }
  "* No sigma was given. Both yields below assume a sixth of the tolerance band.\n"
}

pub fn dimension_rows(dimensions: [Dimension], plan: Plan, step: Step?) -> List<List<Text>> {
  // Each dimension has one row, which shows its own callout, under the right headings.
  claim result.size == 1 + dimensions.size
  claim result[0] == ["Dimension", "Nominal", "Tolerance", "Process", "Cost"]
  claim every i, dimension in dimensions {
    result[1 + i].size == 5 and shows(result[1 + i], dimension, plan.callouts[i], step)
  }

  var rows: List<List<Text>> = [["Dimension", "Nominal", "Tolerance", "Process", "Cost"]]
  for i, dimension in dimensions {
    rows.push(dimension_cells(dimension, plan.callouts[i], step))
  }

  rows
}

// The row starts with the dimension's name, nominal, tolerance as drawn, process and cost.
pub spec fn shows(row: [Text], dimension: Dimension, callout: Callout, step: Step?) -> Bool {
  row.size >= 5
    and row[0] == dimension.name
    and row[1] == short(dimension.nominal)
    and row[2] == tolerance(callout.as_drawn(step))
    and (if callout.process is some(process) {
      row[3] == process
    } else {
      row[3].starts_with("purchased")
    })
    and row[4] == callout.cost.text()
}

fn dimension_cells(dimension: Dimension, callout: Callout, step: Step?) -> List<Text> {
  claim result.size == 5 and shows(result, dimension, callout, step)

  [
    dimension.name,
    short(dimension.nominal),
    tolerance(callout.as_drawn(step)),
    callout.process else if has_assumed_sigma(dimension) { "purchased*" } else { "purchased" },
    callout.cost.text(),
  ]
}

fn tolerance(callout: Callout) -> Text {
  // Neither side is dropped, or shown as the other.
  claim result == "+{short(callout.plus)}/-{short(callout.minus)}"
    or (result == "±{short(callout.plus)}" and callout.plus == callout.minus)

  if callout.plus == callout.minus { return "±{short(callout.plus)}" }
  "+{short(callout.plus)}/-{short(callout.minus)}"
}

fn has_assumed_sigma(dimension: Dimension) -> Bool {
  dimension.source is :purchased(part) and part.sigma is none
}

pub const total_columns: List<unicode.Align> = [:left, :right]

// `hedge` goes before the number of misfits on a bell curve.
pub fn yield_rows(normal: Percent, hedge: Str, floor: Percent) -> List<List<Text>> {
  claim result.size == 2 and result[0].size == 3 and result[1].size == 3
  claim result[0][..2] == ["Yield on a bell curve", "{normal}%"]
  claim result[1][..2] == ["Floor for any distribution", "{floor}%"]

  [
    ["Yield on a bell curve", "{normal}%", "{hedge} {misfits(normal)} in a million don't fit"],
    ["Floor for any distribution", "{floor}%", "at most {misfits(floor)} in a million don't fit"],
  ]
}

// What follows a gap's yields. `drawn_yield` is for parts made only to the tolerances shown.
pub fn closing_lines(
  gap: Gap,
  dimensions: [Dimension],
  yields: Yields,
  drawn_yield: Percent?,
) -> Text {
  claim result
    == bell_curve_note(gap, dimensions, yields) + drawing_warning(gap.target, drawn_yield)

  bell_curve_note(gap, dimensions, yields) + drawing_warning(gap.target, drawn_yield)
}

fn bell_curve_note(gap: Gap, dimensions: [Dimension], yields: Yields) -> Text {
  // The floor assures the target only if it rests on no guess.
  claim result.ends_with("is met even without it, if the parts are independent.\n")
    == (yields.floor >= gap.target and are_sigmas_known(gap, dimensions))

  // The reader is told how much rests on the bell curve, and warned if the target does.
  claim result.starts_with("{yields.normal - yields.floor} points of the yield depend on")
  claim result.ends_with("\n")
  claim if yields.floor < gap.target <= yields.normal {
    result.ends_with("the target isn't assured.\n")
  }

  claim if yields.floor >= gap.target and not are_sigmas_known(gap, dimensions) {
    result.ends_with("the target isn't assured until the sigmas marked * are measured.\n")
  }

  reliance = "{yields.normal - yields.floor} points of the yield depend on assuming a bell curve.\n"
  if yields.normal < gap.target { return reliance }
  if yields.floor < gap.target { return "{reliance}Without it, the target isn't assured.\n" }
  if rests_on_a_guess(gap, dimensions) {
    return "{reliance}Without it, the target isn't assured until the sigmas marked * are measured.\n"
  }

  "{reliance}The target is met even without it, if the parts are independent.\n"
}

// A part at ±0 can't vary, so its sigma is no guess even if it's left out.
fn rests_on_a_guess(gap: Gap, dimensions: [Dimension]) -> Bool {
  for at, dimension in dimensions {
    :purchased(part) = dimension.source else continue
    if gap.effects.has(at) and part.sigma is none and part.band() > 0 { return true }
  }

  false
}

// The file gives a sigma for each of the gap's parts that can vary.
spec fn are_sigmas_known(gap: Gap, dimensions: [Dimension]) -> Bool {
  every at, dimension in dimensions {
    if gap.effects.has(at) and dimension.source is :purchased(part) {
      part.sigma is not none or (part.plus == 0 and part.minus == 0)
    }
  }
}

// This is empty if the tolerances shown are enough.
fn drawing_warning(target: Target, drawn_yield: Percent?) -> Text {
  claim if drawn_yield is some(drawn) and drawn < target {
    result.starts_with("Parts machined only to the tolerances shown would yield {drawn}%")
  } else {
    result == ""
  }

  drawn = drawn_yield else return ""
  if drawn >= target { return "" }

  "Parts machined only to the tolerances shown would yield {drawn}%, "
    + "so keep to the processes named.\n"
}

// Rounded up, as the yields are rounded down.
fn misfits(yield: Percent) -> Text { (100 - yield).units.ceil_div(10).with_commas() }

pub fn share(part: Variance, total: Variance) -> Text {
  if total == 0 { "-" } else { "{(100.0 * F64(part) / F64(total)).to_fixed(1)}%" }
}

fn percent(value: Percent) -> Text { "{value.text().without_trailing_zeros()}%" }

// A length in half-millionths, such as an average gap, in the file's unit.
fn exact_length(half_millionths: i128) -> Text {
  (sign, size) = (if half_millionths < 0 { "-" } else { "" }, half_millionths.abs())
  fraction = 5 * Int(size % 2_000_000)
  "{sign}{size / 2_000_000}.{fraction.zero_pad(7)}".without_trailing_zeros()
}
