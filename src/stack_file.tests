import ./dimension { Offer, Process }
import ./lengths { Length }
import ./refusal { InvalidFile }
import ./stack { Margins }

const sample = """
  \{
    "name": "Pulley",
    "clearance": \{"min": 0.1, "max": 0.5},
    "target_yield": 99.73,
    "processes": [\{"name": "turn", "sigma": 0.03}, \{"name": "grind", "sigma": 0.004, "tightest": 0.02}],
    "dimensions": [
      \{"name": "shaft", "nominal": 15.2, "effect": "opens", "costs": \{"turn": 2, "grind": 6.5}},
      \{"name": "bearing", "nominal": 15, "effect": "closes", "purchased": \{"plus": 0, "minus": 0.12}}
    ]
  }
  """

// What's wrong with the sample once `before` has been changed to `after`.
fn problem(before: Str, after: Str) -> Text {
  _ = read(sample.replace(before, after)) catch e { return e.message }
  "nothing"
}

test "a stack is read with its processes and purchased parts" {
  pulley = read(sample)
  expect pulley.gap.name == "Pulley" and pulley.unit == "mm" and pulley.gap.target == 99.73
  expect pulley.dimensions[0].source == :made([
    Offer { process: Process { name: "turn", sigma: 0.03 }, cost: 2 },
    Offer { process: Process { name: "grind", sigma: 0.004, tightest: 0.02 }, cost: 6.5 },
  ])
  expect pulley.dimensions[1].source == :purchased(Purchase { plus: 0, minus: 0.12 })

  // The average gap is 15.2 - 14.94 = 0.26.
  expect pulley.margins() == Margins { lower: 2 * 160_000, upper: 2 * 240_000 }
}

// The claims take the fields' names and defaults from the types, so those are pinned here.
test "each of a supplier's figures is read by its name, and only sigma and cost may be left out" {
  in_full = read(sample.replace(`"plus": 0,`, `"cost": 4, "sigma": 0.02, "plus": 0.01,`))
  expect in_full.dimensions[1].source
    == :purchased(Purchase { plus: 0.01, minus: 0.12, sigma: 0.02, cost: 4 })
  expect read(sample).dimensions[1].source
    == :purchased(Purchase { plus: 0, minus: 0.12, sigma: none, cost: 0 })
  expect problem(`"plus": 0, `, "").contains("plus")
  expect problem(`, "minus": 0.12`, "").contains("minus")
}

test "nothing that the plan depends on is guessed when it's missing" {
  expect problem(`, "sigma": 0.03`, "").contains("sigma")
  expect problem(`"nominal": 15.2, `, "").contains("nominal")
  expect problem(`"effect": "opens", `, "").contains("effect")
  expect problem(`"min": 0.1, `, "").contains("min")
  expect problem(`"target_yield": 99.73,`, "").contains("target_yield")
}

test "a purchased part can't also be given a process" {
  expect problem(`"purchased"`, `"costs": {"grind": 1}, "purchased"`)
    == `the dimension "bearing" needs "costs" or "purchased", but not both`
}

test "each dimension needs a way to be made that the shop has" {
  expect problem(`"grind": 6.5`, `"lap": 6.5`)
    == `the dimension "shaft" uses the unknown process "lap"`
  expect problem(`"turn": 2, "grind": 6.5`, "") == `the dimension "shaft" has no process to make it`
  expect problem(`, "costs": {"turn": 2, "grind": 6.5}`, "")
    == `the dimension "shaft" needs "costs" or "purchased", but not both`
}

test "names have to be clear" {
  expect problem(`"bearing"`, `"shaft"`) == `the dimension "shaft" is listed twice`
  expect problem(`"name": "grind"`, `"name": "turn"`) == `the process "turn" is listed twice`
  expect problem(`"grind": 6.5`, `"turn": 6.5`)
    == `the dimension "shaft" can't be read: "dimensions[0].costs.*, line 7": appears twice`

  name = each(" ", `a\nb`, `a\tb`, `a\rb`, `\u001b[2J`)
  expect problem("bearing", name)
    == "the dimension \"{name}\" can't be read: "
      + `"dimensions[1].name": must be one line of text that isn't blank`
}

test "a stray space doesn't make a second process of the same name" {
  expect problem("grind", "turn ") == `the process "turn " is listed twice`
}

// What's wrong with the sample once both its processes, or both its dimensions, have these names.
fn problem_with_names(first: Str, second: Str) -> Text {
  (one, other) = each(("turn", "grind"), ("shaft", "bearing"))
  _ = read(sample.replace(one, first).replace(other, second)) catch e { return e.message }
  "nothing"
}

test "names are the same if they differ only in what can't be seen" {
  before = each("", " ", `\ufeff`)
  letter = each("é", `e\u0301`)
  space = each(" ", `\u00a0`, `\u00ad `)
  after = each("", " ", `\u00a0`, ` \u200b`)
  expect problem_with_names("café 2  ", "{before}caf{letter}{space}2{after}")
    .ends_with("is listed twice")
}

// On a drawing, D and d are often a part's two diameters.
test "names that look different are different" {
  expect problem_with_names("d 2", each("D 2", "d2", "d ²", "ď 2")) == "nothing"
}

test "a misspelled limit isn't ignored" {
  expect problem("tightest", "tighest")
    == `"processes[1]": line 5: tighest isn't allowed here. Did you mean tightest?`
}

test "numbers out of range are refused, and none is rounded" {
  expect problem("99.73", each("0.9973", "50", "100"))
    == `"target_yield": must be a percentage above 50 and below 100`
  expect problem("0.5", "0.1") == `"clearance": min must be below max`
  expect problem("0.03", "-0.03")
    == `the process "turn" can't have a sigma of -0.03: it must be at least 0.000001 and at most 1000000`
  expect problem("0.03", "0.0300001")
    == `"processes[0].sigma": must have at most 6 digits after the point`
  expect problem("6.5", "-1")
    == `the dimension "shaft" can't be read: "dimensions[0].costs.*, line 7": must be 0 to 1000000000`
}

// What's wrong with the sample once its bearing has these figures.
fn problem_with_bearing(plus: Extent, minus: Extent, sigma: Length?) -> Text {
  given = if sigma is some(number) { `, "sigma": ` + number.text() } else { "" }
  problem(`"plus": 0, "minus": 0.12`, "\"plus\": {plus}, \"minus\": {minus}{given}")
}

test "a part's band is both sides of its tolerance, and half of it isn't rounded up" {
  expect problem_with_bearing(0.02, 0.1, each(0.000001, 0.06)) == "nothing"
  expect problem_with_bearing(0.02, 0.100001, 0.060001)
    .ends_with("in a band of 0.120001: it must be 0.000001 to 0.06, or may be left out")
  expect problem_with_bearing(1_000_000, 1_000_000, 1_000_000) == "nothing"
}

test "a part at ±0 has a sigma of 0 or none" {
  expect problem_with_bearing(0, 0, each(0, none)) == "nothing"
  expect problem_with_bearing(0, 0, -0.000001).ends_with("it must be 0, or may be left out")
  expect problem_with_bearing(0, 0, 0.000001)
    == `the dimension "bearing" can't have a sigma of 0.000001 in a band of 0: it must be 0, or may be left out`
}

test "a band that's too narrow for any sigma is accepted without one" {
  expect problem_with_bearing(0.000001, 0, none) == "nothing"
  expect problem_with_bearing(0.000001, 0, each(0, 0.000001))
    .ends_with("in a band of 0.000001: no sigma of six places fits, but it may be left out")
}

test "a part's limits aren't guessed if neither its sigma nor its band can be read" {
  expect problem(`"plus": 0`, `"sigma": 1e30, "plus": -1`)
    == `the dimension "bearing" can't be read: "dimensions[1].purchased.sigma": is out of range`
}

test "a process is named before a dimension, wherever it is in the file" {
  file = `{"name": "x", "clearance": {"min": 0, "max": 1}, "target_yield": 90, "dimensions": [{"name": "pin", "nominal": 1, "effect": "opens", "purchased": {"plus": 0, "minus": 0, "sigma": 1}}], "processes": [{"name": "turn", "sigma": 0}, {"name": "bore", "sigma": 0}]}`
  expect read(file) fails InvalidFile {
    message: `the process "turn" can't have a sigma of 0: it must be at least 0.000001`,
  }
}

test "an empty stack is refused" {
  empty = `{"name": "x", "clearance": {"min": 0, "max": 1}, "target_yield": 90, "dimensions": []}`
  expect read(empty) fails InvalidFile { message: "the stack has no dimensions" }
}

test "a damaged file is read or refused, and never crashes" (position: u16, new_byte: u8?) {
  var bytes = copy sample.bytes
  index = Int(position) % bytes.size
  if new_byte is some(byte) { bytes[index] = byte } else { bytes.truncate(index) }
  _ = read(bytes) catch e { expect not e.message.is_empty() }
}
