import ./file_kind

const end_play = `{"name": "end play", "clearance": {"min": 0.17, "max": 0.35}, "opens": ["shaft"], "closes": ["bearing"]}`
const seal_gap = `{"name": "seal gap", "clearance": {"min": 0.1, "max": 0.4}, "target_yield": 90, "opens": ["hub"], "closes": ["shaft"]}`

const sample = """
  \{
    "name": "Pulley",
    "target_yield": 99.73,
    "processes": [\{"name": "turn", "sigma": 0.03}],
    "dimensions": [
      \{"name": "shaft", "nominal": 15.2, "costs": \{"turn": 2}},
      \{"name": "bearing", "nominal": 15, "purchased": \{"plus": 0, "minus": 0.12}},
      \{"name": "hub", "nominal": 15.4, "costs": \{"turn": 3}}
    ],
    "gaps": [{end_play}, {seal_gap}]
  }
  """

// What's wrong with the sample once `before` has been changed to `after`.
fn problem(before: Str, after: Str) -> Text {
  _ = read(sample.replace(before, after)) catch e { return e.message }
  "nothing"
}

test "a dimension can open one gap and close another" {
  pulley = read(sample)
  expect pulley.name == "Pulley" and pulley.unit == "mm"
  expect pulley.gaps.map(gap => gap.name) == ["end play", "seal gap"]
  expect pulley.gaps[0].effects == Map.of_pairs([(0, Effect.opens), (1, Effect.closes)])
  expect pulley.gaps[1].effects == Map.of_pairs([(0, Effect.closes), (2, Effect.opens)])
}

test "a gap with no target takes the file's, which is otherwise optional" {
  expect read(sample).gaps[0].target == 99.73 and read(sample).gaps[1].target == 90

  untargeted = sample.replace(`"target_yield": 99.73,`, "")
  expect read(untargeted) fails InvalidFile {
    message: `the gap "end play" has no target_yield, and neither has the file`,
  }

  expect read(untargeted.replace("0.35},", `0.35}, "target_yield": 80,`)).gaps[0].target == 80
}

test "either list may be empty or left out, but not both" {
  expect problem(`, "closes": ["shaft"]`, each("", `, "closes": []`)) == "nothing"
  expect problem(`"opens": ["shaft"], `, each("", `"opens": [], `)) == "nothing"
  expect problem(`, "opens": ["hub"], "closes": ["shaft"]`, each("", `, "opens": [], "closes": []`))
    == `the gap "seal gap" has no dimensions`
}

test "there has to be a gap, and each dimension has to be in one" {
  expect problem("{end_play}, {seal_gap}", "") == "the list of gaps is empty"
  expect problem(`["bearing"]`, "[]") == `the dimension "bearing" is in no gap`
}

test "a gap's name follows the rules for names" {
  expect problem("seal gap", "end play") == `the gap "end play" is listed twice`
  expect problem("seal gap", each("end play ", `end\u00a0play`, `end play\u200b`))
    .ends_with("is listed twice")
  expect problem("seal gap", each("End play", "shaft")) == "nothing"
  expect problem("seal gap", each(" ", `a\nb`)).ends_with("one line of text that isn't blank")
}

test "a gap names known dimensions, once each" {
  unknown = each("hob", "Hub", "hub ")
  expect problem(`["hub"]`, "[\"hub\", \"{unknown}\"]")
    == "the gap \"seal gap\" names the unknown dimension \"{unknown}\""
  expect problem(`["hub"]`, each(`["hub", "shaft"]`, `["shaft", "shaft", "hub"]`))
    == `the gap "seal gap" names the dimension "shaft" twice`
}

test "an effect is refused, whatever it says" {
  effect = each(`"opens"`, `"sideways"`, "null")
  expect problem("15.4,", "15.4, \"effect\": {effect},")
    == `the dimension "hub" can't have an effect in a file with gaps`
}

test "a stack's limits apply, and the gap or dimension that breaks one is named" {
  expect problem("90", each("50", "100"))
    == `the gap "seal gap" can't be read: "gaps[1].target_yield": must be a percentage above 50 and below 100`
  expect problem("0.35", "0.17")
    == `the gap "end play" can't be read: "gaps[0].clearance": min must be below max`
  expect problem(`"closes": ["shaft"]`, `"close": ["shaft"]`)
    .starts_with(`the gap "seal gap" can't`)
  expect problem("15.4", "-1").starts_with(`the dimension "hub" can't be read`)
  expect problem("99.73", "0.9973") == `"target_yield": must be a percentage above 50 and below 100`
  expect problem("0.03", "0").starts_with(`the process "turn" can't have a sigma of 0`)
  expect problem("0.12", `0.12, "sigma": 0`)
    .starts_with(`the dimension "bearing" can't have a sigma`)
  expect problem(`"name": "hub"`, `"name": "shaft"`) == `the dimension "shaft" is listed twice`
}

test "an unknown field that only looks like a position blames no gap" {
  expect problem(`"gaps"`, `"gaps[1]": 0, "gaps"`).starts_with("line 10: ")
}

test "a damaged file is read or refused, and never crashes" (position: u16, new_byte: u8?) {
  var bytes = copy sample.bytes
  index = Int(position) % bytes.size
  if new_byte is some(byte) { bytes[index] = byte } else { bytes.truncate(index) }
  _ = (file_kind.read(bytes) is :assembly and read(bytes).gaps.size > 0) catch e {
    expect not e.message.is_empty()
  }
}
