const gearbox_gaps: Str = embed "../samples/gearbox_gaps.json"

test "a file has a clearance or gaps, and not both" {
  expect read(each(`{"gaps": []}`, `{"gaps": null}`, "\u{feff}" + gearbox_gaps)) == :assembly
  expect read(`{"clearance": {}}`) == :stack
  expect read(
    each(
      `{"name": "x"}`,
      `{"unit": 1, "drawing_step": 0, "target_yield": 1, "processes": [{"x": 1}], "dimensions": 1}`,
      `{"gaps": [], "clearance": {}, "play": 1}`,
      `{"gaps": [], "clearance": {}}`,
      `{"gaps": null, "clearance": {}}`,
      `{"gaps": [], "clearance": null}`,
    )
  ) fails InvalidFile { message: `the file needs "clearance" or "gaps", but not both` }
}

test "in a file with neither, the first unknown field is named, whatever else is wrong" {
  (file, message) = each(
    (`{"clearence": {}}`, "clearence isn't allowed here. Did you mean clearance?"),
    (`{"name": 1, "name": 2, "gasp": null}`, "gasp isn't allowed here. Did you mean gaps?"),
    (`{"clearance ": {}}`, `"clearance " isn't allowed here. Did you mean clearance?`),
    (`{"drawing_stp": 1}`, "drawing_stp isn't allowed here. Did you mean drawing_step?"),
    (`{"dimensions": [{"x": 1}], "play": {}, "gasp": []}`, "play isn't allowed here"),
    (`{"Spiel größe": {}}`, `"Spiel größe" isn't allowed here`),
    (`{"": {}}`, `"" isn't allowed here`),
  )
  problem = {
    _ = read(file)
    "nothing"
  } catch e {
    e.message
  }

  expect problem == message
}
