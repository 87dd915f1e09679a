const sample = """
  \{
    "cut": "C1", "style": "TEE", "bundle_size": 4,
    "rolls": [\{"id": "R1", "shade": "A"}, \{"id": "R2", "shade": "B"}],
    "layers": [\{"roll": "R2", "count": 2}, \{"roll": "R1", "count": 1}, \{"roll": "R2", "count": 1}],
    "sizes": [\{"size": "M", "parts": [\{"name": "FRONT", "along": [0, 700], "across": [0, 500]}]}],
    "flaws": [\{"layer": 4, "along": [10, 20], "across": [30, 30]}]
  }
  """

// Returns why the sample is refused once `before` is changed to `after`.
fn refusal(before: Str, after: Str) -> Text {
  _ = read_job(sample.replace(before, after)) catch e { return e.message }
  "accepted"
}

test "layers are listed from the bottom, and a roll may be spread twice" {
  expect read_job(sample).layers.map(layer => layer.roll) == [1, 1, 0, 1]
}

test "rolls have to be told apart" {
  expect refusal(`"id": "R2"`, `"id": "R1"`) == "roll R1 is listed twice"
  expect refusal(`"roll": "R1"`, `"roll": "R3"`) == `roll R3 has layers, but isn't in "rolls"`
}

test "a job has 1 to 999 layers" {
  expect refusal(`"count": 2`, `"count": 997`) == "accepted"
  expect refusal(`"count": 2`, `"count": 998`) == "there are more than 999 layers"
  expect refusal(`"count": 2`, `"count": 0`) == `"layers[0].count": must be 1 to 999`

  spreads = `{"roll": "R2", "count": 2}, {"roll": "R1", "count": 1}, {"roll": "R2", "count": 1}`
  expect refusal(spreads, "") == "there are no layers"
}

test "a flaw lies in one of the job's layers" {
  expect read_job(sample).layers.map(layer => layer.flaws.size) == [0, 0, 0, 1]
  expect read_job(sample).layers[3].flaws == [Flaw { along: (10, 20), across: (30, 30) }]
  expect refusal(`"layer": 4`, `"layer": 5`) == "a flaw is in layer 5, but the top layer is 4"
  expect refusal("[10, 20]", "[20, 10]") == `"flaws[0].along": must not end before it starts`
}

test "a bad field is named" {
  expect refusal("[0, 700]", "[700, 700]") == `"sizes[0].parts[0]": must have a length and a width`
  expect refusal(`"B"`, `"B "`).starts_with(`"rolls[1].shade": must be 1 to 12 printable`)
  expect refusal(`"bundle_size": 4`, `"bundle_size": 0`).contains("bundle_size")
  expect refusal(`"cut"`, `"colour": "red", "cut"`)
    == "line 2: the name at column 3 isn't allowed here"
}

test "a damaged record never causes a panic" (position: u16, new_byte: u8?) {
  var source = copy sample.bytes
  at = Int(position) % source.size
  if new_byte is some(byte) { source[at] = byte } else { source.truncate(at) }
  _ = read_job(source) catch _ { return }
}
