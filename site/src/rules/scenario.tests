fn scale_after(flood: Cents) -> Cents {
  var scenario = Scenario { flood: 500_000, scale: 1_000_000, companies: [] }
  scenario.set_flood(flood)
  scenario.scale
}

test "the scale follows a flood only when that leaves its range" {
  expect scale_after(each(0, 50_000, 1_000_000)) == 1_000_000
  expect scale_after(1_000_001) == 5_000_000
  expect scale_after(9_000) == 20_000
  expect scale_after(1) == 1000
  expect scale_after(max_cents) == max_cents
}

const sound =
  `{"flood":5,"scale":9,"failed":[1],"companies":[{"id":0,"name":"P"},{"id":1,"name":"A"}],`
    + `"contracts":[{"id":7,"buyer":0,"seller":1,"terms":{"kind":"slice","from":1,"to":4}},`
    + `{"id":8,"buyer":0,"seller":1,"terms":{"kind":"share","rate":50}}]}`

test "saved text is held to every rule" {
  expect Scenario.read(sound).contracts.size == 2
  expect Scenario.read(sound.replace(`"buyer":0`, `"buyer":1`)) fails Refusal.circular(_)
  expect Scenario.read(sound.replace(`"id":8`, `"id":7`)) fails Refusal.malformed(:repeated_id)
  expect Scenario.read(sound.replace("[1]", "[1,1]")) fails Refusal.malformed(:repeated_id)
  expect Scenario.read(sound.replace("[1]", each("[0]", "[2]"))) fails Refusal.malformed(
    :unknown_company
  )
  expect Scenario.read(sound.replace(`"A"`, `"p"`)) fails Refusal.name_taken("p")
  expect Scenario.read(sound.replace(`"A"`, `" "`)) fails Refusal.blank_name
  expect Scenario.read(sound.replace(`"to":4`, `"to":1`)) fails json.Error { .. }
  expect Scenario.read(sound.replace(`"flood":5`, `"flood":-5`)) fails json.Error { .. }
}
