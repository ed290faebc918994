const sound =
  `{"flood":5,"scale":9,"failed":[1],"companies":[{"id":0,"name":"P"},{"id":1,"name":"A"}],`
    + `"contracts":[{"id":7,"buyer":0,"seller":1,"terms":{"kind":"slice","from":1,"to":4}},`
    + `{"id":8,"buyer":0,"seller":1,"terms":{"kind":"share","rate":50}}]}`

test "saved text is held to every rule" {
  expect Checked.read(sound).market.contracts.size == 2
  expect Checked.read(sound.replace(`"buyer":0`, `"buyer":1`)) fails Refusal.circular(_)
  expect Checked.read(sound.replace(`"id":8`, `"id":7`)) fails Refusal.malformed(:repeated_id)
  expect Checked.read(sound.replace("[1]", "[1,1]")) fails Refusal.malformed(:repeated_id)
  expect Checked.read(sound.replace("[1]", each("[0]", "[2]"))) fails Refusal.malformed(
    :unknown_company
  )
  expect Checked.read(sound.replace(`"A"`, `"p"`)) fails Refusal.name_taken("p")
  expect Checked.read(sound.replace(`"A"`, `" "`)) fails Refusal.blank_name
  expect Checked.read(sound.replace(`"to":4`, `"to":1`)) fails json.Error { .. }
  expect Checked.read(sound.replace(`"flood":5`, `"flood":-5`)) fails json.Error { .. }
}
