fn differ(first: [Str], second: [Str]) -> Bool {
  between(records.resolve(records.history_of(first)), records.resolve(records.history_of(second)))
    is not none
}

test "who supplies a value, or adds or deletes a record, is no difference" {
  change = each("SET r x 1", "APPEND r l x", "REMOVE r l x", "ADD r", "DELETE r")
  expect not differ(["a {change}"], ["b {change}"])
  expect differ(["a {change}"], [])
}

test "the order of a list's items is no difference" {
  expect not differ(["a APPEND r l x", "b APPEND r l y"], ["b APPEND r l y", "a APPEND r l x"])
}

test "removing an item that an added record never had is no difference" {
  expect not differ(["a ADD r", "b REMOVE r l x"], ["b REMOVE r l x", "a ADD r"])
}

test "a reference differs from a text with the same spelling" {
  expect differ(["a SET r x @bob"], [each("a SET r x bob", `a SET r x "@bob"`)])
}
