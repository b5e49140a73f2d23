fn lost(lines: [Str]) -> List<Text> {
  history = records.history_of(lines)
  record = records.resolve(history)
  history.filter_map(
    step => find(record, step.change).map(loss => "{step.mod} {loss.cause.name} by {loss.by}")
  )
}

test "mods that agree don't conflict, even with another between them" {
  expect lost(["a SET r x 1", "b SET r x 1"]) == []
  expect lost(["a SET r x 1", "b SET r x 2", "c SET r x 1"]) == ["b overridden by c"]
  expect lost(["a SET r x 1", "b SET r x 1", "c SET r x 2"])
    == ["a overridden by c", "b overridden by c"]
  expect lost(["a ADD r", "a SET r x 1", "b ADD r", "b SET r x 1"]) == []
  expect lost(["a DELETE r", "b DELETE r"]) == []
}

test "list edits conflict only over the same item" {
  expect lost(["a APPEND r l x", "b APPEND r l y", "c REMOVE r l z"]) == []
  expect lost(["a APPEND r l x", "b REMOVE r l x"]) == ["a overridden by b"]
  expect lost(["a REMOVE r l x", "b APPEND r l x"]) == ["a overridden by b"]
}

test "a deletion loses the changes before and after it, apart from removals" {
  expect lost(["a ADD r", "b REMOVE r l x", "c DELETE r", "d SET r x 1"])
    == ["a deleted by c", "d deleted by c"]
}

test "an ADD loses the changes before it, unless they're made again" {
  expect lost(["a SET r x 1", "b DELETE r", "c ADD r"]) == ["a replaced by c", "b overridden by c"]
  expect lost(["a SET r x 1", "b ADD r", "c SET r x 1"]) == []
}
