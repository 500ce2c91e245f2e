import ./paths { KeyedList, steps_to }

fn patch_of(path: [Text], action: Action) -> Patch {
  lists = [KeyedList { at: ["fills"], key: :field("id") }]
  Patch { changes: [Change { steps: steps_to(lists, path), action }] }
}

fn put(source: Str, path: [Text], value: Str) -> Text {
  patch_of(path, :put(Value.parse(value))).applied_to(Value.parse(source)).text()
}

fn removed(source: Str, path: [Text]) -> Text {
  patch_of(path, :remove).applied_to(Value.parse(source)).text()
}

fn added(source: Str) -> Text {
  patch_of(["fills", "a"], :add(Value.parse(`{"id":"a"}`))).applied_to(Value.parse(source)).text()
}

const fills = `{"fills":[{"id":"b","red":1},{"id":"a"},{"id":"c"}]}`

test "a field is replaced in place, or added at the end" {
  expect put(`{"b":1,"c":2}`, ["b"], "9") == `{"b":9,"c":2}`
  expect put(`{"b":{"c":2}}`, ["b", "a"], "null") == `{"b":{"c":2,"a":null}}`
  expect put("1", [], "2") == "2"
}

test "an entry is found by its key, or added at the end" {
  expect put(fills, ["fills", "a", "red"], "2")
    == `{"fills":[{"id":"b","red":1},{"id":"a","red":2},{"id":"c"}]}`
  expect put(fills, ["fills", "0"], `{"id":0}`)
    == `{"fills":[{"id":"b","red":1},{"id":"a"},{"id":"c"},{"id":0}]}`
}

test "adding makes a list only where there's none" {
  expect added(each("\{}", `{"fills":null}`, `{"fills":[]}`)) == `{"fills":[{"id":"a"}]}`
  expect added(`{"fills":[{"id":"b"}]}`) == `{"fills":[{"id":"b"},{"id":"a"}]}`
  expect added(each("null", `{"fills":1}`, `{"fills":{}}`)) fails Conflict { misfit: :no_place, .. }
}

test "making an entry's list leaves any list that's there as it is" {
  patch = patch_of(["fills", "a"], :make_list)
  expect patch.applied_to(Value.parse(each("\{}", `{"fills":null}`))).text() == `{"fills":[]}`
  expect patch.applied_to(Value.parse(fills)).text() == fills
  expect patch.applied_to(Value.parse(each("null", `{"fills":1}`, `{"fills":{}}`))) fails Conflict {
    misfit: :no_place,
    ..,
  }
}

test "removing keeps the order of the rest, and what's gone already is no conflict" {
  expect removed(`{"a":1,"b":2,"c":3}`, ["a"]) == `{"b":2,"c":3}`
  expect removed(fills, ["fills", "b"]) == `{"fills":[{"id":"a"},{"id":"c"}]}`
  expect removed(fills, ["fills", "z"]) == fills and removed(fills, ["z"]) == fills
}

test "a patch doesn't invent the parts that lead to its field" {
  expect put(each("\{}", `{"a":1}`, `{"a":[1]}`), ["a", "0"], "1") fails Conflict {
    path: ["a", "0"],
    misfit: :no_place,
  }

  expect put(fills, ["fills", "z", "red"], "1") fails Conflict { misfit: :no_place, .. }
  expect removed(fills, []) fails Conflict { misfit: :no_place, .. }
}

test "an entry's key can't be changed" {
  expect put(fills, ["fills", "a", "id"], `"b"`) fails Conflict { misfit: :key_changed, .. }
  expect put(fills, ["fills", each("a", "z")], `{"id":"b"}`) fails Conflict {
    misfit: :key_changed,
    ..,
  }

  expect removed(fills, ["fills", "a", "id"]) fails Conflict { misfit: :key_changed, .. }
}

test "a patch can be sent as JSON" {
  value = each(Value.null, :text("a"), Value.parse(fills))
  action = each(Action.remove, :make_list, :put(value), :append(value), :add(value))
  patch = patch_of(["fills", "a"], action)
  expect json.decode<Patch>(json.encode(patch)) == patch
}
