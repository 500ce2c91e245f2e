import ./paths { KeyedList, steps_to }

fn patch_of(path: [Text], action: Action) -> Patch {
  lists = [KeyedList { at: ["fills"], key: :field("id") }]
  Patch { changes: [Change { steps: steps_to(lists, path), action }] }
}

fn put(source: Str, path: [Text], value: Str) -> Text {
  patch_of(path, :put(Value.parse(value))).applied_to(Value.parse(source)).text()
}

fn removed(source: Str, path: [Text]) -> Text {
  patch_of(path, :remove).applied_to(Value.parse(source)).text()
}

fn added(source: Str) -> Text {
  patch_of(["fills", "a"], :add(Value.parse(`{"id":"a"}`))).applied_to(Value.parse(source)).text()
}

const fills = `{"fills":[{"id":"b","red":1},{"id":"a"},{"id":"c"}]}`

test "a field is replaced in place, or added at the end" {
  expect put(`{"b":1,"c":2}`, ["b"], "9") == `{"b":9,"c":2}`
  expect put(`{"b":{"c":2}}`, ["b", "a"], "null") == `{"b":{"c":2,"a":null}}`
  expect put("1", [], "2") == "2"
}

test "an entry is found by its key, or added at the end" {
  expect put(fills, ["fills", "a", "red"], "2")
    == `{"fills":[{"id":"b","red":1},{"id":"a","red":2},{"id":"c"}]}`
  expect put(fills, ["fills", "0"], `{"id":0}`)
    == `{"fills":[{"id":"b","red":1},{"id":"a"},{"id":"c"},{"id":0}]}`
}

test "adding makes a list only where there's none" {
  expect added(each("\{}", `{"fills":null}`, `{"fills":[]}`)) == `{"fills":[{"id":"a"}]}`
  expect added(`{"fills":[{"id":"b"}]}`) == `{"fills":[{"id":"b"},{"id":"a"}]}`
  expect added(each("null", `{"fills":1}`, `{"fills":{}}`)) fails Conflict { misfit: :no_place, .. }
}

test "making an entry's list leaves any list that's there as it is" {
  patch = patch_of(["fills", "a"], :make_list)
  expect patch.applied_to(Value.parse(each("\{}", `{"fills":null}`))).text() == `{"fills":[]}`
  expect patch.applied_to(Value.parse(fills)).text() == fills
  expect patch.applied_to(Value.parse(each("null", `{"fills":1}`, `{"fills":{}}`))) fails Conflict {
    misfit: :no_place,
    ..,
  }
}

test "removing keeps the order of the rest, and what's gone already is no conflict" {
  expect removed(`{"a":1,"b":2,"c":3}`, ["a"]) == `{"b":2,"c":3}`
  expect removed(fills, ["fills", "b"]) == `{"fills":[{"id":"a"},{"id":"c"}]}`
  expect removed(fills, ["fills", "z"]) == fills and removed(fills, ["z"]) == fills
}

fn written(source: Str, path: [Text], action: Action) -> Text {
  patch_of(path, action).applied_to(Value.parse(source)).text()
}

fn with_fills(ids: Str) -> Text {
  entries = ids.char_list().map(id => "\{\"id\":\"{id}\"}")
  "\{\"fills\":[{entries.join(",")}]}"
}

fn restored(source: Str) -> Text {
  written(source, ["fills", "c"], :restore(Value.parse(`{"id":"c"}`), ["a", "b"]))
}

test "a restored entry goes after the nearest one that's there, or else first" {
  expect restored(with_fills("abd")) == with_fills("abcd")
  expect restored(with_fills("bxa")) == with_fills("bcxa")
  expect restored(with_fills("dax")) == with_fills("dacx")
  expect restored(with_fills("xd")) == with_fills("cxd")
  expect restored(with_fills("")) == with_fills("c")
  expect restored(with_fills("axa")) == with_fills("acxa")
}

test "restoring keeps an entry that's there, and needs its list" {
  regained = `{"fills":[{"id":"c","red":1},{"id":"b"}]}`
  expect restored(regained) == regained
  expect restored(each("\{}", `{"fills":null}`, `{"fills":{}}`)) fails Conflict {
    path: ["fills", "c"],
    misfit: :no_place,
  }

  expect written(fills, ["fills", "z"], :restore(Value.parse(`{"id":"b"}`), [])) fails Conflict {
    misfit: :key_changed,
    ..,
  }
}

test "a list that was made goes, or back to null, unless it has other entries" {
  path: List<Text> = ["fills", "a"]
  expect written(with_fills(each("a", "")), path, :withdraw(:missing)) == "\{}"
  expect written(with_fills(each("a", "")), path, :withdraw(:null)) == `{"fills":null}`
  expect written(with_fills(""), path, :unmake_list(:missing)) == "\{}"
  expect written(with_fills(""), path, :unmake_list(:null)) == `{"fills":null}`

  vacancy = each(Vacancy.all)
  expect written(with_fills("ab"), path, :withdraw(vacancy)) == with_fills("b")
  expect written(with_fills("a"), path, :unmake_list(vacancy)) == with_fills("a")
}

test "a list that was made and is gone already is left so, but its record has to be there" {
  vacancy = each(Vacancy.all)
  action = each(Action.withdraw(vacancy), :unmake_list(vacancy))
  gone = each("\{}", `{"fills":null}`)
  expect written(gone, ["fills", "a"], action) == gone
  expect written(
    each("null", `{"fills":1}`, `{"fills":{}}`),
    ["fills", "a"],
    action,
  ) fails Conflict { misfit: :no_place, .. }
}

test "a patch doesn't invent the parts that lead to its field" {
  expect put(each("\{}", `{"a":1}`, `{"a":[1]}`), ["a", "0"], "1") fails Conflict {
    path: ["a", "0"],
    misfit: :no_place,
  }

  expect put(fills, ["fills", "z", "red"], "1") fails Conflict { misfit: :no_place, .. }
  expect removed(fills, []) fails Conflict { misfit: :no_place, .. }
}

test "an entry's key can't be changed" {
  expect put(fills, ["fills", "a", "id"], `"b"`) fails Conflict { misfit: :key_changed, .. }
  expect put(fills, ["fills", each("a", "z")], `{"id":"b"}`) fails Conflict {
    misfit: :key_changed,
    ..,
  }

  expect removed(fills, ["fills", "a", "id"]) fails Conflict { misfit: :key_changed, .. }
}

test "a patch can be sent as JSON" {
  value = each(Value.null, :text("a"), Value.parse(fills))
  vacancy = each(Vacancy.all)
  action = each(
    Action.remove,
    :make_list,
    :put(value),
    :append(value),
    :add(value),
    :restore(value, ["b", "7"]),
    :withdraw(vacancy),
    :unmake_list(vacancy),
  )
  patch = patch_of(["fills", "a"], action)
  expect json.decode<Patch>(json.encode(patch)) == patch
}

test "a change may be skipped unless its first steps lead to something" {
  change = patch_of(["fills", "a", "tint", "red"], :put(:null)).changes[0]
  patch = Patch { changes: [Change { ..change, if_found: 2 }] }
  lacking = Value.parse(each("\{}", `{"fills":null}`, with_fills("b")))
  expect patch.applied_to(lacking) == lacking
  expect patch.applied_to(Value.parse(`{"fills":[{"id":"a","tint":{}}]}`)).text()
    == `{"fills":[{"id":"a","tint":{"red":null}}]}`
  expect patch.applied_to(Value.parse(fills)) fails Conflict { misfit: :no_place, .. }
  expect json.decode<Patch>(json.encode(patch)) == patch
}

test "any other change is saved just as it was before there were such changes" {
  saved = `{"changes":[{"steps":[{"name":"x"}],"action":"remove"}]}`
  expect json.decode<Patch>(saved) == patch_of(["x"], :remove)
  expect json.encode(patch_of(["x"], :remove)) == saved
}
