const lists: List<KeyedList> = [
  KeyedList { at: ["tags"], key: :itself },
  KeyedList { at: ["fills"], key: :field("id") },
  KeyedList { at: ["fills", "*", "stops"], key: :field("at") },
]

fn found(path: [Text]) -> Text? {
  shape =
    Value.parse(`{"tags":["a.b"],"dash":[4,2],"fills":[{"id":7,"stops":[{"at":0.50,"red":9}]}]}`)
  find(shape, steps_to(lists, path))?.text()
}

test "a path goes through fields and keyed entries" {
  expect found(["tags", "a.b"]) == `"a.b"`
  expect found(["fills", "7", "stops", "0.5", "red"]) == "9"
  expect found(["dash"]) == "[4,2]"
}

test "a path finds nothing in a plain value or a list with no key" {
  expect found(["size"]) is none
  expect found(["fills", "0"]) is none
  expect found(["fills", "7", "id", "x"]) is none
  expect found(["dash", each("0", "4")]) is none
}

test "the first declaration that fits gives the key" {
  both = [KeyedList { at: ["a"], key: :itself }, KeyedList { at: ["*"], key: :field("id") }]
  expect key_at(both, ["a"]) == :itself and key_at(both, ["b"]) == :field("id")
  expect key_at(both, []) is none and key_at(both, ["a", "b"]) is none
}

fn bad_list(source: Str) -> Text? {
  find_bad_keys(Value.parse(source), lists).map(path => path_text(path))
}

test "a keyed list with a missing or repeated key is found" {
  expect bad_list(`{"tags":["a","b"],"dash":[4,4],"fills":null}`) is none
  expect bad_list(each(`{"tags":["a","a"]}`, `{"tags":[1,"1"]}`, `{"tags":[null]}`)) == "tags"
  expect bad_list(each(`{"fills":[{}]}`, `{"fills":["a"]}`, `{"fills":[{"id":[]}]}`)) == "fills"
  expect bad_list(`{"fills":[{"id":1},{"id":2,"stops":[{"at":1},{"at":1.0}]}]}`) == "fills.2.stops"
}

test "a bad list inside another isn't named by a path that could mean either of two entries" {
  twins = Value.parse(`{"fills":[{"id":1,"stops":[]},{"id":1,"stops":[null]}]}`)
  expect find_bad_keys(twins, each(lists, lists.reversed())) is some(["fills"])
}
