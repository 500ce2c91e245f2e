import ../tests/support/helpers { add_tag, patched, remove_tag }
import ./draft { draft_of }
import ./edits { Edit }
import ./number { Number }
import ./paths { KeyedList }

const lists: List<KeyedList> = [
  KeyedList { at: [], key: :itself },
  KeyedList { at: ["tags"], key: :itself },
  KeyedList { at: ["effects"], key: :field("id") },
]

// Returns the inverse of a batch's patch, having checked that it gives the item back.
fn inverse_for(source: Str, edits: [Edit]) -> Patch {
  before = Value.parse(source)
  draft = draft_of(before, [], lists, edits)
  inverse = inverse_of(draft.patch, before)
  expect draft.problems.is_empty() and draft.value != before
  expect inverse.applied_to(draft.value) == before
  inverse
}

test "a changed field gets its old value, a removed one returns and an added one goes" {
  inverse = inverse_for(`{"a":{"x":1,"y":1},"b":1}`, [
    :nudge(["a", "x"], Number(1)),
    :nudge(["a", "x"], Number(1)),
    :remove(["b"]),
    :put(["c"], :null),
  ])
  expect inverse.changes.size == 3
  expect patched(inverse, `{"a":{"x":9,"y":9},"c":[9],"d":9}`) == `{"a":{"x":1,"y":9},"d":9,"b":1}`
  expect patched(inverse, `{"a":{},"b":9}`) == `{"a":{"x":1},"b":1}`
}

test "what was set whole comes back whole" {
  inverse = inverse_for(`{"a":{"x":1,"y":1}}`, [:set(["a"], Value.parse(`{"x":2,"y":1}`))])
  expect patched(inverse, `{"a":{"x":2,"y":9}}`) == `{"a":{"x":1,"y":1}}`
  expect patched(inverse_for("1", [:set([], :null)]), `{"a":9}`) == "1"
}

test "a list that was made stays for others' entries, but one that was put doesn't" {
  made = inverse_for(each("\{}", `{"tags":null}`), [add_tag("a"), add_tag("b")])
  expect patched(made, `{"tags":["b","x"]}`) == `{"tags":["x"]}`

  left_empty = inverse_for(each("\{}", `{"tags":null}`), [add_tag("a"), remove_tag("a")])
  expect patched(left_empty, `{"tags":["a"]}`) == `{"tags":["a"]}`

  put = inverse_for("\{}", [:put(["tags"], :list([])), add_tag("a")])
  expect patched(put, `{"tags":["a","x"]}`) == "\{}"
  expect patched(inverse_for("null", [:add([], :text("a"))]), `["x","a"]`) == `["x"]`
}

test "a list that the item had stays, even if it's left empty" {
  expect patched(inverse_for(`{"tags":[]}`, [add_tag("a")]), `{"tags":["a"]}`) == `{"tags":[]}`
}

test "an entry that was moved gets its old place and value, even if it's gone by then" {
  source = `{"effects":[{"id":"a","blur":4},{"id":"b"}]}`
  inverse = inverse_for(source, [
    :remove(["effects", "a"]),
    :add(["effects"], Value.parse(`{"id":"a","blur":5}`)),
  ])
  expect patched(inverse, `{"effects":[{"id":"b"},{"id":"a","blur":9}]}`) == source
  expect patched(inverse, `{"effects":[{"id":"b"}]}`) == source
}

test "an entry goes after one that was regained, wherever that is" {
  inverse = inverse_for(`{"tags":["a","b","c","d"]}`, [remove_tag("b"), remove_tag("c")])
  expect patched(inverse, `{"tags":["a","d","b"]}`) == `{"tags":["a","d","b","c"]}`
}

test "a list's old order is held once, however many entries were removed" {
  source = `{"tags":["a","b","c","d","e","f"]}`
  inverse = inverse_for(source, [remove_tag("e"), remove_tag("c")])
  expect inverse.changes.map(change => change.action)
    == [Action.restore(:text("c"), ["a", "b"]), :restore(:text("e"), ["c", "d"])]
}
