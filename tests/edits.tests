import multiedit { Conflict, Number, Selection, Value }
import ./support/helpers { batch_refusal, edited, selected, shown }

fn pair() -> Selection<Int> { selected([`{"x":0.1,"y":1,"radius":4}`, `{"x":7,"y":2}`]) }

test "setting a field leaves a mixed one as it was in each item" {
  expect edited(pair(), [:set(["x"], Value.of(3))]) == `{"x":3,"y":1,"radius":4} {"x":3,"y":2}`
}

test "a field in only some items is set in those, or put in all" {
  expect edited(pair(), [:set(["radius"], Value.of(8))])
    == `{"x":0.1,"y":1,"radius":8} {"x":7,"y":2}`
  expect edited(pair(), [:put(["radius"], Value.of(8))])
    == `{"x":0.1,"y":1,"radius":8} {"x":7,"y":2,"radius":8}`
}

test "a nudge starts from each item's own number" {
  expect edited(pair(), [:nudge(["x"], Number.parse("0.2")), :nudge(["radius"], Number(-5))])
    == `{"x":0.3,"y":1,"radius":-1} {"x":7.2,"y":2}`
}

test "a tag is added to all, once" {
  tagged = selected([`{"tags":["b"]}`, `{"tags":["a","c"]}`, `{"tags":null}`, "\{}"])
  expect edited(tagged, [:add(["tags"], :text("a"))])
    == `{"tags":["b","a"]} {"tags":["a","c"]} {"tags":["a"]} {"tags":["a"]}`
  expect edited(tagged, [:remove(["tags", "a"])])
    == `{"tags":["b"]} {"tags":["c"]} {"tags":null} {}`
}

test "an entry is edited wherever it is in each list, and adding doesn't replace it" {
  lit = selected([
    `{"effects":[{"id":"a","size":1}]}`,
    `{"effects":[{"id":"b"},{"id":"a","size":5}]}`,
  ])
  expect edited(lit, [
    :add(["effects"], Value.parse(`{"id":"a"}`)),
    :nudge(["effects", "a", "size"], Number(1)),
  ]) == `{"effects":[{"id":"a","size":2}]} {"effects":[{"id":"b"},{"id":"a","size":6}]}`
  expect edited(lit, [:put(["effects", "b", "on"], :bool(true))])
    == `{"effects":[{"id":"a","size":1}]} {"effects":[{"id":"b","on":true},{"id":"a","size":5}]}`
}

test "each item gets its own patch, and the view shows the result" {
  var selection = pair()
  patches = selection.apply([:set(["y"], Value.of(2))])
  expect patches.keys() == [0, 1] and patches[1].is_empty()
  expect patches[0].changes.map(change => change.path().join(".")) == ["y"]
  expect shown(selection, ["y"]) == "2"

  // Someone else moved the original in the meantime.
  expect patches[0].applied_to(Value.parse(`{"x":50,"y":1}`)).text() == `{"x":50,"y":2}`
}

test "adding an item's first tag keeps the tags that its original has gained since" {
  var selection = selected([each(`{"w":1}`, `{"w":1,"tags":null}`, `{"w":1,"tags":[]}`)])
  patch = selection.apply([:add(["tags"], :text("final"))])[0]
  expect patch.changes.map(change => change.path().join(".")) == ["tags.final"]
  expect patch.applied_to(Value.parse(`{"w":1,"tags":["urgent"]}`)).text()
    == `{"w":1,"tags":["urgent","final"]}`
  expect patch.applied_to(Value.parse(`{"w":1,"tags":["final","urgent"]}`)).text()
    == `{"w":1,"tags":["final","urgent"]}`
}

test "a patch for a list doesn't fit a record that has taken its place" {
  var selection = selected([`{"tags":["a"]}`])
  patch = selection.apply([each(:add(["tags"], :text("b")), :remove(["tags", "a"]))])[0]
  expect patch.applied_to(Value.parse(`{"tags":{"a":5}}`)) fails Conflict { misfit: :no_place, .. }
}

test "a removed tag is gone, even from a list that had come to hold it twice" {
  twice = Value.parse(`["a","b","a"]`)
  var selection = selected([`{"tags":["a","b"]}`])
  expect edited(selection, [:set(["tags"], twice), :remove(["tags", "a"])]) == `{"tags":["b"]}`

  patch = selection.apply([:remove(["tags", "a"])])[0]
  expect patch.applied_to(Value.parse(`{"tags":["a","b","a"]}`)).text() == `{"tags":["b"]}`
}

test "an edit sees the ones before it" {
  expect edited(selected(["\{}"]), [:put(["z"], Value.of(1)), :nudge(["z"], Number(1))])
    == `{"z":2}`
  expect batch_refusal(pair(), [:remove(["x"]), :nudge(["x"], Number(1))])
    == "no selected item has x"
}

test "an edit that reaches no item is refused" {
  expect batch_refusal(pair(), [:set(["x"], :null), :set(["z"], :null)]) == "no selected item has z"
  expect batch_refusal(pair(), [:put(["x", "y"], :null)]) == "no selected item has x.y"
  expect batch_refusal(selected([]), [:put(["x"], :null)]) == "no selected item has x"
}

test "items that can't take an edit are named, and none changes" {
  odd = selected([`{"x":"wide"}`, `{"x":1}`, `{"x":9e999}`])
  expect batch_refusal(odd, [:nudge(["x"], Number.parse("1e999"))])
    == "0: x isn't a number; 2: x would have too many digits"
  expect batch_refusal(selected(["1"]), [:remove([])]) == "0: the item can't be removed"
}

test "no edit leaves a list that can't be lined up" {
  one = selected([`{"tags":"a","dash":[1],"effects":[{"id":"a"}]}`])
  expect batch_refusal(one, [:add(["tags"], :text("b"))]) == "0: tags isn't a keyed list"
  expect batch_refusal(one, [:add(["dash"], Value.of(2))]) == "0: dash isn't a keyed list"
  expect batch_refusal(one, [:add(["effects"], :null)])
    == "0: effects needs a key of its own for each entry"
  expect batch_refusal(one, [:set(["tags"], Value.parse("[1,1]"))])
    == "0: tags needs a key of its own for each entry"
  expect batch_refusal(one, [:set(["effects", "a", "id"], :text("b"))])
    == "0: effects.a.id would change the key of a list's entry"
}
