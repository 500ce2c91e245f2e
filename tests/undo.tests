import json
import multiedit { Edit, Limit, Number, Patch, Rule, Selection, Value }
import ./support/helpers {
  add_effect, add_tag, holds, lists, nudge, patched, redo_refusal, redone, select_limited, selected,
  shown, undo_refusal, undone,
}

test "each item gets its own value back, and only a batch that changes something is a step" {
  var selection = selected([`{"fill":"red","w":10}`, `{"fill":"blue","w":20}`])
  green = Edit.set(["fill"], :text("green"))
  _ = selection.apply([green])
  _ = selection.apply([nudge("w", 5)])
  _ = undone(edit selection)
  expect holds(selection) == `{"fill":"green","w":10} {"fill":"green","w":20}`
  _ = undone(edit selection)
  expect holds(selection) == `{"fill":"red","w":10} {"fill":"blue","w":20}`
  expect shown(selection, ["fill"]) == "mixed"
  expect not selection.can_undo() and selection.undo() is none

  _ = redone(edit selection)
  expect shown(selection, ["fill"]) == `"green"`
  expect selection.apply([nudge("fill", 1)]) fails :offenders(_)
  _ = selection.apply([green])
  expect selection.can_redo()
  _ = selection.apply([:set(["w"], Value.of(0))])
  expect not selection.can_redo() and selection.redo() is none
}

test "an added tag goes with the list that it made, and an item that had it keeps it" {
  sources = [`{"tags":["final"]}`, `{"tags":["ui"]}`, "\{}", `{"tags":null}`]
  var selection = selected(sources)
  _ = selection.apply([:add(["tags"], :text("final"))])
  patches = undone(edit selection)
  expect patches.keys() == [1, 2, 3] and holds(selection) == sources.join(" ")
  expect patched(patches[2], `{"tags":["final"]}`) == "\{}"
  expect patched(patches[2], `{"tags":["final","new"]}`) == `{"tags":["new"]}`
}

test "removed entries return after the nearest that was ahead of them" {
  var selection = selected([`{"tags":["a","b","c","d"]}`])
  _ = selection.apply([:remove(["tags", "c"]), :remove(["tags", "b"])])
  original = undone(edit selection)[0]
  patch = each(original, json.decode<Patch>(json.encode(original)))
  expect patched(patch, `{"tags":["a","d"]}`) == `{"tags":["a","b","c","d"]}`
  expect patched(patch, `{"tags":["d","x","a"]}`) == `{"tags":["d","x","a","b","c"]}`
  expect patched(patch, `{"tags":["x","d"]}`) == `{"tags":["b","c","x","d"]}`
}

test "a key that was regained stays untouched, and an entry that was moved goes back" {
  source = `{"effects":[{"id":"shadow","blur":4},{"id":"glow"}]}`
  regained = `{"effects":[{"id":"glow"},{"id":"shadow","blur":9}]}`
  remove = Edit.remove(["effects", "shadow"])
  var selection = selected([source])
  _ = selection.apply([remove])
  expect patched(undone(edit selection)[0], regained) == regained

  _ = selection.apply([remove, :add(["effects"], Value.parse(`{"id":"shadow","blur":4}`))])
  expect holds(selection) == `{"effects":[{"id":"glow"},{"id":"shadow","blur":4}]}`
  _ = undone(edit selection)
  expect holds(selection) == source
}

test "a list that takes the place of a removed null is written whole" {
  var selection = selected([`{"tags":null}`])
  _ = selection.apply([:remove(["tags"]), add_tag("b")])
  expect patched(undone(edit selection)[0], `{"tags":["b","x"]}`) == `{"tags":null}`
  expect patched(redone(edit selection)[0], `{"tags":["x"]}`) == `{"tags":["b"]}`
}

test "an entry that was set where it stood, and has been removed since, comes back last" {
  var selection = selected([`{"effects":[{"id":"a","blur":1},{"id":"b"}]}`])
  _ = selection.apply([:set(["effects", "a"], Value.parse(`{"id":"a","blur":2}`))])
  expect patched(undone(edit selection)[0], `{"effects":[{"id":"b"},{"id":"c"}]}`)
    == `{"effects":[{"id":"b"},{"id":"c"},{"id":"a","blur":1}]}`
}

test "undo removes an added key, even if the original had kept its own entry there" {
  theirs = `{"effects":[{"id":"glow","blur":9}]}`
  var selection = selected([`{"effects":[]}`])
  expect patched(selection.apply([add_effect(`{"id":"glow","blur":1}`)])[0], theirs) == theirs
  selection.select(0, Value.parse(theirs))
  _ = undone(edit selection)
  expect holds(selection) == `{"effects":[]}`
  _ = redone(edit selection)
  expect holds(selection) == `{"effects":[{"id":"glow","blur":1}]}`
}

test "a step's items get their patches whether or not they're still selected" {
  var selection = selected([`{"x":1,"y":1}`, `{"x":2,"y":2}`])
  made = selection.apply([nudge("x", 10)])
  selection.clear()
  selection.select(0, Value.parse(`{"x":11,"y":7}`))
  selection.select(2, Value.parse(`{"x":11}`))
  patches = undone(edit selection)
  expect patches.keys() == [0, 1] and selection.ids() == [0, 2]
  expect holds(selection) == `{"x":1,"y":7} {"x":11}`
  expect patched(patches[1], `{"x":99,"y":3}`) == `{"x":2,"y":3}`

  again = redone(edit selection)
  expect patched(again[1], `{"x":2,"y":3}`) == `{"x":12,"y":3}`
  expect again == made and undone(edit selection) == patches
}

test "mending a value can be undone, under the limit that the item had then" {
  var selection = selected([])
  select_limited(edit selection, 0, `{"w":60,"y":1}`, ["w"], :at_most(Number(48)))
  _ = selection.apply([:set(["w"], Value.of(40))])
  select_limited(edit selection, 0, `{"w":40,"y":2}`, ["w"], :at_most(Number(50)))
  expect undo_refusal(selection) == "0: w must be at most 50"
  select_limited(edit selection, 0, `{"w":40,"y":2}`, ["*"], :at_most(Number(48)))
  expect undo_refusal(selection) == "0: w must be at most 48"

  select_limited(edit selection, 0, `{"w":40,"y":2}`, ["w"], :at_most(Number(48)))
  _ = undone(edit selection)
  expect holds(selection) == `{"w":60,"y":2}`
}

// Edits an item, selects it again with the same limit, and tries to undo.
fn undoing(before: Str, at: [Text], rule: Rule, wanted: Edit, later: Str) -> Text {
  var selection = selected([])
  select_limited(edit selection, 0, before, at, rule)
  _ = selection.apply([wanted])
  select_limited(edit selection, 0, later, at, rule)
  undo_refusal(selection).trim_prefix("0: ")
}

test "a list or a record may go back outside its limit only if all of it is as it was" {
  three = `{"tags":["a","b","c"]}`
  remove = Edit.remove(["tags", "a"])
  expect undoing(three, ["tags"], :max_size(2), remove, `{"tags":["b","c"],"y":1}`) == "accepted"
  expect undoing(
    three,
    ["tags"],
    :max_size(2),
    remove,
    each(`{"tags":["c","b"]}`, `{"tags":["b","x"]}`),
  ) == "tags must have a size of at most 2"

  item = `{"a":1,"b":{"x":1,"y":2},"c":3}`
  expect undoing(item, [], :max_size(2), :remove(["a"]), `{"c":3,"b":{"y":2,"x":1}}`) == "accepted"
  expect undoing(
    item,
    [],
    :max_size(2),
    :remove(["a"]),
    each(`{"b":{"x":1,"y":2},"c":"3"}`, `{"b":{"x":1,"y":2,"c":3},"d":3}`),
  ) == "the item must have a size of at most 2"
}

test "an old fault may come back inside what a step wrote, even if the step left it as it was" {
  blue = Edit.set(["s"], Value.parse(`{"w":60,"c":"blue"}`))
  expect undoing(`{"s":{"w":60}}`, ["s", "w"], :at_most(Number(48)), blue, `{"s":{"w":40}}`)
    == "accepted"
  expect undoing(`{"s":{"w":60}}`, ["s", "k"], :required, blue, `{"s":{"k":1}}`) == "accepted"
  expect undoing(`{"s":[1,60]}`, ["s", "*"], :at_most(Number(48)), :remove(["s"]), "\{}")
    == "accepted"
  expect undoing(
    `{"effects":[{"id":"a"}]}`,
    ["effects", "*", "blur"],
    :required,
    :remove(["effects", "a"]),
    `{"effects":[]}`,
  ) == "accepted"
}

test "a required field that a step brought may go again" {
  add = Edit.add(["tags"], :text("a"))
  expect undoing("\{}", ["tags"], :required, add, `{"tags":["a"]}`) == "accepted"
  expect undoing("\{}", ["*", "a"], :required, add, `{"tags":["a","b"]}`) == "accepted"
}

test "a lock that the item had still stops undo" {
  blue = Edit.set(["s"], Value.parse(`{"w":1,"c":"blue"}`))
  expect undoing(`{"s":{"w":1}}`, ["s", "w"], :locked, blue, `{"s":{"w":2}}`) == "s.w is locked"
}

test "redo isn't let off a limit that the item was outside" {
  var selection = selected([])
  select_limited(edit selection, 0, `{"s":{"w":60}}`, ["s", "w"], :at_most(Number(48)))
  _ = selection.apply([:set(["s"], Value.parse(`{"w":60,"c":"blue"}`))])
  _ = undone(edit selection)
  select_limited(edit selection, 0, `{"s":{"w":40}}`, ["s", "w"], :at_most(Number(48)))
  expect redo_refusal(selection) == "0: s.w must be at most 48"
}

test "a refused undo names every offender, and checks only those that are selected" {
  var selection = selected(List.filled(4, `{"tags":["a"]}`))
  select_limited(edit selection, 0, `{"tags":["a","b"]}`, ["tags"], :max_size(2))
  _ = selection.apply([:remove(["tags", "a"])])
  select_limited(edit selection, 0, `{"tags":["b","c"]}`, ["tags"], :max_size(2))
  select_limited(edit selection, 1, `{"tags":[]}`, ["tags"], :locked)
  selection.select(2, Value.parse("\{}"))
  expect undo_refusal(selection).split_text("; ").list() == [
    "0: tags must have a size of at most 2",
    "1: tags is locked",
    "2: tags.a has no record or keyed list to hold it",
  ]

  expect selection.undo() fails :offenders(_)
  expect selection.value(3)?.text() == `{"tags":[]}`
  for id in 0..3 { selection.deselect(id) }
  expect undone(edit selection).size == 4 and holds(selection) == `{"tags":["a"]}`
}

test "a refused undo names a field that would have its old fault back after the others" {
  var selection = selected([])
  select_limited(edit selection, 0, `{"w":60,"h":60}`, ["w"], :at_most(Number(48)))
  _ = selection.apply([nudge("w", -20), nudge("h", -20)])
  selection.select(0, Value.parse(`{"w":40,"h":40}`), [
    Limit { at: ["w"], rule: :at_most(Number(50)) },
    Limit { at: ["h"], rule: :at_most(Number(50)) },
  ])
  expect undo_refusal(selection) == "0: h must be at most 50; 0: w must be at most 50"
}

test "redo is held to the limits that an item has now, and has to fit" {
  var selection = selected(List.filled(3, `{"a":{"x":1}}`))
  _ = selection.apply([:nudge(["a", "x"], Number(5))])
  _ = undone(edit selection)
  select_limited(edit selection, 0, `{"a":{"x":1}}`, ["a", "x"], :at_most(Number(5)))
  selection.select(2, Value.parse(`{"a":null}`))
  expect redo_refusal(selection)
    == "0: a.x must be at most 5; 2: a.x has no record or keyed list to hold it"
}

test "only the latest steps are kept, until the history is forgotten" {
  var selection = Selection<Int>.new(lists, history_size: 2)
  selection.select(0, Value.parse(`{"x":0}`))
  for _ in 0..3 { _ = selection.apply([nudge("x", 1)]) }
  for _ in 0..2 { _ = undone(edit selection) }
  expect holds(selection) == `{"x":1}` and not selection.can_undo()
  _ = redone(edit selection)
  expect holds(selection) == `{"x":2}`
  selection.forget_history()
  expect not selection.can_undo() and not selection.can_redo() and holds(selection) == `{"x":2}`
  expect undos_after(selection, 3) == 2
}

fn undos_after(take selection: Selection<Int>, batch_count: Int) -> Int {
  selection.select(0, Value.parse(`{"x":0}`))
  for _ in 0..batch_count { _ = selection.apply([nudge("x", 1)]) }
  var count = 0
  while selection.undo() is not none { count += 1 }
  count
}

test "a hundred steps are kept, unless the caller chooses another number" {
  expect undos_after(Selection<Int>.new(), 105) == 100
  size = each(0, 1, 103)
  expect undos_after(Selection<Int>.new(history_size: size), 105) == size
}
