// What the patches of a joined step hold, and what they do to an original that has changed.
import multiedit { Action, Edit, Number, Patch, Value }
import ../support/helpers {
  add_effect, add_tag, nudge, patched, redone, remove_tag, selected, undone,
}

data Joined { undo: Patch, redo: Patch }

// Makes each edit in a batch of its own, under one name. Checks that undo and redo are exact. The
// gesture first changes another item, so that it's a step even if these edits cancel out.
fn joined(source: Str, edits: [Edit]) -> Joined {
  var selection = selected([])
  selection.select(1, :null)
  _ = selection.apply([set([], "1")], gesture: "drag")
  selection.clear()
  selection.select(0, Value.parse(source))
  for wanted in edits { _ = selection.apply([wanted], gesture: "drag") }
  after = copy selection.value(0)
  undo = undone(edit selection)[0]
  expect selection.value(0) == Value.parse(source) and not selection.can_undo()
  redo = redone(edit selection)[0]
  expect selection.value(0) == after
  Joined { undo, redo }
}

fn set(path: [Text], source: Str) -> Edit { :set(path, Value.parse(source)) }

fn repeated(edits: [Edit], count: Size) -> List<Edit> { List.filled(count, copy edits).join([]) }

test "a thousand nudges of two fields are two changes" {
  var selection = selected([`{"x":0,"y":0}`])
  for _ in 0..1000 {
    _ = selection.apply([nudge("x", 1), nudge("y", 2)], gesture: "drag")
  }

  expect undone(edit selection)[0].changes.size == 2
  expect redone(edit selection)[0].changes.size == 2
  expect selection.value(0)?.text() == `{"x":1000,"y":2000}`
}

test "a record that's set, and a field inside it, are one change in any order" {
  inner = Edit.nudge(["s", "w"], Number(1))
  whole = set(["s"], `{"w":5}`)
  edits = each([inner, whole], [whole, inner])
  step = joined(`{"s":{"w":1,"c":1}}`, repeated(edits, 5))
  expect step.redo.changes.size == 1 and step.undo.changes.size == 1
}

test "a field that's removed and put again and again is one change" {
  step = joined(`{"x":0}`, repeated([:remove(["x"]), :put(["x"], Value.of(1))], 5))
  expect step.redo.changes.size == 1 and step.undo.changes.size == 1
}

test "redo adds an entry as an add, so one that the original has gained stays, and is edited" {
  blur = Edit.nudge(["effects", "glow", "blur"], Number(1))
  step = joined("\{}", [add_effect(`{"id":"glow","blur":0}`)] + repeated([blur], 5))
  expect step.redo.changes.size == 2 and step.undo.changes.size == 1
  expect patched(step.redo, `{"effects":[{"id":"glow","blur":9,"on":true}]}`)
    == `{"effects":[{"id":"glow","blur":5,"on":true}]}`
}

test "entries keep the order that they were added in, though one is set later" {
  step = joined(`{"effects":[]}`, [
    :put(["effects", "a"], Value.parse(`{"id":"a"}`)),
    add_effect(`{"id":"b"}`),
    add_effect(`{"id":"c"}`),
    set(["effects", "b"], `{"id":"b","on":true}`),
    set(["effects", "a"], `{"id":"a","on":true}`),
  ])
  expect step.redo.changes.size == 4
}

test "redo makes a list whose first entry was removed again" {
  step = joined(each("\{}", `{"tags":null}`), [add_tag("a"), add_tag("b"), remove_tag("a")])
  expect patched(step.redo, `{"tags":["x"]}`) == `{"tags":["x","b"]}`
}

test "undo takes away a list that the gesture made, unless it has other entries by then" {
  source = each("\{}", `{"tags":null}`)
  removed = each([], ["a"], ["b"], ["a", "b"]).map(tag => remove_tag(tag))
  step = joined(source, [add_tag("a"), add_tag("b")] + removed)
  expect patched(step.undo, `{"tags":["x"]}`) == `{"tags":["x"]}`
  expect patched(step.undo, source) == source
}

test "a list that the gesture made and then set goes whole" {
  source = each("\{}", `{"tags":null}`)
  step = joined(source, [add_tag("a"), set(["tags"], `["b"]`)])
  expect patched(step.undo, `{"tags":["b","x"]}`) == source
}

test "a list's old order is held once, however many batches removed its entries" {
  names = each(["e", "c"], ["c", "e"])
  step = joined(`{"tags":["a","b","c","d","e","f"]}`, names.map(tag => remove_tag(tag)))
  expect step.undo.changes.map(change => change.action)
    == [Action.restore(:text("c"), ["a", "b"]), :restore(:text("e"), ["c", "d"])]
}

test "an entry that's edited, removed and added again gets its old place and value" {
  source = `{"effects":[{"id":"a","blur":4},{"id":"b"}]}`
  step = joined(source, [
    :nudge(["effects", "a", "blur"], Number(1)),
    :remove(["effects", "a"]),
    add_effect(`{"id":"a"}`),
  ])
  expect patched(step.undo, `{"effects":[{"id":"b"},{"id":"a","blur":9}]}`) == source
}

test "adding an entry, removing it and adding it again is just an add" {
  glow = add_effect(`{"id":"glow"}`)
  step = joined(`{"effects":[]}`, repeated([glow, :remove(["effects", "glow"])], 5) + [glow])
  theirs = `{"effects":[{"id":"glow","blur":9}]}`
  expect step.redo.changes.size == 1 and patched(step.redo, theirs) == theirs
}

test "a field that the gesture added goes, though a later batch removed it and brought it back" {
  var selection = selected(["\{}"])
  _ = selection.apply([:put(["tags"], Value.of(1))], gesture: "drag")
  _ = selection.apply([:remove(["tags"]), add_tag("a")], gesture: "drag")
  expect patched(undone(edit selection)[0], `{"tags":["a"]}`) == "\{}"
  expect patched(redone(edit selection)[0], "\{}") == `{"tags":["a"]}`
}

test "a field that's dragged back to where it began keeps someone else's change" {
  step = joined(`{"x":0,"y":0}`, [nudge("x", 1), nudge("y", 1), nudge("x", -1)])
  expect patched(step.undo, `{"x":7,"y":1}`) == `{"x":7,"y":0}`
  expect patched(step.redo, `{"x":7,"y":0}`) == `{"x":7,"y":1}`
}

test "batches that cancel out leave empty patches" {
  source = `{"s":{"w":1},"tags":["a","b","c"]}`
  edits: List<Edit> = each(
    [:put(["x"], :null), :remove(["x"])],
    [:remove(["s"]), :put(["s"], Value.parse(`{"w":1}`))],
    [:nudge(["s", "w"], Number(1)), set(["s"], `{"w":1}`)],
    [set([], `{"s":{"w":2},"tags":["a","b","c"]}`), :nudge(["s", "w"], Number(-1))],
    [add_tag("d"), remove_tag("d")],
    [remove_tag("c"), add_tag("c")],
    [remove_tag("b"), add_tag("b"), remove_tag("c"), add_tag("c")],
  )
  step = joined(source, edits)
  expect step.undo.is_empty() and step.redo.is_empty()
}

test "an entry that comes back ahead of one that's as it was is replaced where it stood" {
  step = joined(`{"effects":[{"id":"a"},{"id":"b"}]}`, [
    :remove(["effects", "a"]),
    :remove(["effects", "b"]),
    add_effect(`{"id":"a","on":true}`),
    add_effect(`{"id":"b"}`),
  ])
  expect patched(step.redo, `{"effects":[{"id":"b","blur":9},{"id":"a"},{"id":"x"}]}`)
    == `{"effects":[{"id":"b","blur":9},{"id":"a","on":true},{"id":"x"}]}`
}

test "a list that one batch made and set goes, though later batches leave it alone" {
  var selection = selected([`{"x":0}`])
  _ = selection.apply([add_tag("a"), set(["tags"], `["a","b"]`)], gesture: "drag")
  _ = selection.apply([nudge("x", 1)], gesture: "drag")
  expect patched(undone(edit selection)[0], `{"x":1,"tags":["a","b"]}`) == `{"x":0}`
}

test "what cancels out inside an added entry leaves alone one that the original has gained" {
  step = joined("\{}", [
    add_effect(`{"id":"glow","blur":0}`),
    :nudge(["effects", "glow", "blur"], Number(1)),
    :put(["effects", "glow", "on"], :null),
    :nudge(["effects", "glow", "blur"], Number(-1)),
    :remove(["effects", "glow", "on"]),
  ])
  theirs = `{"effects":[{"id":"glow","blur":9,"on":true}]}`
  expect patched(step.redo, theirs) == theirs
}

test "a list that's added to, removed and added to again keeps someone else's entries" {
  var selection = selected(["\{}"])
  _ = selection.apply([add_tag("a")], gesture: "g")
  _ = selection.apply([:remove(["tags"]), add_tag("b")], gesture: "g")
  undo = undone(edit selection)[0]
  expect selection.value(0)?.text() == "\{}"
  expect patched(undo, `{"tags":["b","x"]}`) == `{"tags":["x"]}`
  redo = redone(edit selection)[0]
  expect selection.value(0)?.text() == `{"tags":["b"]}`
  expect patched(redo, `{"tags":["x"]}`) == `{"tags":["x","b"]}`
}
