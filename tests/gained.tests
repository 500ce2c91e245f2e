// An entry that a gesture added or moved changes elsewhere, and the gesture then edits inside it.
import json
import multiedit { Edit, Number, Patch, Value }
import ./support/helpers { add_effect, holds, nudge, patched, redone, selected, undone }

fn nudge_shadow(path: [Text], amount: Int) -> Edit {
  :nudge([Text("effects"), "shadow"] + path, Number(amount))
}

test "redo brings back an added entry with what it had gained, and later steps follow" {
  var selection = selected([`{"x":0,"effects":[]}`])
  _ = selection.apply([add_effect(`{"id":"shadow"}`)], gesture: "g")
  filled = `{"x":0,"effects":[{"id":"shadow","color":"red","offset":{"x":0,"y":0}}]}`
  selection.select(0, Value.parse(filled))
  for _ in 0..3 {
    _ = selection.apply([nudge_shadow(["offset", "x"], 1)], gesture: "g")
  }

  _ = selection.apply([nudge("x", 7)])
  for _ in 0..2 { _ = undone(edit selection) }
  expect holds(selection) == `{"x":0,"effects":[]}`

  patch = redone(edit selection)[0]
  _ = redone(edit selection)
  expect holds(selection)
    == `{"x":7,"effects":[{"id":"shadow","color":"red","offset":{"x":3,"y":0}}]}`
  expect patched(patch, `{"effects":[{"id":"shadow","offset":{"x":9,"y":9}}]}`)
    == `{"effects":[{"id":"shadow","offset":{"x":3,"y":9}}]}`
}

test "redo brings back a moved entry with what it had gained" {
  source = `{"effects":[{"id":"glow"},{"id":"blur"}]}`
  var selection = selected([source])
  _ = selection.apply([:remove(["effects", "glow"]), add_effect(`{"id":"glow"}`)], gesture: "g")
  selection.select(0, Value.parse(`{"effects":[{"id":"blur"},{"id":"glow","stops":["red"]}]}`))
  _ = selection.apply([:add(["effects", "glow", "stops"], :text("blue"))], gesture: "g")
  _ = undone(edit selection)
  expect holds(selection) == source
  _ = redone(edit selection)
  expect holds(selection) == `{"effects":[{"id":"blur"},{"id":"glow","stops":["red","blue"]}]}`
}

// Adds the shadow under one name. Before each edit, the shadow is selected again as it's paired.
// Returns the patch that redoes it all, having checked that it gives what the last edit left.
fn redo_after(shadow: Str, edits: [(Text, Edit)]) -> Patch {
  var selection = selected(["\{}"])
  _ = selection.apply([add_effect(shadow)], gesture: "g")
  for (found, wanted) in edits {
    selection.select(0, Value.parse(holding(found)))
    _ = selection.apply([wanted], gesture: "g")
  }

  left = holds(selection)
  _ = undone(edit selection)
  patch = json.decode<Patch>(json.encode(redone(edit selection)[0]))
  expect holds(selection) == left
  patch
}

fn holding(effect: Str) -> Text { "\{\"effects\":[{effect}]}" }

test "an edit that was overwritten is still made to a kept entry, and only to that" {
  patch = redo_after(`{"id":"shadow","blur":0,"x":0}`, [
    (`{"id":"shadow","blur":0,"x":0}`, nudge_shadow(["blur"], 1)),
    (each(`{"id":"shadow","blur":5,"x":0}`, `{"id":"shadow","x":0}`), nudge_shadow(["x"], 2)),
  ])
  expect patched(patch, holding(`{"id":"shadow","blur":9,"x":9,"y":9}`))
    == holding(`{"id":"shadow","blur":1,"x":2,"y":9}`)
}

test "a kept entry loses a gained field that the gesture removed, and not one that it nudged back" {
  patch = redo_after(`{"id":"shadow"}`, [
    (`{"id":"shadow","on":true,"offset":{"x":0}}`, nudge_shadow(["offset", "x"], 1)),
    (`{"id":"shadow","on":true,"offset":{"x":1}}`, nudge_shadow(["offset", "x"], -1)),
    (`{"id":"shadow","on":true,"offset":{"x":0}}`, :remove(["effects", "shadow", "on"])),
  ])
  expect patched(patch, holding(`{"id":"shadow","on":false,"offset":{"x":9}}`))
    == holding(`{"id":"shadow","offset":{"x":9}}`)
}

test "an entry that's moved and moved back keeps what it gained in between" {
  var selection = selected([`{"x":0,"effects":[{"id":"a"},{"id":"b"}]}`])
  _ = selection.apply([:remove(["effects", "a"]), add_effect(`{"id":"a"}`)], gesture: "g")
  selection.select(0, Value.parse(`{"x":0,"effects":[{"id":"b"},{"id":"a","on":true}]}`))
  edits = [Edit.remove(["effects", "b"]), add_effect(`{"id":"b"}`), nudge("x", 1)]
  _ = selection.apply(edits, gesture: "g")
  _ = undone(edit selection)
  expect holds(selection) == `{"x":0,"effects":[{"id":"a","on":true},{"id":"b"}]}`
}
