// An entry that a gesture added or moved changes elsewhere, and the gesture then edits inside it.
import multiedit { Edit, Number, Value }
import ./helpers { patched, selected }
import ./undo { holds, nudge, redone, undone }

fn add_effect(source: Str) -> Edit { :add(["effects"], Value.parse(source)) }

fn nudge_shadow(path: [Text], amount: Int) -> Edit {
  :nudge([Text("effects"), "shadow"] + path, Number(amount))
}

test "redo brings back an added entry with what it had gained, and later steps follow" {
  var selection = selected([`{"x":0,"effects":[]}`])
  _ = selection.apply([add_effect(`{"id":"shadow"}`)], gesture: "g")
  filled = `{"x":0,"effects":[{"id":"shadow","color":"red","offset":{"x":0,"y":0}}]}`
  selection.select(0, Value.parse(filled))
  for _ in 0..3 {
    _ = selection.apply([nudge_shadow(["offset", "x"], 1)], gesture: "g")
  }

  _ = selection.apply([nudge("x", 7)])
  for _ in 0..2 { _ = undone(edit selection) }
  expect holds(selection) == `{"x":0,"effects":[]}`

  patch = redone(edit selection)[0]
  _ = redone(edit selection)
  expect holds(selection)
    == `{"x":7,"effects":[{"id":"shadow","color":"red","offset":{"x":3,"y":0}}]}`
  expect patched(patch, `{"effects":[{"id":"shadow","offset":{"x":9,"y":9}}]}`)
    == `{"effects":[{"id":"shadow","offset":{"x":3,"y":9}}]}`
}

test "redo brings back a moved entry with what it had gained" {
  source = `{"effects":[{"id":"glow"},{"id":"blur"}]}`
  var selection = selected([source])
  _ = selection.apply([:remove(["effects", "glow"]), add_effect(`{"id":"glow"}`)], gesture: "g")
  selection.select(0, Value.parse(`{"effects":[{"id":"blur"},{"id":"glow","stops":["red"]}]}`))
  _ = selection.apply([:add(["effects", "glow", "stops"], :text("blue"))], gesture: "g")
  _ = undone(edit selection)
  expect holds(selection) == source
  _ = redone(edit selection)
  expect holds(selection) == `{"effects":[{"id":"blur"},{"id":"glow","stops":["red","blue"]}]}`
}
