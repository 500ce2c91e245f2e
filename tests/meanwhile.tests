// Someone else changes an item in the middle of a gesture, and it's selected again.
import multiedit { Edit, Number, Value }
import ./helpers { patched, selected }
import ./undo { holds, nudge, redone, refusal, undone }

// Returns the item after an undo, and then after a redo.
fn interrupted(source: Str, first: Edit, theirs: Str, second: Edit) -> Text {
  var selection = selected([source])
  _ = selection.apply([first], gesture: "drag")
  selection.select(0, Value.parse(theirs))
  _ = selection.apply([second], gesture: "drag")
  _ = undone(edit selection)
  expect not selection.can_undo()
  back = holds(selection)
  _ = redone(edit selection)
  "{back} {holds(selection)}"
}

fn remove_tag(tag: Text) -> Edit { :remove(["tags", tag]) }

test "their change stays wherever the gesture didn't write" {
  expect interrupted(`{"x":0,"y":0}`, nudge("x", 1), `{"x":5,"y":7}`, nudge("x", 1))
    == `{"x":0,"y":7} {"x":6,"y":7}`
  expect interrupted(`{"x":0,"y":0}`, nudge("x", 1), `{"x":5,"y":7}`, nudge("y", 1))
    == `{"x":0,"y":7} {"x":1,"y":8}`
}

test "selecting an item again on every frame doesn't make the step grow" {
  var selection = selected([])
  for frame in 0..50 {
    selection.select(0, Value.parse("\{\"x\":{frame * 2},\"y\":{frame}}"))
    _ = selection.apply([nudge("x", 1)], gesture: "drag")
  }

  expect patched(undone(edit selection)[0], "\{}") == `{"x":0}`
  expect redone(edit selection)[0].changes.size == 1
}

test "a record that's then set whole gets their change back, without the gesture's" {
  inner = Edit.nudge(["s", "w"], Number(1))
  whole = Edit.set(["s"], Value.parse(`{"w":5}`))
  expect interrupted(`{"s":{"w":1}}`, inner, `{"s":{"w":2,"c":7}}`, whole)
    == `{"s":{"w":1,"c":7}} {"s":{"w":5}}`
  expect interrupted(`{"s":1}`, whole, `{"s":{"w":5,"c":7}}`, inner)
    == `{"s":1} {"s":{"w":6,"c":7}}`
}

test "removed entries return to their places among those that they added" {
  expect interrupted(`{"tags":["a","b"]}`, remove_tag("b"), `{"tags":["x","a"]}`, remove_tag("x"))
    == `{"tags":["x","a","b"]} {"tags":["a"]}`
  expect interrupted(
    `{"tags":["a","b","c"]}`,
    remove_tag("c"),
    `{"tags":["a","x","b"]}`,
    remove_tag("b"),
  ) == `{"tags":["a","x","b","c"]} {"tags":["a","x"]}`
  expect interrupted("\{}", :add(["tags"], :text("a")), `{"tags":["a","x"]}`, remove_tag("x"))
    == `{"tags":["x"]} {"tags":["a"]}`
}

test "an entry that they brought back stays, and loses only the gesture's later edit" {
  source = `{"effects":[{"id":"a","blur":4}]}`
  theirs = `{"effects":[{"id":"a","blur":7}]}`
  blur = Edit.nudge(["effects", "a", "blur"], Number(1))
  expect interrupted(source, :remove(["effects", "a"]), theirs, blur)
    == theirs + ` {"effects":[{"id":"a","blur":8}]}`
}

test "a list that they took away, and the gesture made again, goes" {
  theirs = each("\{}", `{"tags":null}`)
  expect interrupted(`{"tags":["a"]}`, remove_tag("a"), theirs, :add(["tags"], :text("b")))
    == theirs + ` {"tags":["b"]}`
}

test "an entry that they removed is redone as the gesture last added it" {
  first = Edit.add(["effects"], Value.parse(`{"id":"a","blur":1}`))
  second = Edit.add(["effects"], Value.parse(`{"id":"a","blur":2}`))
  expect interrupted("\{}", first, `{"effects":[]}`, second)
    == `{} {"effects":[{"id":"a","blur":2}]}`
}

test "undo is still refused if a record is gone that the gesture didn't edit again" {
  var selection = selected([`{"s":{"w":1},"x":0}`])
  _ = selection.apply([:nudge(["s", "w"], Number(1))], gesture: "drag")
  selection.select(0, Value.parse(`{"x":0}`))
  _ = selection.apply([nudge("x", 1)], gesture: "drag")
  expect refusal(selection) == "0: s.w has no record or keyed list to hold it"
}
