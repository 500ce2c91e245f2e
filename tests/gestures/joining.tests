// Which batches join a step, and what one undo then takes back.
import multiedit { Edit, Limit, Number, Selection, Value }
import ../support/helpers {
  drag, holds, lists, nudge, patched, redone, select_limited, selected, undo_refusal, undone,
  undone_xs,
}

test "one undo takes back a whole drag, and the next reaches what was done before it" {
  var selection = selected([`{"x":0,"fill":"red"}`, `{"x":50,"fill":"blue"}`])
  _ = selection.apply([:set(["fill"], :text("green"))])
  drag(edit selection, "drag", 1, frames: 120)
  _ = undone(edit selection)
  expect holds(selection) == `{"x":0,"fill":"green"} {"x":50,"fill":"green"}`
  _ = undone(edit selection)
  expect holds(selection) == `{"x":0,"fill":"red"} {"x":50,"fill":"blue"}`
  expect not selection.can_undo()
  for _ in 0..2 { _ = redone(edit selection) }
  expect holds(selection) == `{"x":120,"fill":"green"} {"x":170,"fill":"green"}`
}

test "a batch joins only the latest step, and only under the same name" {
  var selection = selected([`{"x":0}`])
  names: List<Text?> = ["a", "a", "b", "a", none, none]
  for name in names { drag(edit selection, name, 1) }
  expect undone_xs(selection) == "5 4 3 2 0"
}

test "any text is a name, and a batch with no name ends a gesture" {
  var selection = selected([`{"x":0}`])
  names: List<Text?> = ["", "", none, "", " ", "a", "A"]
  for name in names { drag(edit selection, name, 1) }
  expect undone_xs(selection) == "6 5 4 3 2 0"
}

test "a batch that's refused or changes nothing neither ends a gesture nor starts one" {
  var selection = selected([])
  select_limited(edit selection, 0, `{"x":0}`, ["x"], :at_most(Number(10)))
  drag(edit selection, "a", 4, frames: 2)
  expect drag(edit selection, "b", 4) fails :offenders(_)
  drag(edit selection, each(none, some("b")), 0)
  drag(edit selection, "a", 2)
  expect holds(selection) == `{"x":10}` and undone_xs(selection) == "0"

  drag(edit selection, "b", 0)
  drag(edit selection, "b", -1)
  expect undone_xs(selection) == "10 0"
}

test "an undo or a redo ends a gesture" {
  var selection = selected([`{"x":0}`])
  drag(edit selection, "a", 1, frames: 2)
  _ = undone(edit selection)
  _ = redone(edit selection)
  drag(edit selection, "a", 1)
  expect undone_xs(selection) == "2 0"

  _ = undone(edit selection)
  drag(edit selection, "a", 5)
  expect not selection.can_redo() and undone_xs(selection) == "2 0"
}

test "one that's refused or has no step to take doesn't, but forgetting the history does" {
  var selection = selected([`{"x":0}`])
  drag(edit selection, "a", 1)
  expect selection.redo() is none
  select_limited(edit selection, 0, `{"x":1}`, ["x"], :at_least(Number(1)))
  expect selection.undo() fails :offenders(_)
  selection.select(0, Value.parse(`{"x":1}`))
  drag(edit selection, "a", 1)
  expect undone_xs(selection) == "0"

  selection.forget_history()
  drag(edit selection, "a", 1)
  expect undone_xs(selection) == "2"
}

test "any kind of edit may join" {
  sources = [`{"w":1,"tags":["a","b"]}`, `{"w":2,"tags":["b"]}`]
  var selection = selected(sources)
  edits: List<Edit> = [:remove(["tags", "a"]), :add(["tags"], :text("c")), :set(["w"], Value.of(2))]
  for wanted in edits { _ = selection.apply([wanted], gesture: "tidy") }
  tidied = `{"w":2,"tags":["b","c"]} {"w":2,"tags":["b","c"]}`
  expect holds(selection) == tidied
  _ = undone(edit selection)
  expect holds(selection) == sources.join(" ") and not selection.can_undo()
  _ = redone(edit selection)
  expect holds(selection) == tidied
}

test "a gesture goes on with whatever is selected by then" {
  var selection = selected([`{"x":0}`])
  drag(edit selection, "a", 1)
  if each(true, false) { selection.deselect(0) } else { selection.clear() }
  selection.select(1, Value.parse(`{"x":10}`))
  drag(edit selection, "a", 5)
  patches = undone(edit selection)
  expect patches.keys() == [0, 1] and patched(patches[0], `{"x":1}`) == `{"x":0}`
  expect selection.ids() == [1] and holds(selection) == `{"x":10}`
}

test "its patches and its offenders are in the order of their ids" {
  var selection = selected([])
  for id in [2, 0, 1] {
    selection.select(id, Value.parse(`{"x":0}`))
    drag(edit selection, "a", 1)
  }

  var locked = copy selection
  for id in [2, 1] { select_limited(edit locked, id, `{"x":1}`, ["x"], :locked) }
  expect undo_refusal(locked) == "1: x is locked; 2: x is locked"
  expect undone(edit selection).keys() == [0, 1, 2] and redone(edit selection).keys() == [0, 1, 2]
}

test "a joined step counts once toward the number kept" {
  (size, xs) = each((2, "6 3"), (1, "6"), (0, ""))
  var selection = Selection<Int>.new(lists, history_size: size)
  selection.select(0, Value.parse(`{"x":0}`))
  for name in ["a", "b", "c"] { drag(edit selection, name, 1, frames: 3) }
  expect undone_xs(selection) == xs
}

test "a gesture that mends values can be undone, whichever of its batches met each" {
  source = `{"x":60,"y":70}`
  var selection = selected([])
  selection.select(0, Value.parse(source), [
    Limit { at: ["x"], rule: :at_most(Number(48)) },
    Limit { at: ["y"], rule: :at_most(Number(50)) },
  ])
  drag(edit selection, "a", -5, frames: 4)
  for _ in 0..3 { _ = selection.apply([nudge("y", -10)], gesture: "a") }
  _ = undone(edit selection)
  expect holds(selection) == source
}

test "a batch that mends two values can join one that mended just one of them" {
  var selection = selected([])
  limits = ["w", "h"].map(name => Limit { at: [Text(name)], rule: :at_most(Number(48)) })
  selection.select(0, Value.parse(`{"w":60,"h":60}`), limits)
  _ = selection.apply([nudge("w", -5)], gesture: "g")
  _ = selection.apply([nudge("w", -5), nudge("h", -5)], gesture: "g")
  _ = undone(edit selection)
  expect holds(selection) == `{"w":60,"h":60}`
  _ = redone(edit selection)
  expect holds(selection) == `{"w":50,"h":55}`
}

test "a gesture whose batches each bring a required field can be undone" {
  source = `{"s":{},"t":{}}`
  var selection = selected([])
  limits = ["s", "t"].map(name => Limit { at: [Text(name), "k"], rule: :required })
  selection.select(0, Value.parse(source), limits)
  _ = selection.apply([:set(["s"], Value.parse(`{"k":1}`))], gesture: "g")
  _ = selection.apply([:set(["t"], Value.parse(`{"k":2}`))], gesture: "g")
  _ = undone(edit selection)
  expect holds(selection) == source and not selection.can_undo()
  _ = redone(edit selection)
  expect holds(selection) == `{"s":{"k":1},"t":{"k":2}}`
}
