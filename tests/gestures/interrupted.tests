// Someone else changes an item in the middle of a gesture, and it's selected again.
import multiedit { Edit, Limit, Number, Rule, Selection, Value }
import ../support/batches { drawn_batch, drawn_record, model }
import ../support/dice { Dice }
import ../support/helpers {
  add_tag, holds, nudge, patched, redone, remove_tag, selected, undo_refusal, undone,
}
import ../support/plain { Plain, is_within }

// Returns the item after an undo, and then after a redo.
fn interrupted(source: Str, first: Edit, theirs: Str, second: Edit) -> Text {
  var selection = selected([source])
  _ = selection.apply([first], gesture: "drag")
  selection.select(0, Value.parse(theirs))
  _ = selection.apply([second], gesture: "drag")
  _ = undone(edit selection)
  expect not selection.can_undo()
  back = holds(selection)
  _ = redone(edit selection)
  "{back} {holds(selection)}"
}

test "their change stays wherever the gesture didn't write" {
  expect interrupted(`{"x":0,"y":0}`, nudge("x", 1), `{"x":5,"y":7}`, nudge("x", 1))
    == `{"x":0,"y":7} {"x":6,"y":7}`
  expect interrupted(`{"x":0,"y":0}`, nudge("x", 1), `{"x":5,"y":7}`, nudge("y", 1))
    == `{"x":0,"y":7} {"x":1,"y":8}`
}

test "selecting an item again on every frame doesn't make the step grow" {
  var selection = selected([])
  for frame in 0..50 {
    selection.select(0, Value.parse("\{\"x\":{frame * 2},\"y\":{frame}}"))
    _ = selection.apply([nudge("x", 1)], gesture: "drag")
  }

  expect patched(undone(edit selection)[0], "\{}") == `{"x":0}`
  expect redone(edit selection)[0].changes.size == 1
}

test "a record that's then set whole gets their change back, without the gesture's" {
  inner = Edit.nudge(["s", "w"], Number(1))
  whole = Edit.set(["s"], Value.parse(`{"w":5}`))
  expect interrupted(`{"s":{"w":1}}`, inner, `{"s":{"w":2,"c":7}}`, whole)
    == `{"s":{"w":1,"c":7}} {"s":{"w":5}}`
  expect interrupted(`{"s":1}`, whole, `{"s":{"w":5,"c":7}}`, inner)
    == `{"s":1} {"s":{"w":6,"c":7}}`
}

test "removed entries return to their places among those that they added" {
  expect interrupted(`{"tags":["a","b"]}`, remove_tag("b"), `{"tags":["x","a"]}`, remove_tag("x"))
    == `{"tags":["x","a","b"]} {"tags":["a"]}`
  expect interrupted(
    `{"tags":["a","b","c"]}`,
    remove_tag("c"),
    `{"tags":["a","x","b"]}`,
    remove_tag("b"),
  ) == `{"tags":["a","x","b","c"]} {"tags":["a","x"]}`
  expect interrupted("\{}", :add(["tags"], :text("a")), `{"tags":["a","x"]}`, remove_tag("x"))
    == `{"tags":["x"]} {"tags":["a"]}`
}

test "an entry that they brought back stays, and loses only the gesture's later edit" {
  source = `{"effects":[{"id":"a","blur":4}]}`
  theirs = `{"effects":[{"id":"a","blur":7}]}`
  blur = Edit.nudge(["effects", "a", "blur"], Number(1))
  expect interrupted(source, :remove(["effects", "a"]), theirs, blur)
    == theirs + ` {"effects":[{"id":"a","blur":8}]}`
}

test "a list that they took away, and the gesture made again, goes" {
  theirs = each("\{}", `{"tags":null}`)
  expect interrupted(`{"tags":["a"]}`, remove_tag("a"), theirs, :add(["tags"], :text("b")))
    == theirs + ` {"tags":["b"]}`
}

test "an entry that they removed is redone as the gesture last added it" {
  first = Edit.add(["effects"], Value.parse(`{"id":"a","blur":1}`))
  second = Edit.add(["effects"], Value.parse(`{"id":"a","blur":2}`))
  expect interrupted("\{}", first, `{"effects":[]}`, second)
    == `{} {"effects":[{"id":"a","blur":2}]}`
}

test "undo is let off only the fault that the gesture first found in a field" {
  limits = [Rule.required, :min_size(2)].map(rule => Limit { at: ["tags"], rule })
  var selection = selected([])
  selection.select(0, Value.parse("\{}"), limits)
  _ = selection.apply([add_tag("a"), add_tag("b")], gesture: "drag")
  selection.select(0, Value.parse(`{"tags":["x"]}`), limits)
  _ = selection.apply([add_tag("c")], gesture: "drag")
  expect undo_refusal(selection) == "0: tags must have a size of at least 2"

  selection.select(0, Value.parse(`{"tags":["c"]}`), limits)
  expect undo_refusal(selection) == "accepted"
}

test "undo is still refused if a record is gone that the gesture didn't edit again" {
  var selection = selected([`{"s":{"w":1},"x":0}`])
  _ = selection.apply([:nudge(["s", "w"], Number(1))], gesture: "drag")
  selection.select(0, Value.parse(`{"x":0}`))
  _ = selection.apply([nudge("x", 1)], gesture: "drag")
  expect undo_refusal(selection) == "0: s.w has no record or keyed list to hold it"
}

// One item in two selections, of which only `named` is given the gesture's name.
type Twins {
  dice: Dice,
  plain: Plain,
  is_any_shape: Bool,
  item: Value,
  named: Selection<Int>,
  unnamed: Selection<Int>,
  written: List<List<Text>> = [],
  // One step differs from several if its batches cancel out, or if it edits an entry, removes it
  // and finds the key regained, since it then leaves that entry untouched.
  is_like_several: Bool = true,
}

fn Twins.new(seed: u32) -> Twins {
  var dice = Dice(seed)
  is_any_shape = dice.below(2) == 0
  plain = if is_any_shape { Plain { lists: dice.lists() } } else { model }
  loop {
    item = if is_any_shape { dice.record(3, false) } else { drawn_record(edit dice, none) }
    if not plain.bad_lists(item).is_empty() { continue }
    selection = Selection<Int>.new(plain.lists)
    return Twins { dice, plain, is_any_shape, item, named: selection, unnamed: selection }
  }
}

fn Twins.drawn_edits(edit self) -> List<Edit> {
  if not @is_any_shape { return drawn_batch(edit @dice, @item).edits.first_items(3) }
  [@dice.edit_for(@plain.fields(@item).keys() + @written)]
}

fn Twins.interrupt(edit self) {
  was = @plain.fields(@item)
  edits = @drawn_edits()
  @item = @plain.edited_elsewhere(@item, edits.first_items(2))
  now = @plain.fields(@item)
  regained = @written.filter(path => now.has(path) and not was.has(path))
  if regained.any(path => @written.count(own => is_within(own, path)) > 1) {
    @is_like_several = false
  }
}

fn Twins.apply(edit self) {
  edits = @drawn_edits()
  @named.select(0, @item)
  @unnamed.select(0, @item)
  patch = @unnamed.apply(edits)[0] catch _ { return }
  expect @named.apply(edits, gesture: "drag")[0] == patch
  @item = patch.applied_to(@item)
  paths = patch.changes.map(change => change.path())
  @written += paths

  was = @plain.fields(unwound(@unnamed) else {
    @is_like_several = false
    return
  })

  now = @plain.fields(@item)
  for path in @written {
    if was.get(path) == now.get(path) { @is_like_several = false }
  }
}

// The item once every step has been undone, or none if one of them is refused.
fn unwound(take selection: Selection<Int>) -> Value? {
  while selection.can_undo() {
    _ = selection.undo() catch _ { return none }
  }

  selection.value(0)
}

// Whether every step can be undone, and then redone.
fn can_replay(take selection: Selection<Int>) -> Bool {
  while selection.can_undo() {
    _ = selection.undo() catch _ { return false }
  }

  while selection.can_redo() {
    _ = selection.redo() catch _ { return false }
  }

  true
}

fn Twins.check_unwritten(self, result: Value) {
  was = @plain.fields(@item)
  now = @plain.fields(result)
  for path in was.keys() + now.keys() {
    if not @written.any(own => is_within(own, path) or is_within(path, own)) {
      expect now.get(path) == was.get(path)
    }
  }
}

// Returns true if the gesture had several changes, and was compared with its batches in turn.
fn race(seed: u32) -> Bool {
  var twins = Twins(seed)
  for _ in 0..2 + twins.dice.below(6) {
    if twins.dice.below(2) == 0 { twins.interrupt() }
    twins.apply()
  }

  in_turn = unwound(twins.unnamed)
  result = unwound(twins.named) else {
    expect in_turn is none
    return false
  }

  twins.check_unwritten(result)
  if twins.is_like_several and in_turn is some(expected) { expect result == expected }
  _ = twins.named.undo()
  _ = twins.named.redo() catch _ {
    expect not (twins.is_like_several and can_replay(twins.unnamed))
    return false
  }

  twins.check_unwritten(twins.named.value(0) else panic("it's selected"))
  twins.is_like_several and twins.written.size > 2
}

test "one undo does what undoing the batches in turn would, unless they cancel out" (seed: u32) {
  _ = race(seed)
}

test "those races are often compared" {
  count = List.filled_by(500, seed => race(u32(seed))).count(is_compared => is_compared)
  expect count > 40
}
