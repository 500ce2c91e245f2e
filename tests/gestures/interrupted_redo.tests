// Someone else changes an entry that a gesture added or moved, and the gesture then edits inside
// it. Whatever happened, redo has to bring back what undo took.
import json
import multiedit { Action, Edit, KeyedList, Number, Patch, Selection, Value }
import ../support/dice { Dice }
import ../support/helpers {
  add_effect, holds, nudge, patched, redo_refusal, redone, select_limited, selected, undone,
}
import ../support/plain { Fields, Plain, is_inside, is_within, parent_of }

fn nudge_shadow(path: [Text], amount: Int) -> Edit {
  :nudge([Text("effects"), "shadow"] + path, Number(amount))
}

test "redo brings back an added entry with what it had gained, and later steps follow" {
  var selection = selected([`{"x":0,"effects":[]}`])
  _ = selection.apply([add_effect(`{"id":"shadow"}`)], gesture: "g")
  filled = `{"x":0,"effects":[{"id":"shadow","color":"red","offset":{"x":0,"y":0}}]}`
  selection.select(0, Value.parse(filled))
  for _ in 0..3 {
    _ = selection.apply([nudge_shadow(["offset", "x"], 1)], gesture: "g")
  }

  _ = selection.apply([nudge("x", 7)])
  for _ in 0..2 { _ = undone(edit selection) }
  expect holds(selection) == `{"x":0,"effects":[]}`

  patch = redone(edit selection)[0]
  _ = redone(edit selection)
  expect holds(selection)
    == `{"x":7,"effects":[{"id":"shadow","color":"red","offset":{"x":3,"y":0}}]}`
  expect patched(patch, `{"effects":[{"id":"shadow","offset":{"x":9,"y":9}}]}`)
    == `{"effects":[{"id":"shadow","offset":{"x":3,"y":9}}]}`
}

test "redo brings back a moved entry with what it had gained" {
  source = `{"effects":[{"id":"glow"},{"id":"blur"}]}`
  var selection = selected([source])
  _ = selection.apply([:remove(["effects", "glow"]), add_effect(`{"id":"glow"}`)], gesture: "g")
  selection.select(0, Value.parse(`{"effects":[{"id":"blur"},{"id":"glow","stops":["red"]}]}`))
  _ = selection.apply([:add(["effects", "glow", "stops"], :text("blue"))], gesture: "g")
  _ = undone(edit selection)
  expect holds(selection) == source
  _ = redone(edit selection)
  expect holds(selection) == `{"effects":[{"id":"blur"},{"id":"glow","stops":["red","blue"]}]}`
}

// Adds the shadow under one name. Before each edit, the shadow is selected again as it's paired.
// Returns the patch that redoes it all, having checked that it gives what the last edit left.
fn redo_after(shadow: Str, edits: [(Text, Edit)]) -> Patch {
  var selection = selected(["\{}"])
  _ = selection.apply([add_effect(shadow)], gesture: "g")
  for (found, wanted) in edits {
    selection.select(0, Value.parse(holding(found)))
    _ = selection.apply([wanted], gesture: "g")
  }

  left = holds(selection)
  _ = undone(edit selection)
  patch = json.decode<Patch>(json.encode(redone(edit selection)[0]))
  expect holds(selection) == left
  patch
}

fn holding(effect: Str) -> Text { "\{\"effects\":[{effect}]}" }

test "an edit that was overwritten is still made to a kept entry, and only to that" {
  patch = redo_after(`{"id":"shadow","blur":0,"x":0}`, [
    (`{"id":"shadow","blur":0,"x":0}`, nudge_shadow(["blur"], 1)),
    (each(`{"id":"shadow","blur":5,"x":0}`, `{"id":"shadow","x":0}`), nudge_shadow(["x"], 2)),
  ])
  expect patched(patch, holding(`{"id":"shadow","blur":9,"x":9,"y":9}`))
    == holding(`{"id":"shadow","blur":1,"x":2,"y":9}`)
}

test "a kept entry loses a gained field that the gesture removed, and not one that it nudged back" {
  patch = redo_after(`{"id":"shadow"}`, [
    (`{"id":"shadow","on":true,"offset":{"x":0}}`, nudge_shadow(["offset", "x"], 1)),
    (`{"id":"shadow","on":true,"offset":{"x":1}}`, nudge_shadow(["offset", "x"], -1)),
    (`{"id":"shadow","on":true,"offset":{"x":0}}`, :remove(["effects", "shadow", "on"])),
  ])
  expect patched(patch, holding(`{"id":"shadow","on":false,"offset":{"x":9}}`))
    == holding(`{"id":"shadow","offset":{"x":9}}`)
}

test "an entry that's moved and moved back keeps what it gained in between" {
  var selection = selected([`{"x":0,"effects":[{"id":"a"},{"id":"b"}]}`])
  _ = selection.apply([:remove(["effects", "a"]), add_effect(`{"id":"a"}`)], gesture: "g")
  selection.select(0, Value.parse(`{"x":0,"effects":[{"id":"b"},{"id":"a","on":true}]}`))
  edits = [Edit.remove(["effects", "b"]), add_effect(`{"id":"b"}`), nudge("x", 1)]
  _ = selection.apply(edits, gesture: "g")
  _ = undone(edit selection)
  expect holds(selection) == `{"x":0,"effects":[{"id":"a","on":true},{"id":"b"}]}`
}

test "redo holds what an added entry had gained to the item's limits" {
  var selection = selected([])
  blur: List<Text> = ["effects", "*", "blur"]
  select_limited(edit selection, 0, `{"effects":[]}`, blur, :at_most(Number(10)))
  _ = selection.apply([add_effect(`{"id":"glow","x":0}`)], gesture: "g")
  gained = holding(`{"id":"glow","x":0,"blur":50}`)
  select_limited(edit selection, 0, gained, blur, :at_most(Number(10)))
  _ = selection.apply([:nudge(["effects", "glow", "x"], Number(1))], gesture: "g")
  _ = undone(edit selection)
  expect holds(selection) == `{"effects":[]}`
  expect redo_refusal(selection) == "0: effects.glow.blur must be at most 10"

  selection.select(0, Value.parse(`{"effects":[]}`))
  _ = redone(edit selection)
  expect holds(selection) == `{"effects":[{"id":"glow","x":1,"blur":50}]}`
}

// The rest draws gestures that build entries inside entries, while someone else edits the same item
// between their batches.

const model = Plain {
  lists: [
    KeyedList { at: ["a"], key: :field("id") },
    KeyedList { at: ["b"], key: :itself },
    KeyedList { at: ["a", "*", "a"], key: :field("id") },
    KeyedList { at: ["a", "*", "b"], key: :itself },
  ],
}

const gestures_per_seed = 10

// One change of a batch's patch, and the item's fields before and after that batch.
data Written { path: List<Text>, action: Action, before: Fields, after: Fields }

type Gesture {
  dice: Dice,
  item: Value,
  selection: Selection<Int> = Selection.new(model.lists),
  written: List<Written> = [],
}

fn Gesture.drawn_value(edit self) -> Value {
  Value.parse(@dice.pick([Text("0"), "1", "null", "[]", `["p"]`, "\{}", `{"c":0}`]))
}

fn Gesture.drawn_edits(edit self) -> List<Edit> {
  fields = model.fields(@item)
  record = @dice.pick(fields.keys().filter(path => fields[path] is :record(_)))
  path = @dice.pick(fields.keys())
  name = @dice.pick([Text("p"), "q"])
  match @dice.below(12) {
    0..=2 => [:add(record + ["a"], Value.parse("\{\"id\":\"{name}\"}"))]
    3 | 4 => [:add(record + ["b"], :text(name))]
    5..=7 => [:put(record + [@dice.pick([Text("b"), "c", "d"])], @drawn_value())]
    8 => [:nudge(path, Number(@dice.pick([-1, 1])))]
    9 => [:remove(path)]
    _ if path.is_empty() => []
    else => [:remove(path), :add(parent_of(path), fields[path])]
  }
}

fn Gesture.interrupt(edit self) {
  for _ in 0..@dice.below(3) {
    edits = @drawn_edits()
    @item = model.edited_elsewhere(@item, edits)
  }
}

fn Gesture.apply(edit self) {
  var edits = @drawn_edits()
  if @dice.below(3) == 0 { edits += @drawn_edits() }
  @selection.select(0, @item)
  patch = @selection.apply(edits, gesture: "g")[0] catch _ { return }
  before = model.fields(@item)
  @item = patch.applied_to(@item)
  after = model.fields(@item)
  for change in patch.changes {
    @written.push(Written { path: change.path(), action: change.action, before, after })
  }
}

fn Written.touches(self, path: [Text]) -> Bool { is_within(@path, path) or is_within(path, @path) }

fn Written.is_add(self) -> Bool { @action is :append(_) | :add(_) | :make_list }

// Wherever undo wrote, redo gives what the gesture's last edit there left.
fn Gesture.check_brought_back(self, undo: Patch, result: Value) {
  now = model.fields(result)
  for change in undo.changes {
    if change.action is :unmake_list(_) { continue }
    path = change.path()
    last = @written.last_where(own => own.touches(path)) else panic("the gesture wrote there")
    expect now.get(path) == last.after.get(path)
  }
}

// The item was never undone, so it stands for an original that has regained the added keys. It
// takes the gesture's edits, and nothing else.
fn Gesture.check_kept(self, redo: Patch) {
  was = model.fields(@item)
  now = model.fields(redo.applied_to(@item)) catch _ { return }
  for path in was.keys() + now.keys() {
    if @written.all(own => not own.touches(path) or own.is_kept_around(path, was)) {
      expect now.get(path) == was.get(path)
    }
  }

  for at, own in @written {
    if @is_lone_edit(at, was) { expect now.get(own.path) == own.after.get(own.path) }
  }
}

// Whether the gesture did nothing else there, but add entries around it that the original has. What
// holds it has to last too, or the step may forget it.
fn Gesture.is_lone_edit(self, at: Int, original: Fields) -> Bool {
  own = @written[at]
  holder = parent_of(own.path)
  earlier = @written[..at].filter(other => other.touches(own.path))
  later = @written[at + 1..]
  not own.is_add()
    and earlier.all(other => other.path != own.path and other.is_kept_around(own.path, original))
    and not later.any(other => other.touches(own.path))
    and later.all(other => other.before.get(holder)?.kind() == own.before.get(holder)?.kind())
}

// Whether it adds an entry that holds `path`, and that the original has already.
fn Written.is_kept_around(self, path: [Text], original: Fields) -> Bool {
  @is_add() and is_within(path, @path) and original.has(@path)
}

// Returns true if the gesture edited inside an entry that an earlier batch had added.
fn replay_drawn(edit dice: Dice) -> Bool {
  source = dice.pick([Text("\{}"), `{"a":[]}`, `{"a":[{"id":"p"},{"id":"q","b":["p","q"]}]}`])
  var gesture = Gesture { dice: Dice(u32(dice.below(1 << 32))), item: Value.parse(source) }
  for _ in 0..2 + dice.below(10) {
    gesture.interrupt()
    gesture.apply()
  }

  // Undo may be refused, if they've taken away a record or a list that it writes into.
  undos = (gesture.selection.undo() catch _ { return false }) else return false
  redo = json.decode<Patch>(json.encode(redone(edit gesture.selection)[0]))
  gesture.check_brought_back(undos[0], gesture.selection.value(0) else panic("it's selected"))
  gesture.interrupt()
  gesture.check_kept(redo)
  gesture.written.any(added => {
    added.is_add()
      and gesture.written.any(own => is_inside(own.path, added.path) and own.after != added.after)
  })
}

test "redo fits what undo left, brings back what it took, and only edits a kept entry" (seed: u32) {
  var dice = Dice(seed)
  for _ in 0..gestures_per_seed { _ = replay_drawn(edit dice) }
}

test "those gestures often edit inside an entry that they added" {
  var dice = Dice(0)
  expect List.filled_by(300, _ => replay_drawn(edit dice)).count(is_inside => is_inside) > 60
}
