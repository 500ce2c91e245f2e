// Shorthand for the examples: items and patches as JSON, common edits, and refusals as messages.
import json
import multiedit { Edit, Field, KeyedList, Limit, Number, Patch, Refusal, Rule, Selection, Value }

pub const lists: List<KeyedList> = [
  KeyedList { at: ["tags"], key: :itself },
  KeyedList { at: ["effects"], key: :field("id") },
  KeyedList { at: ["effects", "*", "stops"], key: :itself },
]

// Selects some JSON values under the ids 0, 1, 2 and so on.
pub fn selected(sources: [Str]) -> Selection<Int> {
  var selection = Selection<Int>.new(lists)
  for id, source in sources { selection.select(id, Value.parse(source)) }
  selection
}

pub fn select_limited(
  edit selection: Selection<Int>,
  id: Int,
  source: Str,
  at: [Text],
  rule: Rule,
) {
  selection.select(id, Value.parse(source), [Limit { at, rule }])
}

pub fn nudge(name: Text, amount: Int) -> Edit { :nudge([name], Number(amount)) }

pub fn add_tag(tag: Text) -> Edit { :add(["tags"], :text(tag)) }

pub fn remove_tag(tag: Text) -> Edit { :remove(["tags", tag]) }

pub fn add_effect(source: Str) -> Edit { :add(["effects"], Value.parse(source)) }

pub fn field(selection: Selection<Int>, path: [Text]) -> Field {
  view = selection.view() else panic("nothing is selected")
  view.at(path) else panic("there's no such field")
}

pub fn shown(selection: Selection<Int>, path: [Text]) -> Text {
  found = field(selection, path)
  match found.status {
    :shared(value) => "{value}"
    :mixed => "mixed"
    :partial(some(value)) => "{value} in {found.holders}"
    :partial(none) => "mixed in {found.holders}"
  }
}

// The items' JSON, with a space between each.
pub fn holds(selection: Selection<Int>) -> Text {
  selection.ids().map(id => "{selection.value(id) else panic("it's selected")}").join(" ")
}

// The same, after a batch.
pub fn edited(take selection: Selection<Int>, edits: [Edit]) -> Text {
  _ = selection.apply(edits)
  holds(selection)
}

pub fn undone(edit selection: Selection<Int>) -> Map<Int, Patch> {
  selection.undo() else panic("there's nothing to undo")
}

pub fn redone(edit selection: Selection<Int>) -> Map<Int, Patch> {
  selection.redo() else panic("there's nothing to redo")
}

// Nudges x once on each frame.
pub fn drag(edit selection: Selection<Int>, gesture: Str?, amount: Int, frames: Int = 1) {
  for _ in 0..frames { _ = selection.apply([nudge("x", amount)], gesture) }
}

// Returns the item's x after each undo, until there's nothing more to undo.
pub fn undone_xs(take selection: Selection<Int>) -> Text {
  var xs = List<Text>()
  while selection.undo() is not none { xs.push(shown(selection, ["x"])) }
  xs.join(" ")
}

// Each of these three tries a call on a copy. It returns "accepted", or else the message of the
// refusal, having checked that nothing changed.
pub fn batch_refusal(before: Selection<Int>, edits: [Edit]) -> Text {
  var after = before
  _ = after.apply(edits) catch refusal { return message_of(refusal, before, after) }
  "accepted"
}

pub fn undo_refusal(before: Selection<Int>) -> Text {
  var after = before
  _ = after.undo() catch refusal { return message_of(refusal, before, after) }
  "accepted"
}

pub fn redo_refusal(before: Selection<Int>) -> Text {
  var after = before
  _ = after.redo() catch refusal { return message_of(refusal, before, after) }
  "accepted"
}

fn message_of(refusal: Refusal<Int>, before: Selection<Int>, after: Selection<Int>) -> Text {
  expect holds(after) == holds(before)
  expect after.can_undo() == before.can_undo() and after.can_redo() == before.can_redo()
  "{refusal}"
}

// Returns the patch for one item, having checked that it gives what the selection holds, and that
// it survives a trip through JSON.
pub fn patch_for(source: Str, edits: [Edit]) -> Patch {
  var selection = selected([source])
  patch = selection.apply(edits)[0]
  expect selection.value(0)?.text() == patched(patch, source)
  expect json.decode<Patch>(json.encode(patch)) == patch
  patch
}

pub fn patched(patch: Patch, original: Str) -> Text {
  patch.applied_to(Value.parse(original)).text()
}
