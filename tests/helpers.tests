import json
import multiedit { Edit, Field, KeyedList, Patch, Selection, Value }

pub const lists: List<KeyedList> = [
  KeyedList { at: ["tags"], key: :itself },
  KeyedList { at: ["effects"], key: :field("id") },
  KeyedList { at: ["effects", "*", "stops"], key: :itself },
]

// Selects some JSON values under the ids 0, 1, 2 and so on.
pub fn selected(sources: [Str]) -> Selection<Int> {
  var selection = Selection<Int>.new(lists)
  for id, source in sources { selection.select(id, Value.parse(source)) }
  selection
}

pub fn field(selection: Selection<Int>, path: [Text]) -> Field {
  view = selection.view() else panic("nothing is selected")
  view.at(path) else panic("there's no such field")
}

pub fn shown(selection: Selection<Int>, path: [Text]) -> Text {
  found = field(selection, path)
  match found.status {
    :shared(value) => "{value}"
    :mixed => "mixed"
    :partial(some(value)) => "{value} in {found.holders}"
    :partial(none) => "mixed in {found.holders}"
  }
}

// Applies edits, and returns the items' JSON with a space between each.
pub fn edited(take selection: Selection<Int>, edits: [Edit]) -> Text {
  _ = selection.apply(edits)
  selection.ids().map(id => "{selection.value(id) else panic("it's selected")}").join(" ")
}

// Returns the message of the refusal, having checked that nothing changed.
pub fn refusal(before: Selection<Int>, edits: [Edit]) -> Text {
  var after = before
  _ = after.apply(edits) catch refused {
    expect edited(after, []) == edited(before, [])
    return "{refused}"
  }

  "accepted"
}

// Returns the patch for one item, having checked that it gives what the selection holds, and that
// it survives a trip through JSON.
pub fn patch_for(source: Str, edits: [Edit]) -> Patch {
  var selection = selected([source])
  patch = selection.apply(edits)[0]
  expect selection.value(0)?.text() == patched(patch, source)
  expect json.decode<Patch>(json.encode(patch)) == patch
  patch
}

pub fn patched(patch: Patch, original: Str) -> Text {
  patch.applied_to(Value.parse(original)).text()
}
