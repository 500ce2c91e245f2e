// Tries every short run of edits to a list that the item lacks, split into batches in every way.
// How they're split mustn't change what undo and redo do to someone else's entries.
import multiedit { Edit, Patch, Value }
import ../support/helpers { redone, selected }

// `theirs` is the item once someone else has made the list, with an entry of their own.
data Place { source: Text, opening: List<Edit> = [], path: List<Text>, theirs: Text }

fn places() -> List<Place> {
  [
    Place { source: "\{}", path: ["tags"], theirs: `{"tags":["x"]}` },
    Place {
      source: `{"effects":[]}`,
      opening: [:add(["effects"], Value.parse(`{"id":"glow"}`))],
      path: ["effects", "glow", "stops"],
      theirs: `{"effects":[{"id":"glow","stops":["x"]}]}`,
    },
  ]
}

fn Place.runs(self, size: Int) -> List<List<Edit>> {
  choices: List<Edit> = [
    :add(@path, :text("a")),
    :add(@path, :text("b")),
    :remove(@path + ["a"]),
    :remove(@path),
    :put(@path, Value.parse(`["p"]`)),
  ]

  var runs: List<List<Edit>> = [@opening]
  for _ in 0..size {
    runs = runs.flat_map(run => choices.map(wanted => run + [wanted]))
  }

  runs
}

// What redo makes of their item, and what undo makes of both that and theirs. A batch ends after
// each edit whose bit is set in `ends`. Returns none if an edit has nowhere to go.
fn Place.outcomes(self, edits: [Edit], ends: Int) -> List<Value>? {
  var selection = selected([@source]), start = 0
  for at in 0..edits.size {
    if at < edits.size - 1 and ((ends >> at) & 1) == 0 { continue }
    _ = selection.apply(edits[start..=at], gesture: "g") catch _ { return none }
    start = at + 1
  }

  undo = selection.undo()?.get(0) else Patch {}
  redo = if selection.can_redo() { redone(edit selection)[0] } else { Patch {} }
  theirs = Value.parse(@theirs)
  merged = redo.applied_to(theirs)
  [merged, undo.applied_to(merged), undo.applied_to(theirs)]
}

test "a gesture treats their entries as one batch of the same edits does" {
  place = places()[each(0..2)]
  for edits in place.runs(each(2..=4)) {
    in_one = place.outcomes(edits, 0) else continue
    for ends in 1..1 << (edits.size - 1) { expect place.outcomes(edits, ends) == in_one }
  }
}
