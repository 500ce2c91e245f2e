// Works out the patch that redoes a joined step. Where a gesture has added an entry and edited
// inside it, an original that lacks the entry gets it as those edits left it. One that has regained
// its key takes the edits.
import ./patch { Change, Patch, replay }
import ./positions { positions }
import ./value { same }

// `adds` has the positions in the patch of the changes that add those entries. They hold the edits'
// results already, so the patch will do as it is unless someone else has overwritten an edit.
pub fn redo_of(patch: Patch, adds: [Int]) -> Patch {
  claim result.stays_within(patch)
  claim if adds.is_empty() { identical(result, patch) }

  if adds.is_empty() { return patch }

  var edits_by_entry = Map.of(adds, at => (patch.changes[at].steps, Patch {}))
  var depths = List<Size?>.filled(patch.changes.size, none)
  for at, Change { steps, action, .. } in patch.changes {
    for depth in 1..steps.size {
      edit edits = edits_by_entry.get(steps[..depth]) else continue
      edits.changes.push(Change { steps: steps[depth..], action })
      depths[at] = depth
    }
  }

  if adds.all(at => is_left_as_added(patch.changes[at], edits_by_entry[patch.changes[at].steps])) {
    return patch
  }

  // Each edit goes ahead of the add of the nearest such entry around it, and is skipped unless
  // that entry is there by then.
  var redo = Patch {}
  for at in positions(depths.size).sorted_by(at => -(depths[at] else 0)) {
    redo.changes.push(Change { ..patch.changes[at], if_found: depths[at] })
  }

  redo
}

fn is_left_as_added(add: Change, edits: Patch) -> Bool {
  :append(entry) | :add(entry) = add.action else panic("it adds an entry")
  same(entry, replay(entry, edits) catch _ { return false })
}
