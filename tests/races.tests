// Two people edit the same few fields of one item, and our patch reaches the original after theirs.
// What should come of it is worked out with the model in support/plain.tests.
import json
import multiedit { Conflict, Edit, Patch, Selection, Value }
import ./support/batches {
  Batch, drawn_add, drawn_batch, drawn_name, drawn_record, has_list, model,
}
import ./support/dice { Dice }
import ./support/plain { Fields, is_inside, is_within, names_below, parent_of }

// Races are cheap, and few of them meet any one rule.
const races_per_seed = 20

// Goes by way of JSON, and checks that the patch gives what the selection holds.
fn patch_of(original: Value, edits: [Edit]) -> Patch {
  var selection = Selection<Int>.new(model.lists)
  selection.select(0, original)
  patch = json.decode<Patch>(json.encode(selection.apply(edits)[0]))
  expect selection.value(0)?.text() == patch.applied_to(original).text()
  patch
}

// Returns true if both had added an entry under one key, and the two differ.
fn race_to_add(edit dice: Dice) -> Bool {
  original = drawn_record(edit dice, none)
  var theirs = original
  for _ in 0..4 {
    if model.outcome(theirs, drawn_add(edit dice)) is :made(next) { theirs = next }
  }

  var ours = original, expected = theirs, edits = List<Edit>(), has_clash = false
  for _ in 0..4 {
    wanted = drawn_add(edit dice)
    :made(next) = model.outcome(ours, wanted) else continue
    edits.push(wanted)

    // The item already had this entry, unless it came inside one that we added.
    is_inside_ours = wanted.path().size > 2 and not model.fields(original).has(wanted.path()[..2])
    if next == ours and not is_inside_ours { continue }

    // An entry that was kept may lack a list that ours came with.
    if has_list(ours, wanted.path()) and not has_list(expected, wanted.path()) {
      expect patch_of(original, edits).applied_to(theirs) fails Conflict { misfit: :no_place, .. }
      return false
    }

    ours = next
    target = model.target(wanted)
    if model.fields(theirs).get(target) is some(own) and own != model.fields(ours)[target] {
      has_clash = true
    }

    :made(merged) = model.outcome(expected, wanted) else panic("they've only added")
    expected = merged
  }

  expect patch_of(original, edits).applied_to(theirs) == expected
  has_clash
}

test "a late patch of adds does just what they'd do if they were made now" (seed: u32) {
  var dice = Dice(seed)
  for _ in 0..races_per_seed { _ = race_to_add(edit dice) }
}

test "races to add often clash" {
  var dice = Dice(0)
  expect List.filled_by(200, _ => race_to_add(edit dice)).count(has_clash => has_clash) > 40
}

test "a late patch adds an entry and sets a part of it as if that were done now" (seed: u32) {
  var dice = Dice(seed)
  id = drawn_name(edit dice)
  entry = drawn_record(edit dice, id)
  original = Value.parse(dice.pick([Text("\{}"), `{"a":[]}`]))
  add = Edit.add(["a"], entry)
  :made(ours) = model.outcome(original, add) else panic("it has a place for the entry")
  :made(theirs) = model.outcome(original, :add(["a"], drawn_record(edit dice, id)))
    else panic("it has a place for theirs too")

  for path, value in model.fields(ours) {
    if not is_within(path, ["a", id]) { continue }
    put = Edit.put(path, if dice.below(2) == 0 { value } else { dice.value(0) })
    if model.outcome(ours, put) is not :made(_) { continue }
    patch = patch_of(original, [add, put])
    match model.outcome(theirs, put) {
      :made(expected) => expect patch.applied_to(theirs) == expected
      else => expect patch.applied_to(theirs) fails Conflict { misfit: :no_place, .. }
    }
  }
}

// Makes the same edits a few at a time, under one name, and returns the patch that redoes them all.
// What one of those batches leaves as it found it, or as the gesture did, doesn't count as
// replaced.
fn Batch.as_gesture(edit self, edit dice: Dice) -> Patch {
  var selection = Selection<Int>.new(model.lists)
  var part = Batch { original: @original, value: @original }
  selection.select(0, @original)
  @replaced.clear()
  for at, wanted in @edits {
    part.make(wanted)
    can_end = dice.below(4) > 0 and model.bad_lists(part.value).is_empty()
    if not can_end and at < @edits.size - 1 { continue }

    _ = selection.apply(part.edits, gesture: "race")
    now = model.fields(part.value)
    replaced =
      part.replaced.filter(path => not part.is_as_found(model.fields(part.original), now, path))
    @replaced =
      (@replaced + replaced).filter(path => not @is_as_found(model.fields(@original), now, path))
    part = Batch { original: part.value, value: part.value }
  }

  undone = selection.undo() else return Patch {}
  expect selection.value(0) == @original and not selection.can_undo()
  patch = (selection.redo() else panic("it was undone"))[0]
  expect undone[0].is_empty() == patch.is_empty()
  json.decode<Patch>(json.encode(patch))
}

// An entry is in the same place if all that's ahead of it was ahead of it, in that order.
fn Batch.is_as_found(self, was: Fields, now: Fields, path: [Text]) -> Bool {
  if was.get(path) != now.get(path) { return false }
  name = path.last() else return true
  parent = parent_of(path)
  if not now.has(path) { return not (now.has(parent) and @brought.has(path)) }
  if now[parent] is not :list(_) { return true }

  names = names_below(now, parent)
  run = names[..=names.find(name) else panic("it's in the list")]
  names_below(was, parent).filter(other => run.has(other)) == run
}

fn Batch.leaves_alone(self, was: Fields, now: Fields, path: [Text]) -> Bool {
  @is_as_found(was, now, path)
    and @replaced.all(holder => not is_inside(path, holder) or @is_as_found(was, now, holder))
}

// Returns true if they changed a field that we changed and changed back.
fn race_to_edit(edit dice: Dice, is_gesture: Bool = false) -> Bool {
  original = drawn_record(edit dice, none)
  var ours = drawn_batch(edit dice, original)
  theirs = drawn_batch(edit dice, original).value
  if not (model.bad_lists(ours.value) + model.bad_lists(theirs)).is_empty() { return false }

  patch = if is_gesture { ours.as_gesture(edit dice) } else { patch_of(original, ours.edits) }

  expect patch.applied_to(original) == ours.value
  expect patch.is_empty() == (ours.value == original)

  was = model.fields(original)
  now = model.fields(ours.value)
  merged = model.fields(patch.applied_to(theirs)) catch conflict {
    list = parent_of(conflict.path)
    expect not ours.leaves_alone(was, now, conflict.path)
      or (has_list(ours.value, list) and not has_list(original, list))
    return false
  }

  their_fields = model.fields(theirs)
  var has_clash = false
  for path in Set.of(merged.keys() + their_fields.keys() + was.keys()) {
    if ours.leaves_alone(was, now, path) {
      expect merged.get(path) == their_fields.get(path)
      if ours.replaced.has(path) and their_fields.get(path) != was.get(path) { has_clash = true }
    } else if ours.replaced.has(path) and was.has(path) and not ours.is_as_found(was, now, path) {
      expect merged.get(path) == now.get(path)
    }
  }

  has_clash
}

test "a late patch writes what its batch changed, and nothing that it left as it was" (seed: u32) {
  var dice = Dice(seed)
  for _ in 0..races_per_seed { _ = race_to_edit(edit dice) }
}

test "so does the redo of a gesture" (seed: u32) {
  var dice = Dice(seed)
  for _ in 0..races_per_seed { _ = race_to_edit(edit dice, is_gesture: true) }
}

test "races to edit often clash" {
  var dice = Dice(0)
  expect List.filled_by(1000, _ => race_to_edit(edit dice)).count(has_clash => has_clash) > 40
}
