// Two people edit the same few fields of one item, and our patch reaches the original after theirs.
// What should come of it is worked out with the model in plain.tests.
import json
import multiedit { Conflict, Edit, KeyedList, Number, Patch, Selection, Value }
import ./dice { Dice }
import ./plain { Plain }

const model = Plain {
  lists: [
    KeyedList { at: ["a"], key: :field("id") },
    KeyedList { at: ["b"], key: :itself },
    KeyedList { at: ["a", "*", "b"], key: :itself },
  ],
}

// Races are cheap, and few of them meet any one rule.
const races_per_seed = 20

fn drawn_name(edit dice: Dice) -> Text { dice.pick([Text("a"), "b", "1"]) }

fn drawn_list(edit dice: Dice, of_records: Bool) -> Value {
  if dice.below(8) == 0 { return :null }
  names = Set.of(List.filled_by(dice.below(4), _ => drawn_name(edit dice))).keys()
  :list(names.map(name => if of_records { drawn_record(edit dice, name) } else { :text(name) }))
}

// An entry of the list "a" if it has an id, and otherwise an item.
fn drawn_record(edit dice: Dice, id: Text?) -> Value {
  var fields = Map<Text, Value>()
  if dice.below(4) > 0 { fields["1"] = :number(Number(dice.below(3))) }
  if dice.below(4) > 0 { fields["b"] = drawn_list(edit dice, false) }
  match id {
    some(name) => fields["id"] = :text(name)
    none => if dice.below(4) > 0 { fields["a"] = drawn_list(edit dice, true) }
  }

  :record(fields)
}

fn drawn_add(edit dice: Dice) -> Edit {
  name = drawn_name(edit dice)
  match dice.below(4) {
    0 => :add(["b"], :text(name))
    1 => :add(["a", drawn_name(edit dice), "b"], :text(name))
    else => :add(["a"], drawn_record(edit dice, name))
  }
}

// Goes by way of JSON, and checks that the patch gives what the selection holds.
fn patch_of(original: Value, edits: [Edit]) -> Patch {
  var selection = Selection<Int>.new(model.lists)
  selection.select(0, original)
  patch = json.decode<Patch>(json.encode(selection.apply(edits)[0]))
  expect selection.value(0)?.text() == patch.applied_to(original).text()
  patch
}

fn has_list(item: Value, path: [Text]) -> Bool { model.fields(item).get(path) is some(:list(_)) }

// Returns true if both had added an entry under one key, and the two differ.
fn race_to_add(edit dice: Dice) -> Bool {
  original = drawn_record(edit dice, none)
  var theirs = original
  for _ in 0..4 {
    if model.outcome(theirs, drawn_add(edit dice)) is :made(next) { theirs = next }
  }

  var ours = original, expected = theirs, edits = List<Edit>(), has_clash = false
  for _ in 0..4 {
    wanted = drawn_add(edit dice)
    :made(next) = model.outcome(ours, wanted) else continue
    edits.push(wanted)
    if next == ours { continue }

    // An entry that was kept may lack a list that ours came with.
    if has_list(ours, wanted.path()) and not has_list(expected, wanted.path()) {
      expect patch_of(original, edits).applied_to(theirs) fails Conflict { misfit: :no_place, .. }
      return false
    }

    ours = next
    target = model.target(wanted)
    if model.fields(theirs).get(target) is some(own) and own != model.fields(ours)[target] {
      has_clash = true
    }

    :made(merged) = model.outcome(expected, wanted) else panic("they've only added")
    expected = merged
  }

  expect patch_of(original, edits).applied_to(theirs) == expected
  has_clash
}

test "a late patch of adds does just what they'd do if they were made now" (seed: u32) {
  var dice = Dice(seed)
  for _ in 0..races_per_seed { _ = race_to_add(edit dice) }
}

test "races to add often clash" {
  var dice = Dice(0)
  expect List.filled_by(200, _ => race_to_add(edit dice)).count(has_clash => has_clash) > 40
}
