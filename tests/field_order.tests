// The order of records' fields, beside a model that keeps each record's names in a list.
import multiedit { Edit, KeyedList, Limit, Number, Patch, Selection, Value }
import ./support/dice { Dice }
import ./support/helpers { batch_refusal, holds, redone, selected, undone }
import ./support/plain { Plain, is_within, names_below }

const model = Plain {
  lists: [
    KeyedList { at: ["a"], key: :field("id") },
    KeyedList { at: ["b"], key: :itself },
    KeyedList { at: ["*", "b"], key: :itself },
  ],
}

const names: List<Text> = ["a", "b", "c", "d", "e", "f"]

fn drawn_record(edit dice: Dice, depth: Int, id: Text? = none) -> Value {
  var fields = Map<Text, Value>()
  if id is some(name) { fields["id"] = :text(name) }
  for _ in 0..6 {
    name = dice.pick(names[2..])
    fields[name] = if depth > 0 and dice.below(3) == 0 {
      drawn_record(edit dice, depth - 1)
    } else {
      :null
    }
  }

  :record(fields)
}

fn drawn_edit(edit dice: Dice, item: Value) -> Edit {
  fields = model.fields(item)
  record = dice.pick(fields.keys().filter(path => fields[path] is :record(_)))
  match dice.below(10) {
    0 => :add(["a"], drawn_record(edit dice, 1, dice.pick(names[..2])))
    1 => :add(record + ["b"], :text("tag"))
    2 => :put(dice.pick(fields.keys()), drawn_record(edit dice, 1))
    3..=5 => :put(record + [dice.pick(names[2..])], drawn_record(edit dice, 0))
    else => :remove(dice.pick(fields.keys()))
  }
}

// After each change, the fields that stay are in their old order, and a new one is last. The whole
// patch has to give the same text.
fn check_order(patch: Patch, original: Value) -> Value {
  var value = original
  for change in patch.changes {
    was = model.fields(value)
    value = Patch { changes: [change] }.applied_to(value)
    now = model.fields(value)
    for path, held in now {
      if held is not :record(_) or is_within(path, change.path()) { continue }
      staying = names_below(was, path).filter(name => now.has(path + [name]))
      expect names_below(now, path).first_items(staying.size) == staying
    }
  }

  expect patch.applied_to(original).text() == value.text()
  value
}

test "the fields that remain keep their order, in a batch, its undo and its redo" (seed: u32) {
  var dice = Dice(seed)
  var item = drawn_record(edit dice, 2), selection = Selection<Int>.new(model.lists)
  selection.select(0, item)
  for _ in 0..3 {
    var edits = List<Edit>(), so_far = item
    for _ in 0..=dice.below(10) {
      wanted = drawn_edit(edit dice, so_far)
      :made(next) = model.outcome(so_far, wanted) else continue
      if not model.bad_lists(next).is_empty() { continue }
      so_far = next
      edits.push(wanted)
    }

    item = check_order(selection.apply(edits, gesture: "g")[0], item)
    expect selection.value(0)?.text() == item.text()
  }

  for is_undo in [true, false] {
    patches = (if is_undo { selection.undo() } else { selection.redo() }) else return
    item = check_order(patches[0], item)
    expect selection.value(0)?.text() == item.text()
  }
}

test "a record that a gesture wrote inside and then set comes back in its old order" {
  source = `{"s":{"a":1,"b":2}}`
  var selection = selected([source])
  _ = selection.apply([:put(["s", "x"], :null)], gesture: "g")
  selection.select(0, Value.parse(`{"s":{"a":1,"x":null,"b":2,"c":3}}`))
  _ = selection.apply([:set(["s"], :null)], gesture: "g")
  _ = selection.undo()
  expect holds(selection) == `{"s":{"a":1,"b":2,"c":3}}`
}

test "a refused batch that removes a field names the others in their order" {
  var selection = Selection<Int>.new()
  limit = Limit { at: ["*"], rule: :at_most(Number(0)) }
  selection.select(0, Value.parse(`{"a":0,"b":0,"c":0}`), [limit])
  expect batch_refusal(selection, [
    :remove(["a"]),
    :nudge(["c"], Number(1)),
    :nudge(["b"], Number(1)),
  ]) == "0: b must be at most 0; 0: c must be at most 0"
}

test "the fields that a gesture removed come back last, in the order that it removed them" {
  var selection = selected([`{"a":1,"b":2,"c":3,"d":4}`])
  _ = selection.apply([:remove(["a"])], gesture: "g")
  _ = selection.apply([:remove(["c"]), :put(["e"], Value.of(5))], gesture: "g")
  expect holds(selection) == `{"b":2,"d":4,"e":5}`
  _ = undone(edit selection)
  expect holds(selection) == `{"b":2,"d":4,"a":1,"c":3}`
  _ = redone(edit selection)
  expect holds(selection) == `{"b":2,"d":4,"e":5}`
}
