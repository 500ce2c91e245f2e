// Draws small items with keyed lists, and batches that keep coming back to the same few fields.
// Those in dice.tests have odder shapes, but their edits seldom meet.
import multiedit { Edit, KeyedList, Number, Value }
import ./dice { Dice }
import ./plain { Plain, is_inside, parent_of }

pub const model = Plain {
  lists: [
    KeyedList { at: ["a"], key: :field("id") },
    KeyedList { at: ["b"], key: :itself },
    KeyedList { at: ["a", "*", "b"], key: :itself },
  ],
}

pub fn drawn_name(edit dice: Dice) -> Text { dice.pick([Text("a"), "b", "1"]) }

fn drawn_list(edit dice: Dice, of_records: Bool) -> Value {
  if dice.below(8) == 0 { return :null }
  names = Set.of(List.filled_by(dice.below(4), _ => drawn_name(edit dice))).keys()
  :list(names.map(name => if of_records { drawn_record(edit dice, name) } else { :text(name) }))
}

// An entry of the list "a" if it has an id, and otherwise an item.
pub fn drawn_record(edit dice: Dice, id: Text?) -> Value {
  var fields = Map<Text, Value>()
  if dice.below(4) > 0 { fields["1"] = :number(Number(dice.below(3))) }
  if dice.below(4) > 0 { fields["b"] = drawn_list(edit dice, false) }
  match id {
    some(name) => fields["id"] = :text(name)
    none => if dice.below(4) > 0 { fields["a"] = drawn_list(edit dice, true) }
  }

  :record(fields)
}

pub fn drawn_add(edit dice: Dice) -> Edit {
  name = drawn_name(edit dice)
  match dice.below(4) {
    0 => :add(["b"], :text(name))
    1 => :add(["a", drawn_name(edit dice), "b"], :text(name))
    else => :add(["a"], drawn_record(edit dice, name))
  }
}

pub fn has_list(item: Value, path: [Text]) -> Bool {
  model.fields(item).get(path) is some(:list(_))
}

// An item, and what a batch of edits has made of it so far.
pub data Batch {
  original: Value,
  value: Value,
  edits: List<Edit> = [],
  // What an edit other than `add` has changed, or has written where the original had nothing.
  replaced: List<List<Text>> = [],
  // The fields that added entries came with.
  brought: List<List<Text>> = [],
}

pub fn drawn_batch(edit dice: Dice, original: Value) -> Batch {
  var batch = Batch { original, value: original }
  for _ in 0..=dice.below(8) { batch.make(batch.drawn_edit(edit dice)) }
  batch
}

pub fn Batch.make(edit self, wanted: Edit) {
  :made(next) = model.outcome(@value, wanted) else return
  @edits.push(wanted)
  target = model.target(wanted)
  if next == @value and (wanted is :add(_, _) or model.fields(@original).has(target)) { return }

  @value = next
  if wanted is :add(_, _) {
    @brought += model.fields(next).keys().filter(path => is_inside(path, target))
  } else {
    @replaced.push(target)
  }
}

// Half of these go back to an earlier edit's field, or to what holds it.
fn Batch.drawn_edit(self, edit dice: Dice) -> Edit {
  if @edits.is_empty() or dice.below(2) == 0 {
    path = dice.pick(model.fields(@value).keys())
    return match dice.below(10) {
      0 | 1 | 2 => drawn_add(edit dice)
      3 | 4 => :remove(path)
      5 => :nudge(path, Number(1))
      6 => :put(path + [drawn_name(edit dice)], dice.value(1))
      7 => :set(path, model.fields(@value)[path])
      8 => :add(["a"], Value.parse(`{"id":"a","b":["a","b","a"]}`))
      else => :set(path, dice.value(1))
    }
  }

  target = model.target(dice.pick(@edits))
  path = if dice.below(4) == 0 { target.first_items(dice.below(4)) } else { target[..] }
  was = model.fields(@original)
  before = was.get(path) else return :remove(path)
  if not path.is_empty() and has_list(@original, parent_of(path)) and dice.below(4) > 0 {
    :add(parent_of(path), before)
  } else {
    :put(path, before)
  }
}
