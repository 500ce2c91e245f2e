// The edits that can be made to the form, and the change that each asks of one item.
part specs/edits

import ./net { Logged }
import ./number { Number }
import ./patch { Action, Change, write }
import ./paths {
  KeyedList, declared_key, entry_name, find, key_at, part_at, part_below, paths_fork, route,
  routes_fork, stands_for, steps_fork, steps_in, steps_to,
}
import ./problems { Reason }
import ./proofs/replays { is_a_repeat, is_asked_for, is_edit, keys_are_declared }
import ./proofs/writes { repeat_is_writable }
import ./value { Value, alike, same_field }

// Each edit starts with a path. An item that has nowhere to take an edit is left alone, so a field
// that only some items have is edited in just those.
pub type Edit =
  // Sets a field in each item that has it.
  | set(List<Text>, Value)
  // Sets a field or an entry, and also adds it to each item that has only its record or list.
  | put(List<Text>, Value)
  // Adds an amount to each item's own number.
  | nudge(List<Text>, Number)
  // Adds an entry, such as a tag, to the end of a keyed list, which is made if it's missing or
  // null. An item that has an entry with that key keeps its own.
  | add(List<Text>, Value)
  // Removes a field or an entry from each item that has it.
  | remove(List<Text>)

pub type Effect = missed | unchanged | change(Change) | refused(Reason)

pub fn Edit.path(self) -> [Text] {
  match self {
    :set(path, _) | :put(path, _) | :nudge(path, _) | :add(path, _) | :remove(path) => path
  }
}

pub fn effect_of(wanted: Edit, item: Value, lists: [KeyedList]) -> Effect {
  claim stays_inside(result, lists, wanted.target(lists))
  claim (result is :missed) == not reaches(wanted, item, lists)
  claim if wanted is :add(_, _) and result is :change(change) {
    change.action is :append(_) | :add(_)
  }

  claim if result is :change(change) { is_edit(change, lists) }
  claim if result is :unchanged { is_had(wanted, item, lists) }
  claim if result is :refused(reason) { is_true_of(reason, wanted, item, lists) }
  claim if result is :change(change) {
    stands_for(change.steps, route(lists, wanted.path()))
      or key_at(lists, wanted.path()) is not none
  }

  path = wanted.path()
  current = find(item, steps_to(lists, path))
  if current is none and not (wanted is :put(_, _) | :add(_, _) and has_place(item, lists, path)) {
    return :missed
  }

  match wanted {
    :set(_, value) | :put(_, value) => if same_field(current, value) {
      :unchanged
    } else {
      :change(change_at(item, lists, path, :put(value)))
    }
    :nudge(_, amount) => {
      some(:number(number)) = current else return :refused(:not_a_number)
      sum = number.plus(amount) catch _ { return :refused(:too_many_digits) }
      if sum == number {
        :unchanged
      } else {
        :change(change_at(item, lists, path, :put(:number(sum))))
      }
    }
    :add(_, entry) => adding(entry, item, lists, path)
    :remove(_) => if path.is_empty() {
      :refused(:not_removable)
    } else {
      :change(change_at(item, lists, path, :remove))
    }
  }
}

// Returns the reason if the item can't take the effect.
pub fn carry_out(effect: Effect, edit item: Value) -> Reason? {
  match effect {
    :missed | :unchanged => {}
    :refused(reason) => return reason
    :change(change) => write(edit item, change.steps, change.action) catch misfit {
      match misfit {
        :key_changed => return :key_changed
        :no_place => panic("a change is only made for a place that was found")
      }
    }
  }

  none
}

fn adding(entry: Value, item: Value, lists: [KeyedList], path: [Text]) -> Effect {
  claim stays_inside(result, lists, entry_target(entry, lists, path))

  key = key_at(lists, path) else return :refused(:not_a_keyed_list)
  name = entry_name(entry, key) else return :refused(:bad_keys)
  entry_path = path + [Text(name)]
  match find(item, steps_to(lists, path)) {
    // Putting a list of one would wipe out any list that the original has gained in the meantime.
    none | some(:null) => :change(change_at(item, lists, entry_path, :add(entry)))
    some(:list(_)) => {
      is_there = find(item, steps_to(lists, entry_path)) is not none
      if is_there {
        :unchanged
      } else {
        :change(change_at(item, lists, entry_path, :append(entry)))
      }
    }
    some(:bool(_) | :number(_) | :text(_) | :record(_)) => :refused(:not_a_keyed_list)
  }
}

// The change that an edit asks for, when the item has its value or its entry already.
pub fn repeated(wanted: Edit, item: Value, lists: [KeyedList]) -> Change? {
  claim if result is some(change) { is_inside(change, lists, wanted.target(lists)) }
  claim if result is some(change) and is_had(wanted, item, lists) {
    is_asked_for(Logged { change, cause: :repeat }, item, lists)
  }

  change = match wanted {
    :set(path, value) | :put(path, value) => change_at(item, lists, path, :put(value))
    :add(path, entry) => {
      name = try entry_name(entry, try key_at(lists, path))
      change_at(item, lists, path + [Text(name)], :append(entry))
    }
    :nudge(_, _) | :remove(_) => return none
  }

  proof if is_had(wanted, item, lists) {
    is_a_repeat(item, change.steps, route(lists, wanted.target(lists)), change.action)
    repeat_is_writable(item, change.steps, change.action)
  }

  change
}

fn change_at(item: Value, lists: [KeyedList], path: [Text], take action: Action) -> Change {
  claim is_inside(result, lists, path)
  claim if (old action) is :put(_) | :append(_) | :add(_) | :remove { is_edit(result, lists) }

  steps = steps_in(item, lists, path)
  proof keys_are_declared(steps, lists, path, 0)
  prove every other: List<Text> {
    if paths_fork(path, other) { steps_fork(steps, route(lists, other)) }
  } by {
    routes_fork(lists, steps, path, other, 0)
  }

  Change { steps, action }
}

// Whether the item has the record or keyed list that would hold `path`.
fn has_place(item: Value, lists: [KeyedList], path: [Text]) -> Bool {
  if path.is_empty() { return true }

  parent_path = path[..path.size - 1]
  parent = find(item, steps_to(lists, parent_path)) else return false
  parent is :record(_) or (parent is :list(_) and key_at(lists, parent_path) is not none)
}
