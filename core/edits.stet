// Works out what some edits to the form mean for one item.
import ./limits { Limit, Rule, breaches }
import ./number { Number }
import ./patch { Action, Change, Patch, replayed, write }
import ./paths {
  KeyedList, entry_name, find, find_bad_keys, is_well_keyed, key_at, part_at, path_text, paths_fork,
  route, routes_fork, steps_fork, steps_to,
}
import ./value { Value }

// Each edit starts with a path. An item that has nowhere to take an edit is left alone, so a field
// that only some items have is edited in just those.
pub type Edit =
  // Sets a field in each item that has it.
  | set(List<Text>, Value)
  // Sets a field or an entry, and also adds it to each item that has only its record or list.
  | put(List<Text>, Value)
  // Adds an amount to each item's own number.
  | nudge(List<Text>, Number)
  // Adds an entry, such as a tag, to the end of a keyed list, which is made if it's missing or
  // null. An item that has an entry with that key keeps its own.
  | add(List<Text>, Value)
  // Removes a field or an entry from each item that has it.
  | remove(List<Text>)

// Why an item can't take an edit.
pub data Problem { path: List<Text>, reason: Reason }

pub type Reason =
  | limit(Rule)
  | not_a_number
  | too_many_digits
  | not_a_keyed_list
  | bad_keys
  | key_changed
  | not_removable

pub Problem is Shown {
  fn text(self) -> Text {
    complaint: Text = match @reason {
      :limit(rule) => "{rule}"
      :not_a_number => "isn't a number"
      :too_many_digits => "would have too many digits"
      :not_a_keyed_list => "isn't a keyed list"
      :bad_keys => "needs a key of its own for each entry"
      :key_changed => "would change the key of a list's entry"
      :not_removable => "can't be removed"
    }

    "{path_text(@path)} {complaint}"
  }
}

// An item as some edits would leave it. If there are problems, the rest is unfinished.
pub data Draft {
  value: Value,
  patch: Patch = Patch {},
  // For each edit, whether this item had anywhere to take it.
  reached: List<Bool> = [],
  problems: List<Problem> = [],
}

type Effect = missed | unchanged | change(Change) | refused(Reason)

pub fn Edit.path(self) -> [Text] {
  match self {
    :set(path, _) | :put(path, _) | :nudge(path, _) | :add(path, _) | :remove(path) => path
  }
}

// Each edit sees the result of those before it, and only the last result has to meet the limits.
pub fn draft_of(original: Value, limits: [Limit], lists: [KeyedList], edits: [Edit]) -> Draft {
  claim if result.problems.is_empty() {
    keeps_untouched(original, result.value, result.patch, lists, edits)
  }

  claim if result.problems.is_empty() { keeps_limits(original, result.value, limits, lists) }

  claim if result.problems.is_empty() {
    identical(replayed(original, result.patch.changes), some(result.value))
  }

  claim if result.problems.is_empty() { is_well_keyed(result.value, lists) }

  var draft = Draft { value: original }
  for each_edit in edits {
    invariant identical(replayed(original, draft.patch.changes), some(draft.value))

    effect = effect_of(each_edit, draft.value, lists)
    draft.reached.push(effect is not :missed)
    if draft.carry_out(effect) is some(reason) {
      draft.problems.push(Problem { path: each_edit.path(), reason })
      return draft
    }
  }

  if find_bad_keys(draft.value, lists) is some(path) {
    draft.problems.push(Problem { path, reason: :bad_keys })
    return draft
  }

  for limit in limits {
    for path in breaches(limit, lists, original, draft.value) {
      draft.problems.push(Problem { path, reason: :limit(limit.rule) })
    }
  }

  draft
}

// Returns the reason if the item can't take the effect.
fn Draft.carry_out(edit self, take effect: Effect) -> Reason? {
  match take effect {
    :missed | :unchanged => {}
    :refused(reason) => return reason
    :change(change) => {
      write(edit @value, change.steps, change.action) catch misfit {
        match misfit {
          :key_changed => return :key_changed
          :no_place => panic("a change is only made for a place that was found")
        }
      }

      @patch.changes.push(change)
    }
  }

  none
}

fn effect_of(wanted: Edit, item: Value, lists: [KeyedList]) -> Effect {
  claim stays_inside(result, lists, wanted.target(lists))

  path = wanted.path()
  current = find(item, steps_to(lists, path))
  if current is none and not (wanted is :put(_, _) | :add(_, _) and has_place(item, lists, path)) {
    return :missed
  }

  match wanted {
    :set(_, value) | :put(_, value) => if current == value {
      :unchanged
    } else {
      changing(lists, path, :put(value))
    }
    :nudge(_, amount) => {
      some(:number(number)) = current else return :refused(:not_a_number)
      sum = number.plus(amount) catch _ { return :refused(:too_many_digits) }
      if sum == number { :unchanged } else { changing(lists, path, :put(:number(sum))) }
    }
    :add(_, entry) => adding(entry, item, lists, path)
    :remove(_) => if path.is_empty() {
      :refused(:not_removable)
    } else {
      changing(lists, path, :remove)
    }
  }
}

fn adding(entry: Value, item: Value, lists: [KeyedList], path: [Text]) -> Effect {
  claim stays_inside(result, lists, entry_target(entry, lists, path))

  key = key_at(lists, path) else return :refused(:not_a_keyed_list)
  name = entry_name(entry, key) else return :refused(:bad_keys)
  entry_path = path + [Text(name)]
  match find(item, steps_to(lists, path)) {
    // Putting a list of one would wipe out any list that the original has gained in the meantime.
    none | some(:null) => changing(lists, entry_path, :add(entry))
    some(:list(_)) => {
      is_there = find(item, steps_to(lists, entry_path)) is not none
      if is_there { :unchanged } else { changing(lists, entry_path, :put(entry)) }
    }
    some(:bool(_) | :number(_) | :text(_) | :record(_)) => :refused(:not_a_keyed_list)
  }
}

fn changing(lists: [KeyedList], path: [Text], take action: Action) -> Effect {
  claim stays_inside(result, lists, path)

  prove every other: List<Text> {
    if paths_fork(path, other) { steps_fork(route(lists, path), route(lists, other)) }
  } by {
    routes_fork(lists, path, other, 0)
  }

  :change(Change { steps: steps_to(lists, path), action })
}

// Whether the item has the record or keyed list that would hold `path`.
fn has_place(item: Value, lists: [KeyedList], path: [Text]) -> Bool {
  if path.is_empty() { return true }

  parent_path = path[..path.size - 1]
  parent = find(item, steps_to(lists, parent_path)) else return false
  parent is :record(_) or (parent is :list(_) and key_at(lists, parent_path) is not none)
}

// The path of what an edit is aimed at. For `add` that's the one entry, and not its whole list.
pub spec fn Edit.target(self, lists: [KeyedList]) -> [Text] {
  if self is :add(path, entry) { entry_target(entry, lists, path) } else { @path() }
}

spec fn entry_target(entry: Value, lists: [KeyedList], path: [Text]) -> [Text] {
  if key_at(lists, path) is some(key) and entry_name(entry, key) is some(name) {
    path + [Text(name)]
  } else {
    path
  }
}

// Whether each field that no edit is aimed at, above or below is as it was, and is left out of the
// patch.
pub spec fn keeps_untouched(
  before: Value,
  after: Value,
  patch: Patch,
  lists: [KeyedList],
  edits: [Edit],
) -> Bool {
  every path: List<Text> {
    if every wanted in edits { paths_fork(wanted.target(lists), path) } {
      identical(part_at(after, route(lists, path)), part_at(before, route(lists, path)))
        and patch.avoids(route(lists, path))
    }
  }
}

// Whether no limit is broken at any path.
pub spec fn keeps_limits(before: Value, after: Value, limits: [Limit], lists: [KeyedList]) -> Bool {
  every limit in limits {
    every path: List<Text> {
      not limit.is_broken_at(path, lists, before, after)
        and limit.is_kept_at(path, lists, before, after)
    }
  }
}

spec fn stays_inside(effect: Effect, lists: [KeyedList], path: [Text]) -> Bool {
  :change(change) = effect else return true
  every other: List<Text> {
    if paths_fork(path, other) { steps_fork(change.steps, route(lists, other)) }
  }
}
