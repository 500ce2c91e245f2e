// What each edit should do. The claims judge the code by these definitions, so keep the two apart.
part of edits

// The item after each edit in turn, whatever its limits, or none if it can't take one of them.
pub spec fn after_edits(item: Value, lists: [KeyedList], edits: [Edit]) -> Value? {
  claim if result is not none {
    every n in 0..edits.size { after_edits(item, lists, edits[..n]) is not none }
  }

  decreases edits.size

  last = edits.last() else return item
  with_edit(try after_edits(item, lists, edits[..edits.size - 1]), lists, last)
}

// The item after one edit, or none if it can't take it. Claims can't call `carry_out`, which edits.
pub fn with_edit(item: Value, lists: [KeyedList], wanted: Edit) -> Value? {
  claim if result is some(after) { is_done(wanted, item, after, lists) }

  proof if wanted is :add(path, entry)
      and declared_key(lists, path) is some(key)
      and entry_name(entry, key) is some(name) {
    part_below(item, lists, path, name)
    prove wanted.target(lists) == path + [Text(name)]
  }

  var edited = item
  if carry_out(effect_of(wanted, item, lists), edit edited) is none { edited } else { none }
}

// Whether a value is what the edits make of an item, whatever the order of its records' fields.
pub spec fn is_result(value: Value, item: Value, lists: [KeyedList], edits: [Edit]) -> Bool {
  opaque
  after_edits(item, lists, edits) is some(edited)
    and (identical(value, edited) or alike(value, edited))
}

// Whether an edit has done its job on the field that it's aimed at.
spec fn is_done(wanted: Edit, before: Value, after: Value, lists: [KeyedList]) -> Bool {
  if not reaches(wanted, before, lists) { return identical(after, before) }

  steps = route(lists, wanted.target(lists))
  was = part_at(before, steps)
  now = part_at(after, steps)
  match wanted {
    :set(_, value) | :put(_, value) =>
      now is some(held) and (identical(held, value) or alike(held, value))
    :nudge(_, amount) =>
      was is some(:number(start)) and now is some(:number(sum)) and sum_of(start, amount) == sum
    :add(path, entry) => wanted.target(lists) != path and identical(now, some(was else entry))
    :remove(_) => now is none
  }
}

// Whether the item has the value or the entry that an edit would give it.
spec fn is_had(wanted: Edit, item: Value, lists: [KeyedList]) -> Bool {
  opaque
  held = part_at(item, route(lists, wanted.target(lists))) else return false
  match wanted {
    :set(_, value) | :put(_, value) => alike(held, value)
    :add(path, _) => part_at(item, route(lists, path)) is some(:list(_))
    :nudge(_, _) | :remove(_) => true
  }
}

fn sum_of(a: Number, b: Number) -> Number? {
  a.plus(b) catch _ { return none }
}

// Whether an item has somewhere to take one edit of a batch, when its turn comes.
pub spec fn is_reached_by(item: Value, lists: [KeyedList], edits: [Edit], at: Int) -> Bool {
  0 <= at < edits.size
    and after_edits(item, lists, edits[..at]) is some(so_far)
    and reaches(edits[at], so_far, lists)
}

spec fn reaches(wanted: Edit, item: Value, lists: [KeyedList]) -> Bool {
  path = wanted.path()
  if path.is_empty() or part_at(item, route(lists, path)) is not none { return true }
  above = path[..path.size - 1]
  wanted is :put(_, _) | :add(_, _) and match part_at(item, route(lists, above)) {
    some(:record(_)) => true
    some(:list(_)) => declared_key(lists, above) is not none
    else => false
  }
}

pub spec fn is_true_of(reason: Reason, wanted: Edit, item: Value, lists: [KeyedList]) -> Bool {
  field = part_at(item, route(lists, wanted.path()))
  key = declared_key(lists, wanted.path())
  match reason {
    :not_a_number => wanted is :nudge(_, _) and field is some(value) and value is not :number(_)
    :too_many_digits => wanted is :nudge(_, amount)
      and field is some(:number(number))
      and sum_of(number, amount) is none
    :not_a_keyed_list =>
      wanted is :add(_, _) and (key is none or field is not (none | some(:null | :list(_))))
    :bad_keys => wanted is :add(_, entry) and key is some(by) and entry_name(entry, by) is none
    // This only says that the edit is inside a keyed list. Which edits change a key is tested.
    :key_changed => key is not none
      or any step in route(lists, wanted.path()) { step.key is not none }
    :not_removable => wanted is :remove(path) and path.is_empty()
    :limit(_) | :no_place => false
  }
}

// The path of what an edit is aimed at. For `add` that's the one entry, and not its whole list.
pub spec fn Edit.target(self, lists: [KeyedList]) -> [Text] {
  if self is :add(path, entry) { entry_target(entry, lists, path) } else { @path() }
}

spec fn entry_target(entry: Value, lists: [KeyedList], path: [Text]) -> [Text] {
  if declared_key(lists, path) is some(key) and entry_name(entry, key) is some(name) {
    path + [Text(name)]
  } else {
    path
  }
}

spec fn stays_inside(effect: Effect, lists: [KeyedList], path: [Text]) -> Bool {
  :change(change) = effect else return true
  is_inside(change, lists, path)
}

spec fn is_inside(change: Change, lists: [KeyedList], path: [Text]) -> Bool {
  every other: List<Text> {
    if paths_fork(path, other) { steps_fork(change.steps, route(lists, other)) }
  }
}
