// The changes for one item. A patch names only the parts that it changes, and carries the keys
// that find them, so it can be applied with no Selection at hand.
import json { Json }
import ./paths {
  ListKey, Step, child, entry_name, find, is_named, keys_agree, part_at, path_text, stands_for,
  steps_fork,
}
import ./proofs/writes { has_room, is_forward, is_writable, wrote }
import ./ranks { Ranks, may_remove_field }
import ./value { Value, alike }

pub type Action is Json =
  // Replaces what's there, or adds it at the end of its record or list.
  | put(Value)
  // Adds an entry at the end of its list, unless one with its key is there.
  | append(Value)
  // The same, having made the list if that's missing or null.
  | add(Value)
  // Makes an entry's list if that's missing or null, and leaves the entry alone.
  | make_list
  | remove
  // Adds an entry unless one with its key is there. It goes just after the entry with the last of
  // these keys that the list has, or else first.
  | restore(Value, List<Text>)
  // The reverse of `add`. Removes an entry, and then its list if that's empty.
  | withdraw(Vacancy)
  // The reverse of `make_list`. Removes an entry's list if that's empty.
  | unmake_list(Vacancy)

// What was there before a list was made, and so takes its place when it's removed.
pub type Vacancy is Json = missing | null

pub data Change is Json {
  steps: List<Step>,
  action: Action,
  // The change is skipped unless this many of its first steps lead to something.
  if_found: Size? = none,
}

pub data Patch is Json { changes: List<Change> = [] }

pub type Misfit =
  // The record or keyed list that should hold the path isn't there.
  | no_place
  // An entry would lose the key that it was found by, and so might take another's.
  | key_changed

// A patch doesn't fit the value that it was applied to.
pub data Conflict { path: List<Text>, misfit: Misfit }

pub Misfit is Shown {
  fn text(self) -> Text {
    match self {
      :no_place => "has no record or keyed list to hold it"
      :key_changed => "would change the key of a list's entry"
    }
  }
}

pub Conflict is Shown {
  fn text(self) -> Text { "{path_text(@path)} {@misfit}" }
}

pub fn Change.path(self) -> List<Text> { @steps.map(step => step.name) }

// Its action, if its path has just this many steps.
internal fn Change.action_at(self, depth: Int) -> read Action? {
  if @steps.size == depth { @action } else { none }
}

pub fn Patch.is_empty(self) -> Bool { @changes.is_empty() }

// Returns the patched value. The original may have been changed since it was selected, and keeps
// those changes wherever the patch doesn't write.
pub fn Patch.applied_to(self, original: Value) -> Value fails Conflict {
  claim if succeeds {
    every other: List<Step> {
      if @avoids(other) { identical(part_at(result, other), part_at(original, other)) }
    }
  }

  claim every value: Value {
    if @gives(original, value) { succeeds and identical(result, value) }
  }

  replay(original, self)
}

// `apply` calls this and not `applied_to`, which the prover would then no longer suppose to return.
pub fn replay(original: Value, patch: Patch) -> Value fails Conflict {
  claim if succeeds {
    every other: List<Step> {
      if patch.avoids(other) { identical(part_at(result, other), part_at(original, other)) }
    }
  }

  claim fails == (replayed(original, patch.changes) is none)
  claim if each_fits(original, patch.changes) { succeeds }
  claim if succeeds {
    replayed(original, patch.changes) is some(written)
      and alike(result, written)
      and (patch.may_remove_fields() or identical(result, written))
  }

  var patched = original
  write_all(edit patched, patch, :stop)
  patched
}

// What to do at a change that doesn't fit.
pub type OnMisfit = stop | carry_on

// Writes each change in turn, and leaves records' fields in order. If this fails, `target` may be
// partly changed, so give it a copy.
pub fn write_all(edit target: Value, patch: Patch, on_misfit: OnMisfit) fails Conflict {
  spec original = old target

  claim on_misfit is :carry_on or fails == (replayed(original, patch.changes) is none)
  claim if on_misfit is :stop and succeeds {
    every other: List<Step> {
      if patch.avoids(other) { identical(part_at(target, other), part_at(original, other)) }
    }
  }

  claim if on_misfit is :carry_on or each_fits(original, patch.changes) { succeeds }
  claim if on_misfit is :stop and succeeds {
    replayed(original, patch.changes) is some(written)
      and alike(target, written)
      and (patch.may_remove_fields() or identical(target, written))
  }

  var ranks = Ranks()
  for at, change in patch.changes {
    invariant on_misfit is :carry_on
      or identical(replayed(original, patch.changes[..at]), some(target))

    if change.skips(target) { continue }
    ranks.note(target, change.steps, change.action)
    write(edit target, change.steps, change.action) catch misfit {
      if on_misfit is :stop { fail Conflict { path: change.path(), misfit } }
    }
  }

  ranks.restore(edit target, patch.changes)
}

pub fn Patch.may_remove_fields(self) -> Bool {
  @changes.any(change => may_remove_field(change.steps, change.action))
}

fn Change.skips(self, value: Value) -> Bool {
  @if_found is some(depth) and find(value, @steps.first_items(depth)) is none
}

// If this fails, `target` may be partly changed, so give it a copy. Removing a record's field
// leaves the others out of order, which `Ranks` mends.
pub fn write(edit target: Value, steps: [Step], action: Action) fails Misfit {
  claim if succeeds { keeps_the_rest(old target, target, steps) }
  claim if succeeds { is_written(old target, target, steps, action) }
  claim if succeeds and is_forward(action) { wrote(old target, target, steps, action) }
  claim if is_forward(action) { succeeds == fits(old target, steps, action) }
  claim if fails :key_changed {
    any step in steps { step.key is not none }
  }

  decreases (steps.size, 1)

  if steps.is_empty() {
    :put(value) = action else fail Misfit.no_place
    target = value
    return
  }

  if action is :add(_) | :make_list and steps.size == 1 and target is :null { target = :list([]) }
  if unmakes_list(steps, action) and target is :null { return }

  match edit target {
    // allow(deep-input): it goes no deeper than the value that it changes.
    :record(fields) => write_field(edit fields, steps, action)
    :list(entries) => write_entry(edit entries, steps, action)
    :null | :bool(_) | :number(_) | :text(_) => fail Misfit.no_place
  }

  if unmakes_list(steps, action) and target is :list([]) { target = :null }
}

fn write_field(edit fields: Map<Text, Value>, steps: [Step], action: Action) fails Misfit {
  require not steps.is_empty()
  claim if succeeds { keeps_the_rest(:record(old fields), :record(fields), steps) }
  claim if succeeds {
    is_written(:record(old fields), :record(fields), steps, action)
  }

  claim if succeeds and is_forward(action) {
    wrote(Value.record(old fields), Value.record(fields), steps, action)
  }

  claim if is_forward(action) { succeeds == fits(:record(old fields), steps, action) }

  claim if fails :key_changed {
    any step in steps { step.key is not none }
  }

  decreases (steps.size, 0)

  // A step with a key was made for a list.
  if steps[0].key is not none { fail Misfit.no_place }

  name = steps[0].name
  if steps.size > 1 {
    if makes_place(steps, action) and not fields.has(name) { fields[name] = :null }
    if unmakes_list(steps[1..], action) and fields.get(name) is none | some(:null) { return }
    edit field = fields.get(name) else fail Misfit.no_place
    write(edit field, steps[1..], action)
    if steps.size == 2
        and field is :null
        and action is :withdraw(:missing) | :unmake_list(:missing) {
      _ = fields.swap_remove(name)
    }

    proof kept_below(:record(old fields), :record(fields), steps)
    return
  }

  match action {
    :put(value) => fields[name] = value
    :remove => _ = fields.swap_remove(name)
    :append(_) | :add(_) | :make_list | :restore(_, _) | :withdraw(_) | :unmake_list(_) =>
      fail Misfit.no_place
  }
}

fn write_entry(edit entries: List<Value>, steps: [Step], action: Action) fails Misfit {
  require not steps.is_empty()
  claim if succeeds { keeps_the_rest(:list(old entries), :list(entries), steps) }
  claim if succeeds {
    is_written(:list(old entries), :list(entries), steps, action)
  }

  claim if succeeds and is_forward(action) {
    wrote(Value.list(old entries), Value.list(entries), steps, action)
  }

  claim if is_forward(action) { succeeds == fits(:list(old entries), steps, action) }

  claim if fails :key_changed {
    any step in steps { step.key is not none }
  }

  decreases (steps.size, 0)

  name = steps[0].name
  key = steps[0].key else fail Misfit.no_place
  if steps.size == 1 and action is :make_list | :unmake_list(_) { return }
  if steps.size == 1 and action is :remove | :withdraw(_) {
    entries.retain(entry => not is_named(entry, key, name))
    return
  }

  found = entries.find_where(entry => is_named(entry, key, name))
  if steps.size == 1 and action is :append(entry) | :add(entry) {
    if not is_named(entry, key, name) { fail Misfit.key_changed }
    if found is none { entries.push(entry) }
    return
  }

  if steps.size == 1 and action is :restore(entry, ahead) {
    if not is_named(entry, key, name) { fail Misfit.key_changed }
    if found is none { entries.insert(place_after(ahead, entries, key), entry) }
    return
  }

  if found is none and not makes_place(steps, action) { fail Misfit.no_place }
  at = found else entries.size
  if found is none { entries.push(:null) }
  write(edit entries[at], steps[1..], action)
  if not is_named(entries[at], key, name) { fail Misfit.key_changed }
}

// Whether the action is given a null to start from, if what the first step leads to is missing.
fn makes_place(steps: [Step], action: Action) -> Bool {
  match action {
    :put(_) => steps.size == 1
    :add(_) | :make_list => steps.size == 2
    :append(_) | :remove | :restore(_, _) | :withdraw(_) | :unmake_list(_) => false
  }
}

// Whether the action takes away the list that the steps start from, if it ends up empty.
fn unmakes_list(steps: [Step], action: Action) -> Bool {
  steps.size == 1 and action is :withdraw(_) | :unmake_list(_)
}

// The position just after the entry with the last of these names that's in the list, or else 0.
fn place_after(names: [Text], entries: [Value], key: ListKey) -> Int {
  claim 0 <= result <= entries.size

  // It's usually the very last, and one search costs much less than the index below.
  nearest = names.last() else return 0
  if entries.find_where(entry => is_named(entry, key, nearest)) is some(at) { return at + 1 }

  var places = Map<Str, Int>()
  for at, entry in entries {
    if entry_name(entry, key) is some(name) { _ = places.get_or_insert(name, at + 1) }
  }

  places[names.last_where(name => places.has(name)) else return 0]
}

// The value after one change, or none if it doesn't fit. Claims can't call `write`, which edits.
fn with_change(value: Value, change: Change) -> Value? {
  claim if result is not none and change.if_found is none and is_forward(change.action) {
    wrote(value, result, change.steps, change.action) and is_writable(change.steps, change.action)
  }

  if change.skips(value) { return value }
  var changed = value
  write(edit changed, change.steps, change.action) catch _ { return none }
  changed
}

// The value after some changes, or none if one of them doesn't fit. Its fields may be out of order.
pub spec fn replayed(original: Value, changes: [Change]) -> Value? {
  claim if result is not none {
    every n in 0..changes.size { replayed(original, changes[..n]) is not none }
  }

  decreases changes.size

  last = changes.last() else return original
  with_change(try replayed(original, changes[..changes.size - 1]), last)
}

// Whether the patch fits `original`, and applying it gives just this value.
pub spec fn Patch.gives(self, original: Value, value: Value) -> Bool {
  opaque
  if @may_remove_fields() {
    identical(applied(original, self), some(value))
  } else {
    identical(replayed(original, @changes), some(value))
  }
}

// Claims can't catch a failure.
fn applied(original: Value, patch: Patch) -> Value? {
  replay(original, patch) catch _ { return none }
}

pub spec fn fits(value: Value, steps: [Step], action: Action) -> Bool {
  has_room(value, steps, action) and is_writable(steps, action)
}

// Whether each change fits what those before it leave.
pub spec fn each_fits(original: Value, changes: [Change]) -> Bool {
  opaque
  every at, change in changes {
    is_forward(change.action)
      and if replayed(original, changes[..at]) is some(value) {
        fits(value, change.steps, change.action)
      } else {
        true
      }
  }
}

pub spec fn keeps_the_rest(before: Value, after: Value, steps: [Step]) -> Bool {
  every other: List<Step> {
    if steps_fork(steps, other) { identical(part_at(after, other), part_at(before, other)) }
  }
}

// Whether the action has been carried out at the end of the steps.
pub spec fn is_written(before: Value, after: Value, steps: [Step], action: Action) -> Bool {
  every full: List<Step> {
    if stands_for(steps, full) {
      match action {
        :put(value) => identical(part_at(after, full), some(value))
        :append(entry) | :add(entry) | :restore(entry, _) =>
          identical(part_at(after, full), some(part_at(before, full) else entry))
        :make_list | :unmake_list(_) => identical(part_at(after, full), part_at(before, full))
        :remove | :withdraw(_) => part_at(after, full) is none
      }
    }
  }
}

pub spec fn Patch.avoids(self, steps: [Step]) -> Bool {
  every change in @changes { steps_fork(change.steps, steps) }
}

// Whether each change is at a field or an entry that one of the other patch's is at.
pub spec fn Patch.stays_within(self, other: Patch) -> Bool {
  every change in @changes {
    any bound in other.changes { bound.steps == change.steps }
  }
}

pub proof fn one_more_change(original: Value, changes: [Change], change: Change) {
  spec before = replayed(original, changes)
  spec after = replayed(original, changes + [change])

  claim if after is not none and change.if_found is none and is_forward(change.action) {
    before is not none
      and wrote(before, after, change.steps, change.action)
      and is_writable(change.steps, change.action)
  }
}

proof fn kept_below(before: Value, after: Value, steps: [Step]) {
  require steps.size > 0
  require every step: Step {
    if keys_agree(steps[0], step) and step.name != steps[0].name {
      identical(child(after, step), child(before, step))
    }
  }

  require steps[0].key is not none or (before is :record(_) and after is :record(_))
  require steps.size == 1
    or keeps_the_rest(
      child(before, steps[0]) else :null,
      child(after, steps[0]) else :null,
      steps[1..],
    )
  claim keeps_the_rest(before, after, steps)
}
