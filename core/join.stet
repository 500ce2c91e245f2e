// Joins a batch to the step that its gesture has made so far. The step ends up with what one batch
// would have needed, so it doesn't grow when a field is written again.
//
// It walks down the paths of the step's and the batch's changes together. Wherever one of them
// writes a field or an entry whole, it finds the old value, which undo gives back, and shortens the
// changes there.
part join/displaced, join/junction, join/shorten

import ./draft { Draft }
import ./faults { faults_of }
import ./inverse { restorations }
import ./limits { Limit }
import ./net { unmoved_entries }
import ./patch { Action, Change, Patch, Vacancy, replay, write, write_all }
import ./paths { KeyedList, Step, child, child_of, member_names, members }
import ./positions { positions }
import ./revision { Origins, Revision }
import ./value { Value, same, same_field }

// Adds a later batch of the same gesture, which made this draft from `before`.
pub fn join_batch(
  edit revision: Revision,
  draft: Draft,
  before: Value,
  limits: [Limit],
  lists: [KeyedList],
) {
  claim revision.extends(old revision, draft.patch)

  // The step's own changes come first, so they keep the positions that its origins go by.
  var changes = replace(edit revision.net_patch.changes, [])
  batch_start = changes.size
  changes.extend(draft.patch.changes)
  var root = Junction {
    changes,
    batch_start,
    inverse: revision.inverse.changes,
    group: positions(changes.size),
    inverse_group: positions(revision.inverse.changes.size),
    before,
    after: draft.value,
  }

  root.forget_outdated()
  var out = Output {
    sent: List.filled(changes.size, none),
    origins: replace(edit revision.origins, Map()),
  }

  if root.is_written_whole() {
    was = root.old_value() else panic("an item can't be added")
    root.shorten(was, edit out)
    root.give_back(was, edit out)
  } else {
    root.join_inside(edit out)
  }

  revision.inverse = new_inverse(take out.reversals, changes, revision.inverse)
  (revision.net_patch, revision.origins) = new_patch(take out.sent, take out.origins, changes)
  revision.faults.add_later(faults_of(before, draft.patch, limits, lists))
}

// What's been decided about the joined step. It has no paths of its own, only the positions of
// changes, so it can't write anywhere new.
data Output {
  // For each change, the action that the new patch has at its path, if any.
  sent: List<Action?>,
  origins: Origins,
  reversals: List<Reversal> = [],
}

// One change of the new inverse.
type Reversal =
  // An action at the path of one of the changes.
  | at(Int, Action)
  // The change that has this position in the old inverse.
  | kept(Int)

// Leaves out the changes that send nothing, and has the origins follow their adds.
fn new_patch(
  take sent: List<Action?>,
  take origins: Origins,
  changes: [Change],
) -> (Patch, Origins) {
  claim every change in result.0.changes {
    any own in changes { own.steps == change.steps }
  }

  var patch = Patch {}, new_origins = Origins()
  for at, choice in take sent {
    action = take choice else continue
    if action is :append(_) | :add(_) and origins.swap_remove(at) is some(origin) {
      new_origins[patch.changes.size] = origin
    }

    patch.changes.push(Change { steps: changes[at].steps, action })
  }

  (patch, new_origins)
}

fn new_inverse(take reversals: List<Reversal>, changes: [Change], old_inverse: Patch) -> Patch {
  claim every change in result.changes {
    any own in old_inverse.changes + changes { own.steps == change.steps }
  }

  var inverse = Patch {}
  for reversal in take reversals {
    inverse.changes.push(match take reversal {
      :at(at, action) => Change { steps: changes[at].steps, action }
      :kept(at) => old_inverse.changes[at]
    })
  }

  inverse
}

// Joins the changes inside a record or a list that the step doesn't replace.
fn Junction.join_inside(self, edit out: Output) {
  if not @is_touched() {
    @keep(edit out)
    for at in @inverse_group { out.reversals.push(:kept(at)) }
    return
  }

  var added = List<Junction>(), displaced = Map<Text, Displaced>()
  for member in take @members() {
    if not member.is_written_whole() {
      // allow(may-not-terminate): each level uses up one step of the changes' paths.
      member.join_inside(edit out)
      continue
    }

    old_value = member.old_value()
    if old_value is none and member.remade_list() is some(list) {
      // allow(may-not-terminate): each level uses up one step of the changes' paths.
      list.join_inside(edit out)
      continue
    }

    member.shorten(old_value, edit out)
    was = old_value else {
      added.push(member)
      continue
    }

    if member.is_entry() and member.removal() is some(removal) {
      name = copy member.step().name
      displaced[name] = Displaced { entry: member, was, removal }
    } else {
      member.give_back(was, edit out)
    }
  }

  if not displaced.is_empty() {
    order = @old_order(added)
    @settle_unmoved(edit displaced, order, edit out)
    out.put_back(displaced, order)
  }

  @take_away(added, edit out)
}

// What it held before the step, if the step writes it whole.
fn Junction.old_value(self) -> Value? {
  if @inverse_group.last() is some(last) and @inverse[last].action_at(@depth) is some(action) {
    return if action is :put(was) | :restore(was, _) { was } else { none }
  }

  // Until now, the step wrote only inside it. It's put in a record so that a list can be unmade.
  var fields = Map<Text, Value>()
  fields[""] = try @before
  var holder = Value.record(fields)
  changes = @inverse_group.map(at => Change {
    ..@inverse[at],
    steps: [Step { name: "" }] + @inverse[at].steps[@depth..],
  })

  // If a change doesn't fit, someone else has taken away what it would have gone back into.
  write_all(edit holder, Patch { changes }, :carry_on) catch _ { panic("it carries on") }
  child(holder, Step { name: "" })
}

// The position of a change at this junction that the joined patch sends, unless they all cancel
// out.
fn Junction.sent_at(self, out: Output) -> Int? {
  @group.first_where(at => @own_action(at) is not none and out.sent[at] is not none)
}

// Has undo give a field or an entry its old value, where it stands.
fn Junction.give_back(self, take was: Value, edit out: Output) {
  if @sent_at(out) is some(at) { out.reversals.push(:at(at, :put(was))) }
}

// Has undo remove the members that the step added, and the list if the step made that. It comes
// last, since the list has to be there for any entry that's restored.
fn Junction.take_away(self, added: [Junction], edit out: Output) {
  vacancy = @vacancy()
  for member in added {
    at = member.sent_at(out) else continue
    out.reversals.push(:at(at, if vacancy is some(was) { :withdraw(was) } else { :remove }))
  }

  if @keep_made_list(edit out) is some(maker) {
    out.reversals.push(:at(maker, :unmake_list(vacancy else panic("the step made the list"))))
  }
}

// What was there before the step, if it made this list.
fn Junction.vacancy(self) -> Vacancy? {
  for at in @inverse_group {
    if @inverse[at].action_at(@depth + 1) is some(:withdraw(was) | :unmake_list(was)) { return was }
  }

  match @before {
    none => :missing
    some(:null) => :null
    some(_) => none
  }
}
