// Works out the patch that takes another one back. It writes only where that one did, and holds
// only the values that that one replaced.
import ./patch { Action, Change, Patch, Vacancy }
import ./paths { ListKey, child_of, member_names }
import ./positions { positions }
import ./value { Value }

// `patch` is the one that a batch gave for `before`, which has to be well keyed.
pub fn inverse_of(patch: Patch, before: Value) -> Patch {
  claim result.stays_within(patch)

  if patch.changes.any(change => change.steps.is_empty()) {
    return Patch { changes: [Change { steps: [], action: :put(before) }] }
  }

  var inverse = Patch {}
  group = positions(patch.changes.size)
  Holder { changes: patch.changes, before }.take_back(group, edit inverse.changes)
  inverse
}

// A record or a list that the patch writes inside, and doesn't replace.
data Holder {
  changes: [Change],
  // The size of its path.
  depth: Size = 0,
  // This is none or null for a list that the patch makes.
  before: read Value?,
}

// `group` has the positions in the patch of the changes inside this holder, in order.
fn Holder.take_back(self, group: [Int], edit inverse: List<Change>) {
  claim if @has_all_of(old inverse) { @has_all_of(inverse) }

  var displaced = Map<Str, (Int, Value)>(), key: ListKey? = none
  for name, inner in group.group_by(at => @changes[at].steps[@depth].name[..]) {
    step = @changes[inner[0]].steps[@depth]
    was = child_of(@before, step)
    last = inner.last_where(at => @member_action(at) is not none) else {
      // allow(may-not-terminate): each level uses up one step of the changes' paths.
      Holder { ..self, depth: @depth + 1, before: was }.take_back(inner, edit inverse)
      continue
    }

    Change { steps, action, .. } = @changes[last]
    if was is not some(old_value) {
      inverse.push(Change { steps, action: @removal_of(action) })
    } else if step.key is none or not inner.any(at => @member_action(at) is some(:remove)) {
      inverse.push(Change { steps, action: :put(old_value) })
    } else {
      // An entry that was moved is taken out, since `restore` would leave it where it is.
      if action is not :remove { inverse.push(Change { steps, action: :remove }) }
      displaced[name] = (last, old_value)
      key = step.key
    }
  }

  if displaced.is_empty() { return }
  order = member_names(@before else panic("it had these entries"), key)
  for (at, action) in take restorations(order, name => displaced.swap_remove(name)) {
    inverse.push(Change { steps: @changes[at].steps, action })
  }
}

// A change's action, if it's at one of this holder's own fields or entries.
fn Holder.member_action(self, at: Int) -> read Action? { @changes[at].action_at(@depth + 1) }

// What takes back an action at a field or an entry that wasn't there before.
fn Holder.removal_of(self, action: Action) -> Action {
  vacancy: Vacancy = match @before {
    none => :missing
    some(:null) => :null
    some(_) => return :remove
  }

  if action is :make_list { :unmake_list(vacancy) } else { :withdraw(vacancy) }
}

// The actions that restore a list's removed or moved entries. `order` has the list's old keys. For
// the key of such an entry, `displaced` gives the position of a change at it, which is returned
// with the action, and its old value.
pub fn restorations(
  take order: List<Text>,
  displaced: fn(Str) -> (Int, Value)?,
) -> List<(Int, Action)> {
  // Each lists those ahead of it only as far as the one restored before it, which is sure to be in
  // the list by then. So the old order is held just once.
  var actions = List<(Int, Action)>(), ahead = List<Text>()
  for name in take order {
    if displaced(name) is some((at, was)) {
      actions.push((at, :restore(was, replace(edit ahead, []))))
    }

    ahead.push(name)
  }

  actions
}

// Whether the patch writes at each place that these changes do.
spec fn Holder.has_all_of(self, inverse: [Change]) -> Bool {
  every change in inverse {
    any own in @changes { own.steps == change.steps }
  }
}
