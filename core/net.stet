// Works out which of a batch's changes belong in its patch. Those that cancel out don't, since they
// would overwrite whatever the original has there by then.
import ./patch { Action, Change, Patch }
import ./paths { ListKey, Step, child, members }
import ./value { Value, same, same_field }

// What becomes of one change.
pub type Fate =
  | dropped
  | kept
  // Its entry was removed just before, and now replaces the old one where that stands.
  | put_in_place
  // Its entry was removed later, but the list that it made is still there.
  | only_list

// `changes` turned `before` into `after`, whose keyed lists have to be well keyed.
pub fn fates_of(changes: [Change], before: Value, after: Value) -> List<Fate> {
  var fates = List.filled(changes.size, Fate.dropped)
  all = List.filled_by(changes.size, at => at)
  Sieve { changes }.visit(all, 0, before, after, :either, edit fates)
  fates
}

pub fn patch_of(changes: [Change], fates: [Fate]) -> Patch {
  var patch = Patch {}
  for at, change in changes {
    action: Action = match fates[at] {
      :dropped => continue
      :kept => change.action
      :put_in_place => match change.action {
        :put(entry) | :append(entry) | :add(entry) => :put(entry)
        :make_list | :remove => panic("the change brought its entry back")
      }
      :only_list => :make_list
    }

    patch.changes.push(Change { steps: change.steps, action })
  }

  patch
}

type Sieve { changes: [Change] }

// Where a patch has to leave a field or an entry that was removed and brought back. The order of a
// record's fields doesn't count, so either will do for those.
type Place = as_it_was | at_the_end | either

// Decides on the changes at or inside one field. `group` has their positions, in order, and `depth`
// is the size of the field's path.
fn Sieve.visit(
  self,
  group: [Int],
  depth: Int,
  before: read Value?,
  after: read Value?,
  place: Place,
  edit fates: List<Fate>,
) {
  // Nothing that came before the field's last removal is left.
  removal = group.last_where(at => @action_at(at, depth) is some(:remove))
  live = group.filter(at => at > (removal else -1))
  if group.first() is some(first) and @action_at(first, depth) is some(:add(_)) {
    fates[first] = :only_list
  }

  was_removed = removal is not none and before is not none
  if was_removed or live.any(at => @action_at(at, depth) is some(:put(_))) {
    has_moved = was_removed and place is :at_the_end
    if not has_moved and same_field(before, after) { return }
    for at in live { fates[at] = :kept }
    if removal is some(at) and was_removed {
      if place is :as_it_was { fates[live[0]] = :put_in_place } else { fates[at] = :kept }
    }
  } else if live.first() is some(first)
      and @action_at(first, depth) is some(:append(entry) | :add(entry)) {
    // The original may keep an entry of its own, so what's done to ours has to be sent apart.
    fates[first] = :kept
    @visit_members(live[1..], depth, entry, after, edit fates)
  } else {
    @visit_members(live, depth, before, after, edit fates)
  }
}

// The same for changes that are all inside the field.
fn Sieve.visit_members(
  self,
  group: [Int],
  depth: Int,
  before: read Value?,
  after: read Value?,
  edit fates: List<Fate>,
) {
  var unmoved: Set<Text>? = none
  for name, inner in group.group_by(at => @changes[at].steps[depth].name[..]) {
    // It takes two to cancel out, and this saves searching a list for the entry.
    if inner is [only] {
      fates[only] = :kept
      continue
    }

    step = @changes[inner[0]].steps[depth]
    var place = Place.either
    if step.key is some(key) and inner.any(at => @action_at(at, depth + 1) is some(:remove)) {
      if unmoved is none { unmoved = unmoved_entries(before, after, key) }
      place = if unmoved?.has(name) == true { :as_it_was } else { :at_the_end }
    }

    // allow(deep-input): it goes no deeper than the changes did.
    @visit(inner, depth + 1, member(before, step), member(after, step), place, edit fates)
  }
}

// A change's action, if it's at the field that's being visited and not inside it.
fn Sieve.action_at(self, at: Int, depth: Int) -> read Action? {
  if @changes[at].steps.size == depth { @changes[at].action } else { none }
}

fn member(parent: read Value?, step: Step) -> read Value? {
  from parent

  child(try parent, step)
}

// Entries only join a list at its end, so those that haven't moved are a run at its start that's in
// the old order. This returns their names, as far as the last whose value is as it was too.
fn unmoved_entries(before: read Value?, after: read Value?, key: ListKey) -> Set<Text> {
  (some(old_list), some(new_list)) = (before, after) else return Set()
  was = members(old_list, key)
  now = members(new_list, key)

  // An added entry may come with a list that has a key twice. Removing that always changes it.
  var positions = Map<Str, Int?>()
  for at, entry in was {
    positions[entry.name] = if positions.has(entry.name) { none } else { at }
  }

  var count = 0, next = 0
  for at, entry in now {
    some(some(position)) = positions.get(entry.name) else break
    if position < next { break }
    next = position + 1
    if same(was[position].value, entry.value) { count = at + 1 }
  }

  Set.of(now[..count].map(entry => entry.name))
}
