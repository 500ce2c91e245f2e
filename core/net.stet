// Works out which of a batch's changes belong in its patch. Those that cancel out don't, since they
// would overwrite whatever the original has there by then.
import ./patch { Action, Change, Patch }
import ./paths { ListKey, Step, child, members }
import ./value { Value, same, same_field }

// The change that one edit of a batch asked for.
pub data Logged { change: Change, cause: Cause }

pub type Cause =
  | nudge
  // A `set`, `put` or `add` of what the item had already. It only matters inside an added entry,
  // since the original may keep an entry of its own that has something else there.
  | repeat
  | other

// What becomes of one change.
pub type Fate =
  | dropped
  | kept
  // Its entry had been removed, and now replaces the old one where that stands.
  | put_in_place
  // Its entry was removed later, but the list that it made is still there.
  | only_list

// A change's fate if nothing else in its batch bears on it.
pub fn Logged.fate_alone(self) -> Fate {
  if @cause is :repeat { :dropped } else { :kept }
}

// The changes turned `before` into `after`, which has to be well keyed.
pub fn fates_of(log: [Logged], before: Value, after: Value) -> List<Fate> {
  if log is [only] { return [only.fate_alone()] }

  var fates = List.filled(log.size, Fate.dropped)
  Spot { log, before, after }.decide(List.filled_by(log.size, at => at), edit fates)
  fates
}

pub fn patch_of(take log: List<Logged>, fates: [Fate]) -> Patch {
  claim every change in result.changes {
    any logged in old log { logged.change.steps == change.steps }
  }

  claim if every at, logged in old log { fates.get(at) == logged.fate_alone() } {
    identical(result.changes, changes_made(old log))
  }

  var patch = Patch {}
  patch.changes.reserve(fates.count(fate => fate is not :dropped))
  for at, logged in take log {
    Change { steps, action } = take logged.change
    sent: Action = match fates[at] {
      :dropped => continue
      :kept => action
      :put_in_place => match action {
        :put(entry) | :append(entry) | :add(entry) => :put(entry)
        else => panic("the change brought its entry back")
      }
      :only_list => :make_list
    }

    patch.changes.push(Change { steps, action: sent })
  }

  patch
}

// The changes that were made to the item, in order.
pub spec fn changes_made(log: [Logged]) -> [Change] {
  decreases log.size

  last = log.last() else return []
  earlier = changes_made(log[..log.size - 1])
  if last.cause is :repeat { earlier } else { earlier + [last.change] }
}

// A field or an entry that some changes are at or inside.
data Spot {
  log: [Logged],
  // The size of its path.
  depth: Size = 0,
  // Inside an entry that the batch added, this is what that entry came with.
  before: read Value?,
  after: read Value?,
  is_in_added: Bool = false,
  place: Place = :either,
}

// Where a patch has to leave something that was removed and brought back. The order of a record's
// fields doesn't count, so either will do for those.
type Place = as_it_was | at_the_end | either

// `group` has the positions in the log of the changes at or inside this spot, in order.
fn Spot.decide(self, group: [Int], edit fates: List<Fate>) {
  // Nothing is left of what came before the last removal, except for a list that it made.
  removal = group.last_where(at => @own_action(at) is some(:remove))
  live = group.filter(at => at > (removal else -1))
  if group.first() is some(first) and @own_action(first) is some(:add(_)) {
    fates[first] = :only_list
  }

  added = if @before is none and live.first() is some(first) { @added_by(first) } else { none }
  is_added = @is_in_added or added is not none
  sent = live.filter(at => is_added or @log[at].cause is not :repeat)
  was_removed = removal is not none and @before is not none
  if not was_removed and not sent.any(at => @own_action(at) is some(:put(_))) {
    for at in sent {
      if @own_action(at) is not none { fates[at] = :kept }
    }

    inside = live.filter(at => @own_action(at) is none)

    // allow(may-not-terminate): each level uses up one step of the changes' paths.
    Spot { ..self, before: added else @before, is_in_added: is_added }.decide_inside(
      inside,
      edit fates,
    )
    return
  }

  // It was replaced or removed, so the patch writes all of it or nothing.
  has_moved = was_removed and @place is :at_the_end
  was_chosen = @is_in_added and sent.any(at => @log[at].cause is not :nudge)
  if not has_moved and not was_chosen and same_field(@before, @after) { return }
  for at in sent { fates[at] = :kept }
  if was_removed and removal is some(at) {
    if @place is :as_it_was { fates[live[0]] = :put_in_place } else { fates[at] = :kept }
  }
}

// The same for changes that are all inside this spot.
fn Spot.decide_inside(self, group: [Int], edit fates: List<Fate>) {
  var unmoved: Set<Text>? = none
  for name, inner in group.group_by(at => @log[at].change.steps[@depth].name[..]) {
    // It takes two to cancel out, and this saves searching a list for the entry.
    if inner is [only] {
      fates[only] = if @is_in_added { :kept } else { @log[only].fate_alone() }
      continue
    }

    step = @log[inner[0]].change.steps[@depth]
    var spot = Spot {
      log: @log,
      depth: @depth + 1,
      before: member(@before, step),
      after: member(@after, step),
      is_in_added: @is_in_added,
    }

    if step.key is some(key) and inner.any(at => spot.own_action(at) is some(:remove)) {
      if unmoved is none { unmoved = unmoved_entries(@before, @after, key) }
      spot.place = if unmoved?.has(name) == true { :as_it_was } else { :at_the_end }
    }

    // allow(deep-input): it goes no deeper than the changes did.
    spot.decide(inner, edit fates)
  }
}

// A change's action, if it's at this spot and not inside it.
fn Spot.own_action(self, at: Int) -> read Action? {
  change = @log[at].change
  if change.steps.size == @depth { change.action } else { none }
}

fn Spot.added_by(self, at: Int) -> read Value? {
  if @own_action(at) is some(:append(entry) | :add(entry)) { entry } else { none }
}

fn member(parent: read Value?, step: Step) -> read Value? {
  from parent

  child(try parent, step)
}

// Entries only join a list at its end, so those that haven't moved are a run at its start that's in
// the old order. This returns their names, as far as the last whose value is as it was too.
fn unmoved_entries(before: read Value?, after: read Value?, key: ListKey) -> Set<Text> {
  (some(old_list), some(new_list)) = (before, after) else return Set()
  was = members(old_list, key)
  now = members(new_list, key)

  // An added entry may come with a list that has a key twice. Removing that always changes it.
  var positions = Map<Str, Int?>()
  for at, entry in was {
    positions[entry.name] = if positions.has(entry.name) { none } else { at }
  }

  var count = 0, next = 0
  for at, entry in now {
    some(some(position)) = positions.get(entry.name) else break
    if position < next { break }
    next = position + 1
    if same(was[position].value, entry.value) { count = at + 1 }
  }

  Set.of(now[..count].map(entry => entry.name))
}
