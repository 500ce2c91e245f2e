// Works out which of a batch's changes belong in its patch. Those that cancel out don't, since they
// would overwrite whatever the original has there by then.
part proofs/net

import ./patch { Action, Change, Patch }
import ./paths { ListKey, Member, Step, child_of, has_own_keys, is_named, members }
import ./positions { positions }
import ./proofs/plans { Plan, first_after, still_safe }
import ./proofs/replays { changes_sent }
import ./proofs/writes { all_named, has_twice, inside, is_ahead, position }
import ./value { Value, same, same_field }

// The change that one edit of a batch asked for.
pub data Logged { change: Change, cause: Cause }

pub type Cause =
  | nudge
  // A `set`, `put` or `add` of what the item had already. It only matters inside an added entry,
  // since the original may keep an entry of its own that has something else there.
  | repeat
  | other

// What becomes of one change.
pub type Fate =
  | dropped
  | kept
  // Its entry had been removed, and now replaces the old one where that stands.
  | put_in_place
  // Its entry was removed later, but the list that it made is still there.
  | only_list

// A removal always changes the item, so it's never a repeat.
pub spec fn Logged.is_plausible(self) -> Bool {
  @cause is not :repeat or @change.action is not :remove
}

// A change's fate if nothing else in its batch bears on it.
pub fn Logged.fate_alone(self) -> Fate {
  if @cause is :repeat { :dropped } else { :kept }
}

// The changes turned `before` into `after`, which has to be well keyed.
pub fn fates_of(log: [Logged], before: Value, after: Value) -> List<Fate> {
  claim if every logged in log { logged.is_plausible() } {
    Plan { log, fates: result }.is_safe(range_list(0, log.size), before, after, false)
  }

  if log is [only] { return [only.fate_alone()] }

  var fates = List.filled(log.size, Fate.dropped)
  Spot { log, before, after }.decide(positions(log.size), edit fates)
  fates
}

pub fn patch_of(take log: List<Logged>, fates: [Fate]) -> Patch {
  claim every change in result.changes {
    any logged in old log { logged.change.steps == change.steps }
  }

  claim if every at, logged in old log { fates.get(at) == logged.fate_alone() } {
    identical(result.changes, changes_made(old log))
  }

  claim identical(result.changes, changes_sent(Plan { log: old log, fates }, old log.size))

  var patch = Patch {}
  patch.changes.reserve(fates.count(fate => fate is not :dropped))
  for at, logged in take log {
    Change { steps, action, if_found } = take logged.change
    sent: Action = match fates[at] {
      :dropped => continue
      :kept => action
      :put_in_place => match action {
        :put(entry) | :append(entry) | :add(entry) => :put(entry)
        else => panic("the change brought its entry back")
      }
      :only_list => :make_list
    }

    patch.changes.push(Change { steps, action: sent, if_found })
  }

  patch
}

// The changes that were made to the item, in order.
pub spec fn changes_made(log: [Logged]) -> [Change] {
  decreases log.size

  last = log.last() else return []
  earlier = changes_made(log[..log.size - 1])
  if last.cause is :repeat { earlier } else { earlier + [last.change] }
}

// A field or an entry that some changes are at or inside.
data Spot {
  log: [Logged],
  // The size of its path.
  depth: Size = 0,
  // Inside an entry that the batch added, this is what that entry came with.
  before: read Value?,
  after: read Value?,
  is_in_added: Bool = false,
  place: Place = :either,
}

// Where a patch has to leave something that was removed and brought back. The order of a record's
// fields doesn't count, so either will do for those.
type Place = as_it_was | at_the_end | either

// `group` has the positions in the log of the changes at or inside this spot, in order.
fn Spot.decide(self, group: [Int], edit fates: List<Fate>) {
  spec is_valid = @is_undecided(group, old fates)

  claim changes_only(group, old fates, fates)
  claim if is_valid { @plan(fates).is_safe(group, @before, @after, true) }
  claim if is_valid and @place is not :as_it_was {
    @plan(fates).is_safe(group, @before, @after, false)
  }

  claim if is_valid and @place is :as_it_was { not @plan(fates).is_moved(group) }
  claim if is_valid and @place is :at_the_end { not @plan(fates).is_left_in_place(group, @before) }
  claim if is_valid { sends_first_add(@plan(fates), group) }

  // Nothing is left of what came before the last removal, except for a list that it made.
  removal = group.last_where(at => @own_action(at) is some(:remove))
  live = group.filter(at => at > (removal else -1))
  prove if is_valid { @plan([]).last_removal(group) == (removal else -1) }
  prove if is_valid { live.strictly_sorted((a, b) => a < b) }
  prove if is_valid { first_after(group, removal else -1) == live.first() }
  if group.first() is some(first) and @own_action(first) is some(:add(_)) {
    fates[first] = :only_list
  }

  prove changes_only(group, old fates, fates)
  prove if is_valid { sends_first_add(@plan(fates), group) }
  prove if is_valid {
    every at in group { @plan(fates).is_idle(at) }
  }

  added = if @before is none and live.first() is some(first) { @added_by(first) } else { none }
  is_added = @is_in_added or added is not none
  sent = live.filter(at => is_added or @log[at].cause is not :repeat)
  was_removed = removal is not none and @before is not none
  if not was_removed and not sent.any(at => @own_action(at) is some(:put(_))) {
    keep(sent.filter(at => @own_action(at) is not none), edit fates)
    deeper = live.filter(at => @own_action(at) is none)
    spot = Spot { ..self, before: added else @before, is_in_added: is_added }
    prove if is_valid { sends_first_add(@plan(fates), group) }
    prove if is_valid { @plan(fates).writes_inside(group, @before) }

    // allow(may-not-terminate): each level uses up one step of the changes' paths.
    spot.decide_inside(deeper, edit fates)
    proof if is_valid { same_group(deeper, @plan(fates), group) }
    prove if is_valid { @plan(fates).writes_inside(group, @before) }
    return
  }

  // It was replaced or removed, so the patch writes all of it or nothing.
  has_moved = was_removed and @place is :at_the_end
  was_chosen = @is_in_added and sent.any(at => @log[at].cause is not :nudge)
  if not has_moved and not was_chosen and same_field(@before, @after) { return }
  keep(sent, edit fates)
  prove if is_valid { keeps_live(@plan(fates), group) }
  spec unplaced = fates
  if was_removed and removal is some(at) {
    if @place is :as_it_was { fates[live[0]] = :put_in_place } else { fates[at] = :kept }
  }

  proof if is_valid {
    placed_is_safe(@plan(unplaced), @plan(fates), group, @before, @place is :as_it_was)
  }
}

fn keep(chosen: [Int], edit fates: List<Fate>) {
  claim fates.size == old fates.size and every at in 0..fates.size {
    fates[at] == if chosen.has(at) { :kept } else { (old fates)[at] }
  }

  for at in chosen { fates[at] = :kept }
}

// The same for changes that are all inside this spot.
fn Spot.decide_inside(self, group: [Int], edit fates: List<Fate>) {
  spec is_valid = @is_undecided(group, old fates) and @has_inside(group)

  claim changes_only(group, old fates, fates)
  claim if is_valid { @plan(fates).is_safe_inside(group, @before, @after) }

  var unmoved: Set<Text>? = none
  groups = group.group_by(at => @log[at].change.steps[@depth].name[..])
  prove every name, inner in groups { inner == @plan(old fates).named(group, name) }
  for name, inner in groups {
    invariant changes_only(group, old fates, fates)
    invariant if is_valid {
      every at in group {
        own = @plan(fates).step(at).name
        if _rest.has(own) { fates[at] is :dropped } else { @is_settled(group, own, fates, unmoved) }
      }
    }

    invariant @is_run(group, unmoved)

    spec earlier = fates
    spec known = unmoved
    prove inner == @plan(fates).named(group, name)
    prove if is_valid { @is_undecided(inner, fates) and @has_inside(inner) }
    @decide_member(inner, edit unmoved, edit fates)
    prove if is_valid { @is_settled(group, name, fates, unmoved) }
    prove every other: Text {
      if is_valid and other != name and @is_settled(group, other, earlier, known) {
        @is_settled(group, other, fates, unmoved)
      }
    } by {
      stays_settled(self, group, other, earlier, fates, known, unmoved)
    }
  }

  proof if is_valid { all_settled(self, group, fates, unmoved) }
}

// The same for the changes at or inside one of its fields or entries. `unmoved` is worked out when
// an entry first needs it.
fn Spot.decide_member(self, inner: [Int], edit unmoved: Set<Text>?, edit fates: List<Fate>) {
  spec is_valid = @is_undecided(inner, old fates) and @has_inside(inner)
  spec first_step = @plan([]).step(inner.first() else 0)

  claim changes_only(inner, old fates, fates)
  claim identical(unmoved, old unmoved)
    or (old unmoved is none
      and unmoved is some(names)
      and first_step.key is some(key)
      and is_unmoved(names, @before, @after, key))
  claim if is_valid { @has_decided(inner, first_step, fates, unmoved) }

  // It takes two to cancel out, and this saves searching a list for the entry.
  if inner is [only] {
    fates[only] = if @is_in_added { :kept } else { @log[only].fate_alone() }
    return
  }

  step = @log[inner[0]].change.steps[@depth]
  var spot = Spot {
    log: @log,
    depth: @depth + 1,
    before: child_of(@before, step),
    after: child_of(@after, step),
    is_in_added: @is_in_added,
  }

  if step.key is some(key) and inner.any(at => spot.own_action(at) is some(:remove)) {
    if unmoved is none { unmoved = unmoved_entries(@before, @after, key) }
    spot.place = if unmoved?.has(step.name) == true { :as_it_was } else { :at_the_end }
  }

  // allow(deep-input): it goes no deeper than the changes did.
  spot.decide(inner, edit fates)
}

// A change's action, if it's at this spot and not inside it.
fn Spot.own_action(self, at: Int) -> read Action? { @log[at].change.action_at(@depth) }

fn Spot.added_by(self, at: Int) -> read Value? {
  if @own_action(at) is some(:append(entry) | :add(entry)) { entry } else { none }
}

// Entries only join a list at its end, so those that haven't moved are a run at its start that's in
// the old order. This returns their names, as far as the last whose value is as it was too.
pub fn unmoved_entries(before: read Value?, after: read Value?, key: ListKey) -> Set<Text> {
  claim is_unmoved(result, before, after, key)

  (some(old_list), some(new_list)) = (before, after) else return Set()
  was = members(old_list, key)
  now = members(new_list, key)

  // An added entry may come with a list that has a key twice. Removing that always changes it.
  var positions = Map<Str, Int?>()
  for at, entry in was {
    invariant is_index(positions, was[..at])

    positions[entry.name] = if positions.has(entry.name) { none } else { at }
  }

  var count = 0, next = 0
  for at, entry in now {
    invariant 0 <= count <= at and is_in_old_order(now[..at], positions, next)

    some(some(position)) = positions.get(entry.name) else break
    if position < next { break }
    next = position + 1
    if same(was[position].value, entry.value) { count = at + 1 }
  }

  unmoved = Set.of(now[..count].map(entry => entry.name))
  proof if (old_list, new_list) is (:list(old_entries), :list(new_entries))
      and all_named(old_entries, key)
      and has_own_keys(new_entries, key) {
    run_is_unmoved(unmoved, old_entries, new_entries, key, was, now, positions, count, next)
  }

  unmoved
}
