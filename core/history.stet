// The steps that can be undone and redone, and what taking one would mean for an item.
import ./draft { Draft }
import ./faults { Faults, faults_of }
import ./inverse { inverse_of }
import ./join { Origins, joined, stays_within_any }
import ./limits { Limit, breaches }
import ./patch { Patch, replay, replayed }
import ./paths { KeyedList, find_bad_keys, has_bad_list, is_well_keyed }
import ./problems {
  ByRule, Problem, Reason, add_once, broken_limits, checks_agree, difference_under,
  lists_broken_limits, lists_broken_locks,
}
import ./redo { redo_of }
import ./value { Value }

pub type Direction = undo | redo

pub spec fn Direction.opposite(self) -> Direction {
  if self is :undo { :redo } else { :undo }
}

// What one step did to one item. If batches have joined it, redo's patch is worked out from
// `patch`.
pub data Revision { patch: Patch, inverse: Patch, origins: Origins = Map(), faults: Faults }

pub fn Revision.is_idle(self) -> Bool { @patch.is_empty() and @inverse.is_empty() }

// Each step has a revision for each item that it changed.
pub type History<Id: Key + Copy + Owned> {
  pub readonly capacity: Size,
  // In both, the step that's next to be taken is last.
  done: Deque<Map<Id, Revision>> = Deque(),
  undone: List<Map<Id, Revision>> = [],
  // Those of the latest steps, since a batch had no name, or an undo or a redo was accepted. A
  // batch may join the last, and the one before that again if the last cancels out.
  gestures: Deque<Gesture<Id>> = Deque(),
}

// A gesture's name, and what its step pushed out of the history. That comes back if it cancels out.
data Gesture<Id: Key + Copy + Owned> {
  name: Text,
  oldest: Map<Id, Revision>?,
  undone: List<Map<Id, Revision>>,
  // Where its step last had a revision that wasn't idle. Searching from the start on every frame
  // would be quadratic.
  busy_at: Size = 0,
}

// Without a limit on the pushed out steps that may come back, a program that names every batch
// would keep all of its steps, whatever its history's size.
const max_pushed_out = 8

pub fn History.new(capacity: Size) -> History<Id> { History { capacity } }

fn History.is_open(self, gesture: Str?) -> Bool {
  gesture is not none and @gestures.last()?.name == gesture
}

// Takes out the step that a batch with this name joins, to be recorded again. If the batch makes a
// new step, this returns an empty one.
pub fn History.reopen(edit self, gesture: Str?) -> Map<Id, Revision> {
  claim every id: Id {
    identical(result.get(id), (old self).open_step(gesture)?.get(id))
  }

  claim @capacity == old @capacity and identical(@gestures, old @gestures)
  claim @done.size == old @done.size - if (old self).open_step(gesture) is none { 0 } else { 1 }
  claim every at in 0..@done.size { identical(@done[at], (old @done)[at]) }

  if not @is_open(gesture) { return Map() }
  @done.pop_back() else panic("a step was made under that name")
}

// Adds the step that `reopen` gave, unless its gesture has cancelled out.
pub fn History.record(edit self, take step: Map<Id, Revision>, gesture: Str?) {
  spec is_cancelled = (old self).is_named(gesture) and gesture is not none and is_idle(old step)

  claim @capacity == old @capacity
  claim is_cancelled or (@next(:redo) is none and @is_named(gesture))
  claim is_cancelled or @capacity == 0 or identical(@next(:undo), some(old step))

  is_joined = @is_open(gesture)
  if is_joined {
    edit open = @gestures.last() else panic("it's open")
    open.busy_at = find_busy(step, open.busy_at) else return @cancel_gesture()
  }

  undone = replace(edit @undone, [])
  @done.push_back(step)
  oldest = if @done.size > @capacity { @done.pop_front() } else { none }
  if is_joined { return }

  name = gesture else return @gestures.clear()

  // Once the history is full, each gesture pushes out a step.
  if @gestures.get(@gestures.size - max_pushed_out)?.oldest is not none {
    while @gestures.size >= max_pushed_out { @gestures.pop_front() }
  }

  @gestures.push_back(Gesture { name, oldest, undone })
}

// Returns the position of a revision that isn't idle, and looks at those from `start` on first.
fn find_busy<Id: Key>(step: Map<Id, Revision>, start: Size) -> Size? {
  claim (result is none) == is_idle(step)

  for at in start..step.size {
    if not step.value_at(at).is_idle() { return at }
  }

  for at in 0..step.size {
    if not step.value_at(at).is_idle() { return at }
  }

  none
}

fn History.cancel_gesture(edit self) {
  Gesture { oldest, undone, .. } = @gestures.pop_back() else panic("there was a gesture")
  if take oldest is some(step) { @done.push_front(step) }
  @undone = undone
}

pub fn History.next(self, direction: Direction) -> read Map<Id, Revision>? {
  match direction {
    :undo => @done.last()
    :redo => @undone.last()
  }
}

// Notes that the next step has been taken.
pub fn History.advance(edit self, direction: Direction) {
  claim identical(@next(direction.opposite()), (old self).next(direction)) and @is_named(none)
  claim @has_advanced(old self, direction)

  @gestures.clear()
  match direction {
    :undo => @undone.push(@done.pop_back() else panic("there was a step to undo"))
    :redo => @done.push_back(@undone.pop() else panic("there was a step to redo"))
  }
}

// Whether a batch has to have this name to join the latest step. If it's none, no batch can.
pub spec fn History.is_named(self, gesture: Str?) -> Bool { @gestures.last()?.name == gesture }

// The step that a batch with this name would join.
pub spec fn History.open_step(self, gesture: Str?) -> Map<Id, Revision>? {
  if gesture is not none and @is_named(gesture) { @done.last() } else { none }
}

// Whether the steps below the latest are those that were there before a batch, other than the one
// that it joined. The oldest goes only to make room for a new step.
pub spec fn History.keeps_earlier(self, before: History<Id>, gesture: Str?) -> Bool {
  count = before.done.size - if before.open_step(gesture) is none { 0 } else { 1 }
  lost = if count < @capacity { 0 } else { 1 }
  @done.size == count - lost + 1
    and every at in 0..count - lost { identical(@done[at], before.done[at + lost]) }
}

// Whether taking away the latest gesture's step, and giving back what that pushed out, leaves just
// the steps of `earlier` to undo and to redo.
pub spec fn History.came_from(self, earlier: History<Id>) -> Bool {
  gesture = @gestures.last() else return false
  lost = if gesture.oldest is none { 0 } else { 1 }
  identical(earlier.undone, gesture.undone)
    and earlier.done.size == @done.size - 1 + lost
    and (gesture.oldest is none or identical(earlier.done.first(), gesture.oldest))
    and every at in 0..@done.size - 1 { identical(@done[at], earlier.done[at + lost]) }
}

// Whether the latest gesture of each has pushed out the same steps.
pub spec fn History.waits_like(self, other: History<Id>) -> Bool {
  @gestures.last() is some(own)
    and other.gestures.last() is some(theirs)
    and identical(own.oldest, theirs.oldest)
    and identical(own.undone, theirs.undone)
}

// Whether a batch with this name has left the history able to go back to before its gesture's step.
pub spec fn History.can_go_back(self, before: History<Id>, gesture: Str?) -> Bool {
  gesture is none
    or if before.open_step(gesture) is none { @came_from(before) } else { @waits_like(before) }
}

// Whether undo and redo would both be empty for every item.
pub spec fn is_idle<Id: Key>(step: Map<Id, Revision>) -> Bool {
  every _, revision in step { revision.is_idle() }
}

// Whether undo has taken just the latest step, or redo has put back just one.
pub spec fn History.has_advanced(self, before: History<Id>, direction: Direction) -> Bool {
  @done.size == before.done.size + (if direction is :undo { -1 } else { 1 })
    and every at in 0..min(@done.size, before.done.size) { identical(@done[at], before.done[at]) }
}

// `patch` is the one that a batch gave for `before`.
pub fn revision_of(patch: Patch, before: Value, limits: [Limit], lists: [KeyedList]) -> Revision {
  claim identical(result.patch, patch)
    and result.origins.is_empty()
    and result.inverse.stays_within(patch)

  Revision {
    patch,
    inverse: inverse_of(patch, before),
    faults: faults_of(before, patch, limits, lists),
  }
}

// Adds a later batch of the same gesture, which made this draft from `before`.
pub fn Revision.join(edit self, draft: Draft, before: Value, limits: [Limit], lists: [KeyedList]) {
  claim @extends(old self, draft.patch)

  (@patch, @inverse, @origins) =
    joined(@patch, @inverse, @origins, draft.patch, before, draft.value)
  @faults.add_later(faults_of(before, draft.patch, limits, lists))
}

// Whether undo and redo write only where they did before a batch joined, or where that batch wrote.
pub spec fn Revision.extends(self, earlier: Revision, batch: Patch) -> Bool {
  stays_within_any(@patch, earlier.patch, earlier.inverse, batch)
    and stays_within_any(@inverse, earlier.patch, earlier.inverse, batch)
}

pub fn Revision.patch_to(self, direction: Direction) -> Patch {
  claim if direction is :redo { result.stays_within(@patch) }
  claim if direction is :redo and @origins.is_empty() { identical(result, @patch) }

  match direction {
    :undo => @inverse
    :redo => redo_of(@patch, @origins.keys())
  }
}

// Tries the patch on the item as it is now, which may not be as the step left it. The draft has
// just a value and problems.
pub fn Revision.tried_on(
  self,
  direction: Direction,
  item: Value,
  limits: [Limit],
  lists: [KeyedList],
) -> Draft {
  claim @explains(result.problems, direction, item, limits, lists)
  claim if result.problems.is_empty() {
    @patch_to(direction).gives(item, result.value) and is_well_keyed(result.value, lists)
  }

  value = replay(item, @patch_to(direction)) catch conflict {
    reason: Reason = match conflict.misfit {
      :no_place => :no_place
      :key_changed => :key_changed
    }

    return Draft { value: item, problems: [Problem { path: conflict.path, reason }] }
  }

  proof if replayed(item, @patch_to(direction).changes) is some(written) {
    checks_agree(value, written, item, limits, lists)
  }

  if find_bad_keys(value, lists) is some(path) {
    return Draft { value, problems: [Problem { path, reason: :bad_keys }] }
  }

  problems = if direction is :redo or @faults.is_empty() {
    broken_limits(limits, lists, item, value)
  } else {
    @unexcused(limits, lists, item, value)
  }

  Draft { value, problems }
}

// The limits that an undo breaks, except those that the item was outside with just the same value.
fn Revision.unexcused(
  self,
  limits: [Limit],
  lists: [KeyedList],
  item: Value,
  undone: Value,
) -> List<Problem> {
  claim lists_broken_locks(result, limits, lists, item, undone)

  change = difference_under(limits, lists, item, undone)
  now = faults_of(undone, @patch, limits, lists)
  var problems = List<Problem>(), by_rule = ByRule()
  for limit in limits {
    var paths = breaches(limit, lists, change)
    if not paths.is_empty() and @faults.has_limit(limit) {
      paths.retain(path => not @faults.agrees_at(now, path))
    }

    add_once(edit problems, edit by_rule, limit.rule, paths)
  }

  // Those at a field that has its old fault back come last.
  problems.sort_by(problem => @faults.agrees_at(now, problem.path))
  problems
}

// Whether these are the problems to report for an item. That's a patch that doesn't fit, or else a
// list that's left with bad keys, or else the broken limits.
pub spec fn Revision.explains(
  self,
  problems: [Problem],
  direction: Direction,
  item: Value,
  limits: [Limit],
  lists: [KeyedList],
) -> Bool {
  match replayed(item, @patch_to(direction).changes) {
    none => problems is [problem] and problem.reason is :no_place | :key_changed
    some(after) if not is_well_keyed(after, lists) => problems is [problem]
      and problem.reason is :bad_keys
      and has_bad_list(after, lists, problem.path)
    some(after) if direction is :redo => lists_broken_limits(problems, limits, lists, item, after)
    some(after) => lists_broken_locks(problems, limits, lists, item, after)
  }
}
