// What one step did to one item, and what undoing or redoing it would mean for that item now.
import ./faults { Faults, faults_of }
import ./inverse { inverse_of }
import ./limits { Limit, breaches }
import ./patch { Patch, replay, replayed }
import ./paths { KeyedList, find_bad_keys, has_bad_list, is_well_keyed }
import ./problems {
  ByRule, Problem, Reason, add_once, broken_limits, checks_agree, difference_under,
  lists_broken_limits, lists_broken_locks,
}
import ./redo { redo_of }
import ./value { Value }

pub type Direction = undo | redo

pub spec fn Direction.opposite(self) -> Direction {
  if self is :undo { :redo } else { :undo }
}

pub data Revision {
  // What the step's batches wrote, less what cancelled out. Redo's patch may differ from this once
  // batches have joined, so get that from `patch_to`.
  net_patch: Patch,
  inverse: Patch,
  origins: Origins = Map(),
  faults: Faults,
}

// A joined step adds an entry as the latest edit inside it left it. This has what each such entry
// held before those edits, to tell when they cancel out. It goes by the add's position in
// `net_patch`.
pub type Origins = Map<Int, Value>

pub fn Revision.is_idle(self) -> Bool { @net_patch.is_empty() and @inverse.is_empty() }

// `patch` is the one that a batch gave for `before`.
pub fn revision_of(patch: Patch, before: Value, limits: [Limit], lists: [KeyedList]) -> Revision {
  claim identical(result.net_patch, patch)
    and result.origins.is_empty()
    and result.inverse.stays_within(patch)

  Revision {
    net_patch: patch,
    inverse: inverse_of(patch, before),
    faults: faults_of(before, patch, limits, lists),
  }
}

pub fn Revision.patch_to(self, direction: Direction) -> Patch {
  claim if direction is :redo { result.stays_within(@net_patch) }
  claim if direction is :redo and @origins.is_empty() { identical(result, @net_patch) }

  match direction {
    :undo => @inverse
    :redo => redo_of(@net_patch, @origins.keys())
  }
}

// What an undo or a redo would make of an item.
pub type Trial = accepted(Value) | refused(List<Problem>)

// Tries the patch on the item as it is now, which may not be as the step left it.
pub fn Revision.tried_on(
  self,
  direction: Direction,
  item: Value,
  limits: [Limit],
  lists: [KeyedList],
) -> Trial {
  claim match result {
    :accepted(value) => @explains([], direction, item, limits, lists)
      and @patch_to(direction).gives(item, value)
      and is_well_keyed(value, lists)
    :refused(problems) =>
      not problems.is_empty() and @explains(problems, direction, item, limits, lists)
  }

  value = replay(item, @patch_to(direction)) catch conflict {
    reason: Reason = match conflict.misfit {
      :no_place => :no_place
      :key_changed => :key_changed
    }

    return :refused([Problem { path: conflict.path, reason }])
  }

  proof if replayed(item, @patch_to(direction).changes) is some(written) {
    checks_agree(value, written, item, limits, lists)
  }

  if find_bad_keys(value, lists) is some(path) {
    return :refused([Problem { path, reason: :bad_keys }])
  }

  problems = if direction is :redo or @faults.is_empty() {
    broken_limits(limits, lists, item, value)
  } else {
    @unexcused(limits, lists, item, value)
  }

  if problems.is_empty() { :accepted(value) } else { :refused(problems) }
}

// The limits that an undo breaks, except those that the item was outside with just the same value.
fn Revision.unexcused(
  self,
  limits: [Limit],
  lists: [KeyedList],
  item: Value,
  undone: Value,
) -> List<Problem> {
  claim lists_broken_locks(result, limits, lists, item, undone)

  change = difference_under(limits, lists, item, undone)
  now = faults_of(undone, @net_patch, limits, lists)
  var problems = List<Problem>(), by_rule = ByRule()
  for limit in limits {
    var paths = breaches(limit, lists, change)
    if not paths.is_empty() and @faults.has_limit(limit) {
      paths.retain(path => not @faults.agrees_at(now, path))
    }

    add_once(edit problems, edit by_rule, limit.rule, paths)
  }

  // Those at a field that has its old fault back come last. Nothing here depends on that, but the
  // order shows in a refusal's message, and it's the one that earlier versions gave.
  problems.sort_by(problem => @faults.agrees_at(now, problem.path))
  problems
}

// Whether undo and redo write only where they did before a batch joined, or where that batch wrote.
pub spec fn Revision.extends(self, earlier: Revision, batch: Patch) -> Bool {
  stays_within_any(@net_patch, earlier.net_patch, earlier.inverse, batch)
    and stays_within_any(@inverse, earlier.net_patch, earlier.inverse, batch)
}

// Whether each change is at a field or an entry that a change of one of the three is at.
spec fn stays_within_any(own: Patch, patch: Patch, inverse: Patch, batch: Patch) -> Bool {
  every change in own.changes {
    any bound in inverse.changes + patch.changes + batch.changes { bound.steps == change.steps }
  }
}

// Whether these are the problems to report for an item. That's a patch that doesn't fit, or else a
// list that's left with bad keys, or else the broken limits.
pub spec fn Revision.explains(
  self,
  problems: [Problem],
  direction: Direction,
  item: Value,
  limits: [Limit],
  lists: [KeyedList],
) -> Bool {
  match replayed(item, @patch_to(direction).changes) {
    none => problems is [problem] and problem.reason is :no_place | :key_changed
    some(after) if not is_well_keyed(after, lists) => problems is [problem]
      and problem.reason is :bad_keys
      and has_bad_list(after, lists, problem.path)
    some(after) if direction is :redo => lists_broken_limits(problems, limits, lists, item, after)
    some(after) => lists_broken_locks(problems, limits, lists, item, after)
  }
}
