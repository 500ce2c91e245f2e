// The steps that can be undone and redone, and what taking one would mean for an item.
import ./edits { Draft, Problem, Reason, broken_limits }
import ./faults { Faults, faults_of }
import ./inverse { inverse_of }
import ./limits { Limit }
import ./patch { Patch, replay }
import ./paths { KeyedList, find_bad_keys }
import ./value { Value }

pub type Direction = undo | redo

// What one step did to one item.
pub data Revision { patch: Patch, inverse: Patch, faults: Faults }

// Each step has a revision for each item that it changed, in the order of their ids.
pub type History<Id: Key + Copy + Owned> {
  pub readonly capacity: Size,
  // In both, the step that's next to be taken is last.
  done: Deque<Map<Id, Revision>> = Deque(),
  undone: List<Map<Id, Revision>> = [],
}

pub fn History.new(capacity: Size) -> History<Id> { History { capacity } }

pub fn History.record(edit self, take step: Map<Id, Revision>) {
  @undone.clear()
  @done.push_back(step)
  if @done.size > @capacity { @done.pop_front() }
}

pub fn History.next(self, direction: Direction) -> read Map<Id, Revision>? {
  match direction {
    :undo => @done.last()
    :redo => @undone.last()
  }
}

// Notes that the next step has been taken.
pub fn History.advance(edit self, direction: Direction) {
  match direction {
    :undo => @undone.push(@done.pop_back() else panic("there was a step to undo"))
    :redo => @done.push_back(@undone.pop() else panic("there was a step to redo"))
  }
}

// `patch` is the one that a batch gave for `before`.
pub fn revision_of(patch: Patch, before: Value, limits: [Limit], lists: [KeyedList]) -> Revision {
  Revision {
    patch,
    inverse: inverse_of(patch, before),
    faults: faults_of(before, patch, limits, lists),
  }
}

pub fn Revision.patch_to(self, direction: Direction) -> read Patch {
  match direction {
    :undo => @inverse
    :redo => @patch
  }
}

// Tries the patch on the item as it is now, which may not be as the step left it. The draft has
// just a value and problems.
pub fn Revision.tried_on(
  self,
  direction: Direction,
  item: Value,
  limits: [Limit],
  lists: [KeyedList],
) -> Draft {
  value = replay(item, @patch_to(direction)) catch conflict {
    reason: Reason = match conflict.misfit {
      :no_place => :no_place
      :key_changed => :key_changed
    }

    return Draft { value: item, problems: [Problem { path: conflict.path, reason }] }
  }

  if find_bad_keys(value, lists) is some(path) {
    return Draft { value, problems: [Problem { path, reason: :bad_keys }] }
  }

  problems = broken_limits(limits, lists, item, value)
  if direction is :redo or problems.is_empty() or @faults.is_empty() {
    return Draft { value, problems }
  }

  // At a field that has its old fault back, only the other limits count.
  now = faults_of(value, @patch, limits, lists)
  others = limits.filter(limit => not @faults.has_limit(limit))
  at_old_faults = broken_limits(others, lists, item, value)
    .filter(problem => @faults.agrees_at(now, problem.path))
  elsewhere = problems.filter(problem => not @faults.agrees_at(now, problem.path))
  Draft { value, problems: elsewhere + at_old_faults }
}
