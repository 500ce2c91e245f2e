// What each call should do to the history. The claims judge the code by these definitions, so keep
// the two apart.
part of history

// Whether this is the history after an accepted batch, which gave each item the patch that `given`
// returns. A batch that changes some item becomes the step to undo or joins it, and any other
// leaves the history alone. But a step that's left with nothing to undo or redo goes, as if it
// hadn't been.
pub spec fn History.has_recorded(
  self,
  before: History<Id>,
  gesture: Str?,
  given: fn(Id) -> Patch?,
) -> Bool {
  if @capacity == 0 or every id: Id { given(id)?.is_empty() != false } {
    return identical(self, before)
  }

  open = before.open_step(gesture)
  is_kept = @next(:redo) is none
    and @is_named(gesture)
    and @keeps_earlier(before, gesture)
    and @can_go_back(before, gesture)
    and @next(:undo) is some(step)
    and not is_idle(step)
    and every id: Id { is_revision_for(step.get(id), open?.get(id), given(id)) }
  is_cancelled = open is some(joined)
    and before.came_from(self)
    and every id: Id { may_cancel(joined.get(id), given(id)) }
  is_kept or is_cancelled
}

// A batch changes an item's revision just if it gave the item a patch that isn't empty. If that's
// the step's first for the item, redo gives that patch, and undo writes nowhere else.
pub spec fn is_revision_for(revision: Revision?, earlier: Revision?, given: Patch?) -> Bool {
  if given is some(patch) and not patch.is_empty() {
    revision is some(own) and match earlier {
      none => identical(own.net_patch, patch)
        and own.origins.is_empty()
        and own.inverse.stays_within(patch)
      some(open) => own.extends(open, patch)
    }
  } else {
    identical(revision, earlier)
  }
}

// A gesture only cancels out if its last batch changes each item that it had left changed, and no
// item that's new to it.
pub spec fn may_cancel(earlier: Revision?, given: Patch?) -> Bool {
  if given is some(patch) and not patch.is_empty() {
    earlier is not none
  } else {
    earlier?.is_idle() != false
  }
}

// Whether a batch has to have this name to join the latest step. If it's none, no batch can.
pub spec fn History.is_named(self, gesture: Str?) -> Bool { @gestures.last()?.name == gesture }

// The step that a batch with this name would join.
pub spec fn History.open_step(self, gesture: Str?) -> Map<Id, Revision>? {
  if gesture is not none and @is_named(gesture) { @done.last() } else { none }
}

// Whether the steps below the latest are those that were there before a batch, other than the one
// that it joined. The oldest goes only to make room for a new step.
pub spec fn History.keeps_earlier(self, before: History<Id>, gesture: Str?) -> Bool {
  count = before.done.size - if before.open_step(gesture) is none { 0 } else { 1 }
  lost = if count < @capacity { 0 } else { 1 }
  @done.size == count - lost + 1
    and every at in 0..count - lost { identical(@done[at], before.done[at + lost]) }
}

// Whether taking away the latest gesture's step, and giving back what that pushed out, leaves just
// the steps of `earlier` to undo and to redo.
pub spec fn History.came_from(self, earlier: History<Id>) -> Bool {
  pushed_out = @gestures.last()?.pushed_out else return false
  lost = if pushed_out.oldest is none { 0 } else { 1 }
  identical(earlier.undone, pushed_out.undone)
    and earlier.done.size == @done.size - 1 + lost
    and (pushed_out.oldest is none or identical(earlier.done.first(), pushed_out.oldest))
    and every at in 0..@done.size - 1 { identical(@done[at], earlier.done[at + lost]) }
}

// Whether the latest gesture of each has pushed out the same steps.
spec fn History.waits_like(self, other: History<Id>) -> Bool {
  @gestures.last() is some(own)
    and other.gestures.last() is some(theirs)
    and identical(own.pushed_out, theirs.pushed_out)
}

// Whether a batch with this name has left the history able to go back to before its gesture's step.
pub spec fn History.can_go_back(self, before: History<Id>, gesture: Str?) -> Bool {
  gesture is none
    or if before.open_step(gesture) is none { @came_from(before) } else { @waits_like(before) }
}

// Whether undo and redo would both be empty for every item.
pub spec fn is_idle<Id: Key>(step: Map<Id, Revision>) -> Bool {
  every _, revision in step { revision.is_idle() }
}

// Whether undo has taken just the latest step, or redo has put back just one.
pub spec fn History.has_advanced(self, before: History<Id>, direction: Direction) -> Bool {
  @done.size == before.done.size + (if direction is :undo { -1 } else { 1 })
    and every at in 0..min(@done.size, before.done.size) { identical(@done[at], before.done[at]) }
}
