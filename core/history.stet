// The lists of steps that can be undone and redone.
part specs/history

import ./patch { Patch }
import ./revision { Direction, Revision }

// Each step has a revision for each item that it changed.
pub type History<Id: Key + Copy + Owned> {
  pub readonly capacity: Size,
  // In both, the step that's next to be taken is last.
  done: Deque<Map<Id, Revision>> = Deque(),
  undone: List<Map<Id, Revision>> = [],
  // Those of the latest steps, since a batch had no name, or an undo or a redo was accepted. A
  // batch may join the last, and the one before that again if the last cancels out.
  gestures: Deque<Gesture<Id>> = Deque(),
}

data Gesture<Id: Key + Copy + Owned> {
  name: Text,
  // This comes back if the gesture cancels out.
  pushed_out: PushedOut<Id>,
  // Where its step last had a revision that wasn't idle. Searching from the start on every frame
  // would be quadratic.
  busy_at: Size = 0,
}

// What a new step takes from the history: the oldest step if it's full, and all of those to redo.
data PushedOut<Id: Key + Copy + Owned> {
  oldest: Map<Id, Revision>?,
  undone: List<Map<Id, Revision>>,
}

// Without a limit on the pushed out steps that may come back, a program that names every batch
// would keep all of its steps, whatever its history's size.
const max_pushed_out = 8

pub fn History.new(capacity: Size) -> History<Id> { History { capacity } }

fn History.is_open(self, gesture: Str?) -> Bool {
  gesture is not none and @gestures.last()?.name == gesture
}

// Takes out the step that a batch with this name joins, to be recorded again. If the batch makes a
// new step, this returns an empty one.
pub fn History.reopen(edit self, gesture: Str?) -> Map<Id, Revision> {
  claim every id: Id {
    identical(result.get(id), (old self).open_step(gesture)?.get(id))
  }

  claim @capacity == old @capacity and identical(@gestures, old @gestures)
  claim @done.size == old @done.size - if (old self).open_step(gesture) is none { 0 } else { 1 }
  claim every at in 0..@done.size { identical(@done[at], (old @done)[at]) }

  if not @is_open(gesture) { return Map() }
  @done.pop_back() else panic("a step was made under that name")
}

// Adds the step that `reopen` gave, unless its gesture has cancelled out.
pub fn History.record(edit self, take step: Map<Id, Revision>, gesture: Str?) {
  spec is_cancelled = (old self).is_named(gesture) and gesture is not none and is_idle(old step)

  claim @capacity == old @capacity
  claim is_cancelled or (@next(:redo) is none and @is_named(gesture))
  claim is_cancelled or @capacity == 0 or identical(@next(:undo), some(old step))

  if @is_open(gesture) { @record_joined(step) } else { @record_new(step, gesture) }
}

fn History.record_joined(edit self, take step: Map<Id, Revision>) {
  edit open = @gestures.last() else panic("it's open")
  match find_busy(step, open.busy_at) {
    none => @cancel_gesture()
    some(at) => {
      open.busy_at = at

      // The gesture's first batch made room for its step, so nothing more is pushed out.
      _ = @push(step)
    }
  }
}

fn History.record_new(edit self, take step: Map<Id, Revision>, gesture: Str?) {
  pushed_out = @push(step)
  match gesture {
    none => @gestures.clear()
    some(name) => {
      @make_room_to_wait()
      @gestures.push_back(Gesture { name, pushed_out })
    }
  }
}

// Makes this the step to undo, with none to redo.
fn History.push(edit self, take step: Map<Id, Revision>) -> PushedOut<Id> {
  @done.push_back(step)
  PushedOut {
    oldest: if @done.size > @capacity { @done.pop_front() } else { none },
    undone: replace(edit @undone, []),
  }
}

// If `max_pushed_out` steps are waiting, forgets the gesture that holds the earliest, and any
// before it.
fn History.make_room_to_wait(edit self) {
  if @gestures.size < max_pushed_out { return }

  // Once one gesture has pushed out a step, the history is full, and each later one does too.
  earliest = @gestures[@gestures.size - max_pushed_out]
  if earliest.pushed_out.oldest is not none {
    while @gestures.size >= max_pushed_out { @gestures.pop_front() }
  }
}

// Returns the position of a revision that isn't idle, and looks at those from `start` on first.
fn find_busy<Id: Key>(step: Map<Id, Revision>, start: Size) -> Size? {
  claim (result is none) == is_idle(step)

  for at in start..step.size {
    if not step.value_at(at).is_idle() { return at }
  }

  for at in 0..step.size {
    if not step.value_at(at).is_idle() { return at }
  }

  none
}

fn History.cancel_gesture(edit self) {
  gesture = @gestures.pop_back() else panic("there was a gesture")
  PushedOut { oldest, undone } = take gesture.pushed_out
  if take oldest is some(step) { @done.push_front(step) }
  @undone = undone
}

pub fn History.next(self, direction: Direction) -> read Map<Id, Revision>? {
  match direction {
    :undo => @done.last()
    :redo => @undone.last()
  }
}

// Notes that the next step has been taken.
pub fn History.advance(edit self, direction: Direction) {
  claim identical(@next(direction.opposite()), (old self).next(direction)) and @is_named(none)
  claim @has_advanced(old self, direction)

  @gestures.clear()
  match direction {
    :undo => @undone.push(@done.pop_back() else panic("there was a step to undo"))
    :redo => @done.push_back(@undone.pop() else panic("there was a step to redo"))
  }
}
