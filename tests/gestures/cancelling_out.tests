// A gesture that leaves nothing to undo or redo has to leave the history as it found it.
import multiedit { Selection, Value }
import ../support/dice { Dice }
import ../support/helpers {
  drag, holds, lists, nudge, patched, redone, selected, undone, undone_xs,
}

test "a drag that ends where it began is no step, and a full history keeps its oldest" {
  var selection = Selection<Int>.new(lists, history_size: 1)
  selection.select(0, Value.parse(`{"x":0,"f":1}`))
  _ = selection.apply([:set(["f"], Value.of(2))])
  for amount in [5, -5] { drag(edit selection, "g", amount) }
  _ = undone(edit selection)
  expect holds(selection) == `{"x":0,"f":1}` and not selection.can_undo()
}

test "it leaves the steps to redo, unless it goes on" {
  var selection = selected([`{"x":0}`])
  drag(edit selection, none, 1, frames: 2)
  _ = undone(edit selection)
  for amount in [5, -5] { drag(edit selection, "g", amount) }
  var again = copy selection
  _ = redone(edit again)
  expect holds(again) == `{"x":2}`

  drag(edit selection, "g", -3)
  expect holds(selection) == `{"x":-2}` and not selection.can_redo()
  expect undone_xs(selection) == "1 0"
}

test "it's still a step if it leaves another item changed" {
  var selection = selected([`{"x":0}`, `{"x":0}`])
  drag(edit selection, "g", 5)
  selection.deselect(1)
  drag(edit selection, "g", -5)
  patches = undone(edit selection)
  expect patches[0].is_empty() and patched(patches[1], `{"x":5}`) == `{"x":0}`
  expect redone(edit selection)[0].is_empty()
}

test "the gesture before one that cancels out can be taken up again, and can cancel out too" {
  var selection = Selection<Int>.new(lists, history_size: each(1, 100))
  selection.select(0, Value.parse(`{"x":0}`))
  drag(edit selection, none, 1)
  for name in 0..8 { drag(edit selection, "{name}", 1) }
  for name in reverse 0..8 { drag(edit selection, "{name}", -1) }
  expect holds(selection) == `{"x":1}` and undone_xs(selection) == "0"
}

test "the steps to redo come back once both of two gestures have cancelled out" {
  var selection = Selection<Int>.new(lists, history_size: 2)
  selection.select(0, Value.parse(`{"x":0,"y":0}`))
  drag(edit selection, none, 1, frames: 2)
  _ = undone(edit selection)
  drag(edit selection, "a", 10)
  for amount in [5, -5] { _ = selection.apply([nudge("y", amount)], gesture: "b") }
  expect not selection.can_redo()

  drag(edit selection, "a", -10)
  _ = redone(edit selection)
  expect holds(selection) == `{"x":2,"y":0}` and undone_xs(selection) == "1 0"
}

test "no more than eight steps wait beyond the number kept" {
  (size, xs) = each((1, "1"), (100, ""))
  var selection = Selection<Int>.new(lists, history_size: size)
  selection.select(0, Value.parse(`{"x":0}`))
  for name in 0..10 { drag(edit selection, "{name}", 1) }
  for name in reverse 0..10 { drag(edit selection, "{name}", -1) }
  expect undone_xs(selection) == xs
}

// The rest draws short drags to and fro, beside a model that keeps a whole copy of the history from
// before each step.

// Each item's x.
type Xs = [Int; 2]

data Step { before: Xs, after: Xs }
data Steps { done: List<Step> = [], undone: List<Step> = [], gesture: Text? = none }

type Model { capacity: Size, xs: Xs = [0, 0], steps: Steps = Steps {}, earlier: List<Steps> = [] }

fn Model.apply(edit self, ids: [Int], amount: Int, gesture: Text?) {
  var before = @xs
  for id in ids { @xs[id] += amount }
  if @capacity == 0 { return }

  if gesture is not none and gesture == @steps.gesture {
    before = (@steps.done.pop() else panic("it made a step")).before
  } else {
    @earlier.push(@steps)
  }

  if before == @xs {
    @steps = @earlier.pop() else panic("it made a step")
  } else {
    done = @steps.done + [Step { before, after: @xs }]
    @steps = Steps { done: done.last_items(@capacity), gesture }
  }
}

fn Model.take_step(edit self, is_undo: Bool) {
  step = (if is_undo { @steps.done.pop() } else { @steps.undone.pop() }) else return
  if is_undo { @steps.undone.push(step) } else { @steps.done.push(step) }
  @xs = if is_undo { step.before } else { step.after }
  @steps.gesture = none
}

fn item(x: Int) -> Value { Value.parse("\{\"x\":{x}}") }

// Takes every step one way, on copies.
fn check_steps(take selection: Selection<Int>, take model: Model, is_undo: Bool) {
  for id, x in model.xs { selection.select(id, item(x)) }
  for _ in 0..(if is_undo { model.steps.done.size } else { model.steps.undone.size }) {
    expect (if is_undo { selection.undo() } else { selection.redo() }) is not none
    model.take_step(is_undo)
    for id, x in model.xs { expect selection.value(id) == item(x) }
  }

  expect not (if is_undo { selection.can_undo() } else { selection.can_redo() })
}

test "the steps to undo and to redo are those of the model, after every call" (seed: u32) {
  var dice = Dice(seed)
  var model = Model { capacity: dice.pick([0, 1, 1, 2, 3, 100]) }
  var selection = Selection<Int>.new(history_size: model.capacity)
  for _ in 0..40 {
    selection.clear()
    if dice.below(6) == 0 {
      is_undo = dice.below(3) > 0
      _ = if is_undo { selection.undo() } else { selection.redo() }
      model.take_step(is_undo)
    } else {
      ids = dice.pick<List<Int>>([[0], [0], [0], [0], [1], [0, 1]])
      name = dice.pick<Text?>([none, "a", "b", "c"] + List.filled(6, model.steps.gesture else "a"))
      amount = dice.pick([-1, 1])
      for id in ids { selection.select(id, item(model.xs[id])) }
      _ = selection.apply([nudge("x", amount)], name)
      model.apply(ids, amount, name)
    }

    for is_undo in [true, false] { check_steps(selection, model, is_undo) }
  }
}
