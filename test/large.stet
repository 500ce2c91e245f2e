// Runs a very large selection, and very wide and deep items, through a real build.
import json
import multiedit { Edit, KeyedList, Limit, Number, Selection, Value }

const lists: List<KeyedList> = [KeyedList { at: ["layers"], key: :field("id") }]

fn layered(layer_count: Int, first_id: Int) -> Value {
  layers = List.filled_by(layer_count, at => "\{\"id\":{first_id + at},\"blur\":{at % 7}.5}")
  Value.parse("\{\"x\":{first_id},\"fill\":\"red\",\"layers\":[{layers.join(",")}]}")
}

fn timed<E>(title: Str, item_count: Int, value_for: fn(Int) -> Value fails E) {
  limits: List<Limit> = [
    Limit { at: ["x"], rule: :at_least(Number(0)) },
    Limit { at: ["layers", "*", "blur"], rule: :at_most(Number(10)) },
  ]

  var selection = Selection<Int>.new(lists)
  start = Clock.monotonic()
  for id in reverse 0..item_count { selection.select(id, value_for(id), limits) }
  selected = Clock.monotonic()
  view = selection.view() else panic("nothing is selected")
  viewed = Clock.monotonic()
  patches =
    selection.apply([:nudge(["x"], Number(1)), :add(["layers"], Value.parse(`{"id":"top"}`))])
  applied = Clock.monotonic()
  inverses = selection.undo()
  undone = Clock.monotonic()
  repeats = selection.redo()
  redone = Clock.monotonic()

  if inverses?.size != item_count or repeats != patches { panic("{title}: wrong undo or redo") }
  if view.at(["x"])?.status != :mixed
      or patches.count((_, patch) => patch.changes.size == 2) != item_count {
    panic("{title}: wrong answer")
  }

  Console.print(
    "{title}: select {selected - start}, view {viewed - selected}, apply {applied - viewed}, "
      + "undo {undone - applied}, redo {redone - undone}"
  )
}

// Work for each limit that grew with the item would make this take minutes.
fn timed_with_own_limits(layer_count: Int) {
  limits = List.filled_by(layer_count, at => Limit { at: ["layers", "{at}"], rule: :locked })
  var selection = Selection<Int>.new(lists)
  selection.select(0, layered(layer_count + 1, 0), limits)
  start = Clock.monotonic()
  _ = selection.apply([:nudge(["layers", "{layer_count}", "blur"], Number(1))])
  elapsed = Clock.monotonic() - start
  Console.print("{layer_count} locked layers: apply {elapsed}")
  if elapsed > 2s { panic("one nudge took {elapsed}") }
}

// Comparing each change of a batch with all the others would make this take minutes.
fn timed_long_batch(field_count: Int) {
  puts = List.filled_by(field_count, at => Edit.put(["{at}"], :null))
  nudges = List.filled_by(field_count * 2, at => Edit.nudge(["x"], Number(at % 2 * 2 - 1)))
  var selection = Selection<Int>.new(lists)
  selection.select(0, layered(5, 0))
  start = Clock.monotonic()
  patch = selection.apply(puts + nudges)[0]
  elapsed = Clock.monotonic() - start
  Console.print("{field_count} puts, and as many pairs of nudges that cancel out: apply {elapsed}")
  if patch.changes.size != field_count { panic("the patch has {patch.changes.size} changes") }
  if elapsed > 5s { panic("the batch took {elapsed}") }
}

// So would comparing each problem with all the others, or with all at its path.
fn timed_refusal(count: Int) {
  locks = List.filled(2, Limit { at: ["layers", "*"], rule: :locked })
  bounds = List.filled_by(count * 2, at => Limit { at: ["x"], rule: :at_most(Number(at / 2)) })
  var selection = Selection<Int>.new(lists)
  selection.select(0, layered(count, 0), locks + bounds)
  start = Clock.monotonic()
  _ = selection.apply([:remove(["layers"]), :nudge(["x"], Number(count))]) catch refusal {
    elapsed = Clock.monotonic() - start
    Console.print("{count * 2} problems, each found twice: apply {elapsed}")
    if not (refusal is :offenders([offender]) and offender.problems.size == count * 2) {
      panic("wrong refusal")
    }

    if elapsed > 5s { panic("the refusal took {elapsed}") }
    return
  }

  panic("it wasn't refused")
}

// Giving each removed entry all the keys that were ahead of it would take gigabytes.
fn timed_restoring(layer_count: Int) {
  item = layered(layer_count, 0)
  var selection = Selection<Int>.new(lists)
  selection.select(0, item)
  start = Clock.monotonic()
  _ = selection.apply(List.filled_by(layer_count / 2, at => Edit.remove(["layers", "{at * 2}"])))
  applied = Clock.monotonic()
  patches = selection.undo() else panic("there was a step")
  elapsed = Clock.monotonic() - applied
  Console.print("{layer_count / 2} layers removed: apply {applied - start}, undo {elapsed}")
  if selection.value(0) != item { panic("the layers didn't come back") }
  if json.encode(patches[0]).size > layer_count * 100 { panic("the undo's patch is too large") }
}

// Searching the old faults for each one that comes back would take minutes.
fn timed_old_faults(layer_count: Int) {
  item = layered(layer_count, 0)
  limits =
    List.filled_by(layer_count, at => Limit { at: ["layers", "{at}", "blur"], rule: :whole_number })
  var selection = Selection<Int>.new(lists)
  selection.select(0, item, limits + [Limit { at: ["layers", "*", "name"], rule: :required }])
  start = Clock.monotonic()
  _ = selection.apply([:set(["layers"], :list([]))])
  _ = selection.undo()
  elapsed = Clock.monotonic() - start
  Console.print("{layer_count * 2} faults mended: apply and undo {elapsed}")
  if selection.value(0) != item { panic("the layers didn't come back") }
  if elapsed > 10s { panic("they took {elapsed}") }
}

// Makes one edit on each frame of a gesture, and checks the size of what takes them all back.
fn timed_gesture(
  title: Str,
  items: [Value],
  frames: Int,
  change_count: Int,
  edit_at: fn(Int) -> Edit,
) {
  var selection = Selection<Int>.new(lists)
  for id, item in items {
    selection.select(id, item, [Limit { at: ["x"], rule: :at_most(Number(frames)) }])
  }

  start = Clock.monotonic()
  for frame in 0..frames { _ = selection.apply([edit_at(frame)], gesture: title) }
  applied = Clock.monotonic()
  after = copy selection.value(0)
  inverses = selection.undo() else panic("there was a step")
  if selection.can_undo() or selection.value(0) != items[0] { panic("{title}: wrong undo") }
  patches = selection.redo() else panic("it was undone")
  if selection.value(0) != after { panic("{title}: wrong redo") }
  Console.print(
    "{title}: {(applied - start) / frames} a frame, undo and redo {Clock.monotonic() - applied}"
  )
  for patch in [inverses[0], patches[0]] {
    if patch.changes.size != change_count or json.encode(patch).size > change_count * 200 {
      panic("{title}: a patch is too large")
    }
  }
}

// Searching the whole step on each frame, for an item that's still changed, would take minutes.
fn timed_cancelling(item_count: Int) {
  var selection = Selection<Int>.new()
  for id in 0..item_count { selection.select(id, Value.of(0)) }
  _ = selection.apply([:nudge([], Number(1))], gesture: "drag")
  selection.clear()
  start = Clock.monotonic()
  for id in 0..item_count {
    selection.select(id, Value.of(1))
    _ = selection.apply([:nudge([], Number(-1))], gesture: "drag")
    selection.deselect(id)
  }

  elapsed = Clock.monotonic() - start
  Console.print("{item_count} items dragged back in turn: {elapsed}")
  if selection.can_undo() { panic("the drag is still a step") }
  if elapsed > 10s { panic("they took {elapsed}") }
}

fn timed_gestures() {
  nudge = Edit.nudge(["x"], Number(1))
  small = layered(5, 0)
  timed_gesture("100,000 frames of 12 items", List.filled(12, small), 100_000, 1, _ => nudge)
  timed_gesture("5 frames of 100,000 items", List.filled(100_000, small), 5, 1, _ => nudge)
  timed_gesture("20 frames of 50,000 layers", [layered(50_000, 0)], 20, 1, _ => {
    :nudge(["layers", "49999", "blur"], Number(1))
  })

  timed_gesture("2,000 layers removed in turn", [layered(4000, 0)], 2000, 2000, frame => {
    :remove(["layers", "{3999 - frame * 2}"])
  })

  timed_gesture("2,000 fields put in turn", [small], 2000, 2000, frame => :put(["{frame}"], :null))
}

fn main() {
  timed_gestures()
  timed_cancelling(200_000)
  timed_restoring(6000)
  timed_old_faults(50_000)
  timed_long_batch(100_000)
  timed_refusal(100_000)
  timed_with_own_limits(10_000)
  timed("12 items", 12, id => layered(5, id % 3))
  timed("100,000 items", 100_000, id => layered(5, id % 3))
  timed("12 items of 50,000 layers", 12, id => layered(50_000, id * 1000))

  nested = `{"a":`.repeat(98) + "1" + "}".repeat(98)
  timed("1,000 items 99 levels deep", 1000, id => Value.parse("\{\"x\":{id},\"a\":{nested}}"))
}
