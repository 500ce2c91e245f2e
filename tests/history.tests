// Runs a Selection's history beside the model in support/plain_undo.tests, while someone else
// edits the same originals.
import json
import multiedit { Edit, Limit, Patch, Problem, Selection, Value }
import ./support/batches { drawn_batch, drawn_record, model }
import ./support/dice { Dice }
import ./support/plain { Plain }
import ./support/plain_undo { Past }

const item_count = 3

data Step { pasts: Map<Int, Past>, first_undo: Map<Int, Patch>? = none }

type Session {
  dice: Dice,
  // Items of any shape meet odd paths and keys, and the others do more to their lists.
  is_any_shape: Bool,
  plain: Plain,
  capacity: Size,
  selection: Selection<Int>,
  originals: List<Value> = [],
  limits: List<List<Limit>> = [],
  selected: Set<Int> = Set(),
  done: List<Step> = [],
  undone: List<Step> = [],
  // Both of those and the name, as they were before the latest step was made.
  earlier: (List<Step>, List<Step>, Text?) = ([], [], none),
  has_gestures: Bool,
  // The name of the latest step, while a batch may join it.
  gesture: Text? = none,
  // Whether someone else has changed one of that step's items, or its limits. A `Past` can't show
  // that, so the next batch that changes something gets another name. gestures/interrupted.tests
  // covers it.
  is_interrupted: Bool = false,
  // What has come up so far, to show that the draws reach every rule.
  seen: Set<Text> = Set(),
}

fn started(seed: u32, has_gestures: Bool = false) -> Session {
  var dice = Dice(seed)
  is_any_shape = dice.below(2) == 0
  plain = if is_any_shape { Plain { lists: dice.lists() } } else { model }
  capacity = dice.pick([0, 1, 2, 100, 100, 100])
  selection = Selection<Int>.new(plain.lists, capacity)
  var session = Session { dice, is_any_shape, plain, capacity, selection, has_gestures }
  for id in 0..item_count {
    session.originals.push(session.drawn_item())
    session.limits.push(session.drawn_limits(id))
    session.select(id)
  }

  session
}

fn played(seed: u32, has_gestures: Bool = false) -> Session {
  var session = started(seed, has_gestures)
  for _ in 0..30 {
    id = session.dice.below(item_count)
    match session.dice.below(32) {
      0..=9 => for _ in 0..(if has_gestures { 3 } else { 1 }) { session.apply(id) }
      10..=17 => session.take_step(is_undo: true)
      18..=21 => session.take_step(is_undo: false)
      22..=27 => session.change_original(id)
      28 => {
        session.limits[id] = session.limits[id].first_items(2) + session.drawn_limits(id)
        session.select(id)
        session.interrupt(id)
      }
      29 => session.select(id)
      30 => {
        session.selection.deselect(id)
        _ = session.selected.swap_remove(id)
      }
      else => session.clear_or_forget()
    }

    session.check()
  }

  session
}

fn Session.check(self) {
  expect @selection.ids() == @selected.keys().sorted()
  for id in @selected { expect @selection.value(id)?.text() == @originals[id].text() }
  expect @selection.can_undo() == (@done.size > 0) and @selection.can_redo() == (@undone.size > 0)
}

fn Session.drawn_item(edit self) -> Value {
  loop {
    item = if @is_any_shape { @dice.record(3, false) } else { drawn_record(edit @dice, none) }
    if @plain.bad_lists(item).is_empty() { return item }
  }
}

fn Session.drawn_limits(edit self, id: Int) -> List<Limit> {
  known = @plain.fields(@originals[id], positions: true).keys()
  List.filled_by(@dice.below(4), _ => @dice.limit(known))
}

fn Session.drawn_edits(edit self, id: Int) -> List<Edit> {
  if not @is_any_shape { return drawn_batch(edit @dice, @originals[id]).edits }
  known = @plain.fields(@originals[id]).keys()
  List.filled_by(1 + @dice.below(3), _ => @dice.edit_for(known))
}

fn Session.select(edit self, id: Int) {
  @selection.select(id, @originals[id], @limits[id])
  @selected.add(id)
}

fn Session.clear_or_forget(edit self) {
  if @dice.below(2) == 0 {
    @selection.clear()
    @selected.clear()
  } else {
    @selection.forget_history()
    @done.clear()
    @undone.clear()
    @gesture = none
  }
}

fn Session.interrupt(edit self, id: Int) {
  if @done.last()?.pasts.has(id) == true { @is_interrupted = true }
}

fn Session.drawn_name(edit self) -> Text? {
  if not @has_gestures or @dice.below(12) == 0 { return none }
  if not @is_interrupted and @dice.below(8) > 0 { return @gesture else "" }
  if @gesture == "a" { "" } else { "a" }
}

fn Session.change_original(edit self, id: Int) {
  edits = @drawn_edits(id)
  @originals[id] = @plain.edited_elsewhere(@originals[id], edits.first_items(3))
  if @selected.has(id) { @select(id) }
  @interrupt(id)
}

// What a batch does is checked in any_shape.tests.
fn Session.apply(edit self, like: Int) {
  edits = @drawn_edits(like)
  name = @drawn_name()
  var unnamed = copy @selection
  patches = @selection.apply(edits, name) catch refusal {
    _ = unnamed.apply(edits) catch same {
      expect refusal == same
      return
    }

    panic("it was refused for its name")
  }

  expect json.encode(patches) == json.encode(unnamed.apply(edits))
  var pasts = Map<Int, Past>()
  for id, patch in patches {
    before = @originals[id]
    after = patch.applied_to(before)
    if after != before {
      pasts[id] = Past { plain: @plain, before, after, patch, limits: @limits[id] }
    }

    @originals[id] = after
  }

  if pasts.is_empty() { return }
  if name is not none and name == @gesture and @done.pop() is some(step) {
    if cancels(step.pasts, pasts) {
      (@done, @undone, @gesture) = copy @earlier
      @is_interrupted = true
      return
    }

    pasts = @joined(step.pasts, pasts)
  } else {
    @earlier = (@done, @undone, @gesture)
  }

  @gesture = name
  @is_interrupted = false
  @done = (@done + [Step { pasts }]).last_items(@capacity)
  @undone.clear()
}

fn cancels(earlier: Map<Int, Past>, later: Map<Int, Past>) -> Bool {
  later.all((id, _) => earlier.has(id))
    and earlier.all((id, first) => (later.get(id) else first).after == first.before)
}

// Each item goes from what it was before the gesture to what it is now. As for one batch, the model
// takes the step's own patch, to know where it wrote. That's checked in races.tests.
fn Session.joined(self, earlier: Map<Int, Past>, later: Map<Int, Past>) -> Map<Int, Past> {
  var peek = copy @selection
  peek.clear()
  _ = peek.undo()
  patches = peek.redo() else panic("there was a step")
  Map.of(Set.of(earlier.keys() + later.keys()).keys().sorted(), id => {
    first = earlier.get(id) else later[id]
    after = (later.get(id) else first).after
    expect patches[id].applied_to(first.before) == after
    expect patches[id].is_empty() == (after == first.before)
    (id, Past { ..first, after, patch: patches[id] })
  })
}

fn Past.redone(self, item: Value) -> Value? {
  @patch.applied_to(item) catch _ { return none }
}

// Returns none if the item should be reported for a patch that doesn't fit.
fn Session.problems(edit self, id: Int, past: Past, is_undo: Bool) -> List<Problem>? {
  item = @originals[id]
  result = try if is_undo { past.undone(item) } else { past.redone(item) }
  var let_off = List<Problem>()
  problems = past.problems(@limits[id], item, result, is_undo, edit let_off)
  if not let_off.is_empty() {
    @seen.add(if problems.is_empty() { "let off" } else { "half let off" })
  }

  problems
}

fn Session.take_step(edit self, is_undo: Bool) {
  var step = (if is_undo { @done.last() } else { @undone.last() }) else {
    expect (if is_undo { @selection.undo() } else { @selection.redo() }) is none
    return
  }

  var expected = Map<Int, List<Problem>?>()
  for id, past in step.pasts {
    if @selected.has(id) { expected[id] = @problems(id, past, is_undo) }
  }

  expected.retain((_, problems) => problems?.is_empty() != true)
  taken = (if is_undo { @selection.undo() } else { @selection.redo() }) catch refusal {
    :offenders(named) = refusal else panic("{refusal}")
    expect named.size > 0 and named.map(offender => offender.id) == expected.keys()
    for offender in named { @check_problems(offender.problems, expected[offender.id]) }
    return
  }

  patches = taken else panic("there was a step")
  @gesture = none
  expect expected.is_empty() and patches.keys() == step.pasts.keys()
  for id, past in step.pasts { @send(id, patches[id], past, is_undo) }
  if is_undo {
    expect patches == (step.first_undo else patches)
    step.first_undo = patches
    _ = @done.pop()
    @undone.push(step)
  } else {
    _ = @undone.pop()
    @done.push(step)
  }
}

fn Session.check_problems(edit self, reported: [Problem], expected: List<Problem>?) {
  if expected is some(problems) {
    expect reported.size == problems.size and problems.all(problem => reported.has(problem))
    @seen.add("limit")
  } else {
    expect reported is [problem] and problem.reason == :no_place
    @seen.add("no place")
  }
}

// Applies a patch to its original, by way of JSON.
fn Session.send(edit self, id: Int, patch: Patch, past: Past, is_undo: Bool) {
  sent = json.decode<Patch>(json.encode(patch))
  item = @originals[id]
  expect is_undo or patch == past.patch
  expected = (if is_undo { past.undone(item) } else { past.redone(item) }) else {
    expect sent.applied_to(item) fails _
    return
  }

  @originals[id] = sent.applied_to(item)
  expect @originals[id] == expected
  if is_undo and item != past.after {
    for change in patch.changes { @seen.add("{change.action}".trim_prefix(":").cut('(').0) }
  }
}

test "undo and redo agree with the model, while the originals change" (seed: u32) {
  _ = played(seed)
}

test "so do steps that batches have joined, and a name changes nothing else" (seed: u32) {
  _ = played(seed, has_gestures: true)
}

test "the sessions send every kind of undo to a changed original, and meet every refusal" {
  has_gestures = each(false, true)
  var seen = Set<Text>()
  for seed in 0..300 { seen.add_all(played(u32(seed), has_gestures).seen) }
  expect seen == Set.of([
    Text("put"),
    "remove",
    "restore",
    "withdraw",
    "unmake_list",
    "limit",
    "no place",
    "let off",
    "half let off",
  ])
}

// This leaves out the model's idea of undo, so that a mistake there can't excuse one here.
test "if nothing else changes, every step can be undone and redone exactly" (seed: u32) {
  var session = started(seed, has_gestures: each(false, true))
  for _ in 0..12 { session.apply(session.dice.below(item_count)) }

  var items = session.originals
  for step in session.done.reversed() {
    expect session.selection.undo() is not none
    for id, past in step.pasts { items[id] = past.before }
    for id, item in items { expect session.selection.value(id) == item }
  }

  for step in session.done {
    expect session.selection.redo() is not none
    for id, past in step.pasts { items[id] = past.after }
    for id, item in items { expect session.selection.value(id) == item }
  }
}
