// Works out what some edits to the form mean for one item.
import ./limits { Limit }
import ./net { Cause, Logged, changes_made, fates_of, patch_of }
import ./number { Number }
import ./patch { Action, Change, Patch, replay, replayed, write }
import ./paths {
  KeyedList, Step, declared_key, entry_name, find, has_bad_list, is_well_keyed, key_at, part_at,
  part_below, paths_fork, route, routes_fork, stands_for, steps_fork, steps_in, steps_to,
}
import ./problems {
  Problem, Reason, checks_agree, keeps_limits, lists_broken_limits, problems_of, still_passes,
}
import ./proofs/plans { Plan }
import ./proofs/replays {
  is_a_repeat, is_asked_for, is_edit, is_true_log, keys_are_declared, patch_fits, patch_is_right,
  still_true,
}
import ./proofs/writes { repeat_is_writable }
import ./ranks { may_remove_field }
import ./value { Value, alike, alike_in_turn, same_field }

// Each edit starts with a path. An item that has nowhere to take an edit is left alone, so a field
// that only some items have is edited in just those.
pub type Edit =
  // Sets a field in each item that has it.
  | set(List<Text>, Value)
  // Sets a field or an entry, and also adds it to each item that has only its record or list.
  | put(List<Text>, Value)
  // Adds an amount to each item's own number.
  | nudge(List<Text>, Number)
  // Adds an entry, such as a tag, to the end of a keyed list, which is made if it's missing or
  // null. An item that has an entry with that key keeps its own.
  | add(List<Text>, Value)
  // Removes a field or an entry from each item that has it.
  | remove(List<Text>)

// An item as some edits would leave it. If there are problems, the rest is unfinished.
pub data Draft {
  value: Value,
  // What the edits have asked for, until that's made into the patch.
  log: List<Logged> = [],
  patch: Patch = Patch {},
  // For each edit, whether this item had anywhere to take it.
  reached: List<Bool> = [],
  problems: List<Problem> = [],
}

type Effect = missed | unchanged | change(Change) | refused(Reason)

pub fn Edit.path(self) -> [Text] {
  match self {
    :set(path, _) | :put(path, _) | :nudge(path, _) | :add(path, _) | :remove(path) => path
  }
}

// Each edit sees the result of those before it, and only the last result has to meet the limits.
pub fn draft_of(original: Value, limits: [Limit], lists: [KeyedList], edits: [Edit]) -> Draft {
  claim explains(result.problems, original, limits, lists, edits)
  claim if result.problems.is_empty() {
    is_outcome(result, original, lists, edits)
      and keeps_limits(original, result.value, limits, lists)
      and is_well_keyed(result.value, lists)
  }

  var draft = unchecked_draft(original, lists, edits)
  if not draft.problems.is_empty() { return draft }

  spec edited = draft.value

  draft.problems = problems_of(draft.value, original, limits, lists)
  if not draft.problems.is_empty() {
    // They're to be listed in the order of the item's fields, which a removal has disturbed.
    if draft.log.any(logged => may_remove_field(logged.change.steps, logged.change.action)) {
      draft.problems.clear()
      patch = patch_of(draft.log, draft.log.map(logged => logged.fate_alone()))
      in_order = replay(original, patch) catch _ {
        // This shows that a refusal can't end in the panic.
        prove false
        panic("these changes were just made")
      }

      draft.problems = problems_of(in_order, original, limits, lists)
      proof checks_agree(in_order, edited, original, limits, lists)
    }

    return draft
  }

  // These make `finish` valid.
  prove is_true_log(draft.log, original, lists)
    and is_well_keyed(edited, lists)
    and identical(replayed(original, changes_made(draft.log)), some(edited))
  draft.finish(original, proof_only(lists))
  proof still_passes(draft.value, edited, original, limits, lists)
  draft
}

// Turns the log into the patch.
fn Draft.finish(edit self, original: Value, lists: ProofOnly<[KeyedList]>) {
  spec is_valid = is_true_log(old @log, original, lists)
    and identical(replayed(original, changes_made(old @log)), some(old @value))
    and is_well_keyed(old @value, lists)

  claim identical(@reached, old @reached) and identical(@problems, old @problems)
  claim if is_valid { identical(@value, old @value) or alike(@value, old @value) }
  claim every change in @patch.changes {
    any logged in old @log { logged.change.steps == change.steps }
  }

  claim if identical(replayed(original, changes_made(old @log)), some(old @value)) {
    @patch.gives(original, @value)
  }

  claim identical(@value, old @value) or every other: List<Step> {
    if @patch.avoids(other) { identical(part_at(@value, other), part_at(original, other)) }
  }

  fates = fates_of(@log, original, @value)
  spec plan = Plan { log: @log, fates }
  is_as_made = every at, logged in @log { fates[at] == logged.fate_alone() }
  @patch = patch_of(replace(edit @log, []), fates)
  if is_as_made and not @patch.may_remove_fields() { return }

  // The item takes the patched value, so that even the order of its fields is the original's.
  proof if is_valid { patch_fits(plan, original, @value, lists, plan.log.size) }
  patched = replay(original, @patch) catch _ {
    // `draft_of` only calls this when it's valid, so this proves that the patch always fits.
    prove not is_valid
    panic("a patch fits its own item")
  }

  proof if is_valid and replayed(original, @patch.changes) is some(written) {
    patch_is_right(plan, original, @value, written, lists)
    alike_in_turn(patched, written, @value)
  }

  @value = patched
}

// Stops at the first edit that the item can't take.
fn unchecked_draft(original: Value, lists: [KeyedList], edits: [Edit]) -> Draft {
  claim if result.problems.is_empty() {
    identical(after_edits(original, lists, edits), some(result.value))
      and identical(replayed(original, changes_made(result.log)), some(result.value))
      and is_true_log(result.log, original, lists)
      and stays_on_target(result, original, lists, edits)
      and tells_reach(result.reached, original, lists, edits)
  } else {
    after_edits(original, lists, edits) is none
      and blames_an_edit(result.problems, original, lists, edits)
  }

  var draft = Draft { value: original }
  for at, each_edit in edits {
    invariant draft.problems.is_empty()
    invariant draft.reached.size == at
      and every n in 0..at { draft.reached[n] == is_reached_by(original, lists, edits, n) }
    invariant identical(after_edits(original, lists, edits[..at]), some(draft.value))
    invariant identical(replayed(original, changes_made(draft.log)), some(draft.value))
    invariant is_true_log(draft.log, original, lists)
    invariant stays_on_target(draft, original, lists, edits)

    effect = effect_of(each_edit, draft.value, lists)
    draft.reached.push(effect is not :missed)
    if effect is :unchanged and at > 0 and repeated(each_edit, draft.value, lists) is some(change) {
      proof still_true(draft.log, Logged { change, cause: :repeat }, original, lists)
      draft.log.push(Logged { change, cause: :repeat })
    }

    cause: Cause = if each_edit is :nudge(_, _) { :nudge } else { :other }
    proof if effect is :change(change) {
      still_true(draft.log, Logged { change, cause }, original, lists)
    }

    if draft.carry_out(effect, cause) is some(reason) {
      problem = Problem { path: each_edit.path(), reason }
      prove after_edits(original, lists, edits[..at + 1]) is none
      prove stops_at(edits[at], edits[..at], original, lists, problem)
      draft.problems.push(problem)
      return draft
    }
  }

  draft
}

// Returns the reason if the item can't take the effect.
fn Draft.carry_out(edit self, take effect: Effect, cause: Cause) -> Reason? {
  match take effect {
    :missed | :unchanged => {}
    :refused(reason) => return reason
    :change(change) => {
      write(edit @value, change.steps, change.action) catch misfit {
        match misfit {
          :key_changed => return :key_changed
          :no_place => panic("a change is only made for a place that was found")
        }
      }

      @log.push(Logged { change, cause })
    }
  }

  none
}

fn effect_of(wanted: Edit, item: Value, lists: [KeyedList]) -> Effect {
  claim stays_inside(result, lists, wanted.target(lists))
  claim (result is :missed) == not reaches(wanted, item, lists)
  claim if wanted is :add(_, _) and result is :change(change) {
    change.action is :append(_) | :add(_)
  }

  claim if result is :change(change) { is_edit(change, lists) }
  claim if result is :unchanged { is_had(wanted, item, lists) }
  claim if result is :refused(reason) { is_true_of(reason, wanted, item, lists) }
  claim if result is :change(change) {
    stands_for(change.steps, route(lists, wanted.path()))
      or key_at(lists, wanted.path()) is not none
  }

  path = wanted.path()
  current = find(item, steps_to(lists, path))
  if current is none and not (wanted is :put(_, _) | :add(_, _) and has_place(item, lists, path)) {
    return :missed
  }

  match wanted {
    :set(_, value) | :put(_, value) => if same_field(current, value) {
      :unchanged
    } else {
      :change(change_at(item, lists, path, :put(value)))
    }
    :nudge(_, amount) => {
      some(:number(number)) = current else return :refused(:not_a_number)
      sum = number.plus(amount) catch _ { return :refused(:too_many_digits) }
      if sum == number {
        :unchanged
      } else {
        :change(change_at(item, lists, path, :put(:number(sum))))
      }
    }
    :add(_, entry) => adding(entry, item, lists, path)
    :remove(_) => if path.is_empty() {
      :refused(:not_removable)
    } else {
      :change(change_at(item, lists, path, :remove))
    }
  }
}

fn adding(entry: Value, item: Value, lists: [KeyedList], path: [Text]) -> Effect {
  claim stays_inside(result, lists, entry_target(entry, lists, path))

  key = key_at(lists, path) else return :refused(:not_a_keyed_list)
  name = entry_name(entry, key) else return :refused(:bad_keys)
  entry_path = path + [Text(name)]
  match find(item, steps_to(lists, path)) {
    // Putting a list of one would wipe out any list that the original has gained in the meantime.
    none | some(:null) => :change(change_at(item, lists, entry_path, :add(entry)))
    some(:list(_)) => {
      is_there = find(item, steps_to(lists, entry_path)) is not none
      if is_there {
        :unchanged
      } else {
        :change(change_at(item, lists, entry_path, :append(entry)))
      }
    }
    some(:bool(_) | :number(_) | :text(_) | :record(_)) => :refused(:not_a_keyed_list)
  }
}

// The change that an edit asks for, when the item has its value or its entry already.
fn repeated(wanted: Edit, item: Value, lists: [KeyedList]) -> Change? {
  claim if result is some(change) { is_inside(change, lists, wanted.target(lists)) }
  claim if result is some(change) and is_had(wanted, item, lists) {
    is_asked_for(Logged { change, cause: :repeat }, item, lists)
  }

  change = match wanted {
    :set(path, value) | :put(path, value) => change_at(item, lists, path, :put(value))
    :add(path, entry) => {
      name = try entry_name(entry, try key_at(lists, path))
      change_at(item, lists, path + [Text(name)], :append(entry))
    }
    :nudge(_, _) | :remove(_) => return none
  }

  proof if is_had(wanted, item, lists) {
    is_a_repeat(item, change.steps, route(lists, wanted.target(lists)), change.action)
    repeat_is_writable(item, change.steps, change.action)
  }

  change
}

fn change_at(item: Value, lists: [KeyedList], path: [Text], take action: Action) -> Change {
  claim is_inside(result, lists, path)
  claim if (old action) is :put(_) | :append(_) | :add(_) | :remove { is_edit(result, lists) }

  steps = steps_in(item, lists, path)
  proof keys_are_declared(steps, lists, path, 0)
  prove every other: List<Text> {
    if paths_fork(path, other) { steps_fork(steps, route(lists, other)) }
  } by {
    routes_fork(lists, steps, path, other, 0)
  }

  Change { steps, action }
}

// Whether the item has the record or keyed list that would hold `path`.
fn has_place(item: Value, lists: [KeyedList], path: [Text]) -> Bool {
  if path.is_empty() { return true }

  parent_path = path[..path.size - 1]
  parent = find(item, steps_to(lists, parent_path)) else return false
  parent is :record(_) or (parent is :list(_) and key_at(lists, parent_path) is not none)
}

// The item after one edit, or none if it can't take it. Claims can't call `carry_out`, which edits.
fn with_edit(item: Value, lists: [KeyedList], wanted: Edit) -> Value? {
  claim if result is some(after) { is_done(wanted, item, after, lists) }

  proof if wanted is :add(path, entry)
      and declared_key(lists, path) is some(key)
      and entry_name(entry, key) is some(name) {
    part_below(item, lists, path, name)
    prove wanted.target(lists) == path + [Text(name)]
  }

  var draft = Draft { value: item }
  if draft.carry_out(effect_of(wanted, item, lists), :other) is none { draft.value } else { none }
}

// Whether an edit has done its job on the field that it's aimed at.
spec fn is_done(wanted: Edit, before: Value, after: Value, lists: [KeyedList]) -> Bool {
  if not reaches(wanted, before, lists) { return identical(after, before) }

  steps = route(lists, wanted.target(lists))
  was = part_at(before, steps)
  now = part_at(after, steps)
  match wanted {
    :set(_, value) | :put(_, value) =>
      now is some(held) and (identical(held, value) or alike(held, value))
    :nudge(_, amount) =>
      was is some(:number(start)) and now is some(:number(sum)) and sum_of(start, amount) == sum
    :add(path, entry) => wanted.target(lists) != path and identical(now, some(was else entry))
    :remove(_) => now is none
  }
}

// Whether the item has the value or the entry that an edit would give it.
spec fn is_had(wanted: Edit, item: Value, lists: [KeyedList]) -> Bool {
  opaque
  held = part_at(item, route(lists, wanted.target(lists))) else return false
  match wanted {
    :set(_, value) | :put(_, value) => alike(held, value)
    :add(path, _) => part_at(item, route(lists, path)) is some(:list(_))
    :nudge(_, _) | :remove(_) => true
  }
}

fn sum_of(a: Number, b: Number) -> Number? {
  a.plus(b) catch _ { return none }
}

// The item after each edit in turn, whatever its limits, or none if it can't take one of them.
pub spec fn after_edits(item: Value, lists: [KeyedList], edits: [Edit]) -> Value? {
  claim if result is not none {
    every n in 0..edits.size { after_edits(item, lists, edits[..n]) is not none }
  }

  decreases edits.size

  last = edits.last() else return item
  with_edit(try after_edits(item, lists, edits[..edits.size - 1]), lists, last)
}

// Whether a value is what the edits make of an item, whatever the order of its records' fields.
pub spec fn is_result(value: Value, item: Value, lists: [KeyedList], edits: [Edit]) -> Bool {
  opaque
  after_edits(item, lists, edits) is some(edited)
    and (identical(value, edited) or alike(value, edited))
}

// Whether a draft has the value that the edits give, and a patch that gives it too.
pub spec fn is_outcome(draft: Draft, item: Value, lists: [KeyedList], edits: [Edit]) -> Bool {
  is_result(draft.value, item, lists, edits)
    and draft.patch.gives(item, draft.value)
    and keeps_untouched(item, draft.value, draft.patch, lists, edits)
    and tells_reach(draft.reached, item, lists, edits)
}

spec fn tells_reach(reached: [Bool], item: Value, lists: [KeyedList], edits: [Edit]) -> Bool {
  reached.size == edits.size
    and every at in 0..edits.size { reached[at] == is_reached_by(item, lists, edits, at) }
}

// Whether an item has somewhere to take one edit of a batch, when its turn comes.
pub spec fn is_reached_by(item: Value, lists: [KeyedList], edits: [Edit], at: Int) -> Bool {
  0 <= at < edits.size
    and after_edits(item, lists, edits[..at]) is some(so_far)
    and reaches(edits[at], so_far, lists)
}

spec fn reaches(wanted: Edit, item: Value, lists: [KeyedList]) -> Bool {
  path = wanted.path()
  if path.is_empty() or part_at(item, route(lists, path)) is not none { return true }
  above = path[..path.size - 1]
  wanted is :put(_, _) | :add(_, _) and match part_at(item, route(lists, above)) {
    some(:record(_)) => true
    some(:list(_)) => declared_key(lists, above) is not none
    else => false
  }
}

// Whether these are the problems to report for an item. That's the first edit that it can't take,
// or else a list that's left with bad keys, or else every broken limit.
pub spec fn explains(
  problems: [Problem],
  item: Value,
  limits: [Limit],
  lists: [KeyedList],
  edits: [Edit],
) -> Bool {
  match after_edits(item, lists, edits) {
    none => blames_an_edit(problems, item, lists, edits)
    some(after) if not is_well_keyed(after, lists) => problems is [problem]
      and problem.reason is :bad_keys
      and has_bad_list(after, lists, problem.path)
    some(after) => lists_broken_limits(problems, limits, lists, item, after)
  }
}

spec fn blames_an_edit(
  problems: [Problem],
  item: Value,
  lists: [KeyedList],
  edits: [Edit],
) -> Bool {
  problems is [problem]
    and any at, wanted in edits { stops_at(wanted, edits[..at], item, lists, problem) }
}

spec fn stops_at(
  wanted: Edit,
  earlier: [Edit],
  item: Value,
  lists: [KeyedList],
  problem: Problem,
) -> Bool {
  so_far = after_edits(item, lists, earlier) else return false
  with_edit(so_far, lists, wanted) is none
    and problem.path == wanted.path()
    and is_true_of(problem.reason, wanted, so_far, lists)
}

spec fn is_true_of(reason: Reason, wanted: Edit, item: Value, lists: [KeyedList]) -> Bool {
  field = part_at(item, route(lists, wanted.path()))
  key = declared_key(lists, wanted.path())
  match reason {
    :not_a_number => wanted is :nudge(_, _) and field is some(value) and value is not :number(_)
    :too_many_digits => wanted is :nudge(_, amount)
      and field is some(:number(number))
      and sum_of(number, amount) is none
    :not_a_keyed_list =>
      wanted is :add(_, _) and (key is none or field is not (none | some(:null | :list(_))))
    :bad_keys => wanted is :add(_, entry) and key is some(by) and entry_name(entry, by) is none
    // This only says that the edit is inside a keyed list. Which edits change a key is tested.
    :key_changed => key is not none
      or any step in route(lists, wanted.path()) { step.key is not none }
    :not_removable => wanted is :remove(path) and path.is_empty()
    :limit(_) | :no_place => false
  }
}

// The path of what an edit is aimed at. For `add` that's the one entry, and not its whole list.
pub spec fn Edit.target(self, lists: [KeyedList]) -> [Text] {
  if self is :add(path, entry) { entry_target(entry, lists, path) } else { @path() }
}

spec fn entry_target(entry: Value, lists: [KeyedList], path: [Text]) -> [Text] {
  if declared_key(lists, path) is some(key) and entry_name(entry, key) is some(name) {
    path + [Text(name)]
  } else {
    path
  }
}

// Whether each field that no edit is aimed at, above or below is as it was, and is left out of the
// patch.
pub spec fn keeps_untouched(
  before: Value,
  after: Value,
  patch: Patch,
  lists: [KeyedList],
  edits: [Edit],
) -> Bool {
  every path: List<Text> {
    if every wanted in edits { paths_fork(wanted.target(lists), path) } {
      identical(part_at(after, route(lists, path)), part_at(before, route(lists, path)))
        and patch.avoids(route(lists, path))
    }
  }
}

// The same for a draft that has a log, and no patch yet.
spec fn stays_on_target(draft: Draft, item: Value, lists: [KeyedList], edits: [Edit]) -> Bool {
  every path: List<Text> {
    if every wanted in edits { paths_fork(wanted.target(lists), path) } {
      identical(part_at(draft.value, route(lists, path)), part_at(item, route(lists, path)))
        and every logged in draft.log { steps_fork(logged.change.steps, route(lists, path)) }
    }
  }
}

spec fn stays_inside(effect: Effect, lists: [KeyedList], path: [Text]) -> Bool {
  :change(change) = effect else return true
  is_inside(change, lists, path)
}

spec fn is_inside(change: Change, lists: [KeyedList], path: [Text]) -> Bool {
  every other: List<Text> {
    if paths_fork(path, other) { steps_fork(change.steps, route(lists, other)) }
  }
}
