// Presents several nested values as one form with shared and mixed fields, and turns edits to that
// form into a separate patch for each value.

pub module

import ./core/draft as drafting
import ./core/edits as editing
import ./core/history { History, is_idle, is_revision_for, may_cancel }
import ./core/join { join_batch }
import ./core/limits as limiting
import ./core/number
import ./core/patch as patches
import ./core/paths
import ./core/problems as checks
import ./core/revision { Direction, Revision, revision_of }
import ./core/value as values
import ./core/view

pub type Value = values.Value
pub type Kind = values.Kind
pub type Number = number.Number
pub type NumberError = number.NumberError
pub type ListKey = paths.ListKey
pub type KeyedList = paths.KeyedList
pub type Field = view.Field
pub type Status = view.Status
pub type Limit = limiting.Limit
pub type Rule = limiting.Rule
pub type Edit = editing.Edit
pub type Problem = checks.Problem
pub type Reason = checks.Reason
pub type Patch = patches.Patch
pub type Change = patches.Change
pub type Action = patches.Action
pub type Vacancy = patches.Vacancy
pub type Conflict = patches.Conflict
pub type Misfit = patches.Misfit
pub type Step = paths.Step

// The items being edited together, each under an id of the caller's choosing. It holds its own
// copy of each.
pub type Selection<Id: Key + Ordered + Copy + Owned> {
  pub readonly lists: List<KeyedList>,
  items: Map<Id, Item>,
  history: History<Id>,
}
  // A new selection is well keyed, and stays so. A claim on the type itself would be shorter, but
  // every importer's release would have to prove it again.
  claim every pub method {
    if (old self).is_well_keyed() { @is_well_keyed() }
  }

type Item { value: Value, limits: List<Limit> }

// In the keyed list at `path`, an entry has no key or two have the same one.
pub data BadKeys { path: List<Text> }

pub BadKeys is Shown {
  fn text(self) -> Text {
    "each entry of {paths.path_text(@path)} needs a key of its own"
  }
}

// `lists` says which lists are lined up by key. Any other list is compared and set as a whole.
// `history_size` is how many of the latest steps are kept for undo.
pub fn Selection.new(take lists: List<KeyedList> = [], history_size: Size = 100) -> Selection<Id> {
  claim result.is_well_keyed() and result.size() == 0 and identical(result.lists, old lists)
  claim not result.can_undo() and not result.can_redo()

  Selection { lists, items: Map(), history: History.new(history_size) }
}

// Adds an item, or replaces the one with this id, as when it has been changed elsewhere. The
// value doesn't have to meet its limits yet.
pub fn Selection.select(edit self, take id: Id, take value: Value, take limits: List<Limit> = [])
    fails BadKeys {
  claim if succeeds {
    identical(@value(old id), some(old value)) and identical(@items[old id].limits, old limits)
  } else {
    identical(self, old self)
  }

  claim @keeps_others(old self, old id)
  claim succeeds == paths.is_well_keyed(old value, @lists)
  claim if fails bad { paths.has_bad_list(old value, @lists, bad.path) }

  if paths.find_bad_keys(value, @lists) is some(path) { fail BadKeys { path } }
  @items[id] = Item { value, limits }
}

// Removes an item and returns its value, or none if it wasn't selected.
pub fn Selection.deselect(edit self, id: Id) -> ignorable Value? {
  claim identical(result, (old self).value(id)) and @value(id) is none
  claim @keeps_others(old self, id)

  @items.swap_remove(id)?.value
}

pub fn Selection.clear(edit self) {
  claim @size() == 0 and identical(@lists, old @lists) and identical(@history, old @history)

  @items.clear()
}

pub fn Selection.size(self) -> Size { @items.size }

// Returns the ids in ascending order. Whatever lists the items goes by this, so that nothing
// depends on the order that they were selected in.
pub fn Selection.ids(self) -> List<Id> {
  claim result.size == @items.size and every id: Id { result.has(id) == @items.has(id) }

  @items.keys().sorted()
}

pub fn Selection.value(self, id: Id) -> read Value? { @items.get(id)?.value }

// Returns the form for the items as they are now, or none if nothing is selected.
pub fn Selection.view(self) -> Field? {
  claim (result is none) == (@size() == 0)
  claim if @is_well_keyed() and result is some(root) {
    view.shows(root, @values_in_order(), @lists) and every path: List<Text> {
      view.is_row_for(root.at(path), path, @values_in_order(), @lists)
    }
  }

  view.combine(@values_in_order(), @lists)
}

fn Selection.values_in_order(self) -> List<read Value> {
  claim result.size == @ids().size
  claim every at, id in @ids() { identical(result[at], @items[id].value) }

  var in_order = List<read Value>()
  for id in @ids() { in_order.push(@items[id].value) }
  in_order
}

// An item that can't take the edits, the undo or the redo, and why.
pub data Offender<Id> { id: Id, problems: List<Problem> }

pub type Refusal<Id> =
  // These are all of the items that stood in the way, in the order of their ids.
  | offenders(List<Offender<Id>>)
  // No item had anywhere to take an edit with this path, which is likely to be misspelled. Only
  // `apply` fails with this.
  | no_such_field(List<Text>)

pub Refusal<Id: Shown> is Shown {
  fn text(self) -> Text {
    match self {
      :offenders(offenders) => offenders
        .flat_map(offender => offender.problems.map(problem => "{offender.id}: {problem}"))
        .join("; ")
      :no_such_field(path) => "no selected item has {paths.path_text(path)}"
    }
  }
}

// Makes the edits in order, to every item or to none. Returns a patch for each item, which is
// empty if that item ends as it began. If any item changes, the batch becomes the step to undo.
// But it joins the latest step if that was made under the same `gesture`, such as the name of a
// drag, and no undo or redo has been accepted since. If that leaves the step with nothing to undo
// or redo, the history goes back to what it was before the step.
pub fn Selection.apply(edit self, edits: [Edit], gesture: Str? = none) -> Map<Id, Patch>
    fails Refusal<Id> {
  spec before = old @items

  claim if fails { identical(self, old self) }
  claim every id: Id { @items.has(id) == before.has(id) }
  claim if succeeds {
    every id: Id { result.has(id) == before.has(id) }
  }

  claim if succeeds {
    every id, item in before {
      drafting.keeps_untouched(item.value, @items[id].value, result[id], @lists, edits)
        and checks.keeps_limits(item.value, @items[id].value, item.limits, @lists)
        and identical(@items[id].limits, item.limits)
    }
  }

  // Each patch fits the value that its item had, and turns it into the one that it has now.
  claim if succeeds {
    every id, item in before {
      identical(result[id].applied_to(item.value), @items[id].value)
    }
  }

  // The offenders are exactly the items that would meet a problem if they were edited alone.
  claim if fails :offenders(named) {
    not named.is_empty() and every offender in named { before.has(offender.id) }
  }

  claim every id, item in before {
    if drafting.draft_of(item.value, item.limits, @lists, edits) returns draft {
      draft.problems.is_empty()
        != (fails :offenders(named) and any offender in named { offender.id == id })
    }
  }

  // Each offender's paths and reasons are true and complete, and the other items have none.
  claim if fails :offenders(named) {
    every offender in named {
      not offender.problems.is_empty() and @explains(offender.id, offender.problems, edits)
    }
  }

  claim every id, _ in before {
    (old self).explains(id, [], edits)
      or (fails :offenders(named) and any offender in named { offender.id == id })
  }

  // An accepted batch makes each of its edits once, in order, to every item.
  claim if succeeds {
    every id, item in before {
      editing.is_result(@items[id].value, item.value, @lists, edits)
    }
  }

  // The only other refusal is of an edit that no item has anywhere to take.
  claim if fails :no_such_field(path) {
    any at, wanted in edits { wanted.path() == path and not @is_reached_by(edits, at) }
  }

  claim if succeeds {
    every at in 0..edits.size { (old self).is_reached_by(edits, at) }
  }

  // The gesture's name has no part in an item's new value, its patch or its problems.
  claim every id, item in before {
    if drafting.draft_of(item.value, item.limits, @lists, edits) returns draft {
      (if succeeds {
        identical(result[id], draft.patch) and identical(@items[id].value, draft.value)
      })
        and if fails :offenders(named) {
          every offender in named {
            offender.id != id or identical(offender.problems, draft.problems)
          }
        }
    }
  }

  // A batch that changes some item becomes the step to undo, joins it, or cancels it out.
  claim if succeeds {
    @history.has_recorded(old @history, gesture, id => result.get(id))
  }

  drafts = @drafts(edits)
  if has_problems(drafts) { fail Refusal<Id>.offenders(offenders_of(drafts)) }
  for at, wanted in edits {
    if not drafts.any((_, draft) => draft.reached[at]) {
      fail Refusal<Id>.no_such_field(wanted.path())
    }
  }

  @remember(drafts, gesture)
  @adopt(drafts)
}

// Records the drafts that change their items, which haven't taken them yet.
fn Selection.remember(edit self, drafts: Map<Id, drafting.Draft>, gesture: Str?) {
  spec open = (old @history).open_step(gesture)

  claim identical(self, Selection { ..old self, history: @history })
    and @history.capacity == old @history.capacity
  claim @history.has_recorded(old @history, gesture, id => drafts.get(id)?.patch)

  if @history.capacity == 0 or drafts.all((_, draft) => draft.patch.is_empty()) { return }

  var step = @history.reopen(gesture)
  for id, draft in drafts {
    invariant every other: Id {
      if _rest.has(other) {
        identical(step.get(other), open?.get(other))
      } else {
        is_revision_for(step.get(other), open?.get(other), drafts.get(other)?.patch)
      }
    }

    if draft.patch.is_empty() { continue }
    item = @items[id]
    if edit step.get(id) is some(revision) {
      join_batch(edit revision, draft, item.value, item.limits, @lists)
    } else {
      step[id] = revision_of(draft.patch, item.value, item.limits, @lists)
    }
  }

  prove if is_idle(step) {
    open is some(joined) and every id: Id { may_cancel(joined.get(id), drafts.get(id)?.patch) }
  }

  spec idle = is_idle(step)
  @history.record(step, gesture)
  prove if idle { (old @history).came_from(@history) }
  prove if not idle { @history.keeps_earlier(old @history, gesture) }
  prove if not idle { @history.can_go_back(old @history, gesture) }
}

pub fn Selection.can_undo(self) -> Bool { @history.next(:undo) is not none }

pub fn Selection.can_redo(self) -> Bool { @history.next(:redo) is not none }

pub fn Selection.forget_history(edit self) {
  claim not @can_undo() and not @can_redo() and identical(@items, old @items)

  @history = History.new(@history.capacity)
}

// Takes back the latest step, in every selected item or in none. Returns a patch for each item that
// the step changed, selected or not, or none if there's nothing to undo.
pub fn Selection.undo(edit self) -> Map<Id, Patch>? fails Refusal<Id> {
  claim if succeeds { (result is not none) == (old self).can_undo() }
  claim if succeeds and result is some(given) {
    (old @history).next(:undo) is some(step)
      and every id: Id { identical(given.get(id), step.get(id)?.inverse) }
  }

  @take_step(:undo)
}

// The same for making the last undone step again. If it has just one batch, its patches are
// those that the batch gave.
pub fn Selection.redo(edit self) -> Map<Id, Patch>? fails Refusal<Id> {
  claim if succeeds { (result is not none) == (old self).can_redo() }
  claim if succeeds and result is some(given) {
    (old @history).next(:redo) is some(step)
      and every id: Id { identical(given.get(id), step.get(id)?.patch_to(:redo)) }
  }

  @take_step(:redo)
}

fn Selection.take_step(edit self, direction: Direction) -> Map<Id, Patch>? fails Refusal<Id> {
  spec before = old @items
  spec next = (old @history).next(direction)

  claim identical(@lists, old @lists) and (not (old self).is_well_keyed() or @is_well_keyed())
  claim (next is none) == (succeeds and result is none)
  claim if fails or next is none { identical(self, old self) }
  claim every id: Id { @items.has(id) == before.has(id) }

  // The step's own patches are returned, and it's the next to be taken the other way.
  claim if succeeds and result is some(given) and next is some(step) {
    identical(@history.next(direction.opposite()), next)
      and every id: Id { identical(given.get(id), step.get(id)?.patch_to(direction)) }
  }

  // That ends any gesture, and leaves the earlier steps to be undone in turn.
  claim if succeeds and result is not none {
    @history.is_named(none) and @history.has_advanced(old @history, direction)
  }

  // Each selected item takes its patch, if it has one.
  claim if succeeds and result is some(given) {
    every id, item in before {
      identical(@items[id].limits, item.limits) and match given.get(id) {
        some(patch) => patch.gives(item.value, @items[id].value)
        none => identical(@items[id].value, item.value)
      }
    }
  }

  // Each offender is a selected item with true problems, and the step's other selected items have
  // none.
  claim if fails refusal {
    refusal is :offenders(named) and not named.is_empty() and every offender in named {
      not offender.problems.is_empty()
        and (old self).explains_step(offender.id, offender.problems, direction)
    }
  }

  claim every id, _ in before {
    next?.has(id) != true
      or (old self).explains_step(id, [], direction)
      or (fails :offenders(named) and any offender in named { offender.id == id })
  }

  step = try @history.next(direction)
  (value_by_id, offenders) = @try_step(step, direction)
  if not offenders.is_empty() { fail Refusal<Id>.offenders(offenders) }

  patch_by_id = patches_of(step, direction)
  @set_values(value_by_id)
  @history.advance(direction)
  patch_by_id
}

// A gesture may have met its items in any order.
fn ids_of<Id: Key + Ordered + Copy + Owned>(step: Map<Id, Revision>) -> List<Id> {
  claim every id: Id { result.has(id) == step.has(id) }

  step.keys().sorted()
}

fn patches_of<Id: Key + Ordered + Copy + Owned>(
  step: Map<Id, Revision>,
  direction: Direction,
) -> Map<Id, Patch> {
  claim every id: Id { identical(result.get(id), step.get(id)?.patch_to(direction)) }

  var patch_by_id = Map<Id, Patch>()
  for id in ids_of(step) { patch_by_id[id] = step[id].patch_to(direction) }
  patch_by_id
}

// Each selected item that the step changed gets either a new value or a place among the offenders.
fn Selection.try_step(
  self,
  step: Map<Id, Revision>,
  direction: Direction,
) -> (Map<Id, Value>, List<Offender<Id>>) {
  claim every id: Id {
    (step.has(id) and @items.has(id))
      == (result.0.has(id) or any offender in result.1 { offender.id == id })
  }

  claim every id, value in result.0 {
    step[id].explains([], direction, @items[id].value, @items[id].limits, @lists)
      and step[id].patch_to(direction).gives(@items[id].value, value)
      and paths.is_well_keyed(value, @lists)
  }

  claim every offender in result.1 {
    not offender.problems.is_empty()
      and step.get(offender.id) is some(revision)
      and @items.get(offender.id) is some(item)
      and revision.explains(offender.problems, direction, item.value, item.limits, @lists)
  }

  var value_by_id = Map<Id, Value>(), offenders = List<Offender<Id>>()
  for id in ids_of(step) {
    item = @items.get(id) else continue
    match take step[id].tried_on(direction, item.value, item.limits, @lists) {
      :accepted(value) => value_by_id[id] = value
      :refused(problems) => offenders.push(Offender { id, problems })
    }
  }

  (value_by_id, offenders)
}

fn Selection.set_values(edit self, take value_by_id: Map<Id, Value>) {
  spec before = old @items

  claim identical(@lists, old @lists) and identical(@history, old @history)
  claim every id: Id { @items.has(id) == before.has(id) }
  claim every id, item in before { (old value_by_id).has(id) or identical(@items[id], item) }
  claim every id, value in old value_by_id {
    before.has(id)
      and identical(@items[id].value, value)
      and identical(@items[id].limits, before[id].limits)
  }

  for id, value in take value_by_id { @items[id].value = value }
}

// Gives each item its draft's value, and returns the drafts' patches.
fn Selection.adopt(edit self, take drafts: Map<Id, drafting.Draft>) -> Map<Id, Patch> {
  spec before = old @items

  claim identical(@lists, old @lists) and identical(@history, old @history)
  claim every id, item in before { (old drafts).has(id) or identical(@items[id], item) }
  claim every id: Id {
    @items.has(id) == before.has(id) and result.has(id) == (old drafts).has(id)
  }

  claim every id, draft in old drafts {
    before.has(id)
      and identical(@items[id].value, draft.value)
      and identical(@items[id].limits, before[id].limits)
      and identical(result[id], draft.patch)
  }

  var patch_by_id = Map<Id, Patch>()
  for id, draft in take drafts {
    @items[id].value = draft.value
    patch_by_id[id] = draft.patch
  }

  patch_by_id
}

fn Selection.drafts(self, edits: [Edit]) -> Map<Id, drafting.Draft> {
  claim every id: Id { result.has(id) == @items.has(id) }
  claim every id, draft in result {
    identical(draft, drafting.draft_of(@items[id].value, @items[id].limits, @lists, edits))
  }

  claim every id, draft in result { @explains(id, draft.problems, edits) }
  claim every id, draft in result {
    if draft.problems.is_empty() {
      drafting.is_outcome(draft, @items[id].value, @lists, edits)
        and checks.keeps_limits(@items[id].value, draft.value, @items[id].limits, @lists)
        and paths.is_well_keyed(draft.value, @lists)
    }
  }

  var drafts = Map<Id, drafting.Draft>()
  for id in @ids() {
    drafts[id] = drafting.draft_of(@items[id].value, @items[id].limits, @lists, edits)
  }

  drafts
}

fn has_problems<Id: Key>(drafts: Map<Id, drafting.Draft>) -> Bool {
  drafts.any((_, draft) => not draft.problems.is_empty())
}

// This takes the drafts, since their problems may be too large to copy.
fn offenders_of<Id: Key + Copy + Owned>(
  take drafts: Map<Id, drafting.Draft>,
) -> List<Offender<Id>> {
  claim every id, draft in old drafts {
    draft.problems.is_empty() or any offender in result { offender.id == id }
  }

  claim every offender in result {
    (old drafts).get(offender.id) is some(draft)
      and not draft.problems.is_empty()
      and identical(offender.problems, draft.problems)
  }

  var offenders = List<Offender<Id>>()
  for id, draft in take drafts {
    if not draft.problems.is_empty() { offenders.push(Offender { id, problems: draft.problems }) }
  }

  offenders
}

// Whether each entry of a keyed list has a key of its own, so that a path names at most one field.
pub spec fn Selection.is_well_keyed(self) -> Bool {
  every _, item in @items { paths.is_well_keyed(item.value, @lists) }
}

spec fn Selection.is_reached_by(self, edits: [Edit], at: Int) -> Bool {
  any _, item in @items { editing.is_reached_by(item.value, @lists, edits, at) }
}

spec fn Selection.explains(self, id: Id, problems: [Problem], edits: [Edit]) -> Bool {
  @items.get(id) is some(item)
    and drafting.explains(problems, item.value, item.limits, @lists, edits)
}

spec fn Selection.explains_step(self, id: Id, problems: [Problem], direction: Direction) -> Bool {
  @items.get(id) is some(item)
    and @history.next(direction) is some(step)
    and step.get(id) is some(revision)
    and revision.explains(problems, direction, item.value, item.limits, @lists)
}

pub spec fn Selection.keeps_others(self, before: Selection<Id>, id: Id) -> Bool {
  identical(@lists, before.lists) and identical(@history, before.history) and every other: Id {
    other == id or identical(@items.get(other), before.items.get(other))
  }
}

// The view depends only on which value each id has, and not on how the selection came to be so.
pub proof fn order_is_ignored(a: Selection<Int>, b: Selection<Int>) {
  require identical(a.lists, b.lists), every id: Int { identical(a.value(id), b.value(id)) }
  claim identical(a.view(), b.view())

  prove every id: Int { a.items.has(id) == b.items.has(id) } by {
    prove identical(a.value(id), b.value(id))
  }

  same_members_sorted(a.ids(), b.ids(), (x, y) => x < y)
  prove identical(a.values_in_order(), b.values_in_order())
}

// No item's field is left out of the view, and a row's status is true of the items one by one.
pub proof fn view_is_true(selection: Selection<Int>, root: Field, path: List<Text>) {
  require selection.is_well_keyed(), identical(selection.view(), some(root))

  spec ids = selection.ids()

  claim match root.at(path)?.status {
    none => every id in ids { selection.part(id, path) is none }
    some(:shared(common)) => every id in ids {
      selection.part(id, path) is some(own) and values.alike(own, common)
    }
    some(:mixed) => every a in ids { selection.part(a, path) is not none } and any a in ids {
      any b in ids {
        not values.fields_alike(selection.part(a, path), selection.part(b, path))
      }
    }
    some(:partial(_)) => (any id in ids { selection.part(id, path) is none })
      and any id in ids { selection.part(id, path) is not none }
  }

  items = selection.values_in_order()
  held = view.held_at(items, selection.lists, path)
  view.held_by_each(items, selection.lists, path)
  prove view.is_row_for(root.at(path), path, items, selection.lists)
  prove every at, id in ids {
    identical(
      selection.part(id, path),
      paths.part_at(items[at], paths.route(selection.lists, path)),
    )
  }

  prove every value in held {
    any id in ids { identical(selection.part(id, path), some(value)) }
  }
}

// One item's field, or none if it doesn't have it.
pub spec fn Selection.part(self, id: Id, path: [Text]) -> Value? {
  paths.part_at(try @value(id), paths.route(@lists, path))
}
