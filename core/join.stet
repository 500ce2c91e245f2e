// Joins a batch to the step that its gesture has made so far. The step ends up with what one batch
// would have needed, so it doesn't grow when a field is written again.
import ./draft { Draft }
import ./faults { faults_of }
import ./inverse { restorations }
import ./limits { Limit }
import ./net { unmoved_entries }
import ./patch { Action, Change, Patch, Vacancy, replay, write, write_all }
import ./paths { KeyedList, Step, child, child_of, member_names, members }
import ./positions { positions }
import ./revision { Origins, Revision }
import ./value { Value, same, same_field }

// Adds a later batch of the same gesture, which made this draft from `before`.
pub fn join_batch(
  edit revision: Revision,
  draft: Draft,
  before: Value,
  limits: [Limit],
  lists: [KeyedList],
) {
  claim revision.extends(old revision, draft.patch)

  // The step's own changes come first, so they keep the positions that its origins go by.
  var changes = replace(edit revision.net_patch.changes, [])
  batch_start = changes.size
  changes.extend(draft.patch.changes)
  var root = Spot {
    changes,
    batch_start,
    inverse: revision.inverse.changes,
    group: positions(changes.size),
    inverse_group: positions(revision.inverse.changes.size),
    before,
    after: draft.value,
  }

  root.forget_outdated()
  var out = Output {
    sent: List.filled(changes.size, none),
    origins: replace(edit revision.origins, Map()),
  }

  if root.is_written_whole() {
    was = root.old_value() else panic("an item can't be added")
    root.shorten(was, edit out)
    root.give_back(was, edit out)
  } else {
    root.join_inside(edit out)
  }

  revision.inverse = new_inverse(take out.reversals, changes, revision.inverse)
  (revision.net_patch, revision.origins) = new_patch(take out.sent, take out.origins, changes)
  revision.faults.add_later(faults_of(before, draft.patch, limits, lists))
}

// What's been decided about the joined step. It refers to changes by their positions in a `Spot`'s
// `changes`, so it can't write anywhere that they don't.
data Output {
  // For each change, the action that the new patch has at its path, if any.
  sent: List<Action?>,
  origins: Origins,
  reversals: List<Reversal> = [],
}

// One change of the new inverse.
type Reversal =
  // An action at the path of one of the changes.
  | at(Int, Action)
  // The change that has this position in the old inverse.
  | kept(Int)

// Leaves out the changes that send nothing, and has the origins follow their adds.
fn new_patch(
  take sent: List<Action?>,
  take origins: Origins,
  changes: [Change],
) -> (Patch, Origins) {
  claim every change in result.0.changes {
    any own in changes { own.steps == change.steps }
  }

  var patch = Patch {}, new_origins = Origins()
  for at, choice in take sent {
    action = take choice else continue
    if action is :append(_) | :add(_) and origins.swap_remove(at) is some(origin) {
      new_origins[patch.changes.size] = origin
    }

    patch.changes.push(Change { steps: changes[at].steps, action })
  }

  (patch, new_origins)
}

fn new_inverse(take reversals: List<Reversal>, changes: [Change], old_inverse: Patch) -> Patch {
  claim every change in result.changes {
    any own in old_inverse.changes + changes { own.steps == change.steps }
  }

  var inverse = Patch {}
  for reversal in take reversals {
    inverse.changes.push(match take reversal {
      :at(at, action) => Change { steps: changes[at].steps, action }
      :kept(at) => old_inverse.changes[at]
    })
  }

  inverse
}

// A field or an entry that some changes are at or inside.
data Spot {
  // The step's changes, and from `batch_start` on, the batch's.
  changes: [Change],
  batch_start: Int,
  // The step's inverse, from before the batch.
  inverse: [Change],
  // The size of its path.
  depth: Size = 0,
  // The positions of those at or inside it, in order, in `changes` and in `inverse`.
  group: List<Int>,
  inverse_group: List<Int>,
  // What it held before and after the batch. These are only looked up if the batch touches it.
  before: read Value? = none,
  after: read Value? = none,
}

// The step that leads to it.
fn Spot.step(self) -> read Step { @changes[@group[0]].steps[@depth - 1] }

fn Spot.is_touched(self) -> Bool { @group.last() is some(at) and at >= @batch_start }

fn Spot.is_entry(self) -> Bool { @depth > 0 and @step().key is not none }

fn Spot.is_written_whole(self) -> Bool { @group.any(at => @own_action(at) is not none) }

// A change's action, if it's at this spot and not inside it.
fn Spot.own_action(self, at: Int) -> read Action? { @changes[at].action_at(@depth) }

// The same, if it's at one of this spot's own fields or entries.
fn Spot.member_action(self, at: Int) -> read Action? { @changes[at].action_at(@depth + 1) }

fn Spot.removal(self) -> Int? { @group.last_where(at => @own_action(at) is some(:remove)) }

// Nothing is left of what came before the last removal.
fn Spot.live(self) -> List<Int> {
  removal = @removal() else -1
  @group.filter(at => at > removal)
}

// The same spot, with just the live changes that are inside it.
fn Spot.live_inside(self) -> Spot {
  Spot { ..self, group: @live().filter(at => @own_action(at) is none), inverse_group: [] }
}

// What's left of it, if it was removed and then only adding has made a list there.
fn Spot.remade_list(self) -> Spot? {
  if @removal() is none { return none }
  list = Spot { ..self, inverse_group: [], group: @live(), before: none }
  if list.group.is_empty() or list.is_written_whole() { none } else { list }
}

// Its fields or entries that have changes, all of which have to be inside it.
fn Spot.members(self) -> List<Spot> {
  var inverse_groups = @by_name(@inverse, @inverse_group)
  @by_name(@changes, @group).map((name, group) => {
    var member = Spot {
      changes: @changes,
      batch_start: @batch_start,
      inverse: @inverse,
      depth: @depth + 1,
      group,
      inverse_group: inverse_groups.swap_remove(name) else [],
    }

    if member.is_touched() {
      step = @changes[group[group.size - 1]].steps[@depth]
      member.before = child_of(@before, step)
      member.after = child_of(@after, step)
      member.forget_outdated()
    }

    member
  })
}

// Making or unmaking a list isn't a change to the entry that it names, so it's left out.
fn Spot.by_name(self, changes: [Change], group: [Int]) -> Map<Str, List<Int>> {
  from changes

  group
    .filter(at => changes[at].action_at(@depth + 1) is not some(:make_list | :unmake_list(_)))
    .group_by(at => changes[at].steps[@depth].name[..])
}

// The item may have been selected again since the step's last batch. If someone else has undone
// what the step did here, the new batch didn't follow on from it, and no value would fit the two in
// turn.
fn Spot.forget_outdated(edit self) {
  latest = @group.last_where(at => at < @batch_start) else return
  is_regained = @is_entry() and @before is not none and @own_action(latest) is some(:remove)
  @inverse_group = @inverse_group.filter(at => not is_regained and not @has_lost(@inverse[at]))
  @group =
    @group.filter(at => at >= @batch_start or (not is_regained and not @has_lost(@changes[at])))
}

// Whether the batch found no sign of the entry that a change added, or of the record or list that
// it wrote inside.
fn Spot.has_lost(self, change: Change) -> Bool {
  match change.action_at(@depth) {
    some(action) => action is :append(_) | :add(_) and @before is none
    none => @before?.kind() != if change.steps[@depth].key is none { :record } else { :list }
  }
}

fn Spot.keep(self, edit out: Output) {
  for at in @group { out.sent[at] = @changes[at].action }
}

// Chooses what each of this spot's changes sends in the joined patch, if anything. Each stays at
// its position, since that decides the order of the entries that are added. `was` is what the spot
// held before the step, or else what the entry's origin has, inside one that the step added.
fn Spot.shorten(self, was: read Value?, edit out: Output) {
  if not @is_touched() { return @keep(edit out) }

  // Batches that cancel out would only overwrite whatever the original has there by then.
  if @cancels_out(was) { return }

  // Removing what the step added only takes that back.
  if was is none and @remade_list() is some(list) { return list.shorten_inside(none, edit out) }

  match @removal() {
    some(removal) => @shorten_removed(removal, was, edit out)
    none => @shorten_live(was, edit out)
  }
}

// Whether the step wrote it before this batch, and it's now as it was, and in its place.
fn Spot.cancels_out(self, was: read Value?) -> Bool {
  @group[0] < @batch_start
    and @is_written_whole()
    and not @is_displaced(was)
    and same_field(was, @after)
}

// Whether it's an entry that was there, and that the step has removed or moved.
fn Spot.is_displaced(self, was: read Value?) -> Bool {
  @is_entry() and was is not none and @removal() is not none
}

fn Spot.shorten_removed(self, removal: Int, was: read Value?, edit out: Output) {
  // A record's field has no place to lose, so one put does for its removal and all that followed.
  if not @is_entry() and @after is some(now) {
    out.sent[removal] = :put(now)
    return
  }

  if was is not none { out.sent[removal] = :remove }
  if @after is not none { @shorten_live(was, edit out) }
}

// Chooses for the changes since any removal. It's there after the batch.
fn Spot.shorten_live(self, was: read Value?, edit out: Output) {
  own = @live().filter(at => @own_action(at) is not none)
  first = own.first() else return @live_inside().shorten_inside(was, edit out)
  match own.first_where(at => @own_action(at) is some(:put(_))) {
    some(put) => @shorten_put(first, put, edit out)
    none => @shorten_added(first, was, edit out)
  }
}

// The first put writes the final value. An add that came before it stays, since that gives the
// entry its place, and may make its list.
fn Spot.shorten_put(self, first: Int, put: Int, edit out: Output) {
  if first != put {
    out.sent[first] = @changes[first].action
    _ = out.origins.swap_remove(first)
  }

  out.sent[put] = :put(@after else panic("it hasn't been removed since"))
}

// An add stays an add, with its later edits apart, since the original may have gained that key.
fn Spot.shorten_added(self, add: Int, was: read Value?, edit out: Output) {
  action = @changes[add].action
  :append(entry) | :add(entry) = action else panic("it adds an entry")
  start: read Value? = if was is none or @is_displaced(was) { entry } else { was }
  if add >= @batch_start {
    out.sent[add] = action
    return @live_inside().shorten_inside(start, edit out)
  }

  // An earlier batch added it, and it may since have gained what this one wrote inside.
  now = @after else panic("it hasn't been removed since")
  out.sent[add] = if action is :add(_) { :add(now) } else { :append(now) }
  origin = out.origins.swap_remove(add)

  // No original keeps its own in place of an entry that has moved, so that needs no edits apart.
  if @is_displaced(was) { return }
  inside = @live_inside()
  unedited = inside.unedited(if origin is none { start } else { origin })
  inside.shorten_inside(unedited, edit out)
  out.origins[add] = unedited else panic("it was added")
}

// The same for changes that are all inside this spot.
fn Spot.shorten_inside(self, was: read Value?, edit out: Output) {
  for member in @members() {
    came_with = if member.is_touched() { child_of(was, member.step()) } else { none }

    // allow(may-not-terminate): each level uses up one step of the changes' paths.
    member.shorten(came_with, edit out)
  }

  _ = @keep_made_list(edit out)
}

// What it would hold without the step's changes, if that was `was` until this batch. Wherever the
// batch is the first to write, it's what the batch found.
fn Spot.unedited(self, was: read Value?) -> Value? {
  if @group[0] >= @batch_start { return @before }
  if @is_written_whole() { return was }

  var holder: Value? = was
  for member in @members().filter(member => member.is_touched()) {
    step = member.step()

    // allow(may-not-terminate): each level uses up one step of the changes' paths.
    found = member.unedited(child_of(was, step))
    if same_field(found, child_of(was, step)) { continue }

    // Someone else has added to a list that the step made.
    if holder is none | some(:null) { holder = :list([]) }
    edit parent = holder else panic("it's there")
    write(edit parent, [step], if found is some(value) { :put(value) } else { :remove }) catch _ {
      panic("the step's earlier changes went inside it too")
    }
  }

  holder
}

// A list that the step made stays even if its first entry has gone. Returns the position of the
// change that then makes it.
fn Spot.keep_made_list(self, edit out: Output) -> Int? {
  maker = try @group.first_where(at => @member_action(at) is some(:add(_) | :make_list))
  if out.sent[maker] is not none { return none }
  out.sent[maker] = :make_list
  maker
}

// Joins the changes inside a record or a list that the step doesn't replace.
fn Spot.join_inside(self, edit out: Output) {
  if not @is_touched() {
    @keep(edit out)
    for at in @inverse_group { out.reversals.push(:kept(at)) }
    return
  }

  var added = List<Spot>(), displaced = Map<Text, Displaced>()
  for member in take @members() {
    if not member.is_written_whole() {
      // allow(may-not-terminate): each level uses up one step of the changes' paths.
      member.join_inside(edit out)
      continue
    }

    old_value = member.old_value()
    if old_value is none and member.remade_list() is some(list) {
      // allow(may-not-terminate): each level uses up one step of the changes' paths.
      list.join_inside(edit out)
      continue
    }

    member.shorten(old_value, edit out)
    was = old_value else {
      added.push(member)
      continue
    }

    if member.is_entry() and member.removal() is some(removal) {
      name = copy member.step().name
      displaced[name] = Displaced { entry: member, was, removal }
    } else {
      member.give_back(was, edit out)
    }
  }

  if not displaced.is_empty() {
    order = @old_order(added)
    @settle_unmoved(edit displaced, order, edit out)
    out.put_back(displaced, order)
  }

  @take_away(added, edit out)
}

// What it held before the step, if the step writes it whole.
fn Spot.old_value(self) -> Value? {
  if @inverse_group.last() is some(last) and @inverse[last].action_at(@depth) is some(action) {
    return if action is :put(was) | :restore(was, _) { was } else { none }
  }

  // Until now, the step wrote only inside it. It's put in a record so that a list can be unmade.
  var fields = Map<Text, Value>()
  fields[""] = try @before
  var holder = Value.record(fields)
  changes = @inverse_group.map(at => Change {
    ..@inverse[at],
    steps: [Step { name: "" }] + @inverse[at].steps[@depth..],
  })

  // If a change doesn't fit, someone else has taken away what it would have gone back into.
  write_all(edit holder, Patch { changes }, :carry_on) catch _ { panic("it carries on") }
  child(holder, Step { name: "" })
}

// The position of a change at this spot that the joined patch sends, unless they all cancel out.
fn Spot.sent_at(self, out: Output) -> Int? {
  @group.first_where(at => @own_action(at) is not none and out.sent[at] is not none)
}

// Has undo give a field or an entry its old value, where it stands.
fn Spot.give_back(self, take was: Value, edit out: Output) {
  if @sent_at(out) is some(at) { out.reversals.push(:at(at, :put(was))) }
}

// Has undo remove the members that the step added, and the list if the step made that. It comes
// last, since the list has to be there for any entry that's restored.
fn Spot.take_away(self, added: [Spot], edit out: Output) {
  vacancy = @vacancy()
  for member in added {
    at = member.sent_at(out) else continue
    out.reversals.push(:at(at, if vacancy is some(was) { :withdraw(was) } else { :remove }))
  }

  if @keep_made_list(edit out) is some(maker) {
    out.reversals.push(:at(maker, :unmake_list(vacancy else panic("the step made the list"))))
  }
}

// What was there before the step, if it made this list.
fn Spot.vacancy(self) -> Vacancy? {
  for at in @inverse_group {
    if @inverse[at].action_at(@depth + 1) is some(:withdraw(was) | :unmake_list(was)) { return was }
  }

  match @before {
    none => :missing
    some(:null) => :null
    some(_) => none
  }
}

// An entry that the step removed or moved.
data Displaced { entry: Spot, was: Value, removal: Int }

fn Displaced.is_back(self) -> Bool { not @entry.live().is_empty() }

// The entry as the step's last edit left it, which may not be as the batch found it.
fn Displaced.as_left(self) -> Value? {
  if @entry.is_touched() { return @entry.after }

  changes = @entry.live().map(at => {
    change = @entry.changes[at]
    Change { ..change, steps: change.steps[@entry.depth - 1..] }
  })

  list = replay(:list([]), Patch { changes }) catch _ { panic("its edits fitted it") }
  child(list, @entry.step())
}

// Takes out those that are back in their old places. They've only been replaced, if that.
fn Spot.settle_unmoved(
  self,
  edit displaced: Map<Text, Displaced>,
  order: [Text],
  edit out: Output,
) {
  returned = displaced.filter_map((name, own) => if own.is_back() { copy name } else { none })
  key = displaced[returned.first() else return].entry.step().key else panic("it's an entry")
  now = Map.of(members(@after else panic("the list is there"), key), entry => {
    (entry.name, displaced.get(entry.name)?.as_left() else copy entry.value)
  })

  old_list = Value.list(order.filter_map(name => displaced.get(name)?.was else now.get(name)))
  unmoved = unmoved_entries(old_list, Value.list(now.values()), key)
  for name in returned.filter(name => unmoved.has(name)) {
    Displaced { entry, was, removal } = displaced.swap_remove(name) else panic("it's displaced")
    for at in entry.group { out.sent[at] = none }
    if not same(was, now[name]) { out.sent[removal] = :put(now[name]) }
    entry.give_back(was, edit out)
  }
}

// Has undo restore them. One that was moved is taken out first, since `restore` would leave it
// where it is.
fn Output.put_back(edit self, displaced: Map<Text, Displaced>, take order: List<Text>) {
  for _, own in displaced {
    if own.is_back() { @reversals.push(:at(own.removal, :remove)) }
  }

  actions = restorations(order, name => displaced.get(name).map(own => (own.removal, own.was)))
  for (at, action) in take actions { @reversals.push(:at(at, action)) }
}

// The keys that this list had before the step, at least as far as the last that was displaced.
fn Spot.old_order(self, added: [Spot]) -> List<Text> {
  var known = Set<Text>(), moved = Set<Text>()
  for at in @inverse_group {
    name = @inverse[at].steps[@depth].name
    action = @inverse[at].action_at(@depth + 1)
    if action is some(:remove) { moved.add(name) }
    if action is some(:restore(_, ahead)) { known.extend(ahead + [name]) }
  }

  var order = known.keys()
  if @group.last_where(at => @member_action(at) is some(:remove)) is some(removal)
      and removal >= @batch_start {
    list = @before else panic("the batch removed one of its entries")
    names = member_names(list, @changes[removal].steps[@depth].key)
    order = merged(names.filter(name => not moved.has(name)), order)
  }

  new_names = Set.of(added.map(entry => entry.step().name[..]))
  order.filter(name => not new_names.has(name))
}

// Adds each of the earlier names that's missing, just after the one that was ahead of it.
fn merged(names: [Text], earlier: [Text]) -> List<Text> {
  // The first group is of those that go ahead of all.
  var groups: List<List<Text>> = [[]], places = Map<Str, Int>()
  for name in names {
    places[name] = groups.size
    groups.push([name])
  }

  var place = 0
  for name in earlier {
    if places.get(name) is some(at) { place = at } else { groups[place].push(name) }
  }

  groups.join([])
}
