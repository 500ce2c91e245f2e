// Works out which entries of a list the step has removed or moved, and where undo puts them back.
part of join

// An entry that the step removed or moved.
data Displaced { entry: Junction, was: Value, removal: Int }

fn Displaced.is_back(self) -> Bool { not @entry.live().is_empty() }

// The entry as the step's last edit left it, which may not be as the batch found it.
fn Displaced.as_left(self) -> Value? {
  if @entry.is_touched() { return @entry.after }

  changes = @entry.live().map(at => {
    change = @entry.changes[at]
    Change { ..change, steps: change.steps[@entry.depth - 1..] }
  })

  list = replay(:list([]), Patch { changes }) catch _ { panic("its edits fitted it") }
  child(list, @entry.step())
}

// Takes out those that are back in their old places. They've only been replaced, if that.
fn Junction.settle_unmoved(
  self,
  edit displaced: Map<Text, Displaced>,
  order: [Text],
  edit out: Output,
) {
  returned = displaced.filter_map((name, own) => if own.is_back() { copy name } else { none })
  key = displaced[returned.first() else return].entry.step().key else panic("it's an entry")
  now = Map.of(members(@after else panic("the list is there"), key), entry => {
    (entry.name, displaced.get(entry.name)?.as_left() else copy entry.value)
  })

  old_list = Value.list(order.filter_map(name => displaced.get(name)?.was else now.get(name)))
  unmoved = unmoved_entries(old_list, Value.list(now.values()), key)
  for name in returned.filter(name => unmoved.has(name)) {
    Displaced { entry, was, removal } = displaced.swap_remove(name) else panic("it's displaced")
    for at in entry.group { out.sent[at] = none }
    if not same(was, now[name]) { out.sent[removal] = :put(now[name]) }
    entry.give_back(was, edit out)
  }
}

// Has undo restore them. One that was moved is taken out first, since `restore` would leave it
// where it is.
fn Output.put_back(edit self, displaced: Map<Text, Displaced>, take order: List<Text>) {
  for _, own in displaced {
    if own.is_back() { @reversals.push(:at(own.removal, :remove)) }
  }

  actions = restorations(order, name => displaced.get(name).map(own => (own.removal, own.was)))
  for (at, action) in take actions { @reversals.push(:at(at, action)) }
}

// The keys that this list had before the step, at least as far as the last that was displaced.
fn Junction.old_order(self, added: [Junction]) -> List<Text> {
  var known = Set<Text>(), moved = Set<Text>()
  for at in @inverse_group {
    name = @inverse[at].steps[@depth].name
    action = @inverse[at].action_at(@depth + 1)
    if action is some(:remove) { moved.add(name) }
    if action is some(:restore(_, ahead)) { known.extend(ahead + [name]) }
  }

  var order = known.keys()
  if @group.last_where(at => @member_action(at) is some(:remove)) is some(removal)
      and removal >= @batch_start {
    list = @before else panic("the batch removed one of its entries")
    names = member_names(list, @changes[removal].steps[@depth].key)
    order = merged(names.filter(name => not moved.has(name)), order)
  }

  new_names = Set.of(added.map(entry => entry.step().name[..]))
  order.filter(name => not new_names.has(name))
}

// Adds each of the earlier names that's missing, just after the one that was ahead of it.
fn merged(names: [Text], earlier: [Text]) -> List<Text> {
  // The first group is of those that go ahead of all.
  var groups: List<List<Text>> = [[]], places = Map<Str, Int>()
  for name in names {
    places[name] = groups.size
    groups.push([name])
  }

  var place = 0
  for name in earlier {
    if places.get(name) is some(at) { place = at } else { groups[place].push(name) }
  }

  groups.join([])
}
