// Joins a batch to the step that its gesture has made so far. The step ends up with what one batch
// would have needed, so it doesn't grow when a field is written again.
import ./patch { Action, Change, Patch }
import ./paths { Step, child }
import ./value { Value }

// `batch` is the patch that left the item as `after`.
pub fn joined(patch: Patch, batch: Patch, after: Value) -> Patch {
  changes = patch.changes + batch.changes
  root = Spot {
    changes,
    batch_start: patch.changes.size,
    group: List.filled_by(changes.size, at => at),
    after,
  }

  var sent = List<Action?>.filled(changes.size, none)
  root.shorten(edit sent)

  var short = Patch {}
  for at, action in take sent {
    if action is some(kept) {
      short.changes.push(Change { steps: changes[at].steps, action: kept })
    }
  }

  short
}

// A field or an entry that some changes are at or inside.
data Spot {
  // The step's changes, and then the batch's.
  changes: [Change],
  batch_start: Int,
  // The size of its path.
  depth: Size = 0,
  // The positions of the changes at or inside it, in order.
  group: List<Int>,
  // This is only looked up if the batch touches the spot.
  after: read Value? = none,
}

fn Spot.is_touched(self) -> Bool { @group.last() is some(at) and at >= @batch_start }

fn Spot.is_entry(self) -> Bool {
  @depth > 0 and @changes[@group[0]].steps[@depth - 1].key is not none
}

// A change's action, if it's at this spot and not inside it.
fn Spot.own_action(self, at: Int) -> read Action? {
  if @changes[at].steps.size == @depth { @changes[at].action } else { none }
}

// The same, if it's at one of this spot's own fields or entries.
fn Spot.member_action(self, at: Int) -> read Action? {
  if @changes[at].steps.size == @depth + 1 { @changes[at].action } else { none }
}

fn Spot.removal(self) -> Int? { @group.last_where(at => @own_action(at) is some(:remove)) }

// Nothing is left of what came before the last removal.
fn Spot.live(self) -> List<Int> {
  removal = @removal() else -1
  @group.filter(at => at > removal)
}

// Its fields or entries that have changes, all of which have to be inside it. Making a list isn't a
// change to the entry that it names.
fn Spot.members(self) -> List<Spot> {
  writes = @group.filter(at => @member_action(at) is not some(:make_list))
  writes.group_by(at => @changes[at].steps[@depth].name[..]).map((_, group) => {
    var member = Spot { changes: @changes, batch_start: @batch_start, depth: @depth + 1, group }
    if member.is_touched() {
      step = @changes[group[group.size - 1]].steps[@depth]
      member.after = child_of(@after, step)
    }

    member
  })
}

fn child_of(parent: read Value?, step: Step) -> read Value? {
  from parent

  child(try parent, step)
}

// Chooses what each of this spot's changes sends in the joined patch, if anything. Each stays at
// its position, since that decides the order of the entries that are added.
fn Spot.shorten(self, edit sent: List<Action?>) {
  if not @is_touched() {
    for at in @group { sent[at] = @changes[at].action }
    return
  }

  // What's brought back as a record's field needs no removal, since it has no place to move from.
  removal = @removal()
  if removal is some(at) {
    sent[at] = if @after is some(now) and not @is_entry() { :put(now) } else { :remove }
    if @after is none or not @is_entry() { return }
  }

  // An add stays an add, with its later edits apart, since the original may have gained that key.
  live = @live()
  own = live.filter(at => @own_action(at) is not none)
  if own.first() is some(first) { sent[first] = @changes[first].action }
  if own.first_where(at => @own_action(at) is some(:put(_))) is some(put) {
    sent[put] = :put(@after else panic("it hasn't been removed since"))
    return
  }

  inside = Spot { ..self, group: live.filter(at => @own_action(at) is none) }

  // allow(may-not-terminate): each level uses up one step of the changes' paths.
  for member in inside.members() { member.shorten(edit sent) }
  _ = inside.keep_made_list(edit sent)
}

// A list that the step made stays even if its first entry has gone. Returns the position of the
// change that then makes it.
fn Spot.keep_made_list(self, edit sent: List<Action?>) -> Int? {
  maker = try @group.first_where(at => @member_action(at) is some(:add(_) | :make_list))
  if sent[maker] is not none { return none }
  sent[maker] = :make_list
  maker
}
