// Chooses what the joined patch sends for a field or an entry that the step writes whole.
part of join

// Chooses what each of this junction's changes sends in the joined patch, if anything. Each stays
// at its position, since that decides the order of the entries that are added. `was` is what the
// junction held before the step, or else what the entry's origin has, inside one that the step
// added.
fn Junction.shorten(self, was: read Value?, edit out: Output) {
  if not @is_touched() { return @keep(edit out) }

  // Batches that cancel out would only overwrite whatever the original has there by then.
  if @cancels_out(was) { return }

  // Removing what the step added only takes that back.
  if was is none and @remade_list() is some(list) { return list.shorten_inside(none, edit out) }

  match @removal() {
    some(removal) => @shorten_removed(removal, was, edit out)
    none => @shorten_live(was, edit out)
  }
}

// Sends its changes as they are.
fn Junction.keep(self, edit out: Output) {
  for at in @group { out.sent[at] = @changes[at].action }
}

// Whether the step wrote it before this batch, and it's now as it was, and in its place.
fn Junction.cancels_out(self, was: read Value?) -> Bool {
  @group[0] < @batch_start
    and @is_written_whole()
    and not @is_displaced(was)
    and same_field(was, @after)
}

// Whether it's an entry that was there, and that the step has removed or moved.
fn Junction.is_displaced(self, was: read Value?) -> Bool {
  @is_entry() and was is not none and @removal() is not none
}

fn Junction.shorten_removed(self, removal: Int, was: read Value?, edit out: Output) {
  // A record's field has no place to lose, so one put does for its removal and all that followed.
  if not @is_entry() and @after is some(now) {
    out.sent[removal] = :put(now)
    return
  }

  if was is not none { out.sent[removal] = :remove }
  if @after is not none { @shorten_live(was, edit out) }
}

// Chooses for the changes since any removal. It's there after the batch.
fn Junction.shorten_live(self, was: read Value?, edit out: Output) {
  own = @live().filter(at => @own_action(at) is not none)
  first = own.first() else return @live_inside().shorten_inside(was, edit out)
  match own.first_where(at => @own_action(at) is some(:put(_))) {
    some(put) => @shorten_put(first, put, edit out)
    none => @shorten_added(first, was, edit out)
  }
}

// The first put writes the final value. An add that came before it stays, since that gives the
// entry its place, and may make its list.
fn Junction.shorten_put(self, first: Int, put: Int, edit out: Output) {
  if first != put {
    out.sent[first] = @changes[first].action
    _ = out.origins.swap_remove(first)
  }

  out.sent[put] = :put(@after else panic("it hasn't been removed since"))
}

// An add stays an add, with its later edits apart, since the original may have gained that key.
fn Junction.shorten_added(self, add: Int, was: read Value?, edit out: Output) {
  action = @changes[add].action
  :append(entry) | :add(entry) = action else panic("it adds an entry")
  start: read Value? = if was is none or @is_displaced(was) { entry } else { was }
  if add >= @batch_start {
    out.sent[add] = action
    return @live_inside().shorten_inside(start, edit out)
  }

  // An earlier batch added it, and it may since have gained what this one wrote inside.
  now = @after else panic("it hasn't been removed since")
  out.sent[add] = if action is :add(_) { :add(now) } else { :append(now) }
  origin = out.origins.swap_remove(add)

  // No original keeps its own in place of an entry that has moved, so that needs no edits apart.
  if @is_displaced(was) { return }
  inside = @live_inside()
  unedited = inside.unedited(if origin is none { start } else { origin })
  inside.shorten_inside(unedited, edit out)
  out.origins[add] = unedited else panic("it was added")
}

// The same for changes that are all inside this junction.
fn Junction.shorten_inside(self, was: read Value?, edit out: Output) {
  for member in @members() {
    came_with = if member.is_touched() { child_of(was, member.step()) } else { none }

    // allow(may-not-terminate): each level uses up one step of the changes' paths.
    member.shorten(came_with, edit out)
  }

  _ = @keep_made_list(edit out)
}

// What it would hold without the step's changes, if that was `was` until this batch. Wherever the
// batch is the first to write, it's what the batch found.
fn Junction.unedited(self, was: read Value?) -> Value? {
  if @group[0] >= @batch_start { return @before }
  if @is_written_whole() { return was }

  var holder: Value? = was
  for member in @members().filter(member => member.is_touched()) {
    step = member.step()

    // allow(may-not-terminate): each level uses up one step of the changes' paths.
    found = member.unedited(child_of(was, step))
    if same_field(found, child_of(was, step)) { continue }

    // Someone else has added to a list that the step made.
    if holder is none | some(:null) { holder = :list([]) }
    edit parent = holder else panic("it's there")
    write(edit parent, [step], if found is some(value) { :put(value) } else { :remove }) catch _ {
      panic("the step's earlier changes went inside it too")
    }
  }

  holder
}

// A list that the step made stays even if its first entry has gone. Returns the position of the
// change that then makes it.
fn Junction.keep_made_list(self, edit out: Output) -> Int? {
  maker = try @group.first_where(at => @member_action(at) is some(:add(_) | :make_list))
  if out.sent[maker] is not none { return none }
  out.sent[maker] = :make_list
  maker
}
