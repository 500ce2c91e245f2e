// Groups the changes of a step and a batch by the field or entry that they meet at.
part of join

// A field or an entry that some changes are at or inside.
data Junction {
  // The step's changes, and from `batch_start` on, the batch's.
  changes: [Change],
  batch_start: Int,
  // The step's inverse, from before the batch.
  inverse: [Change],
  // The size of its path.
  depth: Size = 0,
  // The positions of those at or inside it, in order, in `changes` and in `inverse`.
  group: List<Int>,
  inverse_group: List<Int>,
  // What it held before and after the batch. These are only looked up if the batch touches it.
  before: read Value? = none,
  after: read Value? = none,
}

// The step that leads to it.
fn Junction.step(self) -> read Step { @changes[@group[0]].steps[@depth - 1] }

fn Junction.is_touched(self) -> Bool { @group.last() is some(at) and at >= @batch_start }

fn Junction.is_entry(self) -> Bool { @depth > 0 and @step().key is not none }

fn Junction.is_written_whole(self) -> Bool { @group.any(at => @own_action(at) is not none) }

// A change's action, if it's at this junction and not inside it.
fn Junction.own_action(self, at: Int) -> read Action? { @changes[at].action_at(@depth) }

// The same, if it's at one of this junction's own fields or entries.
fn Junction.member_action(self, at: Int) -> read Action? { @changes[at].action_at(@depth + 1) }

fn Junction.removal(self) -> Int? { @group.last_where(at => @own_action(at) is some(:remove)) }

// The changes that still count. Nothing is left of what came before the last removal.
fn Junction.live(self) -> List<Int> {
  removal = @removal() else -1
  @group.filter(at => at > removal)
}

// The same junction, with just the live changes that are inside it.
fn Junction.live_inside(self) -> Junction {
  Junction { ..self, group: @live().filter(at => @own_action(at) is none), inverse_group: [] }
}

// What's left of it, if it was removed and then only adding has made a list there.
fn Junction.remade_list(self) -> Junction? {
  if @removal() is none { return none }
  list = Junction { ..self, inverse_group: [], group: @live(), before: none }
  if list.group.is_empty() or list.is_written_whole() { none } else { list }
}

// Its fields or entries that have changes, all of which have to be inside it.
fn Junction.members(self) -> List<Junction> {
  var inverse_groups = @by_name(@inverse, @inverse_group)
  @by_name(@changes, @group).map((name, group) => {
    var member = Junction {
      changes: @changes,
      batch_start: @batch_start,
      inverse: @inverse,
      depth: @depth + 1,
      group,
      inverse_group: inverse_groups.swap_remove(name) else [],
    }

    if member.is_touched() {
      step = @changes[group[group.size - 1]].steps[@depth]
      member.before = child_of(@before, step)
      member.after = child_of(@after, step)
      member.forget_outdated()
    }

    member
  })
}

// Making or unmaking a list isn't a change to the entry that it names, so it's left out.
fn Junction.by_name(self, changes: [Change], group: [Int]) -> Map<Str, List<Int>> {
  from changes

  group
    .filter(at => changes[at].action_at(@depth + 1) is not some(:make_list | :unmake_list(_)))
    .group_by(at => changes[at].steps[@depth].name[..])
}

// The item may have been selected again since the step's last batch. If someone else has undone
// what the step did here, the new batch didn't follow on from it, and no value would fit the two in
// turn.
fn Junction.forget_outdated(edit self) {
  latest = @group.last_where(at => at < @batch_start) else return
  is_regained = @is_entry() and @before is not none and @own_action(latest) is some(:remove)
  @inverse_group = @inverse_group.filter(at => not is_regained and not @has_lost(@inverse[at]))
  @group =
    @group.filter(at => at >= @batch_start or (not is_regained and not @has_lost(@changes[at])))
}

// Whether the batch found no sign of the entry that a change added, or of the record or list that
// it wrote inside.
fn Junction.has_lost(self, change: Change) -> Bool {
  match change.action_at(@depth) {
    some(action) => action is :append(_) | :add(_) and @before is none
    none => @before?.kind() != if change.steps[@depth].key is none { :record } else { :list }
  }
}
