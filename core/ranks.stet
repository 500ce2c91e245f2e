// Keeps the order of records' fields while a patch is written. Closing the gap that a removed field
// leaves would take as long as the record is wide, so `write` moves the last field into it. This
// follows those moves, and then sorts each record just once.
import ./patch { Action, Change, keeps_the_rest }
import ./paths { Step, alike_names, child, is_named, part_at, steps_fork }
import ./proofs/writes { alike_itself, records_alike }
import ./value { Value, alike, alike_in_turn, fields_alike }

// For one field or entry, and those inside it that have lost fields.
pub type Ranks {
  // For each position in the record, where its field would be if every gap were still there. Fields
  // that were added since the last removal aren't listed.
  listed: List<Int> = [],
  gap_count: Int = 0,
  inside: Map<Text, Ranks> = Map(),
}

pub fn Ranks.new() -> Ranks { Ranks {} }

pub fn may_remove_field(steps: [Step], action: Action) -> Bool {
  action is :withdraw(:missing) | :unmake_list(:missing)
    or (action is :remove and steps.last() is some(last) and last.key is none)
}

// Call this just before the action is written to `value`.
pub fn Ranks.note(edit self, value: Value, steps: [Step], action: Action) {
  decreases steps.size

  step = steps.first() else {
    self = Ranks {}
    return
  }

  if value is :record(fields)
      and step.key is none
      and fields.position(step.name) is some(position) {
    // Taking the last field from a record that's in order leaves it so.
    if (@gap_count > 0 or position < fields.size - 1)
        and is_removed(fields.value_at(position), steps[1..], action) {
      for at in @listed.size..fields.size { @listed.push(@rank_at(at)) }
      _ = @listed.swap_remove(position)
      @gap_count += 1
    }
  }

  if steps.size == 1 {
    if action is :put(_) | :remove | :withdraw(_) { _ = @inside.swap_remove(step.name) }
  } else if @inside.has(step.name) or may_remove_field(steps, action) {
    member = child(value, step) else return

    // allow(deep-input): it goes no deeper than the value that's changed.
    @inside.get_or_insert(step.name, Ranks {}).note(member, steps[1..], action)
  }
}

// Whether an action removes a record's field, if it's at the end of these steps from there.
fn is_removed(field: Value, steps: [Step], action: Action) -> Bool {
  match action {
    :remove => steps.is_empty()
    :unmake_list(:missing) => steps.size == 1 and field is :list([])
    :withdraw(:missing) => steps is [Step { name, key: some(key) }]
      and field is :list(entries)
      and entries.all(entry => is_named(entry, key, name))
    else => false
  }
}

fn Ranks.rank_at(self, position: Int) -> Int { @listed.get(position) else position + @gap_count }

// Puts the fields of `value` back in order, once these changes have been noted and written.
pub fn Ranks.restore(edit self, edit value: Value, changes: [Change]) {
  spec before = old value

  claim alike(value, before)
  claim if every change in changes { not may_remove_field(change.steps, change.action) } {
    identical(value, before)
  }

  claim every other: List<Step> {
    if every change in changes { steps_fork(change.steps, other) } {
      identical(part_at(value, other), part_at(before, other))
    }
  }

  proof alike_itself(value)
  for change in changes {
    if not may_remove_field(change.steps, change.action) { continue }
    spec earlier = value
    @restore_along(edit value, change.steps)
    proof alike_in_turn(value, earlier, before)
  }
}

// The same for just the records that these steps go through.
fn Ranks.restore_along(edit self, edit value: Value, steps: [Step]) {
  spec before = old value

  claim alike(value, before) and keeps_the_rest(before, value, steps)
  decreases steps.size

  proof alike_itself(value)
  step = steps.first() else return
  match edit value {
    :record(fields) => {
      if @gap_count > 0 { @sort(edit fields) }
      if edit @inside.get(step.name) is some(inner) and edit fields.get(step.name) is some(field) {
        // allow(deep-input): it goes no deeper than the value that it changes.
        inner.restore_along(edit field, steps[1..])
      }

      proof if before is :record(was) {
        prove every name: Text { fields_alike(fields.get(name), was.get(name)) }
        records_alike(fields, was)
      }
    }
    :list(entries) => {
      edit inner = @inside.get(step.name) else return
      key = step.key else return
      at = entries.find_where(entry => is_named(entry, key, step.name)) else return
      inner.restore_along(edit entries[at], steps[1..])
    }
    :null | :bool(_) | :number(_) | :text(_) => {}
  }
}

fn Ranks.sort(edit self, edit fields: Map<Text, Value>) {
  spec before = old fields

  claim every name: Text { identical(fields.get(name), before.get(name)) }

  var ranked = List<(Int, Text, Value)>()
  ranked.reserve(fields.size)
  for at, (name, field) in take replace(edit fields, Map()).into_list() {
    invariant ranked.size == at and every n, (_, own, held) in ranked {
      own == before.key_at(n) and identical(held, before.value_at(n))
    }

    ranked.push((@rank_at(at), name, field))
  }

  ranked.sort_by(((rank, _, _)) => rank)
  spec sorted = ranked
  fields.reserve(ranked.size)
  for at, (_, name, field) in take ranked {
    invariant every own, held in fields { identical(before.get(own), some(held)) }
    invariant every n in 0..at { fields.has(sorted[n].1) }

    fields[name] = field
  }

  @listed.clear()
  @gap_count = 0
}
