// What one change of a batch does to each field, entry and list on its way.
import ../patch { Action }
import ../paths { ListKey, Step, alike_names, child, entry_name, is_named }
import ../value { Value, alike, alike_records, fields_alike }

// Whether it's one of the actions that a batch's patch can have.
pub spec fn is_forward(action: Action) -> Bool {
  action is :put(_) | :append(_) | :add(_) | :make_list | :remove
}

pub spec fn inside(parent: Value?, step: Step) -> Value? { child(try parent, step) }

pub spec fn entries_of(list: Value?) -> [Value] {
  if list is some(:list(entries)) { entries } else { [] }
}

// The position of the first entry with this name, or else the list's size.
pub spec fn position(entries: [Value], key: ListKey, name: Text) -> Int {
  claim 0 <= result <= entries.size
  claim result == entries.size or is_named(entries[result], key, name)
  claim every at in 0..result { not is_named(entries[at], key, name) }

  entries.find_where(entry => is_named(entry, key, name)) else entries.size
}

// Whether a change that fits turned one field into the other. This leaves open only the order of
// records' fields.
pub spec fn wrote(before: Value?, after: Value?, steps: [Step], action: Action) -> Bool {
  opaque

  decreases steps.size

  if steps.is_empty() { return wrote_here(before, after, action) }
  wrote_around(before, after, steps[0], steps.size == 1, action)
    and wrote(inside(before, steps[0]), inside(after, steps[0]), steps[1..], action)
}

pub spec fn wrote_here(before: Value?, after: Value?, action: Action) -> Bool {
  match action {
    :put(value) => identical(after, some(value))
    :append(entry) | :add(entry) => identical(after, some(before else entry))
    :remove => after is none
    else => identical(after, before)
  }
}

// What it did to a record or a list, apart from the member that the step leads to.
pub spec fn wrote_around(
  before: Value?,
  after: Value?,
  step: Step,
  is_last: Bool,
  action: Action,
) -> Bool {
  key = step.key
    else return before is some(:record(was)) and after is some(:record(now)) and every other: Text {
      other == step.name or identical(now.get(other), was.get(other))
    }

  is_made = before is none | some(:null) and is_last and action is :add(_) | :make_list
  (before is some(:list(_)) or is_made)
    and after is some(:list(now))
    and if is_last and action is :remove {
      identical(now, without(entries_of(before), key, step.name))
    } else {
      differs_only_at(entries_of(before), now, key, step.name)
    }
}

pub spec fn without(entries: [Value], key: ListKey, name: Text) -> [Value] {
  entries.filter(entry => not is_named(entry, key, name))
}

// Whether just the first entry with this name was changed, or one was added at the end.
pub spec fn differs_only_at(was: [Value], now: [Value], key: ListKey, name: Text) -> Bool {
  at = position(was, key, name)
  (now.size == was.size or (at == was.size and now.size == at + 1))
    and (at == now.size or is_named(now[at], key, name))
    and every other in 0..was.size { other == at or identical(now[other], was[other]) }
}

// Whether the steps lead to a value that the action would leave as it is.
pub spec fn repeats(field: Value?, steps: [Step], action: Action) -> Bool {
  opaque

  decreases steps.size

  value = field else return false
  if steps.is_empty() {
    return action is :append(_) or (action is :put(other) and alike(value, other))
  }

  (if steps[0].key is none { value is :record(_) } else { value is :list(_) })
    and repeats(inside(field, steps[0]), steps[1..], action)
}

// Whether the field has the records and lists that the steps go through.
pub spec fn has_room(field: Value?, steps: [Step], action: Action) -> Bool {
  opaque

  decreases steps.size

  step = steps.first() else return true
  is_made = field is none | some(:null) and steps.size == 1 and action is :add(_) | :make_list
  (if step.key is none { field is some(:record(_)) } else { field is some(:list(_)) or is_made })
    and has_room(inside(field, step), steps[1..], action)
}

// Whether a change fits any value that has room for it. Its action has to suit its last step, and
// leave each entry with the key that it was found by.
pub spec fn is_writable(steps: [Step], action: Action) -> Bool {
  opaque

  decreases steps.size

  step = steps.first() else return action is :put(_)
  if steps.size == 1 { return suits(step, action) }
  is_writable(steps[1..], action) and match step.key {
    none => true
    some(:itself) => false
    some(:field(key_field)) => steps[1].key is none
      and (steps[1].name != key_field
        or (steps.size == 2 and action is :put(value) and is_named(value, :itself, step.name)))
  }
}

pub spec fn suits(last: Step, action: Action) -> Bool {
  key = last.key else return action is :put(_) | :remove
  action is not (:put(entry) | :append(entry) | :add(entry)) or is_named(entry, key, last.name)
}

pub proof fn had_room(before: Value?, after: Value?, steps: [Step], action: Action) {
  require wrote(before, after, steps, action) or repeats(before, steps, action)
  claim has_room(before, steps, action)
  decreases steps.size

  if steps.size > 0 {
    had_room(inside(before, steps[0]), inside(after, steps[0]), steps[1..], action)
  }
}

pub proof fn room_is_alike(a: Value?, b: Value?, steps: [Step], action: Action) {
  require fields_alike(a, b), has_room(a, steps, action)
  claim has_room(b, steps, action)
  decreases steps.size

  if steps.size > 0 {
    alike_inside(a, b, steps[0])
    room_is_alike(inside(a, steps[0]), inside(b, steps[0]), steps[1..], action)
  }
}

// An add can be sent as a put of its entry, or as just its list.
pub proof fn still_writable(steps: [Step], action: Action, sent: Action) {
  require is_writable(steps, action)
  require action is :append(entry) | :add(entry)
    and (sent is :make_list or identical(sent, Action.put(entry)))
  claim is_writable(steps, sent)
  decreases steps.size

  if steps.size > 1 { still_writable(steps[1..], action, sent) }
}

pub proof fn repeat_is_writable(field: Value?, steps: [Step], action: Action) {
  require repeats(field, steps, action),
    action is :put(_) or (steps.last() is some(last) and suits(last, action))
  claim is_writable(steps, action)
  decreases steps.size

  if steps.first() is some(step) {
    member = inside(field, step)
    if steps.size > 1 {
      repeat_is_writable(member, steps[1..], action)
    } else if step.key is some(key) and member is some(held) and action is :put(other) {
      alike_names(held, other, key)
    }
  }
}

pub spec fn lists_alike(a: [Value], b: [Value]) -> Bool {
  a.size == b.size and every at in 0..a.size { alike(a[at], b[at]) }
}

pub proof fn alike_itself(value: Value) {
  claim alike(value, value)

  if value is :list(entries) {
    prove every at in 0..entries.size { alike(entries[at], entries[at]) } by {
      alike_itself(entries[at])
    }
  }

  if value is :record(fields) {
    prove every _, field in fields { alike(field, field) } by { alike_itself(field) }
  }
}

pub proof fn records_alike(a: Map<Text, Value>, b: Map<Text, Value>) {
  require every name: Text { fields_alike(a.get(name), b.get(name)) }
  claim alike(:record(a), :record(b))

  pigeonhole(a.entry_list(), entry => entry.key, b.entry_list().map(entry => entry.key))
  pigeonhole(b.entry_list(), entry => entry.key, a.entry_list().map(entry => entry.key))
}

proof fn same_positions(a: [Value], b: [Value], key: ListKey, name: Text) {
  require lists_alike(a, b)
  claim position(a, key, name) == position(b, key, name)

  prove every at in 0..a.size { entry_name(a[at], key) == entry_name(b[at], key) } by {
    alike_names(a[at], b[at], key)
  }
}

pub proof fn entry_inside(list: Value?, key: ListKey, name: Text) {
  require list is not some(:record(_))

  spec at = position(entries_of(list), key, name)

  claim identical(inside(list, Step { name, key }), entries_of(list).get(at))
}

proof fn alike_inside(a: Value?, b: Value?, step: Step) {
  require fields_alike(a, b)
  claim fields_alike(inside(a, step), inside(b, step))

  if a is some(:record(xs)) and b is some(:record(ys)) { alike_records(xs, ys, step.name) }
  if a is some(:list(xs)) and b is some(:list(ys)) and step.key is some(key) {
    same_positions(xs, ys, key, step.name)
  }
}

proof fn alike_without(a: [Value], b: [Value], key: ListKey, name: Text) {
  require lists_alike(a, b)
  claim lists_alike(without(a, key, name), without(b, key, name))
  decreases a.size

  if a.size > 0 {
    alike_names(a[a.size - 1], b[a.size - 1], key)
    alike_without(a[..a.size - 1], b[..a.size - 1], key, name)
  }
}

// The same change takes equal values to equal values.
pub proof fn wrote_alike(
  a: Value?,
  a_next: Value?,
  b: Value?,
  b_next: Value?,
  steps: [Step],
  action: Action,
) {
  require fields_alike(a, b), wrote(a, a_next, steps, action), wrote(b, b_next, steps, action)
  claim fields_alike(a_next, b_next)
  decreases steps.size

  if steps.is_empty() {
    if action is :put(value) | :append(value) | :add(value) { alike_itself(value) }
  } else {
    step = steps[0]
    alike_inside(a, b, step)
    wrote_alike(
      inside(a, step),
      inside(a_next, step),
      inside(b, step),
      inside(b_next, step),
      steps[1..],
      action,
    )
    alike_around(a, a_next, b, b_next, step, steps.size == 1, action)
  }
}

// A change that repeats what one value has leaves an equal value equal to it.
pub proof fn repeated_alike(a: Value?, b: Value?, b_next: Value?, steps: [Step], action: Action) {
  require fields_alike(a, b), repeats(a, steps, action), wrote(b, b_next, steps, action)
  claim fields_alike(a, b_next)
  decreases steps.size

  if not steps.is_empty() {
    step = steps[0]
    alike_inside(a, b, step)
    repeated_alike(inside(a, step), inside(b, step), inside(b_next, step), steps[1..], action)
    alike_around(a, a, b, b_next, step, steps.size == 1, action)
  }
}

proof fn alike_around(
  a: Value?,
  a_next: Value?,
  b: Value?,
  b_next: Value?,
  step: Step,
  is_last: Bool,
  action: Action,
) {
  require fields_alike(a, b), fields_alike(inside(a_next, step), inside(b_next, step))
  require wrote_around(a, a_next, step, is_last, action),
    wrote_around(b, b_next, step, is_last, action)
  claim fields_alike(a_next, b_next)

  if step.key is some(key) {
    if is_last and action is :remove {
      alike_without(entries_of(a), entries_of(b), key, step.name)
    } else {
      same_positions(entries_of(a), entries_of(b), key, step.name)
    }
  } else if (a, b, a_next, b_next)
      is (some(:record(xs)), some(:record(ys)), some(:record(new_xs)), some(:record(new_ys))) {
    prove every name: Text { fields_alike(new_xs.get(name), new_ys.get(name)) } by {
      alike_records(xs, ys, name)
    }

    records_alike(new_xs, new_ys)
  }
}

pub spec fn has_name(entries: [Value], key: ListKey, name: Text) -> Bool {
  position(entries, key, name) < entries.size
}

pub spec fn is_ahead(entries: [Value], key: ListKey, name: Text, other: Text) -> Bool {
  position(entries, key, name) < position(entries, key, other)
}

pub spec fn has_twice(entries: [Value], key: ListKey, name: Text) -> Bool {
  entries.count(entry => is_named(entry, key, name)) > 1
}

pub spec fn all_named(entries: [Value], key: ListKey) -> Bool {
  every entry in entries { entry_name(entry, key) is not none }
}

// Whether the entries that stayed kept their order, with any new one after them, and no entry
// gained or lost a twin.
pub spec fn keeps_order(was: [Value], now: [Value], key: ListKey) -> Bool {
  opaque
  all_named(was, key) == all_named(now, key)
    and (every name: Text {
      if has_name(now, key, name) { has_twice(now, key, name) == has_twice(was, key, name) }
    })
    and every name: Text {
      every other: Text {
        if has_name(now, key, name) and has_name(now, key, other) {
          is_ahead(now, key, name, other) == is_ahead(was, key, name, other)
        }
      }
    }
}

// A change leaves the other members of a record or a list as they were.
pub proof fn others_stay(
  before: Value?,
  after: Value?,
  step: Step,
  is_last: Bool,
  action: Action,
  other: Text,
) {
  require wrote_around(before, after, step, is_last, action), other != step.name
  claim identical(
    inside(after, Step { name: other, key: step.key }),
    inside(before, Step { name: other, key: step.key }),
  )

  if step.key is some(key) {
    if is_last and action is :remove {
      removal_keeps(entries_of(before), key, step.name, other, other)
    }
  }
}

pub proof fn order_stays(
  before: Value?,
  after: Value?,
  key: ListKey,
  changed: Text,
  is_last: Bool,
  action: Action,
) {
  require wrote_around(before, after, Step { name: changed, key }, is_last, action)

  spec was = entries_of(before)
  spec now = entries_of(after)

  claim keeps_order(was, now, key)

  if is_last and action is :remove {
    prove every name: Text {
      every other: Text {
        if name != changed and other != changed {
          is_ahead(now, key, name, other) == is_ahead(was, key, name, other)
        }
      }
    } by {
      removal_keeps(was, key, changed, name, other)
    }
  } else {
    prove every name: Text {
      has_twice(now, key, name) == has_twice(was, key, name)
        and (if has_name(now, key, name) or has_name(was, key, name) {
          position(now, key, name) == position(was, key, name)
        })
    } by {
      change_keeps(was, now, key, changed, name)
    }
  }
}

proof fn removal_keeps(was: [Value], key: ListKey, removed: Text, name: Text, other: Text) {
  require name != removed, other != removed

  spec now = without(was, key, removed)

  claim identical(now.get(position(now, key, name)), was.get(position(was, key, name)))
  claim has_name(now, key, other) == has_name(was, key, other)
  claim is_ahead(now, key, name, other) == is_ahead(was, key, name, other)
  claim now.count(entry => is_named(entry, key, name))
    == was.count(entry => is_named(entry, key, name))

  decreases was.size

  if was.last() is some(last) {
    rest = was[..was.size - 1]
    kept = without(rest, key, removed)
    removal_keeps(rest, key, removed, name, other)
    prove identical(now, if is_named(last, key, removed) { kept } else { kept + [last] })
  }
}

proof fn change_keeps(was: [Value], now: [Value], key: ListKey, changed: Text, name: Text) {
  require differs_only_at(was, now, key, changed)
  claim has_twice(now, key, name) == has_twice(was, key, name)
  claim if has_name(now, key, name) or has_name(was, key, name) {
    position(now, key, name) == position(was, key, name)
  }
}
