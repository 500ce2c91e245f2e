// Why a patch whose fates are safe gives what its batch gave. Each field is followed through two
// runs: the batch's changes as they were made, and as the patch sends them.
part fitting

import ../patch { Action }
import ../paths {
  KeyedList, ListKey, Step, declared_key, has_own_keys, is_well_keyed, part_at, part_below,
  part_is_field, route,
}
import ../value { Value, alike_both_ways, fields_alike }
import ./plans { Plan, first_after, longest }
import ./traces {
  ListTrace, at_time, can_stay, ends_alike, names_last, present_since, stays_present, stays_put,
  trace_inside,
}
import ./writes {
  has_name, has_room, room_is_alike, had_room, alike_itself, all_named, has_twice, entries_of,
  entry_inside, inside, keeps_order, order_stays, others_stay, records_alike, repeated_alike,
  repeats, wrote, wrote_alike, wrote_around, wrote_here,
}

// One field's traces in the two runs, from `start` on. The patch gets only as far as `stop`.
pub spec data Runs { made: [Value?], sent: [Value?], start: Int = 0, stop: Int }

spec fn Runs.made_at(self, time: Int) -> Value? { at_time(@made, time) }

spec fn Runs.sent_at(self, time: Int) -> Value? { at_time(@sent, time) }

spec fn Runs.inside(self, step: Step) -> Runs {
  Runs { ..self, made: trace_inside(@made, step), sent: trace_inside(@sent, step) }
}

// The item that the batch ends with.
pub spec data Outcome { item: Value, lists: [KeyedList] }

// Whether each step that has a key has the one that's declared for its list.
pub spec fn has_declared_keys(steps: [Step], lists: [KeyedList], path: [Text]) -> Bool {
  opaque

  decreases steps.size

  steps.is_empty()
    or ((steps[0].key is none or steps[0].key == declared_key(lists, path))
      and has_declared_keys(steps[1..], lists, path + [steps[0].name]))
}

// What the patch has for one change.
pub spec fn sent_action(plan: Plan, at: Int) -> Action? {
  action = plan.action(at)
  match plan.fate(at) {
    :dropped => none
    :kept => action
    :put_in_place => if action is :append(entry) | :add(entry) { Action.put(entry) } else { action }
    :only_list => Action.make_list
  }
}

spec fn Runs.action(self, plan: Plan, at: Int) -> Action? {
  if at < @stop { sent_action(plan, at) } else { none }
}

// Whether the traces show one change being made, and being sent.
pub spec fn takes_turn(plan: Plan, runs: Runs, at: Int) -> Bool {
  was_made = if plan.is_repeat(at) {
    identical(runs.made_at(at + 1), runs.made_at(at))
      and repeats(runs.made_at(at), plan.rest(at), plan.action(at))
  } else {
    wrote(runs.made_at(at), runs.made_at(at + 1), plan.rest(at), plan.action(at))
  }

  was_sent = match runs.action(plan, at) {
    none => identical(runs.sent_at(at + 1), runs.sent_at(at))
    some(action) => wrote(runs.sent_at(at), runs.sent_at(at + 1), plan.rest(at), action)
  }

  0 <= plan.depth <= plan.steps(at).size
    and plan.action(at) is :put(_) | :append(_) | :add(_) | :remove
    and was_made
    and was_sent
}

spec fn skips_turn(runs: Runs, at: Int) -> Bool {
  identical(runs.made_at(at + 1), runs.made_at(at))
    and identical(runs.sent_at(at + 1), runs.sent_at(at))
}

// Whether both runs start from one value, and only the group's changes touch it.
pub spec fn follows(plan: Plan, group: [Int], runs: Runs) -> Bool {
  0 <= runs.start <= plan.log.size
    and identical(runs.sent_at(runs.start), runs.made_at(runs.start))
    and every at in runs.start..plan.log.size {
      if group.has(at) { takes_turn(plan, runs, at) } else { skips_turn(runs, at) }
    }
}

pub spec fn is_at(plan: Plan, group: [Int], runs: Runs, outcome: Outcome, path: [Text]) -> Bool {
  is_well_keyed(outcome.item, outcome.lists)
    and identical(part_at(outcome.item, route(outcome.lists, path)), runs.made_at(plan.log.size))
    and every at in group {
      runs.start <= at < plan.log.size and has_declared_keys(plan.rest(at), outcome.lists, path)
    }
}

// Whether the field ends the same in both runs, and joined its list at the same time in both,
// unless the patch leaves it in place.
spec fn ends_right(plan: Plan, group: [Int], runs: Runs) -> Bool {
  end = plan.log.size
  since = if plan.is_left_in_place(group, runs.made_at(runs.start)) {
    runs.start
  } else {
    present_since(runs.made, runs.start, end)
  }

  fields_alike(runs.made_at(end), runs.sent_at(end))
    and (runs.made_at(end) is none or present_since(runs.sent, runs.start, end) == since)
}

spec fn is_never_a_list(plan: Plan, runs: Runs) -> Bool {
  every time in runs.start..=plan.log.size { runs.made_at(time) is not some(:list(_)) }
}

pub proof fn field_is_right(
  plan: Plan,
  group: [Int],
  runs: Runs,
  outcome: Outcome,
  path: [Text],
  is_entry: Bool,
) {
  spec before = runs.made_at(runs.start)
  spec after = runs.made_at(plan.log.size)

  require follows(plan, group, runs), is_at(plan, group, runs, outcome, path)
  require plan.is_safe(group, before, after, is_entry), not is_entry or is_never_a_list(plan, runs)

  require runs.stop == plan.log.size

  claim ends_right(plan, group, runs)

  decreases (longest(plan.log) - plan.depth, 1)

  if plan.writes_nothing(group, before, after) {
    nothing_is_right(plan, group, runs)
  } else if plan.writes_all(group, before, is_entry) {
    if plan.is_left_in_place(group, before) {
      replacing_is_right(plan, group, runs)
    } else {
      all_is_right(plan, group, runs, is_entry)
    }
  } else {
    later = Runs { ..runs, start: start_inside(plan, group, runs) }
    live = plan.live_inside(group)
    goes_inside(plan, group, runs)
    holder_is_right(plan, live, later, outcome, path)
  }
}

// A field that's there stays there, until it's removed.
proof fn stays_once_live(plan: Plan, group: [Int], runs: Runs, from: Int) {
  require follows(plan, group, runs), runs.start <= from, plan.last_removal(group) < from
  require runs.made_at(from) is not none
  claim every time in from..=plan.log.size { runs.made_at(time) is not none }

  stays_present(runs.made, from, plan.log.size)
}

proof fn idle_until(plan: Plan, group: [Int], runs: Runs, end: Int) {
  require follows(plan, group, runs), end <= plan.log.size
  require every at in group { at >= end or plan.is_idle(at) }
  claim every time in runs.start..=end { identical(runs.sent_at(time), runs.made_at(runs.start)) }

  stays_put(runs.sent, runs.start, end)
}

spec fn is_in_range(plan: Plan, group: [Int], runs: Runs) -> Bool {
  every at in group { runs.start <= at < plan.log.size }
}

proof fn nothing_is_right(plan: Plan, group: [Int], runs: Runs) {
  require follows(plan, group, runs), is_in_range(plan, group, runs)
  require plan.writes_nothing(group, runs.made_at(runs.start), runs.made_at(plan.log.size))
  require runs.stop == plan.log.size
  claim ends_right(plan, group, runs)

  idle_until(plan, group, runs, plan.log.size)
  if runs.made_at(runs.start) is some(before) and runs.made_at(plan.log.size) is some(after) {
    alike_both_ways(before, after)
    if plan.last_removal(group) < 0 { stays_once_live(plan, group, runs, runs.start) }
  }
}

// Once the runs agree, they go on agreeing if each change that matters is sent.
proof fn stay_alike(plan: Plan, group: [Int], runs: Runs, from: Int, end: Int) {
  require follows(plan, group, runs), runs.start <= from <= end <= plan.log.size
  require identical(runs.made_at(from), runs.sent_at(from)), end <= runs.stop
  require every at in group {
    at < from or plan.fate(at) is :kept or (plan.is_repeat(at) and plan.is_idle(at))
  }

  claim every time in from..=end { fields_alike(runs.made_at(time), runs.sent_at(time)) }
  decreases end - from

  if from == end {
    if runs.made_at(from) is some(value) { alike_itself(value) }
  } else {
    at = end - 1
    stay_alike(plan, group, runs, from, at)
    if group.has(at) and plan.fate(at) is :kept {
      if plan.is_repeat(at) {
        repeated_alike(
          runs.made_at(at),
          runs.sent_at(at),
          runs.sent_at(end),
          plan.rest(at),
          plan.action(at),
        )
      } else {
        wrote_alike(
          runs.made_at(at),
          runs.made_at(end),
          runs.sent_at(at),
          runs.sent_at(end),
          plan.rest(at),
          plan.action(at),
        )
      }
    }
  }
}

// The time just after the last removal, or else the start.
spec fn live_start(plan: Plan, group: [Int], runs: Runs) -> Int {
  max(runs.start, plan.last_removal(group) + 1)
}

proof fn gone_when_removed(plan: Plan, group: [Int], runs: Runs) {
  spec removal = plan.last_removal(group)

  require follows(plan, group, runs), is_in_range(plan, group, runs), removal >= 0

  claim runs.made_at(removal + 1) is none
  claim runs.stop <= removal or plan.fate(removal) is not :kept or runs.sent_at(removal + 1) is none
}

proof fn same_age(runs: Runs, from: Int, end: Int) {
  require runs.start <= from <= end,
    runs.made_at(end) is not none,
    from == runs.start or runs.made_at(from) is none
  require every time in from..=end { (runs.made_at(time) is none) == (runs.sent_at(time) is none) }
  claim present_since(runs.made, runs.start, end) == present_since(runs.sent, runs.start, end)
}

proof fn all_is_right(plan: Plan, group: [Int], runs: Runs, is_entry: Bool) {
  spec before = runs.made_at(runs.start)

  require follows(plan, group, runs), is_in_range(plan, group, runs)
  require plan.writes_all(group, before, is_entry), not plan.is_left_in_place(group, before)

  require runs.stop == plan.log.size

  claim ends_right(plan, group, runs)

  all_agrees(plan, group, runs, is_entry)
}

proof fn all_agrees(plan: Plan, group: [Int], runs: Runs, is_entry: Bool) {
  spec before = runs.made_at(runs.start)
  spec from = live_start(plan, group, runs)

  require follows(plan, group, runs),
    is_in_range(plan, group, runs),
    from <= runs.stop <= plan.log.size
  require plan.writes_all(group, before, is_entry), not plan.is_left_in_place(group, before)

  claim from == runs.start or runs.made_at(from) is none
  claim every time in from..=runs.stop { fields_alike(runs.made_at(time), runs.sent_at(time)) }

  removal = plan.last_removal(group)
  if removal >= 0 {
    if plan.fate(removal) is not :kept { idle_until(plan, group, runs, from) }
  }

  stay_alike(plan, group, runs, from, runs.stop)
}

// Nothing happens between the last removal and the next change.
proof fn quiet_until(plan: Plan, group: [Int], runs: Runs, from: Int, end: Int) {
  require follows(plan, group, runs), runs.start <= from <= end <= plan.log.size
  require every at in group { at < from or end <= at }
  claim identical(runs.made_at(end), runs.made_at(from))
    and identical(runs.sent_at(end), runs.sent_at(from))
  claim every time in from..=end {
    identical(runs.made_at(time), runs.made_at(from))
      and identical(runs.sent_at(time), runs.sent_at(from))
  }

  stays_put(runs.made, from, end)
  stays_put(runs.sent, from, end)
}

proof fn replacing_is_right(plan: Plan, group: [Int], runs: Runs) {
  spec before = runs.made_at(runs.start)

  require follows(plan, group, runs), is_in_range(plan, group, runs), is_never_a_list(plan, runs)
  require plan.writes_all(group, before, true), plan.is_left_in_place(group, before)

  require runs.stop == plan.log.size

  claim ends_right(plan, group, runs)

  if first_after(group, plan.last_removal(group)) is some(first) {
    replacing_agrees(plan, group, runs, first)
    idle_until(plan, group, runs, first)
    stays_once_live(plan, group, runs, first + 1)
  }
}

proof fn replacing_agrees(plan: Plan, group: [Int], runs: Runs, first: Int) {
  spec before = runs.made_at(runs.start)
  spec removal = plan.last_removal(group)

  require follows(plan, group, runs), is_in_range(plan, group, runs), is_never_a_list(plan, runs)
  require plan.writes_all(group, before, true), plan.is_left_in_place(group, before)
  require first_after(group, removal) == first, runs.stop <= plan.log.size

  claim plan.is_own(first) and runs.made_at(first + 1) is not none
  claim every time in first + 1..=runs.stop { fields_alike(runs.made_at(time), runs.sent_at(time)) }

  gone_when_removed(plan, group, runs)
  quiet_until(plan, group, runs, removal + 1, first)
  prove takes_turn(plan, runs, first)
  if first < runs.stop { stay_alike(plan, group, runs, first + 1, runs.stop) }
}

// The time from which the changes only matter inside the field.
spec fn start_inside(plan: Plan, group: [Int], runs: Runs) -> Int {
  if plan.added(group, runs.made_at(runs.start)) is not none
      and first_after(group, plan.last_removal(group)) is some(first) {
    first + 1
  } else {
    live_start(plan, group, runs)
  }
}

spec fn has_same_kinds(runs: Runs) -> Bool {
  every time in runs.start..=runs.stop { runs.made_at(time)?.kind() == runs.sent_at(time)?.kind() }
}

proof fn goes_inside(plan: Plan, group: [Int], runs: Runs) {
  spec before = runs.made_at(runs.start)
  spec end = plan.log.size
  spec live = plan.live_inside(group)
  spec later = Runs { ..runs, start: start_inside(plan, group, runs) }

  require follows(plan, group, runs),
    is_in_range(plan, group, runs),
    plan.writes_inside(group, before)
  require plan.is_safe_inside(live, plan.added(group, before) else before, runs.made_at(end))

  require later.start <= runs.stop <= end

  claim identical(runs.made_at(later.start), plan.added(group, before) else before)
  claim follows(plan, live, later) and is_in_range(plan, live, later) and has_same_kinds(later)
  claim runs.stop < end
    or runs.made_at(end) is none
    or present_since(runs.made, runs.start, end) == present_since(runs.sent, runs.start, end)

  removal = plan.last_removal(group)
  from = live_start(plan, group, runs)
  if removal >= 0 { gone_when_removed(plan, group, runs) }
  idle_until(plan, group, runs, from)
  prove identical(runs.made_at(from), before) and identical(runs.sent_at(from), before)
  if first_after(group, removal) is some(first) {
    quiet_until(plan, group, runs, from, first)
    prove takes_turn(plan, runs, first)
    prove before is not none or not plan.is_repeat(first)
  }

  prove identical(runs.made_at(later.start), plan.added(group, before) else before)
  prove is_in_range(plan, live, later)
  kinds_match(plan, group, live, later, end)

  if runs.stop == end and runs.made_at(end) is not none { same_age(runs, from, end) }
}

// The patch makes a list when the batch did, so the field's own changes find it there, and do
// nothing.
proof fn kinds_match(plan: Plan, group: [Int], live: [Int], runs: Runs, end: Int) {
  require follows(plan, group, runs),
    runs.start <= end <= plan.log.size,
    is_in_range(plan, live, runs)
  require every at in runs.start..plan.log.size {
    live.has(at) == (group.has(at) and not plan.is_own(at))
  }

  require first_after(live, -1) is not some(first) or plan.makes_its_list(first)
  require every at in group {
    if at >= runs.start and plan.is_own(at) {
      (plan.fate(at) is :kept and plan.action(at) is :append(_) | :add(_)
          or plan.is_repeat(at) and plan.is_idle(at))
        and (runs.made_at(runs.start) is not none
          or (first_after(live, -1) is some(earlier) and earlier < at))
    }
  }

  claim every time in runs.start..=min(end, runs.stop) {
    runs.made_at(time)?.kind() == runs.sent_at(time)?.kind()
  }

  claim every at in runs.start..end { live.has(at) or skips_turn(runs, at) }
  claim runs.made_at(end) is not none or runs.made_at(runs.start) is none
  claim runs.made_at(end) is not (none | some(:null)) or every at in live { end <= at }
  decreases end - runs.start

  if runs.start < end {
    at = end - 1
    kinds_match(plan, group, live, runs, at)
    if live.has(at) {
      prove takes_turn(plan, runs, at)
    } else if group.has(at) {
      prove skips_turn(runs, at)
    }
  }
}

// Unfolds a change inside a field by one step.
proof fn turn_inside(plan: Plan, runs: Runs, at: Int) {
  spec step = plan.step(at)
  spec is_last = plan.deeper().is_own(at)

  require takes_turn(plan, runs, at), not plan.is_own(at)

  claim takes_turn(plan.deeper(), runs.inside(step), at)
  claim if plan.is_repeat(at) {
    identical(runs.made_at(at + 1), runs.made_at(at))
      and if step.key is none {
        runs.made_at(at) is some(:record(_))
      } else {
        runs.made_at(at) is some(:list(_))
      }
  } else {
    wrote_around(runs.made_at(at), runs.made_at(at + 1), step, is_last, plan.action(at))
  }

  claim match runs.action(plan, at) {
    none => identical(runs.sent_at(at + 1), runs.sent_at(at))
    some(action) => wrote_around(runs.sent_at(at), runs.sent_at(at + 1), step, is_last, action)
  }
}

spec fn is_holder(plan: Plan, group: [Int], runs: Runs) -> Bool {
  follows(plan, group, runs)
    and is_in_range(plan, group, runs)
    and every at in group { not plan.is_own(at) }
}

proof fn records_stay(plan: Plan, group: [Int], runs: Runs, end: Int) {
  require is_holder(plan, group, runs), runs.start <= end <= plan.log.size
  claim every time in runs.start..=end {
    (runs.made_at(time) is some(:record(_))) == (runs.made_at(runs.start) is some(:record(_)))
  }

  decreases end - runs.start

  if runs.start < end { records_stay(plan, group, runs, end - 1) }
}

proof fn lists_stay(plan: Plan, group: [Int], runs: Runs, key: ListKey, from: Int, end: Int) {
  require is_holder(plan, group, runs),
    plan.has_one_key(group, key),
    runs.start <= from <= end <= plan.log.size
  require runs.made_at(from) is some(:list(_))
  claim runs.made_at(end) is some(:list(_))
  decreases end - from

  if from < end { lists_stay(plan, group, runs, key, from + 1, end) }
}

proof fn member_follows(plan: Plan, group: [Int], runs: Runs, step: Step) {
  require is_holder(plan, group, runs), plan.has_one_key(group, step.key)
  claim follows(plan.deeper(), plan.named(group, step.name), runs.inside(step))

  prove every at in runs.start..plan.log.size {
    if plan.named(group, step.name).has(at) {
      takes_turn(plan.deeper(), runs.inside(step), at)
    } else {
      skips_turn(runs.inside(step), at)
    }
  } by {
    if group.has(at) {
      turn_inside(plan, runs, at)
      own = plan.step(at)
      is_last = plan.deeper().is_own(at)
      if own.name != step.name {
        if not plan.is_repeat(at) {
          others_stay(
            runs.made_at(at),
            runs.made_at(at + 1),
            own,
            is_last,
            plan.action(at),
            step.name,
          )
        }

        if runs.action(plan, at) is some(action) {
          others_stay(runs.sent_at(at), runs.sent_at(at + 1), own, is_last, action, step.name)
        }
      }
    }
  }
}

proof fn member_is_at(
  plan: Plan,
  group: [Int],
  runs: Runs,
  outcome: Outcome,
  path: [Text],
  step: Step,
) {
  require is_holder(plan, group, runs), is_at(plan, group, runs, outcome, path)
  require runs.made_at(plan.log.size) is some(:record(_))
    or step.key == declared_key(outcome.lists, path)
  claim is_at(
    plan.deeper(),
    plan.named(group, step.name),
    runs.inside(step),
    outcome,
    path + [step.name],
  )

  part_below(outcome.item, outcome.lists, path, step.name)
  prove every at in plan.named(group, step.name) {
    has_declared_keys(plan.deeper().rest(at), outcome.lists, path + [step.name])
  } by {
    prove takes_turn(plan, runs, at)
  }
}

// Changes go into a record with no key, and into a list with the one that's declared.
proof fn keys_match(plan: Plan, group: [Int], runs: Runs, outcome: Outcome, path: [Text]) {
  require is_holder(plan, group, runs), is_at(plan, group, runs, outcome, path)
  claim every at in group {
    if runs.made_at(runs.start) is some(:record(_)) {
      plan.step(at).key is none
    } else {
      plan.step(at).key is not none and plan.step(at).key == declared_key(outcome.lists, path)
    }
  } by {
    records_stay(plan, group, runs, plan.log.size)
  }
}

proof fn holder_is_right(plan: Plan, group: [Int], runs: Runs, outcome: Outcome, path: [Text]) {
  spec end = plan.log.size
  spec before = runs.made_at(runs.start)
  spec after = runs.made_at(end)

  require is_holder(plan, group, runs),
    is_at(plan, group, runs, outcome, path),
    has_same_kinds(runs)
  require plan.is_safe_inside(group, before, after), runs.stop == end

  claim fields_alike(after, runs.sent_at(end))

  decreases (longest(plan.log) - plan.depth, 0)

  if first_after(group, -1) is some(first) {
    key = plan.step(first).key
    keys_match(plan, group, runs, outcome, path)
    records_stay(plan, group, runs, end)
    prove plan.has_one_key(group, key)
    prove every name: Text {
      ends_right(plan.deeper(), plan.named(group, name), runs.inside(Step { name, key }))
    } by {
      step = Step { name, key }
      member_follows(plan, group, runs, step)
      member_is_at(plan, group, runs, outcome, path, step)
      if plan.named(group, name).first() is some(at) {
        prove group.has(at) and plan.step(at).name == name
        if key is some(by) { entries_are_not_lists(plan, group, runs, by, name) }
        field_is_right(
          plan.deeper(),
          plan.named(group, name),
          runs.inside(step),
          outcome,
          path + [name],
          key is not none,
        )
      } else {
        untouched_is_right(plan.deeper(), runs.inside(step))
      }
    }

    if key is some(by) {
      lists_stay(plan, group, runs, by, first + 1, end)
      part_is_field(outcome.item, outcome.lists, path)

      list_is_right(plan, group, runs, by)
    } else {
      record_is_right(plan, group, runs)
    }
  } else {
    quiet_until(plan, group, runs, runs.start, end)
    if after is some(value) { alike_itself(value) }
  }
}

proof fn entries_are_not_lists(plan: Plan, group: [Int], runs: Runs, key: ListKey, name: Text) {
  require is_holder(plan, group, runs), runs.made_at(runs.start) is not some(:record(_))
  claim is_never_a_list(plan.deeper(), runs.inside(Step { name, key }))

  records_stay(plan, group, runs, plan.log.size)
}

proof fn record_is_right(plan: Plan, group: [Int], runs: Runs) {
  spec end = plan.log.size

  require runs.made_at(end) is some(:record(_)), runs.sent_at(end) is some(:record(_))
  require every name: Text {
    ends_right(plan.deeper(), plan.named(group, name), runs.inside(Step { name }))
  }

  claim fields_alike(runs.made_at(end), runs.sent_at(end))

  if runs.made_at(end) is some(:record(made)) and runs.sent_at(end) is some(:record(sent)) {
    records_alike(made, sent)
  }
}

proof fn untouched_is_right(plan: Plan, runs: Runs) {
  require follows(plan, [], runs)
  require runs.stop == plan.log.size
  claim ends_right(plan, [], runs)

  all_is_right(plan, [], runs, false)
}

proof fn orders_stay(plan: Plan, group: [Int], runs: Runs, key: ListKey) {
  require is_holder(plan, group, runs), plan.has_one_key(group, key)
  claim every at in runs.start..plan.log.size {
    keeps_order(entries_of(runs.made_at(at)), entries_of(runs.made_at(at + 1)), key)
      and keeps_order(entries_of(runs.sent_at(at)), entries_of(runs.sent_at(at + 1)), key)
  } by {
    if group.has(at) {
      turn_inside(plan, runs, at)
      name = plan.step(at).name
      is_last = plan.deeper().is_own(at)
      if not plan.is_repeat(at) {
        order_stays(runs.made_at(at), runs.made_at(at + 1), key, name, is_last, plan.action(at))
      }

      if runs.action(plan, at) is some(action) {
        order_stays(runs.sent_at(at), runs.sent_at(at + 1), key, name, is_last, action)
      }
    }
  }
}

// An entry that's there at both ends, and isn't moved, is never missing as the patch is applied.
proof fn unmoved_is_old(holder: Plan, outer: [Int], list: Runs, key: ListKey, name: Text) {
  spec end = holder.log.size
  spec plan = holder.deeper()
  spec group = holder.named(outer, name)
  spec runs = list.inside(Step { name, key })

  require is_holder(holder, outer, list),
    holder.has_one_key(outer, key),
    ends_right(plan, group, runs)
  require has_name(entries_of(list.made_at(list.start)), key, name),
    has_name(entries_of(list.made_at(end)), key, name)
  require not plan.is_moved(group)

  claim present_since(runs.sent, runs.start, end) == runs.start

  entry_inside(list.made_at(list.start), key, name)
  entry_inside(list.made_at(end), key, name)
  member_follows(holder, outer, list, Step { name, key })
  removal = plan.last_removal(group)
  if removal < 0 {
    stays_once_live(plan, group, runs, runs.start)
  } else if first_after(group, removal) is none {
    gone_when_removed(plan, group, runs)
    quiet_until(plan, group, runs, removal + 1, end)
  }
}

proof fn list_is_right(plan: Plan, group: [Int], runs: Runs, key: ListKey) {
  spec end = plan.log.size
  spec before = runs.made_at(runs.start)
  spec after = runs.made_at(end)

  require is_holder(plan, group, runs), plan.has_one_key(group, key), has_same_kinds(runs)
  require runs.stop == end, after is some(:list(_)), has_own_keys(entries_of(after), key)
  require every name: Text {
    ends_right(plan.deeper(), plan.named(group, name), runs.inside(Step { name, key }))
  }

  require every at in group {
    plan.keeps_its_place(group, Step { name: plan.step(at).name, key }, before, after)
  }

  claim fields_alike(after, runs.sent_at(end))

  made = ListTrace { trace: runs.made, key, start: runs.start, end }
  patched = ListTrace { ..made, trace: runs.sent }
  records_stay(plan, group, runs, end)
  orders_stay(plan, group, runs, key)
  prove made.is_valid() and patched.is_valid()
  names_last(made, runs.start)
  prove every name: Text {
    fields_alike(made.last_entry(name), patched.last_entry(name))
  } by {
    prove ends_right(plan.deeper(), plan.named(group, name), runs.inside(Step { name, key }))
  }

  prove every name: Text {
    if made.has(end, name) {
      patched.since(name) == made.since(name) or can_stay(made, patched, name)
    }
  } by {
    step = Step { name, key }
    entry_inside(after, key, name)
    prove ends_right(plan.deeper(), plan.named(group, name), runs.inside(step))
    if plan.deeper().is_left_in_place(plan.named(group, name), inside(before, step)) {
      removal = plan.deeper().last_removal(plan.named(group, name))
      prove group.has(removal) and plan.step(removal).name == name
      prove plan.keeps_its_place(group, step, before, after)
      prove before is some(:list(_)) and all_named(entries_of(before), key)
      prove not has_twice(entries_of(before), key, name)
      prove patched.since(name) == runs.start
      prove every other: Text {
        if made.is_ahead_at(end, other, name) {
          made.is_ahead_at(runs.start, other, name) and patched.since(other) == runs.start
        }
      } by {
        prove made.is_ahead_at(runs.start, other, name)
          and not plan.deeper().is_moved(plan.named(group, other))
        prove ends_right(
          plan.deeper(),
          plan.named(group, other),
          runs.inside(Step { name: other, key }),
        )
        unmoved_is_old(plan, group, runs, key, other)
      }

      prove can_stay(made, patched, name)
    }
  }

  ends_alike(made, patched)
}
