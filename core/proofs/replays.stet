// Ties the proof in safety.stet to a batch's log and its patch.
import ../net { Logged, changes_made }
import ../patch { Action, Change, one_more_change, replayed }
import ../paths {
  KeyedList, Step, child, has_no_spare_keys, is_well_keyed, part_at, route, stands_for,
}
import ../value { Value, alike, alike_both_ways }
import ./plans { Plan }
import ./safety { Outcome, Runs, field_is_right, has_declared_keys, sent_action, takes_turn }
import ./traces { at_time }
import ./writes { repeats }

// The patch for the first `count` changes of the log.
pub spec fn changes_sent(plan: Plan, count: Int) -> [Change] {
  decreases count

  if count <= 0 or count > plan.log.size { return [] }
  earlier = changes_sent(plan, count - 1)
  action = sent_action(plan, count - 1) else return earlier
  earlier + [Change { steps: plan.log[count - 1].change.steps, action }]
}

// Whether an edit could have asked for this change to the item.
pub spec fn is_asked_for(logged: Logged, item: Value?, lists: [KeyedList]) -> Bool {
  change = logged.change
  is_edit(change, lists)
    and logged.is_plausible()
    and (logged.cause is not :repeat or repeats(item, change.steps, change.action))
}

pub spec fn is_edit(change: Change, lists: [KeyedList]) -> Bool {
  opaque
  change.action is :put(_) | :append(_) | :add(_) | :remove
    and has_declared_keys(change.steps, lists, [])
}

pub spec fn is_true_log(log: [Logged], original: Value, lists: [KeyedList]) -> Bool {
  opaque
  every at, logged in log { is_asked_for(logged, made_by(log, original, at), lists) }
}

spec fn made_by(log: [Logged], original: Value, count: Int) -> Value? {
  if 0 <= count <= log.size { replayed(original, changes_made(log[..count])) } else { none }
}

pub proof fn still_true(log: [Logged], logged: Logged, original: Value, lists: [KeyedList]) {
  require is_true_log(log, original, lists),
    is_asked_for(logged, replayed(original, changes_made(log)), lists)
  claim is_true_log(log + [logged], original, lists)

  prove every at in 0..=log.size { identical((log + [logged])[..at], log[..at]) }
}

pub proof fn patch_is_right(
  plan: Plan,
  original: Value,
  edited: Value,
  patched: Value,
  lists: [KeyedList],
) {
  spec end = plan.log.size

  require plan.depth == 0, plan.is_safe(range_list(0, end), original, edited, false)
  require is_true_log(plan.log, original, lists), is_well_keyed(edited, lists)
  require identical(replayed(original, changes_made(plan.log)), some(edited))
  require identical(replayed(original, changes_sent(plan, end)), some(patched))

  claim alike(patched, edited)

  runs = runs_of(plan, original)
  prove identical(plan.log[..end], plan.log)
  all_turns(plan, original, lists, 0)
  prove every at in 0..end { has_declared_keys(plan.rest(at), lists, []) } by {
    prove is_asked_for(plan.log[at], made_by(plan.log, original, at), lists)
    prove plan.rest(at) == plan.log[at].change.steps
  }

  prove identical(at_time(runs.made, 0), some(original))
    and identical(at_time(runs.sent, 0), some(original))
  prove identical(at_time(runs.made, end), some(edited))
    and identical(at_time(runs.sent, end), some(patched))
  field_is_right(plan, range_list(0, end), runs, Outcome { item: edited, lists }, [], false)
  alike_both_ways(edited, patched)
}

spec fn runs_of(plan: Plan, original: Value) -> Runs {
  opaque

  claim result.start == 0 and every time in 0..=plan.log.size {
    identical(at_time(result.made, time), made_by(plan.log, original, time))
      and identical(at_time(result.sent, time), replayed(original, changes_sent(plan, time)))
  }

  times = range_list(0, plan.log.size + 1)
  Runs {
    made: times.map(time => made_by(plan.log, original, time)),
    sent: times.map(time => replayed(original, changes_sent(plan, time))),
  }
}

proof fn all_turns(plan: Plan, original: Value, lists: [KeyedList], from: Int) {
  spec end = plan.log.size

  require plan.depth == 0, 0 <= from <= end, is_true_log(plan.log, original, lists)
  require made_by(plan.log, original, end) is not none,
    replayed(original, changes_sent(plan, end)) is not none

  claim made_by(plan.log, original, from) is not none
    and replayed(original, changes_sent(plan, from)) is not none
  claim every at in from..end { takes_turn(plan, runs_of(plan, original), at) }

  decreases end - from

  if from < end {
    all_turns(plan, original, lists, from + 1)
    logged = plan.log[from]
    prove is_asked_for(logged, made_by(plan.log, original, from), lists)
    prove identical(plan.log[..from + 1][..from], plan.log[..from])
      and plan.rest(from) == logged.change.steps
    one_more_change(original, changes_made(plan.log[..from]), logged.change)
    if sent_action(plan, from) is some(action) {
      one_more_change(original, changes_sent(plan, from), Change {
        steps: logged.change.steps,
        action,
      })
    }

    prove takes_turn(plan, runs_of(plan, original), from)
  }
}

pub proof fn keys_are_declared(steps: [Step], lists: [KeyedList], path: [Text], depth: Int) {
  require stands_for(steps, route(lists, path)), 0 <= depth <= path.size
  claim has_declared_keys(steps[depth..], lists, path[..depth])
  decreases path.size - depth

  if depth < path.size {
    keys_are_declared(steps, lists, path, depth + 1)
    prove path[..depth + 1] == path[..depth] + [steps[depth].name]
  }
}

// A change repeats what the item has at the end of its steps, if none of them takes a record for a
// list.
pub proof fn is_a_repeat(item: Value, steps: [Step], full: [Step], action: Action) {
  require stands_for(steps, full), has_no_spare_keys(item, steps, full)
  require part_at(item, full) is some(value)
    and (action is :append(_) or (action is :put(other) and alike(value, other)))
  claim repeats(item, steps, action)
  decreases steps.size

  if steps.size > 0 and child(item, full[0]) is some(next) {
    prove identical(part_at(item, full[..0]), some(item))
    prove every at in 0..steps.size - 1 {
      identical(part_at(next, full[1..][..at]), part_at(item, full[..at + 1]))
    } by {
      prove full[..at + 1][1..] == full[1..][..at]
    }

    is_a_repeat(next, steps[1..], full[1..], action)
  }
}
