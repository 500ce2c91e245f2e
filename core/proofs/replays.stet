// Ties the proof in safety.stet to a batch's log and its patch.
import ../net { Logged, changes_made }
import ../patch { Action, Change, each_fits, fits, one_more_change, replayed }
import ../paths {
  KeyedList, Step, child, has_no_spare_keys, is_well_keyed, part_at, route, stands_for,
}
import ../value { Value, alike, alike_both_ways }
import ./plans { Plan }
import ./safety {
  Outcome, Runs, field_fits, field_is_right, follows, is_at, has_declared_keys, sent_action,
  takes_turn,
}
import ./traces { at_time }
import ./writes { is_forward, is_writable, repeats, still_writable }

// The patch for the first `count` changes of the log.
pub spec fn changes_sent(plan: Plan, count: Int) -> [Change] {
  decreases count

  if count <= 0 or count > plan.log.size { return [] }
  earlier = changes_sent(plan, count - 1)
  action = sent_action(plan, count - 1) else return earlier
  earlier + [Change { ..plan.log[count - 1].change, action }]
}

// Whether an edit could have asked for this change to the item.
pub spec fn is_asked_for(logged: Logged, item: Value?, lists: [KeyedList]) -> Bool {
  change = logged.change
  is_edit(change, lists)
    and logged.is_plausible()
    and (logged.cause is not :repeat
      or (repeats(item, change.steps, change.action) and is_writable(change.steps, change.action)))
}

pub spec fn is_edit(change: Change, lists: [KeyedList]) -> Bool {
  opaque
  change.action is :put(_) | :append(_) | :add(_) | :remove
    and change.if_found is none
    and has_declared_keys(change.steps, lists, [])
}

pub spec fn is_true_log(log: [Logged], original: Value, lists: [KeyedList]) -> Bool {
  opaque
  every at, logged in log { is_asked_for(logged, made_by(log, original, at), lists) }
}

spec fn made_by(log: [Logged], original: Value, count: Int) -> Value? {
  if 0 <= count <= log.size { replayed(original, changes_made(log[..count])) } else { none }
}

pub proof fn still_true(log: [Logged], logged: Logged, original: Value, lists: [KeyedList]) {
  require is_true_log(log, original, lists),
    is_asked_for(logged, replayed(original, changes_made(log)), lists)
  claim is_true_log(log + [logged], original, lists)
}

// Whether the plan is a safe one for a batch that turned `original` into `edited`.
pub spec fn is_plan_for(plan: Plan, original: Value, edited: Value, lists: [KeyedList]) -> Bool {
  plan.depth == 0
    and plan.is_safe(range_list(0, plan.log.size), original, edited, false)
    and is_true_log(plan.log, original, lists)
    and is_well_keyed(edited, lists)
    and identical(replayed(original, changes_made(plan.log)), some(edited))
}

pub proof fn patch_fits(
  plan: Plan,
  original: Value,
  edited: Value,
  lists: [KeyedList],
  count: Int,
) {
  require is_plan_for(plan, original, edited, lists), 0 <= count <= plan.log.size
  claim each_fits(original, changes_sent(plan, count))
  decreases count

  if count > 0 {
    at = count - 1
    earlier = changes_sent(plan, at)
    patch_fits(plan, original, edited, lists, at)
    if sent_action(plan, at) is some(action) {
      if replayed(original, earlier) is some(value) {
        change_fits(plan, original, edited, lists, at, value, action)
      }
    }
  }
}

proof fn change_fits(
  plan: Plan,
  original: Value,
  edited: Value,
  lists: [KeyedList],
  at: Int,
  value: Value,
  action: Action,
) {
  require is_plan_for(plan, original, edited, lists), 0 <= at < plan.log.size
  require identical(replayed(original, changes_sent(plan, at)), some(value)),
    identical(sent_action(plan, at), some(action))
  claim fits(value, plan.log[at].change.steps, action)

  change = plan.log[at].change
  runs = runs_of(plan, original, at)
  runs_follow(plan, original, edited, lists, at)
  field_fits(plan, range_list(0, plan.log.size), runs, Outcome { item: edited, lists }, [], false)
  all_turns(plan, original, lists, at, at)
  if not identical(action, change.action) { still_writable(change.steps, change.action, action) }
}

pub proof fn patch_is_right(
  plan: Plan,
  original: Value,
  edited: Value,
  patched: Value,
  lists: [KeyedList],
) {
  spec end = plan.log.size

  require is_plan_for(plan, original, edited, lists)
  require identical(replayed(original, changes_sent(plan, end)), some(patched))

  claim alike(patched, edited)

  runs = runs_of(plan, original, end)
  runs_follow(plan, original, edited, lists, end)
  field_is_right(plan, range_list(0, end), runs, Outcome { item: edited, lists }, [], false)
  alike_both_ways(edited, patched)
}

spec fn runs_of(plan: Plan, original: Value, stop: Int) -> Runs {
  opaque

  claim result.start == 0 and result.stop == stop and every time in 0..=plan.log.size {
    identical(at_time(result.made, time), made_by(plan.log, original, time))
      and identical(
        at_time(result.sent, time),
        replayed(original, changes_sent(plan, min(time, stop))),
      )
  }

  times = range_list(0, plan.log.size + 1)
  Runs {
    made: times.map(time => made_by(plan.log, original, time)),
    sent: times.map(time => replayed(original, changes_sent(plan, min(time, stop)))),
    stop,
  }
}

proof fn runs_follow(plan: Plan, original: Value, edited: Value, lists: [KeyedList], stop: Int) {
  spec end = plan.log.size
  spec runs = runs_of(plan, original, stop)

  require is_plan_for(plan, original, edited, lists), 0 <= stop <= end
  require replayed(original, changes_sent(plan, stop)) is not none

  claim identical(at_time(runs.made, 0), some(original))
    and identical(at_time(runs.made, end), some(edited))
  claim follows(plan, range_list(0, end), runs)
  claim is_at(plan, range_list(0, end), runs, Outcome { item: edited, lists }, [])

  all_turns(plan, original, lists, stop, 0)
}

proof fn all_turns(plan: Plan, original: Value, lists: [KeyedList], stop: Int, from: Int) {
  spec end = plan.log.size

  require plan.depth == 0,
    0 <= from <= end,
    0 <= stop <= end,
    is_true_log(plan.log, original, lists)
  require made_by(plan.log, original, end) is not none,
    replayed(original, changes_sent(plan, stop)) is not none

  claim made_by(plan.log, original, from) is not none
    and replayed(original, changes_sent(plan, min(from, stop))) is not none
  claim from == end or is_writable(plan.log[from].change.steps, plan.log[from].change.action)
  claim every at in from..end { takes_turn(plan, runs_of(plan, original, stop), at) }

  decreases end - from

  if from < end {
    all_turns(plan, original, lists, stop, from + 1)
    logged = plan.log[from]
    prove is_asked_for(logged, made_by(plan.log, original, from), lists)
    prove identical(plan.log[..from + 1][..from], plan.log[..from])
      and plan.rest(from) == logged.change.steps
    one_more_change(original, changes_made(plan.log[..from]), logged.change)
    if sent_action(plan, from) is some(action) {
      one_more_change(original, changes_sent(plan, from), Change { ..logged.change, action })
    }
  }
}

pub proof fn keys_are_declared(steps: [Step], lists: [KeyedList], path: [Text], depth: Int) {
  require stands_for(steps, route(lists, path)), 0 <= depth <= path.size
  claim has_declared_keys(steps[depth..], lists, path[..depth])
  decreases path.size - depth

  if depth < path.size { keys_are_declared(steps, lists, path, depth + 1) }
}

// A change repeats what the item has at the end of its steps, if none of them takes a record for a
// list.
pub proof fn is_a_repeat(item: Value, steps: [Step], full: [Step], action: Action) {
  require stands_for(steps, full), has_no_spare_keys(item, steps, full)
  require part_at(item, full) is some(value)
    and (action is :append(_) or (action is :put(other) and alike(value, other)))
  claim repeats(item, steps, action)
  decreases steps.size

  if steps.size > 0 and child(item, full[0]) is some(next) {
    is_a_repeat(next, steps[1..], full[1..], action)
  }
}
