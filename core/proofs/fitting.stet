// Why each change of a patch whose fates are safe finds its place, once those before it are
// applied.
part of safety

// Whether the change at `stop` finds its place, and is sent in a form that suits it.
pub spec fn next_fits(plan: Plan, runs: Runs) -> Bool {
  at = runs.stop
  action = sent_action(plan, at) else return true
  has_room(runs.sent_at(at), plan.rest(at), action)
    and (plan.fate(at) is not :only_list or plan.action(at) is :add(_))
    and (plan.fate(at) is not :put_in_place
      or not plan.is_own(at)
      or runs.made_at(runs.start) is not none)
}

pub proof fn field_fits(
  plan: Plan,
  group: [Int],
  runs: Runs,
  outcome: Outcome,
  path: [Text],
  is_entry: Bool,
) {
  spec before = runs.made_at(runs.start)
  spec after = runs.made_at(plan.log.size)

  require follows(plan, group, runs), is_at(plan, group, runs, outcome, path), group.has(runs.stop)
  require plan.is_safe(group, before, after, is_entry), not is_entry or is_never_a_list(plan, runs)

  claim next_fits(plan, runs)

  decreases (longest(plan.log) - plan.depth, 1)

  if plan.is_own(runs.stop) or plan.is_idle(runs.stop) {} else if plan.writes_all(
    group, before, is_entry,
  ) {
    all_fits(plan, group, runs, is_entry)
  } else {
    later = Runs { ..runs, start: start_inside(plan, group, runs) }
    live = plan.live_inside(group)
    prove live.has(runs.stop)
    goes_inside(plan, group, runs)
    holder_fits(plan, live, later, outcome, path)
  }
}

proof fn all_fits(plan: Plan, group: [Int], runs: Runs, is_entry: Bool) {
  spec before = runs.made_at(runs.start)
  spec at = runs.stop

  require follows(plan, group, runs), is_in_range(plan, group, runs), group.has(at)
  require plan.writes_all(group, before, is_entry), not is_entry or is_never_a_list(plan, runs)
  require not plan.is_own(at), not plan.is_idle(at)

  claim plan.fate(at) is :kept and has_room(runs.sent_at(at), plan.rest(at), plan.action(at))

  if not plan.is_left_in_place(group, before) {
    all_agrees(plan, group, runs, is_entry)
  } else if first_after(group, plan.last_removal(group)) is some(first) {
    replacing_agrees(plan, group, runs, first)
  }

  had_room(runs.made_at(at), runs.made_at(at + 1), plan.rest(at), plan.action(at))
  room_is_alike(runs.made_at(at), runs.sent_at(at), plan.rest(at), plan.action(at))
}

proof fn holder_fits(plan: Plan, group: [Int], runs: Runs, outcome: Outcome, path: [Text]) {
  spec at = runs.stop

  require is_holder(plan, group, runs),
    is_at(plan, group, runs, outcome, path),
    has_same_kinds(runs)
  require plan.is_safe_inside(group, runs.made_at(runs.start), runs.made_at(plan.log.size)),
    group.has(at)

  claim next_fits(plan, runs)

  decreases (longest(plan.log) - plan.depth, 0)

  step = plan.step(at)
  keys_match(plan, group, runs, outcome, path)
  prove plan.has_one_key(group, step.key)
  member_follows(plan, group, runs, step)
  records_stay(plan, group, runs, plan.log.size)
  member_is_at(plan, group, runs, outcome, path, step)
  if step.key is some(key) { entries_are_not_lists(plan, group, runs, key, step.name) }
  field_fits(
    plan.deeper(),
    plan.named(group, step.name),
    runs.inside(step),
    outcome,
    path + [step.name],
    step.key is not none,
  )
  fits_around(plan, group, runs)
}

proof fn fits_around(plan: Plan, group: [Int], runs: Runs) {
  spec at = runs.stop
  spec step = plan.step(at)

  require is_holder(plan, group, runs),
    group.has(at),
    has_same_kinds(runs),
    plan.has_one_key(group, step.key)
  require next_fits(plan.deeper(), runs.inside(step))

  claim next_fits(plan, runs)

  turn_inside(plan, runs, at)
  records_stay(plan, group, runs, at)
  if step.key is some(key) and runs.made_at(runs.start) is some(:list(_)) {
    lists_stay(plan, group, runs, key, runs.start, at)
  }

  prove runs.made_at(at)?.kind() == runs.sent_at(at)?.kind()
  prove plan.rest(at).size > 0
    and plan.rest(at)[0] == step
    and plan.rest(at)[1..] == plan.deeper().rest(at)
}
