// What a draft should hold. The claims judge the code by these definitions, so keep the two apart.
part of draft

// Whether a draft has the value that the edits give, and a patch that gives it too.
pub spec fn is_outcome(draft: Draft, item: Value, lists: [KeyedList], edits: [Edit]) -> Bool {
  is_result(draft.value, item, lists, edits)
    and draft.patch.gives(item, draft.value)
    and keeps_untouched(item, draft.value, draft.patch, lists, edits)
    and tells_reach(draft.reached, item, lists, edits)
}

spec fn tells_reach(reached: [Bool], item: Value, lists: [KeyedList], edits: [Edit]) -> Bool {
  reached.size == edits.size
    and every at in 0..edits.size { reached[at] == is_reached_by(item, lists, edits, at) }
}

// Whether these are the problems to report for an item. That's the first edit that it can't take,
// or else a list that's left with bad keys, or else every broken limit.
pub spec fn explains(
  problems: [Problem],
  item: Value,
  limits: [Limit],
  lists: [KeyedList],
  edits: [Edit],
) -> Bool {
  match after_edits(item, lists, edits) {
    none => blames_an_edit(problems, item, lists, edits)
    some(after) => lists_problems(problems, limits, lists, item, after)
  }
}

spec fn blames_an_edit(
  problems: [Problem],
  item: Value,
  lists: [KeyedList],
  edits: [Edit],
) -> Bool {
  problems is [problem]
    and any at, wanted in edits { stops_at(wanted, edits[..at], item, lists, problem) }
}

spec fn stops_at(
  wanted: Edit,
  earlier: [Edit],
  item: Value,
  lists: [KeyedList],
  problem: Problem,
) -> Bool {
  so_far = after_edits(item, lists, earlier) else return false
  with_edit(so_far, lists, wanted) is none
    and problem.path == wanted.path()
    and is_true_of(problem.reason, wanted, so_far, lists)
}

// Whether each field that no edit is aimed at, above or below is as it was, and is left out of the
// patch.
pub spec fn keeps_untouched(
  before: Value,
  after: Value,
  patch: Patch,
  lists: [KeyedList],
  edits: [Edit],
) -> Bool {
  every path: List<Text> {
    if every wanted in edits { paths_fork(wanted.target(lists), path) } {
      identical(part_at(after, route(lists, path)), part_at(before, route(lists, path)))
        and patch.avoids(route(lists, path))
    }
  }
}

// The same for a draft that has a log, and no patch yet.
spec fn stays_on_target(draft: Draft, item: Value, lists: [KeyedList], edits: [Edit]) -> Bool {
  every path: List<Text> {
    if every wanted in edits { paths_fork(wanted.target(lists), path) } {
      identical(part_at(draft.value, route(lists, path)), part_at(item, route(lists, path)))
        and every logged in draft.log { steps_fork(logged.change.steps, route(lists, path)) }
    }
  }
}
