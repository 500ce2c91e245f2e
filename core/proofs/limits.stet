// Why the search for breaches finds just the paths at which a limit is broken.
part of limits

// Whether the search reports `path`, once it has reached `start` and the two fields that are there.
spec fn breaks_below(
  limit: Limit,
  lists: [KeyedList],
  start: [Text],
  path: [Text],
  before: Value?,
  after: Value?,
  is_new: Bool,
) -> Bool {
  claim if result { path.size == limit.at.size and start.is_prefix_of(path) }
  decreases path.size - start.size

  if path.size != limit.at.size or not start.is_prefix_of(path) { return false }
  if start.size == path.size {
    return limit.rule.forbids(before, after) or (is_new and not limit.rule.is_met_by(after))
  }

  wanted = limit.at[start.size]
  name = path[start.size]
  was = member_at(before, declared_key(lists, start), name)
  now = member_at(after, declared_key(lists, start), name)
  next = start + [name]
  if wanted != "*" {
    name == wanted and breaks_below(limit, lists, next, path, was, now, is_new)
  } else if now is not none {
    breaks_below(limit, lists, next, path, was, now, was is none)
  } else {
    limit.rule is :locked
      and was is not none
      and breaks_below(limit, lists, next, path, was, now, is_new)
  }
}

// Whether the search has what it needs on reaching `start`.
spec fn is_searchable(
  change: Difference,
  limit: Limit,
  lists: [KeyedList],
  start: [Text],
  is_new: Bool,
) -> Bool {
  change.is_complete(lists, start, limit.at.size - start.size)
    and (not is_new or change.before is none)
}

proof fn search_is_exact(
  limit: Limit,
  lists: [KeyedList],
  path: [Text],
  before: Value,
  after: Value,
  depth: Int,
) {
  require 0 <= depth <= path.size

  spec start = path[..depth]
  spec was = field_at(before, lists, start)
  spec now = field_at(after, lists, start)
  spec is_new = not has_matches(before, lists, limit.at, start)

  require every at in 0..min(depth, limit.at.size) {
    limit.at[at] == path[at] or limit.at[at] == "*"
  }

  require limit.rule is :locked or has_matches(after, lists, limit.at, start)

  claim breaks_below(limit, lists, start, path, was, now, is_new)
    == limit.is_broken_at(path, lists, before, after)

  decreases path.size - depth

  prove every at in 0..=depth {
    field_at(before, lists, path[..at]) is not none or was is none
  } by {
    absent_below(before, lists, start, at)
  }

  if depth < path.size and path.size == limit.at.size {
    next = path[..depth + 1]
    goes_on = if limit.at[depth] == "*" {
      limit.rule is :locked or field_at(after, lists, next) is not none
    } else {
      limit.at[depth] == path[depth]
    }

    if goes_on {
      search_is_exact(limit, lists, path, before, after, depth + 1)
    }
  }
}

// This is why the search may skip what hasn't changed.
proof fn unlisted_breaks_nothing(
  limit: Limit,
  lists: [KeyedList],
  start: [Text],
  path: [Text],
  change: Difference,
) {
  require is_searchable(change, limit, lists, start, false)
  require start.size < path.size, not change.inside.has(path[start.size])
  claim not breaks_below(limit, lists, start, path, change.before, change.after, false)

  if path.size == limit.at.size {
    name = path[start.size]
    was = member_at(change.before, declared_key(lists, start), name)
    now = member_at(change.after, declared_key(lists, start), name)
    unchanged_breaks_nothing(limit, lists, start + [name], path, was, now)
  }
}

proof fn unchanged_breaks_nothing(
  limit: Limit,
  lists: [KeyedList],
  start: [Text],
  path: [Text],
  before: Value?,
  after: Value?,
) {
  require fields_alike(before, after)
  claim not breaks_below(limit, lists, start, path, before, after, false)
  decreases path.size - start.size

  if start.size < path.size {
    name = path[start.size]
    key = declared_key(lists, start)
    was = member_at(before, key, name)
    now = member_at(after, key, name)
    alike_members(before, after, key, name)
    unchanged_breaks_nothing(limit, lists, start + [name], path, was, now)
  }
}

// The order of a record's fields makes no difference to a limit.
pub proof fn alike_keeps_limit(
  limit: Limit,
  path: [Text],
  lists: [KeyedList],
  before: Value,
  after: Value,
  checked: Value,
) {
  require alike(after, checked), not limit.is_broken_at(path, lists, before, checked)
  claim not limit.is_broken_at(path, lists, before, after)
  claim limit.is_kept_at(path, lists, before, after)

  alike_fields(after, checked, lists, path)

  if field_at(after, lists, path) is some(now) and field_at(checked, lists, path) is some(other) {
    alike_both_ways(now, other)
    if field_at(before, lists, path) is some(was) and alike(was, other) {
      alike_in_turn(was, other, now)
    }
  }
}
