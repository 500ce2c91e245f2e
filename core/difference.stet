// What has changed between two versions of an item. It's worked out once for all of the item's
// limits, so that each of them only has to look at the fields that it covers.
import ./paths { KeyedList, ListKey, declared_key, key_at, member_at, members }
import ./value { Value, fields_alike, same_field }

// Two versions of one field, either of which may be absent.
pub data Difference {
  before: read Value? = none,
  after: read Value? = none,
  // Its own fields or entries that have changed. Those that were removed come last.
  inside: Map<Text, Difference> = Map(),
}

// Compares two versions of the field at `path`, and of those up to `depth` levels below it.
pub fn difference_of(
  before: read Value?,
  after: read Value?,
  lists: [KeyedList],
  path: [Text],
  depth: Int,
) -> Difference {
  from before, after
  claim identical(result.before, before) and identical(result.after, after)
  claim every levels in 0..=depth { result.is_complete(lists, path, levels) }
  decreases depth

  if depth <= 0 { return Difference { before, after } }

  key = key_at(lists, path)
  was = by_name(before, key)
  now = by_name(after, key)
  var inside = Map<Text, Difference>()
  for name, member in now {
    invariant every other, inner in inside {
      inner.is_change_at(before, after, lists, path, other, depth)
    }

    invariant every other, held in now {
      _rest.has(other) or inside.has(other) or fields_alike(was.get(other), held)
    }

    if same_field(was.get(name), member) { continue }

    // allow(deep-input): it goes no deeper than the values that it compares.
    inside[name] = difference_of(was.get(name), member, lists, path + [name], depth - 1)
  }

  for name, member in was {
    invariant every other, inner in inside {
      inner.is_change_at(before, after, lists, path, other, depth)
    }

    invariant every other: Text {
      inside.has(other)
        or fields_alike(was.get(other), now.get(other))
        or (_rest.has(other) and not now.has(other))
    }

    if now.has(name) { continue }
    inside[name] = difference_of(member, none, lists, path + [name], depth - 1)
  }

  Difference { before, after, inside }
}

fn by_name(parent: read Value?, key: ListKey?) -> Map<Text, read Value> {
  from parent
  claim every name: Text { identical(result.get(name), member_at(parent, key, name)) }

  var named = Map<Text, read Value>()
  if parent is some(value) {
    for member in members(value, key) { _ = named.get_or_insert(member.name, member.value) }
  }

  named
}

// Whether `inside` has just the fields and entries that changed, for `depth` levels below `path`.
pub spec fn Difference.is_complete(self, lists: [KeyedList], path: [Text], depth: Int) -> Bool {
  decreases depth

  depth <= 0 or every name: Text {
    was = member_at(@before, declared_key(lists, path), name)
    now = member_at(@after, declared_key(lists, path), name)
    match @inside.get(name) {
      none => fields_alike(was, now)
      some(inner) => not fields_alike(was, now)
        and identical(inner.before, was)
        and identical(inner.after, now)
        and inner.is_complete(lists, path + [name], depth - 1)
    }
  }
}

// Whether this is the change to one member of the field at `path`.
spec fn Difference.is_change_at(
  self,
  before: Value?,
  after: Value?,
  lists: [KeyedList],
  path: [Text],
  name: Text,
  depth: Int,
) -> Bool {
  identical(@before, member_at(before, declared_key(lists, path), name))
    and identical(@after, member_at(after, declared_key(lists, path), name))
    and not fields_alike(@before, @after)
    and every levels in 0..depth { @is_complete(lists, path + [name], levels) }
}
