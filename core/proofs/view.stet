// Why the values that are gathered for a row are those that the items have at its path.
part of view

// Whether `held` is what some well keyed items have at `path`, and `total` is their number.
spec fn is_gathered(
  held: [Value],
  total: Int,
  items: [Value],
  lists: [KeyedList],
  path: [Text],
) -> Bool {
  total == items.size
    and identical(held, held_at(items, lists, path))
    and every item in items { is_well_keyed(item, lists) }
}

spec fn children_named(parents: [Value], key: ListKey?, name: Text) -> [Value] {
  parents.flat_map(parent => listed(child(parent, Step { name, key })))
}

spec fn is_index(positions: Map<Text, Size>, groups: [List<Value>]) -> Bool {
  positions.size == groups.size
    and (every at, entry in positions.entry_list() { entry.value == at })
    and every group in groups { not group.is_empty() }
}

spec fn group_named(positions: Map<Text, Size>, groups: [List<Value>], name: Text) -> [Value] {
  if positions.get(name) is some(at) and at < groups.size { groups[at] } else { [] }
}

proof fn held_below(items: [Value], lists: [KeyedList], path: [Text], name: Text) {
  claim identical(
    held_at(items, lists, path + [name]),
    children_named(held_at(items, lists, path), declared_key(lists, path), name),
  )
  decreases items.size

  if items.last() is some(last) {
    held_below(items[..items.size - 1], lists, path, name)
    part_below(last, lists, path, name)
  }
}

proof fn held_lists_are_good(items: [Value], lists: [KeyedList], path: [Text]) {
  require every item in items { is_well_keyed(item, lists) }
  claim every value in held_at(items, lists, path) {
    not is_bad_list(value, declared_key(lists, path))
  }

  decreases items.size

  if items.last() is some(last) {
    held_lists_are_good(items[..items.size - 1], lists, path)
    part_is_field(last, lists, path)
  }
}

proof fn rows_are_found(row: Field, items: [Value], lists: [KeyedList], rest: [Text]) {
  require shows(row, items, lists)
  require every name in rest { name.size <= Size.max_items() and is_utf8(name) }
  claim is_row_for(row_at(row, rest), row.path + rest, items, lists)
  decreases rest.size

  if rest.first() is some(name) {
    next = row.path + [name]
    if row.children.find_where(below => below.name() == name) is some(at) {
      rows_are_found(row.children[at], items, lists, rest[1..])
    } else {
      prove has_row_if_held(row.children, items, lists, row.path, name)
      nothing_below(items, lists, next, rest[1..])
    }
  }
}

proof fn nothing_below(items: [Value], lists: [KeyedList], path: [Text], rest: [Text]) {
  require held_at(items, lists, path).is_empty()
  claim held_at(items, lists, path + rest).is_empty()
  decreases rest.size

  if rest.first() is some(name) {
    held_below(items, lists, path, name)
    nothing_below(items, lists, path + [name], rest[1..])
  }
}

// What `held_at` means, item by item.
pub proof fn held_by_each(items: [Value], lists: [KeyedList], path: [Text]) {
  spec held = held_at(items, lists, path)
  spec steps = route(lists, path)

  claim held.size <= items.size
  claim (held.size == items.size) == every item in items { part_at(item, steps) is not none }
  claim every item in items {
    if part_at(item, steps) is some(part) {
      any value in held { identical(value, part) }
    }
  }

  claim every value in held {
    any item in items { identical(part_at(item, steps), some(value)) }
  }

  decreases items.size

  if items.size > 0 { held_by_each(items[..items.size - 1], lists, path) }
}
