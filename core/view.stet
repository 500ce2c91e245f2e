// Combines several values into one tree of fields.
part proofs/view

import ./order { merged_order }
import ./paths {
  child_is_member, part_is_field, KeyedList, ListKey, Step, child, declared_key, field_at,
  first_named, has_bad_list, is_bad_list, is_well_keyed, key_at, member_at, members, part_at,
  part_below, route,
}
import ./value { Kind, Value, alike, same }

pub type Status =
  | shared(Value)    // Every item has this value.
  | mixed            // Every item has the field, but they don't all agree.
  | partial(Value?)  // Only some items have the field. It holds their value if they agree.

// One row of the form. The view itself is the Field whose path is empty.
pub data Field {
  path: List<Text>,
  status: Status,
  // How many of the selected items have this field.
  holders: Size,
  // What they all hold, for choosing a control. It's none if they hold different kinds.
  kind: Kind?,
  // A record's fields by name, or a keyed list's entries in the items' own order.
  children: List<Field>,
}

// The field's name, or the entry's key. The view itself has an empty one.
pub fn Field.name(self) -> Str {
  if @path.is_empty() { "" } else { @path[@path.size - 1] }
}

// Returns the field at a path below this one, or none if no item has it.
pub fn Field.at(self, path: [Text]) -> read Field? {
  from self
  claim identical(result, row_at(self, path))

  [name, ..] = path else return self
  (try @children.first_where(field => field.name() == name)).at(path[1..])
}

// Returns none if there are no values.
pub fn combine(values: [read Value], lists: [KeyedList]) -> Field? {
  spec is_valid = every value in values { is_well_keyed(value, lists) }

  claim (result is none) == values.is_empty()
  claim if is_valid and result is some(root) {
    shows(root, values, lists)
      and every path: List<Text> { is_row_for(row_at(root, path), path, values, lists) }
  }

  if values.is_empty() { return none }

  root = field_of(values, values.size, lists, [], proof_only(values))
  proof if is_valid {
    prove every path: List<Text> { is_row_for(row_at(root, path), path, values, lists) } by {
      rows_are_found(root, values, lists, path)
    }
  }

  root
}

// `held` has the field's value from each item that has one, out of `total` items. `items` is
// all of them, for the claims to refer to.
fn field_of(
  held: [read Value],
  total: Size,
  lists: [KeyedList],
  take path: List<Text>,
  items: ProofOnly<List<Value>>,
) -> Field {
  require not held.is_empty()
  claim result.path == old path
  claim if is_gathered(held, total, items, lists, old path) { shows(result, items, lists) }

  kind = held[0].kind()

  // allow(may-not-terminate): each level goes one step further into the values.
  children = children_of(held, total, lists, path, items)
  Field {
    path,
    status: status_of(held, total),
    holders: held.size,
    kind: if held.all(value => value.kind() == kind) { kind } else { none },
    children,
  }
}

fn status_of(held: [read Value], total: Size) -> Status {
  require not held.is_empty()
  claim is_status_of(result, held, total)

  agree = held.all(value => same(value, held[0]))
  if held.size < total {
    :partial(if agree { held[0] } else { none })
  } else if agree {
    :shared(held[0])
  } else {
    :mixed
  }
}

fn children_of(
  held: [read Value],
  total: Size,
  lists: [KeyedList],
  path: [Text],
  items: ProofOnly<List<Value>>,
) -> List<Field> {
  spec is_valid = is_gathered(held, total, items, lists, path)

  claim if is_valid {
    are_rows_below(result, items, lists, path) and every row in result { shows(row, items, lists) }
  }

  proof if is_valid { held_lists_are_good(items, lists, path) }
  lineup = line_up(held, key_at(lists, path))
  prove every name: Text {
    identical(
      held_at(items, lists, path + [name]),
      children_named(held_at(items, lists, path), declared_key(lists, path), name),
    )
  } by {
    held_below(items, lists, path, name)
  }

  order = merged_order(lineup.names, lineup.sequences)
  var children = List<Field>()
  children.reserve(order.size)
  for at in order {
    invariant every i, row in children {
      row.path == path + [lineup.names[order[i]]] and (not is_valid or shows(row, items, lists))
    }

    children.push(field_of(lineup.groups[at], total, lists, path + [lineup.names[at]], items))
  }

  prove every name in lineup.names {
    any row in children { row.path == path + [name] }
  }

  children
}

// The fields and entries of several values, grouped by name.
type Lineup {
  names: List<Text>,
  groups: List<List<read Value>>,
  // The order of each list's entries, as positions in `names`.
  sequences: List<List<Size>>,
}

fn line_up(parents: [read Value], key: ListKey?) -> Lineup {
  from parents
  spec is_valid = every parent in parents { not is_bad_list(parent, key) }

  claim result.groups.size == result.names.size and result.names.all_distinct(name => name)
  claim every group in result.groups { not group.is_empty() }
  claim if is_valid {
    every at, group in result.groups {
      identical(group, children_named(parents, key, result.names[at]))
    }
  }

  claim if is_valid {
    every name: Text {
      result.names.has(name) or children_named(parents, key, name).is_empty()
    }
  }

  var positions = Map<Text, Size>(), groups = List<List<read Value>>()
  var sequences = List<List<Size>>()
  for done, parent in parents {
    invariant is_index(positions, groups)
    invariant not is_valid or every name: Text {
      identical(group_named(positions, groups, name), children_named(parents[..done], key, name))
    }

    // A list with no key can't be lined up, so it's shown whole.
    is_list = parent is :list(_)
    if is_list and key is none { continue }

    var sequence = List<Size>()
    found = members(parent, key)
    proof if is_valid {
      prove every name: Text {
        identical(member_at(parent, key, name), child(parent, Step { name, key }))
      } by {
        child_is_member(parent, key, name)
      }
    }

    for count, member in found {
      invariant is_index(positions, groups)
      invariant not is_valid or every name: Text {
        identical(
          group_named(positions, groups, name),
          children_named(parents[..done], key, name) + listed(first_named(found[..count], name)),
        )
      }

      at: Size = positions.get_or_insert(member.name, groups.size)
      if at == groups.size { groups.push([]) }
      groups[at].push(member.value)
      if is_list { sequence.push(at) }
    }

    if is_list { sequences.push(sequence) }
  }

  Lineup { names: positions.keys(), groups, sequences }
}

// The claims judge the code above by these definitions, so keep the two apart.

// The value at a path, from each item that has one there.
pub spec fn held_at(items: [Value], lists: [KeyedList], path: [Text]) -> [Value] {
  items.flat_map(item => listed(part_at(item, route(lists, path))))
}

spec fn listed(field: Value?) -> [Value] {
  if field is some(value) { [value] } else { [] }
}

// Whether a row, and each row below it, tells the truth about the items.
pub spec fn shows(row: Field, items: [Value], lists: [KeyedList]) -> Bool {
  sums_up(row, held_at(items, lists, row.path), items.size)
    and are_rows_below(row.children, items, lists, row.path)
    and every below in row.children { shows(below, items, lists) }
}

// Whether this is what looking up `path` should find. That's nothing only if no item has it.
pub spec fn is_row_for(found: Field?, path: [Text], items: [Value], lists: [KeyedList]) -> Bool {
  held = held_at(items, lists, path)
  if found is some(row) {
    row.path == path and sums_up(row, held, items.size)
  } else {
    held.is_empty()
  }
}

spec fn sums_up(row: Field, held: [Value], total: Int) -> Bool {
  not held.is_empty()
    and row.holders == held.size
    and is_status_of(row.status, held, total)
    and if every value in held { value.kind() == held[0].kind() } {
      row.kind == held[0].kind()
    } else {
      row.kind is none
    }
}

spec fn is_status_of(status: Status, held: [Value], total: Int) -> Bool {
  match status {
    :shared(common) => held.size >= total and every value in held { alike(value, common) }
    :mixed => held.size >= total and any value in held { not alike(value, held[0]) }
    :partial(some(common)) => held.size < total and every value in held { alike(value, common) }
    :partial(none) => held.size < total and any value in held { not alike(value, held[0]) }
  }
}

// Whether there's one row for each name that any item has directly below `path`.
spec fn are_rows_below(rows: [Field], items: [Value], lists: [KeyedList], path: [Text]) -> Bool {
  rows.all_distinct(row => row.path)
    and (every row in rows {
      row.path.size == path.size + 1 and path.is_prefix_of(row.path)
    })
    and every name: Text { has_row_if_held(rows, items, lists, path, name) }
}

spec fn has_row_if_held(
  rows: [Field],
  items: [Value],
  lists: [KeyedList],
  path: [Text],
  name: Text,
) -> Bool {
  opaque
  held_at(items, lists, path + [name]).is_empty() or any row in rows { row.path == path + [name] }
}

pub spec fn row_at(row: Field, path: [Text]) -> Field? {
  decreases path.size

  name = path.first() else return row
  row_at(row.children[try row.children.find_where(below => below.name() == name)], path[1..])
}
