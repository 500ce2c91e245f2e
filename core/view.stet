// Combines several values into one tree of fields.
import ./order { merged_order }
import ./paths { KeyedList, key_at, members }
import ./value { Kind, Value, alike, same }

pub type Status =
  | shared(Value)    // Every item has this value.
  | mixed            // Every item has the field, but they don't all agree.
  | partial(Value?)  // Only some items have the field. It holds their value if they agree.

// One row of the form. The view itself is the Field whose path is empty.
pub data Field {
  path: List<Text>,
  status: Status,
  // How many of the selected items have this field.
  holders: Size,
  // What they all hold, for choosing a control. It's none if they hold different kinds.
  kind: Kind?,
  // A record's fields by name, or a keyed list's entries in the items' own order.
  children: List<Field>,
}

// The field's name, or the entry's key. The view itself has an empty one.
pub fn Field.name(self) -> Str {
  if @path.is_empty() { "" } else { @path[@path.size - 1] }
}

// Returns the field at a path below this one, or none if no item has it.
pub fn Field.at(self, path: [Text]) -> read Field? {
  from self

  [name, ..] = path else return self
  (try @children.first_where(field => field.name() == name)).at(path[1..])
}

// Returns none if there are no values.
pub fn combine(values: [read Value], lists: [KeyedList]) -> Field? {
  if values.is_empty() { none } else { field_of(values, values.size, lists, []) }
}

// `held` has the field's value from each item that has one, out of `total` items.
fn field_of(held: [read Value], total: Size, lists: [KeyedList], take path: List<Text>) -> Field {
  require not held.is_empty()

  kind = held[0].kind()

  // allow(may-not-terminate): each level goes one step further into the values.
  children = children_of(held, total, lists, path)
  Field {
    path,
    status: status_of(held, total),
    holders: held.size,
    kind: if held.all(value => value.kind() == kind) { kind } else { none },
    children,
  }
}

fn status_of(held: [read Value], total: Size) -> Status {
  require not held.is_empty()
  claim match result {
    :shared(common) => held.size >= total and every value in held { alike(value, common) }
    :mixed => held.size >= total and any value in held { not alike(value, held[0]) }
    :partial(some(common)) => held.size < total and every value in held { alike(value, common) }
    :partial(none) => held.size < total and any value in held { not alike(value, held[0]) }
  }

  agree = held.all(value => same(value, held[0]))
  if held.size < total {
    :partial(if agree { held[0] } else { none })
  } else if agree {
    :shared(held[0])
  } else {
    :mixed
  }
}

fn children_of(held: [read Value], total: Size, lists: [KeyedList], path: [Text]) -> List<Field> {
  key = key_at(lists, path)
  var positions = Map<Text, Size>(), groups = List<List<read Value>>()
  var sequences = List<List<Size>>()
  for parent in held {
    // A list with no key can't be lined up, so it's shown whole.
    is_list = parent is :list(_)
    if is_list and key is none { continue }

    var sequence = List<Size>()
    for member in members(parent, key) {
      at: Size = positions.get_or_insert(member.name, groups.size)
      if at == groups.size { groups.push([]) }
      groups[at].push(member.value)
      if is_list { sequence.push(at) }
    }

    if is_list { sequences.push(sequence) }
  }

  names = positions.keys()
  merged_order(names, sequences).map(at => field_of(groups[at], total, lists, path + [names[at]]))
}
