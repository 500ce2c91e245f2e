// A slow model of items of any shape, written from README.md and NOTES.md. It takes the package's
// types, and none of its logic.
import multiedit {
  Edit, Field, KeyedList, Kind, Limit, ListKey, Number, Reason, Rule, Status, Value,
}

pub data Plain { lists: List<KeyedList> }

pub type Fields = Map<List<Text>, Value>

pub type Outcome = missed | made(Value) | refused(Reason)

fn is_match(pattern: [Text], path: [Text]) -> Bool {
  pattern.size == path.size and every at, name in pattern { name == "*" or name == path[at] }
}

fn Plain.key(self, path: [Text]) -> ListKey? {
  @lists.filter(list => is_match(list.at, path)).first()?.key
}

fn name_of(entry: Value, key: ListKey?) -> Text? {
  match (key, entry) {
    (some(:itself), :text(text)) => text
    (some(:itself), :number(number)) => "{number}"
    (some(:field(name)), :record(fields)) => name_of(try fields.get(name), :itself)
    else => none
  }
}

// The numbers that are drawn are all exact as floats.
fn float_of(field: Value?) -> F64? {
  if field is some(:number(number)) { number.to_float() } else { none }
}

// Every field of an item by its path. With `positions`, that includes what's in a list with no key.
pub fn Plain.fields(self, item: Value, positions: Bool = false) -> Fields {
  var fields = Fields()
  @add_fields(item, [], positions, edit fields)
  fields
}

fn Plain.add_fields(self, value: Value, path: [Text], positions: Bool, edit fields: Fields) {
  // Partway through a batch, two entries may have the same key. The first one counts.
  if fields.has(path) { return }
  fields[path] = value
  if value is :record(inner) {
    for name, field in inner { @add_fields(field, path + [name], positions, edit fields) }
  }

  :list(entries) = value else return
  for at, entry in entries {
    name: Text? = if positions and @key(path) is none { "{at}" } else { name_of(entry, @key(path)) }
    if name is some(known) { @add_fields(entry, path + [known], positions, edit fields) }
  }
}

// The paths of the lists with bad keys, leaving out any that's inside another.
pub fn Plain.bad_lists(self, item: Value) -> List<List<Text>> {
  var found = List<List<Text>>()
  for path, value in @fields(item, positions: true) {
    :list(entries) = value else continue
    if @key(path) is none or found.any(outer => is_within(path, outer)) { continue }
    names = entries.map(entry => name_of(entry, @key(path)))
    if names.any(name => name is none or names.count(other => other == name) > 1) {
      found.push(path)
    }
  }

  found
}

pub fn is_within(path: [Text], outer: [Text]) -> Bool { path.first_items(outer.size) == outer }

pub fn parent_of(path: [Text]) -> [Text] { path[..path.size - 1] }

pub fn is_inside(path: [Text], outer: [Text]) -> Bool { path != outer and is_within(path, outer) }

pub fn Plain.outcome(self, item: Value, wanted: Edit) -> Outcome {
  path = wanted.path()
  fields = @fields(item)
  current: Value? = fields.get(path)
  if current is none {
    above = path[..path.size - 1]
    has_place = fields.get(above) is some(:record(_))
      or (fields.get(above) is some(:list(_)) and @key(above) is not none)
    if not has_place or wanted is :set(_, _) | :nudge(_, _) | :remove(_) { return :missed }
  }

  replacement: Value? = match wanted {
    :set(_, value) | :put(_, value) => value
    :nudge(_, amount) => {
      start = float_of(current) else return :refused(:not_a_number)
      :number(Number.from_float(start + (amount.to_float() else panic("it's small"))))
    }
    :add(_, entry) => {
      if @key(path) is none { return :refused(:not_a_keyed_list) }
      name = name_of(entry, @key(path)) else return :refused(:bad_keys)
      match current {
        none | some(:null) => :list([entry])
        some(:list(entries)) =>
          :list(if fields.has(path + [name]) { entries } else { entries + [entry] })
        else => return :refused(:not_a_keyed_list)
      }
    }
    :remove(_) => none
  }

  @replaced(fields, path, replacement)
}

// The item once someone else has tried these edits on it. They skip any that it can't take, or that
// would leave it with bad keys.
pub fn Plain.edited_elsewhere(self, item: Value, edits: [Edit]) -> Value {
  var value = item
  for wanted in edits {
    if @outcome(value, wanted) is :made(next) and @bad_lists(next).is_empty() { value = next }
  }

  value
}

// The path of the one field or entry that an edit is aimed at.
pub fn Plain.target(self, wanted: Edit) -> List<Text> {
  :add(path, entry) = wanted else return wanted.path()
  if name_of(entry, @key(path)) is some(name) { path + [name] } else { path }
}

// Rebuilds an item from one of its fields up to the top.
fn Plain.replaced(self, fields: Fields, path: [Text], replacement: Value?) -> Outcome {
  name = path.last()
    else return if replacement is some(item) { :made(item) } else { :refused(:not_removable) }
  above = path[..path.size - 1]
  parent: Value = match fields[above] {
    :record(inner) => {
      var changed = inner
      if replacement is some(value) { changed[name] = value } else { _ = changed.swap_remove(name) }
      :record(changed)
    }
    :list(entries) => {
      key = @key(above)
      match replacement {
        none => :list(entries.filter(entry => name_of(entry, key) != name))
        some(value) if name_of(value, key) != name => return :refused(:key_changed)
        some(value) => {
          at = entries.find_where(entry => name_of(entry, key) == name) else entries.size
          :list(entries[..at] + [value] + entries[min(at + 1, entries.size)..])
        }
      }
    }
    else => panic("only a record or a list has fields")
  }

  @replaced(fields, above, parent)
}

// The paths at which a change to an item breaks a limit.
pub fn Plain.breaches(self, limit: Limit, before: Value, after: Value) -> List<List<Text>> {
  was = @fields(before, positions: true)
  now = @fields(after, positions: true)
  if limit.rule is :required { return lost_fields(limit.at, was, now) }

  covered = Set.of(was.keys() + now.keys()).keys().filter(path => is_match(limit.at, path))
  changed = covered.filter(path => was.get(path) != now.get(path))
  if limit.rule is :locked { return changed }

  changed.filter(path => {
    further = excess(limit.rule, now.get(path)) else return true
    further > (excess(limit.rule, was.get(path)) else 0.0)
  })
}

// Whatever the last "*" matches has to keep its required field, or to bring it if it's new.
fn lost_fields(pattern: [Text], was: Fields, now: Fields) -> List<List<Text>> {
  split = (pattern.find_last_where(name => name == "*") else -1) + 1
  now.keys().filter(owner => is_match(pattern[..split], owner)).filter_map(owner => {
    path = owner + pattern[split..]
    if not now.has(path) and (was.has(path) or not was.has(owner)) { path } else { none }
  })
}

// How far a field is outside a rule. It's none if the field is outside by no amount, as when it's
// of the wrong kind.
fn excess(rule: Rule, field: Value?) -> F64? {
  value = field else return 0.0
  size: Int? = match value {
    :text(text) => text.char_list().size
    :list(entries) => entries.size
    :record(fields) => fields.size
    else => none
  }

  amount = match rule {
    :at_least(low) => (try low.to_float()) - try float_of(value)
    :at_most(high) => (try float_of(value)) - try high.to_float()
    :min_size(low) => F64(low - try size)
    :max_size(high) => F64((try size) - high)
    :whole_number => if float_of(value) is some(x) and x == x.floor() { 0.0 } else { return none }
    :one_of(choices) => if choices.has(value) { 0.0 } else { return none }
    :kind(kind) => if kind_of(value) == kind { 0.0 } else { return none }
    :required | :locked => panic("those are about changes")
  }

  max(amount, 0.0)
}

fn kind_of(value: Value) -> Kind {
  match value.text()[0] {
    'n' => :null
    't' | 'f' => :bool
    '"' => :text
    '[' => :list
    '{' => :record
    else => :number
  }
}

// Expects a row, and those below it, to be true of the items' fields.
pub fn check_row(row: Field, path: [Text], items: [Fields]) {
  held: List<Value> = items.filter_map(fields => fields.get(path)).map(value => copy value)
  common: Value? = if held.all(value => value == held[0]) { held[0] } else { none }
  status: Status = match common {
    _ if held.size < items.size => :partial(common)
    some(value) => :shared(value)
    none => :mixed
  }

  kinds = Set.of(held.map(value => kind_of(value))).keys()
  expect row.path == path and row.status == status and row.holders == held.size
  expect row.kind == if kinds is [kind] { some(kind) } else { none }

  names = row.children.map(child => Text(child.name()))
  all_names = Set.of(items.flat_map(fields => names_below(fields, path))).keys().sorted()
  orders = items
    .filter(fields => fields.get(path) is some(:list(_)))
    .map(fields => names_below(fields, path))
  expect names.sorted() == all_names
  if agreed_order(all_names, orders) is some(order) { expect names == order }
  for child in row.children { check_row(child, path + [Text(child.name())], items) }
}

pub fn names_below(fields: Fields, path: [Text]) -> List<Text> {
  fields.keys()
    .filter(other => other.size == path.size + 1 and is_within(other, path))
    .map(other => other[path.size])
}

// Keeps taking the first name that no list has behind another. It's none if the lists conflict.
fn agreed_order(names: [Text], orders: [List<Text>]) -> List<Text>? {
  if names.is_empty() { return [] }
  next = try names.first_where(name => orders.all(order => (order.find(name) else 0) == 0))
  rest = orders.map(order => order.filter(name => name != next))
  [next] + try agreed_order(names.filter(name => name != next), rest)
}
