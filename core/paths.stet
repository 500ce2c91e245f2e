// How the parts of a value are named and found. A path is a list of names, such as
// ["effects", "shadow", "blur"]. Each is a record's field, or the key of a list's entry.
import json { Json }
import ./value { Value, alike, alike_records, fields_alike }

// What names a list's entries: the entry itself, as with tags, or one of its fields. Either has to
// be a text or a number.
pub type ListKey is Json = itself | field(Text)

// Declares that the entries of some lists are lined up by a key. In `at`, "*" stands for any name.
pub data KeyedList { at: List<Text>, key: ListKey }

// One name of a path, with the key that it's matched against if it's looked up in a list.
pub data Step is Json { name: Text, key: ListKey? = none }

// A field of a record, or an entry of a list.
pub data Member { name: Text, value: read Value }

pub fn path_text(path: [Text]) -> Text {
  if path.is_empty() { "the item" } else { path.join(".") }
}

pub fn is_wildcard(name: Str) -> Bool { name == "*" }

// Returns the key that's declared for a list at `path`. The first declaration that fits wins.
pub fn key_at(lists: [KeyedList], path: [Text]) -> ListKey? {
  claim result == declared_key(lists, path)

  lists.first_where(list => fits(list.at, path))?.key
}

fn fits(pattern: [Text], path: [Text]) -> Bool {
  claim result == covers(pattern, path)

  if pattern.size != path.size { return false }
  for at, name in pattern {
    if name != path[at] and not is_wildcard(name) { return false }
  }

  true
}

pub fn steps_to(lists: [KeyedList], path: [Text]) -> List<Step> {
  claim result == route(lists, path)

  List.filled_by(path.size, at => Step { name: path[at], key: key_at(lists, path[..at]) })
}

// The steps that a patch takes through one item. A step into a record has no key, even if one is
// declared there, so that the patch can tell when a list has taken the record's place.
pub fn steps_in(item: Value, lists: [KeyedList], path: [Text]) -> List<Step> {
  spec full = route(lists, path)

  claim stands_for(result, full) and has_no_spare_keys(item, result, full)

  var steps = steps_to(lists, path), part: read Value? = item
  for at in 0..steps.size {
    invariant identical(part, part_at(item, full[..at]))
    invariant every done in 0..at { fits_its_parent(item, steps, full, done) }

    proof one_more_step(item, full[..at], full[at])
    parent = part else continue
    if parent is :record(_) { steps[at].key = none }
    part = child(parent, steps[at])
  }

  steps
}

// Returns none if the entry lacks a usable key.
pub fn entry_name(entry: Value, key: ListKey) -> Str? {
  from entry

  match key {
    :itself => as_name(entry)
    :field(name) => if entry is :record(fields) { as_name(try fields.get(name)) } else { none }
  }
}

fn as_name(value: Value) -> Str? {
  match value {
    :text(text) => text
    :number(number) => number.digits()
    :null | :bool(_) | :list(_) | :record(_) => none
  }
}

pub fn is_named(entry: Value, key: ListKey, name: Str) -> Bool { entry_name(entry, key) == name }

pub fn child(parent: Value, step: Step) -> read Value? {
  from parent

  match parent {
    :record(fields) => fields.get(step.name)
    :list(entries) => {
      key = try step.key
      entries[try entries.find_where(entry => is_named(entry, key, step.name))]
    }
    :null | :bool(_) | :number(_) | :text(_) => none
  }
}

// The same for a parent that may be absent.
pub fn child_of(parent: read Value?, step: Step) -> read Value? {
  from parent

  child(try parent, step)
}

pub fn find(value: Value, steps: [Step]) -> read Value? {
  from value
  claim identical(result, part_at(value, steps))
  decreases steps.size

  // allow(deep-input): it goes no deeper than the value that it searches.
  if steps.is_empty() { value } else { find(try child(value, steps[0]), steps[1..]) }
}

// Lists a record's fields or a list's entries. An entry with no key is named by its position.
pub fn members(parent: Value, key: ListKey?) -> List<Member> {
  from parent
  claim every name: Text {
    identical(first_named(result, name), member_at(parent, key, name))
  }

  claim if not is_bad_list(parent, key) { result.all_distinct(member => member.name) }

  claim match parent {
    :record(fields) => result.size == fields.size and every at, entry in fields.entry_list() {
      result[at].name == entry.key and identical(result[at].value, entry.value)
    }
    :list(entries) => result.size == entries.size and every at, entry in entries {
      result[at].name == label(entry, key, at) and identical(result[at].value, entry)
    }
    else => result.is_empty()
  }

  var found = List<Member>()
  match parent {
    :record(fields) => for name, value in fields { found.push(Member { name, value }) }
    :list(entries) => for at, value in entries {
      name = if key is some(by) { entry_name(value, by) } else { none }
      found.push(Member { name: if name is some(known) { known } else { "{at}" }, value })
    }
    :null | :bool(_) | :number(_) | :text(_) => {}
  }

  found
}

pub fn member_names(parent: Value, key: ListKey?) -> List<Text> {
  var names = List<Text>()
  for member in take members(parent, key) { names.push(member.name) }
  names
}

// Returns the path of a keyed list in which an entry has no key, or two have the same one. Such a
// list can't be lined up, and an edit to it would have to guess which entry was meant.
pub fn find_bad_keys(value: Value, lists: [KeyedList]) -> List<Text>? {
  claim if result is some(path) {
    has_bad_list(value, lists, path)
  } else {
    is_well_keyed(value, lists)
  }

  var path = List<Text>()
  for at, list in lists {
    invariant path.is_empty()
    invariant every earlier in lists[..at] {
      every other: List<Text> {
        not covers(earlier.at, other) or not has_bad_list(value, lists, other)
      }
    }

    if has_bad_keys(value, lists, list.at, edit path, proof_only(value)) { return path }
  }

  none
}

// `value` is the part of `item` at `path`. If this returns true, it leaves `path` at the list that
// it found. It checks the lists on the way too, since a path through a bad one is ambiguous.
fn has_bad_keys(
  value: Value,
  lists: [KeyedList],
  pattern: [Text],
  edit path: List<Text>,
  item: ProofOnly<Value>,
) -> Bool {
  spec start = old path
  spec is_part = identical(field_at(item, lists, start), some(value))

  claim result or path == start
  claim if is_part and result { has_bad_list(item, lists, path) }
  claim if is_part and not result {
    every other: List<Text> {
      not leads_to(start, pattern, other) or not has_bad_list(item, lists, other)
    }
  }

  key = key_at(lists, path)
  if value is :list(entries) and key is some(by) and not has_distinct_keys(entries, by) {
    return true
  }

  if path.size >= pattern.size { return false }

  wanted = pattern[path.size]
  found = members(value, key)
  for at, member in found {
    invariant path == start
    invariant every other: List<Text> {
      if is_part
          and leads_to(start, pattern, other)
          and any done in found[..at] { done.name == other[start.size] } {
        not has_bad_list(item, lists, other)
      }
    }

    if member.name != wanted and not is_wildcard(wanted) { continue }
    path.push(member.name)

    // allow(may-not-terminate): each level uses up one name of the pattern.
    if has_bad_keys(member.value, lists, pattern, edit path, item) { return true }
    _ = path.pop()
  }

  prove every other: List<Text> {
    if is_part and leads_to(start, pattern, other) { not has_bad_list(item, lists, other) }
  } by {
    absent_below(item, lists, other, start.size + 1)
  }

  false
}

fn has_distinct_keys(entries: [Value], key: ListKey) -> Bool {
  claim result == has_own_keys(entries, key)

  var names = Set<Str>()
  for at, entry in entries {
    invariant every name: Text {
      names.has(name) == any earlier in entries[..at] { is_named(earlier, key, name) }
    }

    if not names.add(entry_name(entry, key) else return false) { return false }
  }

  true
}

// The claims are written in terms of these definitions, which are never compiled.

pub spec fn declared_key(lists: [KeyedList], path: [Text]) -> ListKey? {
  opaque
  lists[try lists.find_where(list => covers(list.at, path))].key
}

pub spec fn part_at(value: Value, steps: [Step]) -> Value? {
  if steps.is_empty() { return value }
  part_at(try child(value, steps[0]), steps[1..])
}

// An entry's key, or else its position.
pub spec fn label(entry: Value, key: ListKey?, at: Int) -> [u8] {
  if key is some(by) and entry_name(entry, by) is some(name) {
    name.bytes
  } else {
    signed_decimal(at)
  }
}

// A field or an entry, by the name that `members` gives it.
pub spec fn member_at(parent: Value?, key: ListKey?, name: Text) -> Value? {
  match try parent {
    :record(fields) => fields.get(name)
    :list(entries) =>
      entries[try range_list(0, entries.size).find_where(at => label(entries[at], key, at) == name)]
    :null | :bool(_) | :number(_) | :text(_) => none
  }
}

pub spec fn first_named(found: [Member], name: Text) -> Value? {
  found[try found.find_where(member => member.name == name)].value
}

// Whether a path is one of those that a pattern stands for.
pub spec fn covers(pattern: [Text], path: [Text]) -> Bool {
  pattern.size == path.size and every at, name in pattern { name == path[at] or name == "*" }
}

// The field that a limit means by a path. Unlike an edit, it can reach into a list with no key.
pub spec fn field_at(item: Value, lists: [KeyedList], path: [Text]) -> Value? {
  decreases path.size

  name = path.last() else return item
  parent = path[..path.size - 1]
  member_at(field_at(item, lists, parent), declared_key(lists, parent), name)
}

// Whether every entry has a key, and no two have the same one.
pub spec fn has_own_keys(entries: [Value], key: ListKey) -> Bool {
  every at, entry in entries {
    entry_name(entry, key) is some(name)
      and every earlier in 0..at { not is_named(entries[earlier], key, name) }
  }
}

pub spec fn is_bad_list(value: Value, key: ListKey?) -> Bool {
  value is :list(entries) and key is some(by) and not has_own_keys(entries, by)
}

pub spec fn has_bad_list(item: Value, lists: [KeyedList], path: [Text]) -> Bool {
  field_at(item, lists, path) is some(field) and is_bad_list(field, declared_key(lists, path))
}

pub spec fn is_well_keyed(item: Value, lists: [KeyedList]) -> Bool {
  every path: List<Text> { not has_bad_list(item, lists, path) }
}

spec fn leads_to(start: [Text], pattern: [Text], path: [Text]) -> Bool {
  start.is_prefix_of(path) and covers(pattern, path)
}

pub proof fn absent_below(item: Value, lists: [KeyedList], path: [Text], depth: Int) {
  require 0 <= depth <= path.size
  claim if field_at(item, lists, path[..depth]) is none { field_at(item, lists, path) is none }
  decreases path.size - depth

  if depth < path.size { absent_below(item, lists, path, depth + 1) }
}

pub proof fn alike_members(a: Value?, b: Value?, key: ListKey?, name: Text) {
  require fields_alike(a, b)
  claim fields_alike(member_at(a, key, name), member_at(b, key, name))

  if a is some(:record(xs)) and b is some(:record(ys)) { alike_records(xs, ys, name) }
  if a is some(:list(xs)) and b is some(:list(ys)) {
    prove every at in 0..xs.size { label(xs[at], key, at) == label(ys[at], key, at) } by {
      alike_labels(xs[at], ys[at], key, at)
    }
  }
}

pub proof fn alike_fields(a: Value, b: Value, lists: [KeyedList], path: [Text]) {
  require alike(a, b)
  claim fields_alike(field_at(a, lists, path), field_at(b, lists, path))
  decreases path.size

  if path.last() is some(name) {
    parent = path[..path.size - 1]
    key = declared_key(lists, parent)
    alike_fields(a, b, lists, parent)
    alike_members(field_at(a, lists, parent), field_at(b, lists, parent), key, name)
  }
}

pub proof fn alike_well_keyed(a: Value, b: Value, lists: [KeyedList]) {
  require alike(a, b), is_well_keyed(b, lists)
  claim is_well_keyed(a, lists)

  prove every path: List<Text> { not has_bad_list(a, lists, path) } by {
    alike_bad_list(a, b, lists, path)
  }
}

pub proof fn alike_bad_list(a: Value, b: Value, lists: [KeyedList], path: [Text]) {
  require alike(a, b)
  claim has_bad_list(a, lists, path) == has_bad_list(b, lists, path)

  alike_fields(a, b, lists, path)
  if field_at(a, lists, path) is some(:list(xs))
      and field_at(b, lists, path) is some(:list(ys))
      and declared_key(lists, path) is some(key) {
    prove every at in 0..xs.size { entry_name(xs[at], key) == entry_name(ys[at], key) } by {
      alike_names(xs[at], ys[at], key)
    }
  }
}

pub proof fn alike_names(a: Value, b: Value, key: ListKey) {
  require alike(a, b)
  claim entry_name(a, key) == entry_name(b, key)

  if a is :record(xs) and b is :record(ys) and key is :field(name) { alike_records(xs, ys, name) }
}

proof fn alike_labels(a: Value, b: Value, key: ListKey?, at: Int) {
  require alike(a, b)
  claim label(a, key, at) == label(b, key, at)

  if a is :record(xs) and b is :record(ys) and key is some(:field(name)) {
    alike_records(xs, ys, name)
  }
}

// Whether a patch's step goes wherever a route's would. One with no key only fits a record, where
// the route's key makes no difference.
pub spec fn keys_agree(step: Step, other: Step) -> Bool {
  step.key is none or step.key == other.key
}

// Whether a patch's steps are those of a route, apart from keys that they leave out.
pub spec fn stands_for(steps: [Step], full: [Step]) -> Bool {
  steps.size == full.size
    and every at, step in steps { step.name == full[at].name and keys_agree(step, full[at]) }
}

// Whether the steps leave out a key just where they go into one of the item's records.
pub spec fn has_no_spare_keys(item: Value, steps: [Step], full: [Step]) -> Bool {
  opaque
  every at in 0..steps.size { fits_its_parent(item, steps, full, at) }
}

spec fn fits_its_parent(item: Value, steps: [Step], full: [Step], at: Int) -> Bool {
  0 <= at < min(steps.size, full.size)
    and steps[at].key
      == if part_at(item, full[..at]) is some(:record(_)) { none } else { full[at].key }
}

// Whether a patch's steps fork from a route, so that neither leads to a part of what the other
// does.
pub spec fn steps_fork(a: [Step], b: [Step]) -> Bool {
  a.size > 0
    and b.size > 0
    and keys_agree(a[0], b[0])
    and (a[0].name != b[0].name or steps_fork(a[1..], b[1..]))
}

pub spec fn route(lists: [KeyedList], path: [Text]) -> [Step] {
  range_list(0, path.size).map(at => Step { name: path[at], key: declared_key(lists, path[..at]) })
}

// Whether two paths fork, so that neither is the other or lies inside it.
pub spec fn paths_fork(a: [Text], b: [Text]) -> Bool {
  a.size > 0 and b.size > 0 and (a[0] != b[0] or paths_fork(a[1..], b[1..]))
}

// Two paths have the same keys as far as they go together, so their routes fork where they do.
pub proof fn routes_fork(lists: [KeyedList], steps: [Step], a: [Text], b: [Text], depth: Int) {
  require stands_for(steps, route(lists, a))
  require 0 <= depth <= a.size, depth <= b.size, a[..depth] == b[..depth]
  claim if paths_fork(a[depth..], b[depth..]) {
    steps_fork(steps[depth..], route(lists, b)[depth..])
  }

  decreases a.size - depth

  if depth < a.size and depth < b.size and a[depth] == b[depth] {
    routes_fork(lists, steps, a, b, depth + 1)
  }
}

pub proof fn part_below(item: Value, lists: [KeyedList], path: [Text], name: Text) {
  spec step = Step { name, key: declared_key(lists, path) }

  claim identical(
    part_at(item, route(lists, path + [name])),
    if part_at(item, route(lists, path)) is some(parent) { child(parent, step) } else { none },
  )

  prove route(lists, path + [name]) == route(lists, path) + [step]
  one_more_step(item, route(lists, path), step)
}

pub proof fn child_is_member(parent: Value, key: ListKey?, name: Text) {
  require not is_bad_list(parent, key)
  require parent is not :list(_) or key is not none
  claim identical(member_at(parent, key, name), child(parent, Step { name, key }))
}

pub proof fn part_is_field(item: Value, lists: [KeyedList], path: [Text]) {
  require is_well_keyed(item, lists)
  claim if part_at(item, route(lists, path)) is some(part) {
    identical(field_at(item, lists, path), some(part))
      and not is_bad_list(part, declared_key(lists, path))
  }

  decreases path.size

  if path.last() is some(name) {
    above = path[..path.size - 1]
    part_is_field(item, lists, above)
    part_below(item, lists, above, name)
    if part_at(item, route(lists, above)) is some(parent)
        and (parent is not :list(_) or declared_key(lists, above) is not none) {
      child_is_member(parent, declared_key(lists, above), name)
    }
  }
}

proof fn one_more_step(item: Value, steps: [Step], step: Step) {
  claim identical(
    part_at(item, steps + [step]),
    if part_at(item, steps) is some(parent) { child(parent, step) } else { none },
  )
  decreases steps.size

  if steps.size > 0 and child(item, steps[0]) is some(next) {
    one_more_step(next, steps[1..], step)
  }
}
