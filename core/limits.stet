// The limits that an item declares, and whether a change to it breaks them.
part proofs/limits

import ./difference { Difference }
import ./number { Number, is_less }
import ./paths {
  KeyedList, absent_below, alike_fields, alike_members, covers, declared_key, field_at, is_wildcard,
  member_at,
}
import ./value {
  Kind, Value, alike, alike_both_ways, alike_in_turn, fields_alike, same, same_field,
}

// In `at`, "*" stands for every field or entry. An entry with no key is named by its position.
pub data Limit { at: List<Text>, rule: Rule }

// A field that's absent meets every rule but `required`. One of the wrong kind, such as a text
// under `at_most`, doesn't.
pub type Rule =
  | at_least(Number)
  | at_most(Number)
  | whole_number
  // A size counts a text's code points, a list's entries or a record's fields.
  | min_size(Size)
  | max_size(Size)
  | one_of(List<Value>)
  | kind(Kind)
  | required
  // The field can't be changed, added or removed.
  | locked

pub Rule is Shown {
  fn text(self) -> Text {
    match self {
      :at_least(low) => "must be at least {low}"
      :at_most(high) => "must be at most {high}"
      :whole_number => "must be a whole number"
      :min_size(low) => "must have a size of at least {low}"
      :max_size(high) => "must have a size of at most {high}"
      :one_of(choices) => "must be one of {Value.list(choices)}"
      :kind(kind) => "must be of the kind {kind.name}"
      :required => "is required"
      :locked => "is locked"
    }
  }
}

// The same as `==`, which the prover can't see into.
pub fn Rule.is_same_as(self, other: Rule) -> Bool {
  claim result == @is_like(other)

  match self {
    :at_least(low) => other is :at_least(bound) and low == bound
    :at_most(high) => other is :at_most(bound) and high == bound
    :whole_number => other is :whole_number
    :min_size(low) => other is :min_size(bound) and low == bound
    :max_size(high) => other is :max_size(bound) and high == bound
    :one_of(choices) => other is :one_of(others) and same(:list(choices), :list(others))
    :kind(kind) => other is :kind(wanted) and kind == wanted
    :required => other is :required
    :locked => other is :locked
  }
}

// A rule can't be a Map's key, so this stands in for it. Equal rules have the same one, and few
// others do. It's sorted since equal records may print their fields in different orders.
pub fn Rule.fingerprint(self) -> List<u8> { @text().bytes.sorted() }

// Whether a field meets a rule. `locked` is about changes, so any field meets it.
pub fn Rule.allows(self, field: read Value?) -> Bool {
  claim result == @is_met_by(field)

  value = field else return self is not :required
  match self {
    :at_least(low) => value is :number(number) and not number.is_below(low)
    :at_most(high) => value is :number(number) and not high.is_below(number)
    :whole_number => value is :number(number) and number.is_whole()
    :min_size(low) => size_of(value) is some(size) and size >= low
    :max_size(high) => size_of(value) is some(size) and size <= high
    :one_of(choices) => choices.any(choice => same(value, choice))
    :kind(kind) => value.kind() == kind
    :required | :locked => true
  }
}

// A field that was outside its limit already may stay as it is, or come closer. Otherwise one old
// fault would block every edit, and a list with three tags too many couldn't lose them one by one.
pub fn Rule.is_broken_by(self, before: read Value?, after: read Value?) -> Bool {
  claim result == @forbids(before, after)

  // A field that met its limit can't be taken outside it, and a locked one can't be changed.
  claim if not result and (@is_met_by(before) or self is :locked) {
    fields_alike(before, after) or (@is_met_by(after) and self is not :locked)
  }

  // Only a lock refuses a value that meets the limit.
  claim if result { self is :locked or not @is_met_by(after) }

  if same_field(before, after) { return false }
  if self is :locked { return true }
  if @allows(after) { return false }
  @allows(before) or not @comes_closer(before, after)
}

fn Rule.comes_closer(self, before: read Value?, after: read Value?) -> Bool {
  (some(was), some(now)) = (before, after) else return false
  match self {
    :at_least(_) => was is :number(a) and now is :number(b) and a.is_below(b)
    :at_most(_) => was is :number(a) and now is :number(b) and b.is_below(a)
    :min_size(_) => size_of(was) is some(a) and size_of(now) is some(b) and a <= b
    :max_size(_) => size_of(was) is some(a) and size_of(now) is some(b) and b <= a
    :whole_number | :one_of(_) | :kind(_) | :required | :locked => false
  }
}

fn size_of(value: Value) -> Size? {
  match value {
    :text(text) => text.char_count()
    :list(entries) => entries.size
    :record(fields) => fields.size
    :null | :bool(_) | :number(_) => none
  }
}

// Returns the path of each field whose change breaks the limit. `change` is that of a whole item,
// and has to go as deep as the limit's pattern.
pub fn breaches(limit: Limit, lists: [KeyedList], change: Difference) -> List<List<Text>> {
  claim if change.before is some(before)
      and change.after is some(after)
      and change.is_complete(lists, [], limit.at.size) {
    every path: List<Text> {
      result.has(path) == limit.is_broken_at(path, lists, before, after)
    }
  }

  proof if change.before is some(before) and change.after is some(after) {
    prove every path: List<Text> {
      breaks_below(limit, lists, [], path, before, after, false)
        == limit.is_broken_at(path, lists, before, after)
    } by {
      search_is_exact(limit, lists, path, before, after, 0)
    }
  }

  var search = Search { limit, lists }
  search.visit(change, is_new: false)
  search.found
}

// Follows a limit's pattern down through what has changed.
type Search {
  limit: read Limit,
  lists: [KeyedList],
  path: List<Text> = [],
  found: List<List<Text>> = [],
}

// `is_new` is true below a field or entry that a "*" matches only after the change. That has no old
// faults to excuse, such as a required field that it never had.
fn Search.visit(edit self, change: Difference, is_new: Bool) {
  require @path.size <= @limit.at.size

  spec start = old @path
  spec earlier = old @found
  spec is_valid = is_searchable(change, old @limit, old @lists, start, is_new)

  claim identical(self, Search { ..old self, found: @found })
  claim if is_valid {
    every path: List<Text> {
      @found.has(path)
        == (earlier.has(path)
          or breaks_below(@limit, @lists, start, path, change.before, change.after, is_new))
    }
  }

  rule = @limit.rule
  if @path.size == @limit.at.size {
    is_broken =
      rule.is_broken_by(change.before, change.after) or (is_new and not rule.allows(change.after))
    if is_broken { @found.push(@path) }
    return
  }

  prove every path: List<Text> {
    if is_valid
        and not is_new
        and start.size < path.size
        and not change.inside.has(path[start.size]) {
      not breaks_below(@limit, @lists, start, path, change.before, change.after, false)
    }
  } by {
    unlisted_breaks_nothing(@limit, @lists, start, path, change)
  }

  wanted = @limit.at[@path.size]
  if not is_wildcard(wanted) {
    match change.inside.get(wanted) {
      // allow(may-not-terminate): each level uses up one name of the limit's pattern.
      some(inner) => @visit_member(wanted, inner, is_new)
      // Inside something new, a field that hasn't changed is one that's still absent.
      none => if is_new { @visit_member(wanted, Difference {}, is_new) }
    }

    return
  }

  for name, inner in change.inside {
    invariant identical(self, Search { ..old self, found: @found })
    invariant not is_valid or every path: List<Text> {
      @found.has(path)
        == (earlier.has(path)
          or (breaks_below(@limit, @lists, start, path, change.before, change.after, is_new)
            and not _rest.has(path[start.size])))
    }

    // What's removed needn't have its required fields any more, but can't take a locked one along.
    if inner.after is not none or rule is :locked {
      @visit_member(name, inner, inner.before is none)
    }
  }
}

fn Search.visit_member(edit self, name: Str, change: Difference, is_new: Bool) {
  require @path.size < @limit.at.size

  spec start = old @path + [Text(name)]

  claim identical(self, Search { ..old self, found: @found })
  claim if is_searchable(change, @limit, @lists, start, is_new) {
    every path: List<Text> {
      @found.has(path)
        == ((old @found).has(path)
          or breaks_below(@limit, @lists, start, path, change.before, change.after, is_new))
    }
  }

  @path.push(name)
  @visit(change, is_new)
  _ = @path.pop()
}

// The claims judge the code above by these definitions, so keep the two apart.

// Whether changing an item from `before` to `after` breaks the limit at one path. Below a "*", a
// required field may go along with its entry, and a new entry has to bring one.
pub spec fn Limit.is_broken_at(
  self,
  path: [Text],
  lists: [KeyedList],
  before: Value,
  after: Value,
) -> Bool {
  was = field_at(before, lists, path)
  now = field_at(after, lists, path)
  if not covers(@at, path) { return false }
  if @rule is not :required { return @rule.forbids(was, now) }
  now is none
    and has_matches(after, lists, @at, path)
    and (was is not none or not has_matches(before, lists, @at, path))
}

// Whether a field that met the limit still does, and a locked one is as it was. This leaves out the
// allowance for old faults, so that a mistake there can't excuse a new one.
pub spec fn Limit.is_kept_at(
  self,
  path: [Text],
  lists: [KeyedList],
  before: Value,
  after: Value,
) -> Bool {
  was = field_at(before, lists, path)
  now = field_at(after, lists, path)
  if not covers(@at, path) or fields_alike(was, now) { return true }
  if @rule is :locked { return false }
  is_gone = @rule is :required and not has_matches(after, lists, @at, path)
  is_gone or @rule.is_met_by(now) or not @rule.is_met_by(was)
}

pub spec fn Rule.is_met_by(self, field: Value?) -> Bool {
  value = field else return self is not :required
  match self {
    :at_least(low) => value is :number(number) and not is_less(number, low)
    :at_most(high) => value is :number(number) and not is_less(high, number)
    :whole_number => value is :number(number) and number.is_whole()
    :min_size(low) => measure(value) is some(size) and low <= size
    :max_size(high) => measure(value) is some(size) and size <= high
    :one_of(choices) => any choice in choices { alike(value, choice) }
    :kind(kind) => value.kind() == kind
    :required | :locked => true
  }
}

pub spec fn Rule.is_like(self, other: Rule) -> Bool {
  if self is :one_of(choices) and other is :one_of(others) {
    alike(:list(choices), :list(others))
  } else {
    identical(self, other)
  }
}

spec fn Rule.forbids(self, was: Value?, now: Value?) -> Bool {
  if fields_alike(was, now) { return false }
  self is :locked or (not @is_met_by(now) and (@is_met_by(was) or not @is_no_worse(was, now)))
}

spec fn Rule.is_no_worse(self, was: Value?, now: Value?) -> Bool {
  match (self, was, now) {
    (:at_least(_), some(:number(a)), some(:number(b))) => is_less(a, b)
    (:at_most(_), some(:number(a)), some(:number(b))) => is_less(b, a)
    (:min_size(_), some(a), some(b)) =>
      measure(a) is some(from) and measure(b) is some(to) and to >= from
    (:max_size(_), some(a), some(b)) =>
      measure(a) is some(from) and measure(b) is some(to) and to <= from
    else => false
  }
}

spec fn measure(value: Value) -> Int? {
  match value {
    :text(text) => utf8_chars(text).size
    :list(entries) => entries.size
    :record(fields) => fields.size
    :null | :bool(_) | :number(_) => none
  }
}

// Whether an item has each field or entry that a "*" of the pattern stands for in `path`.
pub spec fn has_matches(item: Value, lists: [KeyedList], pattern: [Text], path: [Text]) -> Bool {
  every at in 0..min(pattern.size, path.size) {
    pattern[at] != "*" or field_at(item, lists, path[..at + 1]) is not none
  }
}
