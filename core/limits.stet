// The limits that an item declares, and whether a change to it breaks them.
import ./number { Number }
import ./paths { KeyedList, ListKey, is_wildcard, key_at, members }
import ./value { Kind, Value }

// In `at`, "*" stands for every field or entry. An entry with no key is named by its position.
pub data Limit { at: List<Text>, rule: Rule }

// A field that's absent meets every rule but `required`. One of the wrong kind, such as a text
// under `at_most`, doesn't.
pub type Rule =
  | at_least(Number)
  | at_most(Number)
  | whole_number
  // A size counts a text's code points, a list's entries or a record's fields.
  | min_size(Size)
  | max_size(Size)
  | one_of(List<Value>)
  | kind(Kind)
  | required
  // The field can't be changed, added or removed.
  | locked

pub Rule is Shown {
  fn text(self) -> Text {
    match self {
      :at_least(low) => "must be at least {low}"
      :at_most(high) => "must be at most {high}"
      :whole_number => "must be a whole number"
      :min_size(low) => "must have a size of at least {low}"
      :max_size(high) => "must have a size of at most {high}"
      :one_of(choices) => "must be one of {Value.list(choices)}"
      :kind(kind) => "must be of the kind {kind.name}"
      :required => "is required"
      :locked => "is locked"
    }
  }
}

// Whether a field meets a rule. `locked` is about changes, so any field meets it.
pub fn Rule.allows(self, field: read Value?) -> Bool {
  value = field else return self is not :required
  match self {
    :at_least(low) => value is :number(number) and not number.is_below(low)
    :at_most(high) => value is :number(number) and not high.is_below(number)
    :whole_number => value is :number(number) and number.is_whole()
    :min_size(low) => size_of(value) is some(size) and size >= low
    :max_size(high) => size_of(value) is some(size) and size <= high
    :one_of(choices) => choices.has(value)
    :kind(kind) => value.kind() == kind
    :required | :locked => true
  }
}

// A field that was outside its limit already may stay as it is, or come closer. Otherwise one old
// fault would block every edit, and a list with three tags too many couldn't lose them one by one.
pub fn Rule.is_broken_by(self, before: read Value?, after: read Value?) -> Bool {
  // A field that met its limit can't be taken outside it, and a locked one can't be changed.
  claim if not result and (@allows(before) or self is :locked) {
    before == after or (@allows(after) and self is not :locked)
  }

  // Only a lock refuses a value that meets the limit.
  claim if result { self is :locked or not @allows(after) }

  if before == after { return false }
  if self is :locked { return true }
  if @allows(after) { return false }
  @allows(before) or not @comes_closer(before, after)
}

fn Rule.comes_closer(self, before: read Value?, after: read Value?) -> Bool {
  (some(was), some(now)) = (before, after) else return false
  match self {
    :at_least(_) => was is :number(a) and now is :number(b) and a.is_below(b)
    :at_most(_) => was is :number(a) and now is :number(b) and b.is_below(a)
    :min_size(_) => size_of(was) is some(a) and size_of(now) is some(b) and a <= b
    :max_size(_) => size_of(was) is some(a) and size_of(now) is some(b) and b <= a
    :whole_number | :one_of(_) | :kind(_) | :required | :locked => false
  }
}

fn size_of(value: Value) -> Size? {
  match value {
    :text(text) => text.char_count()
    :list(entries) => entries.size
    :record(fields) => fields.size
    :null | :bool(_) | :number(_) => none
  }
}

// Returns the path of each field whose change breaks the limit.
pub fn breaches(limit: Limit, lists: [KeyedList], before: Value, after: Value) -> List<List<Text>> {
  var search = Search { limit, lists }
  search.visit(before, after, is_new: false)
  search.found
}

// Follows a limit's pattern down both versions of an item at once.
type Search {
  limit: read Limit,
  lists: [KeyedList],
  path: List<Text> = [],
  found: List<List<Text>> = [],
}

// `is_new` is true below a field or entry that a "*" matches only in `after`. That has no old
// faults to excuse, such as a required field that it never had.
fn Search.visit(edit self, before: read Value?, after: read Value?, is_new: Bool) {
  rule = @limit.rule
  if @path.size == @limit.at.size {
    is_broken = rule.is_broken_by(before, after) or (is_new and not rule.allows(after))
    if is_broken { @found.push(@path) }
    return
  }

  if before == after and not is_new { return }

  wanted = @limit.at[@path.size]
  key = key_at(@lists, @path)
  was = by_name(before, key)
  now = by_name(after, key)
  if not is_wildcard(wanted) {
    // allow(may-not-terminate): each level uses up one name of the limit's pattern.
    @visit_member(wanted, was.get(wanted), now.get(wanted), is_new)
    return
  }

  for name, member in now {
    @visit_member(name, was.get(name), member, not was.has(name))
  }

  // What's removed needn't have its required fields any more, but it can't take a locked one along.
  if rule is :locked {
    for name, member in was {
      if not now.has(name) { @visit_member(name, member, none, is_new) }
    }
  }
}

fn Search.visit_member(
  edit self,
  name: Str,
  before: read Value?,
  after: read Value?,
  is_new: Bool,
) {
  @path.push(name)
  @visit(before, after, is_new)
  _ = @path.pop()
}

fn by_name(parent: read Value?, key: ListKey?) -> Map<Text, read Value> {
  from parent

  var named = Map<Text, read Value>()
  if parent is some(value) {
    for member in members(value, key) { named[member.name] = member.value }
  }

  named
}
