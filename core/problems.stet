// Why an item can't take an edit, an undo or a redo, and the checks that find that out.
part proofs/problems, specs/problems

import ./difference { Difference, difference_of }
import ./limits { Limit, Rule, alike_keeps_limit, breaches }
import ./patch { Misfit }
import ./paths {
  KeyedList, alike_bad_list, alike_well_keyed, find_bad_keys, has_bad_list, is_well_keyed,
  path_text,
}
import ./value { Value, alike, alike_both_ways }

// Something that stands in the way, at one field of an item.
pub data Problem { path: List<Text>, reason: Reason }

pub type Reason =
  | limit(Rule)
  | not_a_number
  | too_many_digits
  | not_a_keyed_list
  | bad_keys
  | key_changed
  | not_removable
  // The record or keyed list that an undo or a redo writes into is gone.
  | no_place

pub Problem is Shown {
  fn text(self) -> Text {
    complaint: Text = match @reason {
      :limit(rule) => "{rule}"
      :not_a_number => "isn't a number"
      :too_many_digits => "would have too many digits"
      :not_a_keyed_list => "isn't a keyed list"
      :bad_keys => "needs a key of its own for each entry"
      :key_changed => Misfit.key_changed.text()
      :not_removable => "can't be removed"
      :no_place => Misfit.no_place.text()
    }

    "{path_text(@path)} {complaint}"
  }
}

// A list with bad keys, or else the broken limits.
pub fn problems_of(
  edited: Value,
  original: Value,
  limits: [Limit],
  lists: [KeyedList],
) -> List<Problem> {
  if find_bad_keys(edited, lists) is some(path) { return [Problem { path, reason: :bad_keys }] }
  broken_limits(limits, lists, original, edited)
}

// Whether `problems_of` would be empty. This builds none, and stops at the first limit that's
// broken.
pub fn has_no_problems(
  edited: Value,
  original: Value,
  limits: [Limit],
  lists: [KeyedList],
) -> Bool {
  claim if result { lists_problems([], limits, lists, original, edited) }

  if find_bad_keys(edited, lists) is not none { return false }
  change = difference_under(limits, lists, original, edited)
  limits.all(limit => breaches(limit, lists, change).is_empty())
}

pub fn broken_limits(
  limits: [Limit],
  lists: [KeyedList],
  before: Value,
  after: Value,
) -> List<Problem> {
  claim lists_broken_limits(result, limits, lists, before, after)

  change = difference_under(limits, lists, before, after)
  var problems = List<Problem>(), by_rule = ByRule()
  for limit in limits {
    add_once(edit problems, edit by_rule, limit.rule, breaches(limit, lists, change))
  }

  problems
}

// What has changed in an item, as deep as any of its limits goes.
pub fn difference_under(
  limits: [Limit],
  lists: [KeyedList],
  before: Value,
  after: Value,
) -> Difference {
  from before, after

  difference_of(before, after, lists, [], limits.map(limit => limit.at.size).max() else 0)
}

// Where to find the problems, by their rule's fingerprint and then their path. Searching all of an
// item's problems for each new one would be quadratic.
pub type ByRule = Map<List<u8>, Map<List<Text>, List<Size>>>

// Each problem gets its own copy of the rule, which may be large. So only give this the paths that
// are to be reported.
pub fn add_once(
  edit problems: List<Problem>,
  edit by_rule: ByRule,
  rule: Rule,
  paths: [List<Text>],
) {
  spec before = old problems

  claim problems.size >= before.size
    and every at, problem in before { identical(problems[at], problem) }

  claim every at in before.size..problems.size {
    paths.has(problems[at].path) and problems[at].reason is :limit(own) and identical(own, rule)
  }

  claim every path in paths {
    any problem in problems { problem.path == path and gives_rule_like(problem, rule) }
  }

  if paths.is_empty() { return }
  edit positions = by_rule.get_or_insert(rule.fingerprint(), Map())
  for path in paths {
    edit earlier = positions.get_or_insert(path, [])
    if earlier.any(at => problems[at].is_about(path, rule)) { continue }
    earlier.push(problems.size)
    problems.push(Problem { path, reason: :limit(rule) })
  }
}

fn Problem.is_about(self, path: [Text], rule: Rule) -> Bool {
  @path == path and @reason is :limit(own) and own.is_same_as(rule)
}
