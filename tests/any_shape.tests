// Runs a Selection beside the model in support/plain.tests, on items of any shape.
import multiedit { Conflict, Edit, Limit, Patch, Problem, Reason, Selection, Value }
import ./support/dice { Dice }
import ./support/plain { Plain, check_row, is_within, names_below }

type Session {
  dice: Dice,
  plain: Plain,
  selection: Selection<Int>,
  items: Map<Int, Value> = Map(),
  limits: Map<Int, List<Limit>> = Map(),
  // What has come up so far, to show that the draws reach every rule.
  seen: Set<Text> = Set(),
}

// What the model says of one item and a batch. If `any_one`, just one of the problems is reported.
data Verdict { value: Value, problems: List<Problem> = [], any_one: Bool = false }

fn played(seed: u32) -> Session {
  var dice = Dice(seed)
  lists = dice.lists()
  var session = Session { dice, plain: Plain { lists }, selection: Selection<Int>.new(lists) }
  for step in 0..16 {
    match if step < 3 { 0 } else { session.dice.below(12) } {
      0 | 1 => session.select()
      2 => session.deselect()
      else => session.apply()
    }

    expect session.selection.ids() == session.items.keys().sorted()
    for id, item in session.items { expect session.selection.value(id) == item }
    session.check_view()
  }

  session
}

fn Session.check_view(edit self) {
  view = @selection.view() else {
    expect @items.is_empty()
    return
  }

  check_row(view, [], @items.values().map(item => @plain.fields(item)))
  for path in @known_paths() {
    is_held = @items.any((_, item) => @plain.fields(item).has(path))
    expect view.at(path)?.path == if is_held { some(path) } else { none }
    if @items.size > 1 and path.size > 1 and view.at(path) is some(row) {
      @seen.add(case_of("{row.status}"))
    }
  }
}

fn Session.known_paths(self) -> List<List<Text>> {
  [List<Text>()] + @items.values().flat_map(item => @plain.fields(item, positions: true).keys())
}

fn Session.select(edit self) {
  id = @dice.below(4)
  value = @drawn_item()
  bad_lists = @plain.bad_lists(value)
  known = @plain.fields(value, positions: true).keys()
  var limits = List.filled_by(@dice.below(5), _ => @dice.limit(known))
  if not limits.is_empty() and @dice.below(2) == 0 {
    limits.push(@dice.overlapping(@dice.pick(limits)))
  }

  @selection.select(id, value, limits) catch bad {
    expect bad_lists.has(bad.path)
    return
  }

  expect bad_lists.is_empty()
  @items[id] = value
  @limits[id] = limits
}

// Half are an edit away from another item, so that some fields are shared.
fn Session.drawn_item(edit self) -> Value {
  if @items.is_empty() or @dice.below(2) == 0 { return @dice.record(3, false) }
  other = @dice.pick(@items.values())
  wanted = @dice.edit_for(@plain.fields(other).keys())
  if @plain.outcome(other, wanted) is :made(value) { value } else { other }
}

fn Session.deselect(edit self) {
  id = @dice.below(4)
  expect @selection.deselect(id) == @items.swap_remove(id)
}

fn Session.verdict(self, id: Int, edits: [Edit], edit reached: Set<Int>) -> Verdict {
  var value = @items[id]
  for at, wanted in edits {
    match @plain.outcome(value, wanted) {
      :missed => continue
      :made(next) => value = next
      :refused(reason) => return Verdict {
        value,
        problems: [Problem { path: wanted.path(), reason }],
      }
    }

    reached.add(at)
  }

  bad_lists = @plain.bad_lists(value).map(path => Problem { path, reason: :bad_keys })
  if not bad_lists.is_empty() { return Verdict { value, problems: bad_lists, any_one: true } }

  var problems = List<Problem>()
  for limit in @limits[id] {
    for path in @plain.breaches(limit, @items[id], value) {
      problems.push_unique(Problem { path, reason: :limit(limit.rule) })
    }
  }

  Verdict { value, problems }
}

fn Verdict.check(self, reported: [Problem]) {
  if @any_one {
    expect reported is [problem] and @problems.has(problem)
  } else {
    expect reported.map(problem => "{problem}").sorted()
      == @problems.map(problem => "{problem}").sorted()
  }
}

fn Session.apply(edit self) {
  known = @known_paths()
  edits = List.filled_by(@dice.pick([1, 1, 1, 2, 3]), _ => @dice.edit_for(known))
  ids = @items.keys().sorted()
  var reached = Set<Int>(), verdicts = Map<Int, Verdict>()
  for id in ids { verdicts[id] = @verdict(id, edits, edit reached) }
  offenders = ids.filter(id => not verdicts[id].problems.is_empty())
  missed = List.filled_by(edits.size, at => at).first_where(at => not reached.has(at))

  patches = @selection.apply(edits) catch refusal {
    match refusal {
      :offenders(named) => {
        expect named.map(offender => offender.id) == offenders and named.size > 0
        for offender in named {
          verdicts[offender.id].check(offender.problems)
          for problem in offender.problems { @seen.add(name_of(problem.reason)) }
        }
      }
      :no_such_field(path) => {
        expect offenders.is_empty() and missed is some(at) and edits[at].path() == path
        @seen.add("no_such_field")
      }
    }

    return
  }

  expect offenders.is_empty() and missed is none and patches.keys() == ids
  for id in ids {
    expect patches[id].applied_to(@items[id]) == verdicts[id].value
    expect patches[id].is_empty() == (verdicts[id].value == @items[id])
    if edits is [wanted] and not patches[id].is_empty() { @seen.add(case_of("{wanted}")) }

    @check_late_patch(patches[id], edits, @items[id], verdicts[id].value)
    @check_lost_places(patches[id], @items[id])
    @items[id] = verdicts[id].value
  }
}

// Someone else edits another field of the original before the patch gets to it. Both changes stay.
fn Session.check_late_patch(edit self, patch: Patch, edits: [Edit], original: Value, ours: Value) {
  targets = edits.map(wanted => @plain.target(wanted))
  other: Edit = if edits[0] is :add(path, _) {
    :add(path, if @dice.below(2) == 0 { @dice.value(0) } else { @dice.record(1, true) })
  } else {
    @dice.edit_for(@plain.fields(original).keys())
  }

  if not is_apart(@plain.target(other), targets) { return }
  :made(theirs) = @plain.outcome(original, other) else return
  if not @plain.bad_lists(theirs).is_empty() { return }

  merged = @plain.fields(patch.applied_to(theirs))
  our_fields = @plain.fields(ours)
  their_fields = @plain.fields(theirs)
  for path in merged.keys() + our_fields.keys() + their_fields.keys() {
    if is_apart(path, targets) { expect merged.get(path) == their_fields.get(path) }
    if targets.any(target => is_within(path, target)) {
      expect merged.get(path) == our_fields.get(path)
    }
  }

  makes_list = patch.changes.any(change => change.action is :add(_))
  if makes_list and other is :add(_, _) { @seen.add("two new lists") }
}

// Someone else turns a record on the patch's way into a list of the same things, or the reverse.
fn Session.check_lost_places(edit self, patch: Patch, original: Value) {
  path = patch.changes.first()?.path() else return
  fields = @plain.fields(original)
  for above, holder in fields {
    if above == path or not is_within(path, above) { continue }
    other_kind: Value = match holder {
      :record(inner) => :list(inner.values())
      :list(_) =>
        :record(Map.of(names_below(fields, above), name => (name, fields[above + [name]])))
      else => continue
    }

    :made(theirs) = @plain.outcome(original, :set(above, other_kind)) else continue
    expect patch.applied_to(theirs) fails Conflict { misfit: :no_place, .. }
    @seen.add("lost {holder.kind().name}")
  }
}

fn is_apart(path: [Text], others: [List<Text>]) -> Bool {
  not others.any(other => is_within(path, other) or is_within(other, path))
}

fn name_of(reason: Reason) -> Text {
  match reason {
    :limit(:at_least(_)) => "at_least"
    :limit(:at_most(_)) => "at_most"
    :limit(:whole_number) => "whole_number"
    :limit(:min_size(_)) => "min_size"
    :limit(:max_size(_)) => "max_size"
    :limit(:one_of(_)) => "one_of"
    :limit(:kind(_)) => "kind"
    :limit(:required) => "required"
    :limit(:locked) => "locked"
    else => case_of("{reason}")
  }
}

fn case_of(printed: Str) -> Text { printed.trim_prefix(":").cut('(').0 }

test "a Selection agrees with the model on items of any shape" (seed: u32) { _ = played(seed) }

test "three hundred sessions make every edit, and meet every refusal and status" {
  var seen = Set<Text>()
  for seed in 0..300 { seen.add_all(played(u32(seed)).seen) }
  expect seen == Set.of([
    Text("set"),
    "put",
    "nudge",
    "add",
    "remove",
    "no_such_field",
    "not_a_number",
    "not_a_keyed_list",
    "bad_keys",
    "key_changed",
    "not_removable",
    "at_least",
    "at_most",
    "whole_number",
    "min_size",
    "max_size",
    "one_of",
    "kind",
    "required",
    "locked",
    "shared",
    "mixed",
    "partial",
    "two new lists",
    "lost list",
    "lost record",
  ])
}
