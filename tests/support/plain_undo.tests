// A slow model of undo, written from README.md and NOTES.md. It keeps whole copies, and takes from
// the package only the batch's own patch, to know where that wrote.
import multiedit { Edit, Limit, Patch, Problem, Value }
import ./plain { Plain, is_inside, names_below, parent_of }

// What one step did to one item, and the limits that it had.
pub data Past { plain: Plain, before: Value, after: Value, patch: Patch, limits: List<Limit> }

// The fields and entries that the patch wrote whole, leaving out any that's inside another.
fn Past.written(self) -> List<List<Text>> {
  paths = Set.of(@patch.changes.map(change => change.path())).keys()
  paths.filter(path => not paths.any(outer => is_inside(path, outer)))
}

// Returns none if the undo doesn't fit the item.
pub fn Past.undone(self, item: Value) -> Value? {
  was = @plain.fields(@before)
  var value = item, displaced = List<List<Text>>()
  for path in @written() {
    if path.is_empty() { return @before }
    list = parent_of(path)
    actions = @patch.changes.filter(change => change.path() == path).map(change => change.action)
    is_made = was.get(list) is none | some(:null)
    if not list.is_empty() and not @has_kinds(value, parent_of(list)) { return none }
    if is_made and @plain.fields(value).get(list) is none | some(:null) { continue }
    if not @has_kinds(value, list) { return none }

    if not was.has(path) {
      if actions != [:make_list] { value = @edited(value, :remove(path)) }
    } else if was[list] is :list(_) and actions.has(:remove) {
      displaced.push(path)
      if @plain.fields(@after).has(path) { value = @edited(value, :remove(path)) }
    } else {
      value = @edited(value, :put(path, was[path]))
    }

    if is_made and @plain.fields(value)[list] == :list([]) {
      value = @edited(value, if was.has(list) { :set(list, :null) } else { :remove(list) })
    }
  }

  for path, entry in was {
    if displaced.has(path) { value = @restored(value, path, entry) }
  }

  value
}

// Whether the item has the same kinds as the step's result, from its top down to `path`.
fn Past.has_kinds(self, item: Value, path: [Text]) -> Bool {
  now = @plain.fields(item)
  then = @plain.fields(@after)
  every size in 0..=path.size { now.get(path[..size])?.kind() == then[path[..size]].kind() }
}

fn Past.edited(self, item: Value, wanted: Edit) -> Value {
  match @plain.outcome(item, wanted) {
    :made(next) => next
    :missed => item
    :refused(reason) => panic("{reason}")
  }
}

fn Past.restored(self, item: Value, path: [Text], entry: Value) -> Value {
  now = @plain.fields(item)
  if now.has(path) { return item }

  list = parent_of(path)
  old_names = names_below(@plain.fields(@before), list)
  names = names_below(now, list)
  ahead = old_names[..old_names.find(path[list.size]) else panic("it was in the list")]
  at = (ahead.filter_map(name => names.find(name)).last() else -1) + 1
  :list(entries) = now[list] else panic("its kind was checked")
  @edited(item, :set(list, :list(entries[..at] + [entry] + entries[at..])))
}

// The limits that an undo or a redo would break. `let_off` gets those that the exception covers.
pub fn Past.problems(
  self,
  limits: [Limit],
  item: Value,
  result: Value,
  is_undo: Bool,
  edit let_off: List<Problem>,
) -> List<Problem> {
  was = @plain.fields(@before, positions: true)
  now = @plain.fields(result, positions: true)
  var problems = List<Problem>()
  for limit in limits {
    for path in @plain.breaches(limit, item, result) {
      problem = Problem { path, reason: :limit(limit.rule) }
      if is_undo
          and @limits.has(limit)
          and limit.rule != :locked
          and now.get(path) == was.get(path) {
        let_off.push(problem)
      } else {
        problems.push_unique(problem)
      }
    }
  }

  problems
}
