// Where an item was outside its limits before a step. Undo may return those fields to just what
// they were, or mending a value couldn't be undone.
import sha256 { Sha256 }
import ./limits { Limit, Rule }
import ./patch { Change, Patch }
import ./paths { KeyedList, child_of, is_wildcard, key_at, members }
import ./positions { positions }
import ./value { Value }

// Covers just the fields that a step's patch writes at, inside or around, since undo changes no
// others.
pub type Faults {
  // The limits that weren't met, by their `at` and their rule's fingerprint.
  unmet: Map<(List<Text>, List<u8>), List<Rule>> = Map(),
  // What each field outside one of them held. It may be the whole item, so this is a digest and not
  // a copy.
  digests: Map<List<Text>, Digest> = Map(),
  missing: Missing = Missing {},
}

// The required fields that weren't there.
data Missing {
  // Those that the patch writes at or inside.
  written: Set<List<Text>> = Set(),
  // Inside what's written whole, a record or a list that lacks any gives the names that it does
  // have. Listing what each lacks would take as much as the records times the limits.
  all_but: Map<List<Text>, Set<Text>> = Map(),
}

fn Missing.has(self, path: [Text]) -> Bool {
  @written.has(path) or any depth, name in path { @all_but.get(path[..depth])?.has(name) == false }
}

fn Missing.is_empty(self) -> Bool { @written.is_empty() and @all_but.is_empty() }

fn Missing.add_all(edit self, other: Missing) {
  @written.add_all(other.written)
  for path, names in other.all_but {
    @all_but.get_or_insert(path, names).retain(name => names.has(name))
  }
}

type Digest = [u8; 32]

pub fn faults_of(item: Value, patch: Patch, limits: [Limit], lists: [KeyedList]) -> Faults {
  var search = Search { lists, limits, changes: patch.changes }
  if not limits.is_empty() {
    search.visit(item, positions(limits.size), positions(patch.changes.size))
  }

  search.faults
}

pub fn Faults.is_empty(self) -> Bool { @unmet.is_empty() }

// Adds those that a later batch of the same step found. Undo goes back to before the step, so a
// field that had a fault already keeps its first one.
pub fn Faults.add_later(edit self, take later: Faults) {
  later.digests.retain((path, _) => not @has_own_fault(path))
  later.missing.written.retain(path => not @has_own_fault(path))
  if later.digests.is_empty() and later.missing.is_empty() { return }

  for path, digest in take later.digests { @digests[path] = digest }
  @missing.add_all(later.missing)
  for index, rules in later.unmet {
    edit known = @unmet.get_or_insert(index, [])
    for rule in rules {
      if not known.any(other => other.is_same_as(rule)) { known.push(rule) }
    }
  }
}

// Whether a fault was found at just this field, as opposed to a name that its holder lacked.
fn Faults.has_own_fault(self, path: [Text]) -> Bool {
  @digests.has(path) or @missing.written.has(path)
}

pub fn Faults.has_limit(self, limit: Limit) -> Bool {
  claim if result { limit.rule is not :locked }

  if limit.rule is :locked { return false }
  @unmet.get(index_of(limit)) is some(rules) and rules.any(rule => rule.is_same_as(limit.rule))
}

// Whether both have a fault at this path, and the same value there.
pub fn Faults.agrees_at(self, other: Faults, path: [Text]) -> Bool {
  (@digests.get(path) is some(own) and other.digests.get(path) is some(theirs) and own == theirs)
    or (@missing.has(path) and other.missing.has(path))
}

fn index_of(limit: Limit) -> (List<Text>, List<u8>) { (limit.at, limit.rule.fingerprint()) }

// Follows all of the limits' patterns at once, as far as they go with the patch.
type Search {
  lists: [KeyedList],
  limits: [Limit],
  changes: [Change],
  path: List<Text> = [],
  // The positions of the limits that are in `faults`.
  noted: Set<Int> = Set(),
  faults: Faults = Faults {},
}

// `reaching` has the positions of the limits whose patterns fit the path so far. `group` has those
// of the changes at or inside the field, or is empty if it's inside one that's written whole.
fn Search.visit(edit self, field: read Value?, reaching: [Int], group: [Int]) {
  depth = @path.size
  var wild = List<Int>(), by_name = Map<Text, List<Int>>()
  for at in reaching {
    match @limits[at].at.get(depth) {
      none => if not @limits[at].rule.allows(field) { @note(at, field) }
      some(name) if is_wildcard(name) => wild.push(at)
      some(name) => by_name.get_or_insert(name, []).push(at)
    }
  }

  if wild.is_empty() and by_name.is_empty() { return }
  is_whole = group.is_empty() or group.any(at => @changes[at].steps.size == depth)
  found = @members_of(field, if is_whole { [] } else { group })
  for name, (member, inner) in found {
    var next = by_name.swap_remove(name) else []
    next.extend(wild)
    if next.is_empty() { continue }
    @path.push(name)

    // allow(may-not-terminate): each level uses up one name of the limits' patterns.
    @visit(member, next, inner)
    _ = @path.pop()
  }

  // These limits name something that isn't there.
  if not is_whole { return }
  for _, unmatched in by_name {
    for at in unmatched {
      Limit { at: pattern, rule } = @limits[at]
      if rule is not :required or pattern[depth..].any(name => is_wildcard(name)) { continue }
      @note_limit(at)
      _ = @faults.missing.all_but.get_or_insert_by(@path, () => Set.of(found.keys()))
    }
  }
}

// The fields or entries to visit next, each with its changes. In what's written whole, that's all
// of them, and `group` is empty.
fn Search.members_of(
  self,
  field: read Value?,
  group: [Int],
) -> Map<Text, (read Value?, List<Int>)> {
  from field

  depth = @path.size
  var found = Map<Text, (read Value?, List<Int>)>()
  if group.is_empty() {
    if field is some(parent) {
      for member in members(parent, key_at(@lists, @path)) {
        found[member.name] = (member.value, [])
      }
    }

    return found
  }

  for at in group {
    step = @changes[at].steps[depth]
    if not found.has(step.name) { found[step.name] = (child_of(field, step), []) }

    found[step.name].1.push(at)
  }

  found
}

fn Search.note(edit self, at: Int, field: read Value?) {
  match field {
    some(value) => _ = @faults.digests.get_or_insert_by(@path, () => digest_of(value))
    none => @faults.missing.written.add(@path)
  }

  @note_limit(at)
}

fn Search.note_limit(edit self, at: Int) {
  if @noted.add(at) {
    @faults.unmet.get_or_insert(index_of(@limits[at]), []).push(@limits[at].rule)
  }
}

fn digest_of(value: Value) -> Digest {
  var hash = Sha256()
  add_value(edit hash, value)
  hash.digest()
}

// Equal values add the same bytes, whatever the order of their records' fields, and no others do.
fn add_value(edit hash: Sha256, value: Value) {
  match value {
    :list(entries) => {
      hash.add("[")
      for entry in entries { add_value(edit hash, entry) }
      hash.add("]")
    }
    :record(fields) => {
      hash.add("\{")
      for name in fields.keys().sorted() {
        hash.add("{name.size}:{name}")

        // allow(may-not-terminate): it goes no deeper than the value.
        add_value(edit hash, fields[name])
      }

      hash.add("}")
    }
    :null | :bool(_) | :number(_) | :text(_) => hash.add("{value},")
  }
}
