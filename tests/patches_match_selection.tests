// Applying an item's patch to its original gives just what the selection holds. This tries items of
// any shape, with edits and limits that take no notice of it.
import multiedit { Edit, KeyedList, Limit, Number, Rule, Selection, Value }

type Name = a | b | id
type Odd = null | number(Bool) | text(Name) | list(Odd?, Odd?) | record(Odd?, Odd?, Odd?)
type Route = root | one(Name) | two(Name, Name) | three(Name, Name, Name)
type Move = set(Odd) | put(Odd) | nudge | add(Odd) | remove
type Bound = required | locked | at_most_one | one_entry

const lists: List<KeyedList> = [
  KeyedList { at: ["a"], key: :field("id") },
  KeyedList { at: ["b"], key: :itself },
  KeyedList { at: ["*", "*"], key: :itself },
]

fn value_of(odd: Odd) -> Value {
  match odd {
    :null => :null
    :number(is_one) => :number(Number(if is_one { 1 } else { 2 }))
    :text(name) => :text(name.name)
    :list(first, second) => :list([first, second].filter_map(entry => value_of(try entry)))
    :record(a, b, id) => {
      var fields = Map<Text, Value>()
      for at, field in [a, b, id] {
        if field is some(inner) { fields[Name.all[at].name] = value_of(inner) }
      }

      :record(fields)
    }
  }
}

fn path_of(route: Route) -> List<Text> {
  match route {
    :root => []
    :one(x) => [x.name]
    :two(x, y) => [x.name, y.name]
    :three(x, y, z) => [x.name, y.name, z.name]
  }
}

fn edit_of(route: Route, move: Move) -> Edit {
  path = path_of(route)
  match move {
    :set(odd) => :set(path, value_of(odd))
    :put(odd) => :put(path, value_of(odd))
    :nudge => :nudge(path, Number(1))
    :add(odd) => :add(path, value_of(odd))
    :remove => :remove(path)
  }
}

table rule_of(bound: Bound) -> Rule {
  :required    => :required
  :locked      => :locked
  :at_most_one => :at_most(Number(1))
  :one_entry   => :max_size(1)
}

// Reads a field of one item through a view of just that item.
fn field_in(value: Value, path: [Text]) -> Value? {
  var alone = Selection<Int>.new(lists)
  alone.select(0, value)
  view = try alone.view()
  :shared(found) = (try view.at(path)).status else panic("one item agrees with itself")
  found
}

test "patches give exactly what the selection holds, and it can be selected again" (
  odds: List<(Odd, Odd, Route, Bound)>,
  moves: List<(Route, Move)>,
) {
  var selection = Selection<Text>.new(lists), originals = Map<Text, Value>()
  for at, (a, b, route, bound) in odds.first_items(3) {
    value = value_of(:record(a, b, none))
    limit = Limit { at: path_of(route), rule: rule_of(bound) }
    selection.select("item {at}", value, [limit]) catch _ { continue }
    originals["item {at}"] = value
  }

  for (route, move) in moves {
    wanted = edit_of(route, move)
    patches = selection.apply([wanted]) catch _ { Map() }
    for id, patch in patches {
      originals[id] = patch.applied_to(originals[id])
      found = field_in(originals[id], path_of(route))
      match wanted {
        :set(_, value) | :put(_, value) =>
          expect found == value or (found is none and patch.is_empty())
        :remove(_) => expect found is none
        :nudge(_, _) | :add(_, _) => expect found is not none or patch.is_empty()
      }
    }

    for id, original in originals { expect selection.value(id)?.text() == original.text() }
  }
}
