// Runs a Selection beside a plain model, which edits ordinary records of one fixed shape and knows
// nothing of paths, keys or patches.
import json { Json }
import multiedit { Edit, Field, Limit, Number, Selection, Status, Value }
import random
import ./support/helpers { lists }

// With so few of each, generated items and edits often overlap.
type Id = Int where 0 <= it <= 3
type Small = Int where -2 <= it <= 2
type Name is Json = a | b | c

data Effect is Json { id: Name, size: Int }
data Shape is Json { x: Int?, tags: List<Name>?, effects: List<Effect> }
data Bounds { max_x: Small?, min_size: Small?, has_one_tag: Bool }
data Item { shape: Shape, bounds: Bounds }
data Sketch { x: Small?, tags: List<Name>?, effects: List<(Name, Small)>, bounds: Bounds }

type Move =
  | set_x(Small)
  | put_x(Small)
  | nudge_x(Small)
  | remove_x
  | add_tag(Name)
  | remove_tag(Name)
  | add_effect(Name, Small)
  | nudge_size(Name, Small)
  | remove_effect(Name)

type Step = select(Id, Sketch) | deselect(Id) | apply(Move, Move?)

fn item_of(sketch: Sketch) -> Item {
  effects = Map.of_pairs(sketch.effects).map((id, size) => Effect { id, size })
  tags = sketch.tags.map(names => Set.of(names).keys())
  Item { shape: Shape { x: sketch.x.map(x => Int(x)), tags, effects }, bounds: sketch.bounds }
}

fn select(edit selection: Selection<Int>, id: Int, item: Item) {
  var limits = List<Limit>()
  if item.bounds.max_x is some(high) {
    limits.push(Limit { at: ["x"], rule: :at_most(Number(high)) })
  }

  if item.bounds.min_size is some(low) {
    limits.push(Limit { at: ["effects", "*", "size"], rule: :at_least(Number(low)) })
  }

  if item.bounds.has_one_tag { limits.push(Limit { at: ["tags"], rule: :max_size(1) }) }
  selection.select(id, Value.of(item.shape), limits)
}

fn edit_of(move: Move) -> Edit {
  match move {
    :set_x(x) => :set(["x"], :number(Number(x)))
    :put_x(x) => :put(["x"], :number(Number(x)))
    :nudge_x(amount) => :nudge(["x"], Number(amount))
    :remove_x => :remove(["x"])
    :add_tag(tag) => :add(["tags"], Value.of(tag))
    :remove_tag(tag) => :remove(["tags", tag.name])
    :add_effect(id, size) => :add(["effects"], Value.of(Effect { id, size }))
    :nudge_size(id, amount) => :nudge(["effects", id.name, "size"], Number(amount))
    :remove_effect(id) => :remove(["effects", id.name])
  }
}

fn Shape.tag_list(self) -> List<Name> { @tags else [] }

fn Shape.size_of(self, id: Name) -> Int? { @effects.first_where(effect => effect.id == id)?.size }

// Returns false if the shape has nothing for the move to act on.
fn Shape.make(edit self, move: Move) -> Bool {
  match move {
    :set_x(x) => if @x is none { return false } else { @x = x }
    :put_x(x) => @x = x
    :nudge_x(amount) => @x = (@x else return false) + amount
    :remove_x => if @x is none { return false } else { @x = none }
    :add_tag(tag) => if not @tag_list().has(tag) { @tags = @tag_list() + [tag] }
    :remove_tag(tag) => {
      if not @tag_list().has(tag) { return false }
      @tags = @tag_list().filter(other => other != tag)
    }
    :add_effect(id, size) => if @size_of(id) is none { @effects.push(Effect { id, size }) }
    :nudge_size(id, amount) => {
      edit effect = @effects.first_where(other => other.id == id) else return false
      effect.size += amount
    }
    :remove_effect(id) => {
      if @size_of(id) is none { return false }
      @effects.retain(effect => effect.id != id)
    }
  }

  true
}

// A field may be as far outside its limit as it was, and no further.
fn offends(item: Item, after: Shape) -> Bool {
  before = item.shape
  if item.bounds.max_x is some(high) and after.x is some(x) and x > max(high, before.x else high) {
    return true
  }

  if item.bounds.has_one_tag and after.tag_list().size > max(1, before.tag_list().size) {
    return true
  }

  low = item.bounds.min_size else return false
  after.effects.any(effect => effect.size < min(low, before.size_of(effect.id) else low))
}

fn check_apply(edit selection: Selection<Int>, edit model: Map<Int, Item>, moves: [Move]) {
  var after = model, reached = Set<Int>()
  ids = model.keys().sorted()
  for id in ids {
    for at, move in moves {
      if after[id].shape.make(move) { reached.add(at) }
    }
  }

  offenders = ids.filter(id => offends(model[id], after[id].shape))
  edits = moves.map(move => edit_of(move))
  patches = selection.apply(edits) catch refusal {
    match refusal {
      :offenders(named) => expect named.map(offender => offender.id) == offenders and named.size > 0
      :no_such_field(_) => expect offenders.is_empty() and reached.size < moves.size
    }

    return
  }

  expect offenders.is_empty() and reached.size == moves.size and patches.keys() == ids
  for id in ids {
    expect patches[id].applied_to(Value.of(model[id].shape)).decode<Shape>() == after[id].shape
  }

  model = after
}

// Every field of a shape, by its path.
fn fields_of(shape: Shape) -> Map<Text, Value> {
  var fields = Map.of_pairs([(Text(""), Value.of(shape)), ("effects", Value.of(shape.effects))])
  if shape.x is some(x) { fields["x"] = Value.of(x) }
  if shape.tags is some(tags) { fields["tags"] = Value.of(tags) }
  for tag in shape.tag_list() { fields["tags.{tag.name}"] = Value.of(tag) }
  for effect in shape.effects {
    fields["effects.{effect.id.name}"] = Value.of(effect)
    fields["effects.{effect.id.name}.id"] = Value.of(effect.id)
    fields["effects.{effect.id.name}.size"] = Value.of(effect.size)
  }

  fields
}

fn expected_rows(model: Map<Int, Item>) -> Map<Text, (Status, Int)> {
  var held = Map<Text, List<Value>>(), rows = Map<Text, (Status, Int)>()
  for _, item in model {
    for path, value in fields_of(item.shape) { held.get_or_insert(path, []).push(value) }
  }

  for path, values in held {
    common: Value? = if values.count(value => value != values[0]) == 0 { values[0] } else { none }
    status: Status = match common {
      _ if values.size != model.size => :partial(common)
      some(value) => :shared(value)
      none => :mixed
    }

    rows[path] = (status, values.size)
  }

  rows
}

fn add_rows(field: Field, edit rows: Map<Text, (Status, Int)>) {
  expect rows.put(field.path.join("."), (field.status, field.holders)) is none
  for child in field.children { add_rows(child, edit rows) }
}

test "a Selection agrees with the model" (first: Sketch, second: Sketch, steps: List<Step>) {
  var selection = Selection<Int>.new(lists), model = Map<Int, Item>()
  start: List<Step> = [:select(2, first), :select(1, second)]
  for step in start + steps {
    match step {
      :select(id, sketch) => {
        model[id] = item_of(sketch)
        select(edit selection, id, model[id])
      }
      :deselect(id) => expect (selection.deselect(id) is none) == (model.swap_remove(id) is none)
      :apply(move, none) => check_apply(edit selection, edit model, [move])
      :apply(move, some(next)) => check_apply(edit selection, edit model, [move, next])
    }

    expect selection.ids() == model.keys().sorted()
    for id, item in model { expect selection.value(id) == Value.of(item.shape) }

    var rows = Map<Text, (Status, Int)>()
    if selection.view() is some(view) { add_rows(view, edit rows) }
    expect rows == expected_rows(model)
  }
}

test "the view depends on neither the items' order nor their ids" (
  sketches: List<Sketch>,
  seed: u8,
) {
  var shuffled = sketches, rng = random.new(seed)
  rng.shuffle(edit shuffled)
  var one = Selection<Int>.new(lists), other = Selection<Int>.new(lists)
  for id, sketch in sketches { select(edit one, id, item_of(sketch)) }
  for id, sketch in reverse shuffled { select(edit other, id, item_of(sketch)) }
  expect one.view() == other.view()
}
