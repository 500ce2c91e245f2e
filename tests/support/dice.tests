// Draws items of any shape, and edits that mostly land on their fields. Generated types seldom
// line a path up with an item, so these are drawn from a seed.
import multiedit { Edit, KeyedList, Kind, Limit, Number, Rule, Value }
import random

pub type Dice { rng: random.Rng }

// With so few names, items overlap. "1" is also a number's key and an entry's position.
const names: List<Text> = ["a", "b", "id", "1"]
const numbers: List<Text> = ["-1", "0", "0.5", "1", "2", "10"]

pub fn Dice.new(seed: u32) -> Dice { Dice { rng: random.new(seed) } }

pub fn Dice.below(edit self, count: Int) -> Int { @rng.below(count) }

pub fn Dice.pick<T: Copy + Owned>(edit self, choices: [T]) -> T { choices[@below(choices.size)] }

fn Dice.number(edit self) -> Number { Number.parse(@pick(numbers)) }

pub fn Dice.lists(edit self) -> List<KeyedList> {
  all = [
    KeyedList { at: ["a", "*", "b"], key: :itself },
    KeyedList { at: ["a"], key: :field("id") },
    KeyedList { at: ["b"], key: :itself },
    KeyedList { at: ["*", "a"], key: :field("id") },
    KeyedList { at: ["*"], key: :field("a") },
    KeyedList { at: [], key: :itself },
  ]
  all.filter(_ => @below(3) > 0)
}

pub fn Dice.value(edit self, depth: Int) -> Value {
  match @below(if depth == 0 { 6 } else { 12 }) {
    0 => @pick([Value.null, :null, :bool(true)])
    1 | 2 => :text(@pick(names + ["éé"]))
    3..=5 => :number(@number())
    6 => :list(List.filled_by(@below(4), _ => @value(0)))
    7 | 8 => :list(List.filled_by(@below(3), _ => @record(depth, @below(8) > 0)))
    else => @record(depth, @below(2) == 0)
  }
}

pub fn Dice.record(edit self, depth: Int, has_id: Bool) -> Value {
  var fields = Map<Text, Value>()
  for _ in 0..@below(4) { fields[@pick(names)] = @value(max(depth - 1, 0)) }
  if has_id { fields["id"] = :text(@pick(names)) }
  :record(fields)
}

// One of the known paths, or a step below one.
pub fn Dice.path(edit self, known: [List<Text>]) -> List<Text> {
  path = @pick(known)
  if @below(4) == 0 or (path.is_empty() and @below(8) > 0) { path + [@pick(names)] } else { path }
}

pub fn Dice.edit_for(edit self, known: [List<Text>]) -> Edit {
  path = @path(known)
  match @below(6) {
    0 => :set(path, @value(1))
    1 => :put(path, @value(1))
    2 => :nudge(path, @number())
    3 => :remove(path)
    else => {
      entry = if @below(2) == 0 { @value(0) } else { @record(1, true) }
      :add(if @below(2) == 0 { path } else { [@pick(names)] }, entry)
    }
  }
}

pub fn Dice.limit(edit self, known: [List<Text>]) -> Limit {
  at = @path(known).map(name => if @below(3) == 0 { Text("*") } else { name })
  rule: Rule = match @below(10) {
    0 => :at_least(@number())
    1 => :at_most(@number())
    2 => :whole_number
    3 => :min_size(@below(4))
    4 => :max_size(@below(3))
    5 => :one_of(List.filled_by(6, _ => @value(0)))
    6 => :kind(@pick(Kind.all))
    7 => :locked
    else => :required
  }

  Limit { at, rule }
}

// A limit with the same rule, which covers those fields and perhaps more.
pub fn Dice.overlapping(edit self, limit: Limit) -> Limit {
  Limit { ..limit, at: limit.at.map(name => if @below(3) == 0 { Text("*") } else { name }) }
}
