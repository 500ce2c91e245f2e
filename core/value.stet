// The nested values that get edited, and their way to and from JSON.
import json { Json }
import ./number { Number, NumberError }

// `==` ignores the order of a record's fields, but not of a list's entries.
pub type Value =
  | null
  | bool(Bool)
  | number(Number)
  | text(Text)
  | list(List<Value>)
  | record(Map<Text, Value>)

pub type Kind is Json = null | bool | number | text | list | record

pub Value is StandIn {
  fn stand_in(self) -> json.Tree { @tree() }

  rejection = "has a number with too many digits"

  fn from_stand_in(take tree: json.Tree) -> Value? {
    from_tree(tree) catch _ { return none }
  }
}

pub Value is Json

// Prints as JSON.
pub Value is Shown {
  fn text(self) -> Text { @tree().json() }
}

pub fn Value.parse(source: Str) -> Value fails json.Error | NumberError {
  from_tree(json.parse(source).tree())
}

// Converts one of the caller's own values, by way of its JSON.
pub fn Value.of<T: Json>(original: T) -> Value fails json.Error | NumberError {
  Value.parse(json.encode(original))
}

// The reverse of `of`.
pub fn Value.decode<T: Json + Owned>(self) -> T fails json.Error { json.decode<T>(@text()) }

pub fn Value.kind(self) -> Kind {
  match self {
    :null => :null
    :bool(_) => :bool
    :number(_) => :number
    :text(_) => :text
    :list(_) => :list
    :record(_) => :record
  }
}

// The same as `a == b`. The prover can't see into the `==` of a type that holds a Map of itself, so
// code that has claims about values being equal calls this.
pub fn same(a: Value, b: Value) -> Bool {
  claim result == alike(a, b)

  match a {
    :null => b is :null
    :bool(flag) => b is :bool(other) and flag == other
    :number(number) => b is :number(other) and number == other
    :text(text) => b is :text(other) and text == other
    :list(entries) => {
      :list(others) = b else return false
      if entries.size != others.size { return false }
      for at, entry in entries {
        if not same(entry, others[at]) { return false }
      }

      true
    }
    :record(fields) => {
      :record(others) = b else return false
      if fields.size != others.size { return false }
      for name, field in fields {
        if not same(field, others.get(name) else return false) { return false }
      }

      true
    }
  }
}

pub fn same_field(a: read Value?, b: read Value?) -> Bool {
  claim result == fields_alike(a, b)

  if a is some(x) and b is some(y) { same(x, y) } else { a is none and b is none }
}

fn from_tree(tree: json.Tree) -> Value {
  match tree {
    :null => :null
    :bool(flag) => :bool(flag)
    :number(written) => :number(Number.from_json(written))
    :text(text) => :text(text)
    :list(entries) => :list(entries.map(entry => from_tree(entry)))
    :object(members) => {
      var fields = Map<Text, Value>()
      for at, name in members.names { fields[name] = from_tree(members.values[at]) }
      :record(fields)
    }
  }
}

fn Value.tree(self) -> json.Tree {
  match self {
    :null => :null
    :bool(flag) => :bool(flag)
    :number(number) => :number(number.to_json())
    :text(text) => :text(text)
    :list(entries) => :list(entries.map(entry => entry.tree()))
    :record(fields) => json.from_members(fields.map((name, field) => (name[..], field.tree())))
  }
}

// Whether two values are equal, whatever the order of their records' fields.
pub spec fn alike(a: Value, b: Value) -> Bool {
  match a {
    :list(entries) => b is :list(others)
      and entries.size == others.size
      and every at, entry in entries { alike(entry, others[at]) }
    :record(fields) => b is :record(others)
      and fields.size == others.size
      and every name, field in fields { others.get(name) is some(other) and alike(field, other) }
    :null | :bool(_) | :number(_) | :text(_) => identical(a, b)
  }
}

// The same for fields that may be absent.
pub spec fn fields_alike(a: Value?, b: Value?) -> Bool {
  if a is some(x) and b is some(y) { alike(x, y) } else { a is none and b is none }
}

pub proof fn alike_records(a: Map<Text, Value>, b: Map<Text, Value>, name: Text) {
  require alike(:record(a), :record(b))
  claim fields_alike(a.get(name), b.get(name))

  pigeonhole(a.entry_list(), entry => entry.key, b.entry_list().map(entry => entry.key))
}

pub proof fn alike_both_ways(a: Value, b: Value) {
  require alike(a, b)
  claim alike(b, a)

  if a is :list(xs) and b is :list(ys) {
    prove every at in 0..xs.size { alike(ys[at], xs[at]) } by { alike_both_ways(xs[at], ys[at]) }
  }

  if a is :record(xs) and b is :record(ys) {
    prove every name, field in xs { alike(ys[name], field) } by { alike_both_ways(field, ys[name]) }
    prove every name, _ in ys { xs.has(name) } by { alike_records(xs, ys, name) }
  }
}

pub proof fn alike_in_turn(a: Value, b: Value, c: Value) {
  require alike(a, b), alike(b, c)
  claim alike(a, c)

  if a is :list(xs) and b is :list(ys) and c is :list(zs) {
    prove every at in 0..xs.size { alike(xs[at], zs[at]) } by {
      alike_in_turn(xs[at], ys[at], zs[at])
    }
  }

  if a is :record(xs) and b is :record(ys) and c is :record(zs) {
    prove every name, field in xs { zs.has(name) and alike(field, zs[name]) } by {
      alike_in_turn(field, ys[name], zs[name])
    }
  }
}
