import multiedit { BadKeys, Selection, Value }
import ./support/helpers { field, lists, selected, shown }

fn names(selection: Selection<Int>, path: [Text]) -> Text {
  field(selection, path).children.map(child => child.name()).join(" ")
}

test "fields are shared, mixed or in only some" {
  selection = selected([
    `{"x":1,"y":5,"radius":4,"label":"a"}`,
    `{"y":5.0,"x":2,"radius":4,"label":"b"}`,
    `{"x":1,"y":5}`,
  ])

  expect names(selection, []) == "label radius x y"
  expect shown(selection, ["y"]) == "5"
  expect shown(selection, ["x"]) == "mixed"
  expect shown(selection, ["radius"]) == "4 in 2"
  expect shown(selection, ["label"]) == "mixed in 2"
}

test "a mixed record shows what its fields have in common" {
  selection =
    selected([`{"stroke":{"width":1,"cap":"round"}}`, `{"stroke":{"width":2,"cap":"round"}}`])
  expect shown(selection, ["stroke"]) == "mixed"
  expect shown(selection, ["stroke", "cap"]) == `"round"`
  expect field(selection, ["stroke", "cap"]).path == ["stroke", "cap"]
}

test "null is a value, and a field has a kind only if the items agree on it" {
  selection = selected([`{"stroke":{"width":1},"x":1}`, `{"stroke":null,"x":2}`])
  expect shown(selection, ["stroke"]) == "mixed"
    and shown(selection, ["stroke", "width"]) == "1 in 1"
  expect field(selection, ["stroke"]).kind is none and field(selection, ["x"]).kind == :number
}

test "list entries are lined up by key, in the items' own order" {
  selection = selected([
    `{"effects":[{"id":"shadow","size":2},{"id":"blur","size":1}]}`,
    `{"effects":[{"id":"glow","size":9},{"id":"shadow","size":2}]}`,
  ])

  expect names(selection, ["effects"]) == "glow shadow blur"
  expect shown(selection, ["effects", "shadow", "size"]) == "2"
  expect shown(selection, ["effects", "blur", "size"]) == "1 in 1"
}

test "a list in two orders is mixed, and its entries are shared" {
  selection = selected([`{"tags":["b","a"]}`, `{"tags":["a","b"]}`])
  expect shown(selection, ["tags"]) == "mixed" and shown(selection, ["tags", "b"]) == `"b"`
  expect names(selection, ["tags"]) == "a b"
}

test "a dispute over two entries doesn't move the others" {
  selection = selected([`{"tags":["z","y","b","a"]}`, `{"tags":["y","z"]}`])
  expect names(selection, ["tags"]) == "y z b a"
}

test "a list with no key is shown whole" {
  selection = selected([`{"dash":[4,4],"points":[1]}`, `{"dash":[4,4],"points":[2]}`])
  expect shown(selection, ["dash"]) == "[4,4]" and names(selection, ["dash"]) == ""
  expect shown(selection, ["points"]) == "mixed"
}

test "the view follows the selection" {
  var selection = selected([`{"x":1}`, `{"x":2}`])
  expect selection.deselect(1) == Value.parse(`{"x":2}`) and selection.deselect(1) is none
  expect shown(selection, ["x"]) == "1"
  selection.select(0, Value.parse(`{"x":3}`))
  expect shown(selection, ["x"]) == "3" and selection.size() == 1
  selection.clear()
  expect selection.view() is none
}

test "even a shared record's fields don't show which item came first" {
  sources = [`{"a":1,"b":2}`, `{"b":2,"a":1}`]
  var backward = Selection<Int>.new(lists)
  for id, source in reverse sources { backward.select(id, Value.parse(source)) }
  expect shown(backward, []) == shown(selected(sources), []) and backward.ids() == [0, 1]
}

test "an item whose entries can't be told apart isn't selected" {
  var selection = selected([`{"tags":["a"]}`])
  expect selection.select(0, Value.parse(`{"tags":["b","b"]}`)) fails BadKeys { path: ["tags"] }
  expect shown(selection, ["tags"]) == `["a"]`
}
