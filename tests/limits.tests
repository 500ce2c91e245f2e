import multiedit { Edit, Limit, Number, Rule, Selection, Value }
import ./support/helpers { batch_refusal, edited, lists }

fn at_most(name: Text, high: Int) -> Limit { Limit { at: [name], rule: :at_most(Number(high)) } }

fn outcome(source: Str, at: [Text], rule: Rule, edits: [Edit]) -> Text {
  var selection = Selection<Int>.new(lists)
  selection.select(0, Value.parse(source), [Limit { at, rule }])
  batch_refusal(selection, edits).trim_prefix("0: ")
}

fn changing(before: Str, rule: Rule, after: Str) -> Text {
  outcome("\{\"x\":{before}}", ["x"], rule, [:set(["x"], Value.parse(after))])
}

test "an edit that breaks any item's own limits changes none, and names each offender" {
  var selection = Selection<Int>.new()
  selection.select(3, Value.parse(`{"x":5,"y":5}`), [at_most("x", 5), at_most("y", 5)])
  selection.select(2, Value.parse(`{"x":90,"y":0}`))
  selection.select(1, Value.parse(`{"x":9,"y":0}`), [at_most("x", 10)])
  expect batch_refusal(selection, [:nudge(["x"], Number(2)), :nudge(["y"], Number(2))])
    == "1: x must be at most 10; 3: x must be at most 5; 3: y must be at most 5"
  expect batch_refusal(selection, [:nudge(["x"], Number(1))]) == "3: x must be at most 5"

  // Only where the edits end up matters.
  expect edited(selection, [:nudge(["x"], Number(2)), :nudge(["x"], Number(-3))])
    == `{"x":8,"y":0} {"x":89,"y":0} {"x":4,"y":5}`
}

test "a number may reach its limit, but not pass it or stop being a number" {
  expect changing("5", each(Rule.at_least(Number(0)), :at_most(Number(0))), "0") == "accepted"
  expect changing("0", :at_least(Number(0)), each("-1e-30", `"1"`, "null"))
    == "x must be at least 0"
  expect changing("0", :at_most(Number(0)), each("1e-30", `"-1"`, "null")) == "x must be at most 0"
  expect changing("1", :whole_number, "2.0") == "accepted"
  expect changing("1", :whole_number, each("2.5", "true")) == "x must be a whole number"
}

test "a size counts code points, entries or fields" {
  two = each(`"éé"`, "[1,1]", `{"a":1,"b":1}`)
  expect changing("null", each(Rule.min_size(2), :max_size(2)), two) == "accepted"
  expect changing("null", :max_size(1), two) == "x must have a size of at most 1"
  expect changing("null", :min_size(3), two) == "x must have a size of at least 3"
  expect changing("[]", :max_size(9), "1") == "x must have a size of at most 9"
}

test "a field can be held to some choices, or to a kind" {
  caps = Rule.one_of([:text("butt"), :text("round")])
  expect changing(`"butt"`, caps, `"round"`) == "accepted"
  expect changing(`"butt"`, caps, `"oval"`) == `x must be one of ["butt","round"]`
  expect changing("true", :kind(:bool), "false") == "accepted"
  expect changing("true", :kind(:bool), "0") == "x must be of the kind bool"
}

test "a field that's already outside its limit can stay or come closer, but not get worse" {
  expect changing("20", :at_most(Number(10)), each("20", "15")) == "accepted"
  expect changing("20", :at_most(Number(10)), "21") == "x must be at most 10"
  expect changing("0", :at_least(Number(10)), "5") == "accepted"
  expect changing("0", :at_least(Number(10)), "-1") == "x must be at least 10"
  expect changing("[1,2,3]", :max_size(1), each("[1,2]", "[4,5,6]")) == "accepted"
  expect changing("[1,2,3]", :max_size(1), "[1,2,3,4]") == "x must have a size of at most 1"
  expect changing("0.5", :whole_number, "1.5") == "x must be a whole number"
  expect outcome("\{}", ["x"], :required, [:put(["y"], :null)]) == "accepted"
}

test "a limit can't be dodged by replacing or removing what holds its field" {
  source = `{"stroke":{"width":1}}`
  at: List<Text> = ["stroke", "width"]
  wide = Edit.set(["stroke"], Value.parse(`{"width":9}`))
  gone = each(Edit.remove(at), :remove(["stroke"]), :set([], :null))
  expect outcome(source, at, :at_most(Number(5)), [wide]) == "stroke.width must be at most 5"
  expect outcome(source, at, :locked, [each(wide, gone)]) == "stroke.width is locked"
  expect outcome(source, at, :required, [gone]) == "stroke.width is required"
  expect outcome(source, at, :at_most(Number(5)), [gone]) == "accepted"
}

test "a * covers every entry, even a new one" {
  source = `{"effects":[{"id":"a","size":1},{"id":"old","size":50}]}`
  at: List<Text> = ["effects", "*", "size"]
  large = Edit.add(["effects"], Value.parse(`{"id":"b","size":9}`))
  bare = Edit.add(["effects"], Value.parse(`{"id":"b"}`))
  expect outcome(source, at, :at_most(Number(5)), [large]) == "effects.b.size must be at most 5"
  expect outcome(source, at, :required, [bare]) == "effects.b.size is required"
  expect outcome(source, at, :required, [:remove(["effects", "a"])]) == "accepted"
  expect outcome(source, at, :locked, [:remove(["effects", "a"])]) == "effects.a.size is locked"
}

test "a limit reaches into a list with no key" {
  dash = Edit.set(["dash"], Value.parse("[4,-1]"))
  expect outcome(`{"dash":[4]}`, ["dash", each("*", "1")], :at_least(Number(0)), [dash])
    == "dash.1 must be at least 0"
}

fn refusal_under(source: Str, limits: [Limit], edits: [Edit]) -> Text {
  var selection = Selection<Int>.new(lists)
  selection.select(0, Value.parse(source), limits)
  batch_refusal(selection, edits)
}

test "a problem that two limits share is named once, and different limits are both named" {
  blur: List<Text> = ["effects", "shadow", "blur"]
  limits = [
    Limit { at: ["effects", "*", "blur"], rule: :at_least(Number(0)) },
    Limit { at: blur, rule: :at_least(Number(0)) },
    Limit { at: blur, rule: :at_least(Number(1)) },
  ]
  expect refusal_under(`{"effects":[{"id":"shadow","blur":1}]}`, limits, [:nudge(blur, Number(-2))])
    == "0: effects.shadow.blur must be at least 0; 0: effects.shadow.blur must be at least 1"
}

test "choices that differ only in the order of a record's fields are the same reason" {
  limits = [`{"a":1,"b":2}`, `{"b":2,"a":1}`, `{"a":2,"b":1}`].map(choice => Limit {
    at: ["x"],
    rule: :one_of([Value.parse(choice)]),
  })

  expect refusal_under(`{"x":1}`, limits, [:set(["x"], :null)])
    == `0: x must be one of [{"a":1,"b":2}]; 0: x must be one of [{"a":2,"b":1}]`
}

test "limits that are spelled with the same digits are still different" {
  limits = [12, 21, 12].map(high => at_most("x", high))
  expect refusal_under(`{"x":1}`, limits, [:set(["x"], Value.of(30))])
    == "0: x must be at most 12; 0: x must be at most 21"
}

test "the same choices in another order are another reason" {
  a_first = Rule.one_of([:text("a"), :text("b")])
  limits = [
    Limit { at: ["cap"], rule: a_first },
    Limit { at: ["*"], rule: :one_of([:text("b"), :text("a")]) },
    Limit { at: ["*"], rule: a_first },
  ]
  expect refusal_under(`{"cap":"a"}`, limits, [:set(["cap"], :text("c"))])
    == `0: cap must be one of ["a","b"]; 0: cap must be one of ["b","a"]`
}
