import json { Sample }

data Shape is Json { id: u64, width: F64, tags: List<Text>, note: Text? }

test "JSON is read and written back with its fields in order" {
  source = `{"z":[1,-0.5,"a\"b"],"a":{"on":true,"none":null},"id":18446744073709551615}`
  expect Value.parse(source).text() == source
  expect json.encode(json.decode<Value>(source)) == source
}

test "values are compared by meaning" {
  expect Value.parse(`{"a":1.0,"b":2}`) == Value.parse(`{"b":2e0,"a":1}`)
  expect Value.parse("[1,2]") != Value.parse("[2,1]")
  expect Value.parse("1") != Value.parse(`"1"`)
}

test "a caller's own type survives the trip" (shape: Shape) {
  if shape.width.is_finite() { expect Value.of(shape).decode<Shape>() == shape }
}

test "any JSON reads back as the same value" (sample: Sample) {
  value = Value.parse(sample.tree().json())
  expect Value.parse(value.text()) == value
}

test "bad input is refused" {
  expect Value.parse(each("", "[1,", `{"a":1,"a":2}`)) fails json.Error { .. }
  expect Value.parse("[1e999999999]") fails :too_many_digits
  expect json.decode<Value>("[1e999999999]") fails json.Error { .. }
  expect Value.parse("\{}").decode<Shape>() fails json.Error { .. }
}

const samples: List<Text> = [
  "null",
  "true",
  "false",
  "1",
  "1.0",
  "2",
  `"1"`,
  `""`,
  "[]",
  "[1]",
  "[1,2]",
  "[2,1]",
  "[[1]]",
  "[[2]]",
  "\{}",
  `{"a":1}`,
  `{"b":1}`,
  `{"a":null}`,
  `{"a":1,"b":2}`,
  `{"b":2,"a":1}`,
  `{"a":2,"b":1}`,
  `[{"a":1,"b":[]}]`,
  `[{"b":[],"a":1}]`,
]

test "same gives the answers that == does" {
  values = samples.map(source => Value.parse(source))
  for a in values {
    for b in values { expect same(a, b) == (a == b) }
  }
}
