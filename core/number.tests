fn sum(a: Str, b: Str) -> Text { Number.parse(a).plus(Number.parse(b)).text() }

test "a number has one spelling" {
  expect Number.parse(each("120", "120.0", "1.2e2", "1.20E+2", "12000e-2", "0.012e4"))
    == Number(120)
  expect Number.parse(each("0", "-0", "0.00", "0e99999999999999999999")) == Number(0)
  expect Number.parse("-25e-4").text() == "-0.0025"
  expect Number.parse("10.010").text() == "10.01"
}

test "only a finite number is read" {
  expect Number.parse(each("", "+1", "1.", "01", "one", " 1")) fails :not_a_number
  expect Number.from_float(each(F64.infinity(), 0.0 / 0.0)) fails :not_a_number
}

test "a number has at most 1000 digits on each side of its point" {
  expect Number.parse("9e999").text().size == 1000
  expect Number.parse("1e-1000").text().size == 1002
  expect sum("9e999", "1e-1000").size == 2001
  expect sum("9e999", "1e999") fails :too_many_digits
  expect Number.parse(
    each(
      "1e1000",
      "1e-1001",
      "1e9223372036854775807",
      "1e-9223372036854775808",
      "1e99999999999999999999",
    )
  ) fails :too_many_digits
}

test "sums are exact" {
  expect sum("0.1", "0.2") == "0.3"
  expect sum("0.25", "0.75") == "1"
  expect sum("-0.5", "0.5") == "0"
  expect sum("0.001", "-0.05") == "-0.049"
  expect sum("18446744073709551615", "1") == "18446744073709551616"
}

test "sums and comparisons agree with whole numbers" (a: i32, b: i32) {
  left = Number.parse("{a}e-2")
  right = Number.parse("{b}e-4")
  expect left.plus(right) == Number.parse("{Int(a) * 100 + b}e-4")
  expect left.is_below(right) == (Int(a) * 100 < b)
  expect left.is_whole() == (a % 100 == 0)
}

test "every Int and every finite float reads back" (whole: Int, float: F64) {
  expect Number.parse("{whole}") == Number(whole) and Number(whole).to_int() == whole
  if float.is_finite() { expect Number.from_float(float).to_float() == float }
}

test "the largest and smallest floats fit" {
  float = each(F64.max_value(), F64.from_bits(1))
  expect Number.from_float(float).to_float() == float
}
