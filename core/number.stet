// Exact decimal numbers. With floats, nudging 0.1 by 0.2 would leave a field mixed beside an item
// that holds 0.3, and a 64-bit id would lose its last digits without being touched.
import big { Integer }
import json

// The most digits that a number may have on each side of its point. Every F64 fits. Without a
// limit, the 11 bytes of 1e999999999 would take a gigabyte to write out.
pub const max_digits = 1000

// Each number has one spelling, with no exponent and no spare zeros, so `==` compares values.
pub type Number { spelling: json.Number }

pub Number is Equal

pub Number is Shown {
  fn text(self) -> Text { @spelling.source }
}

pub type NumberError = not_a_number | too_many_digits

pub NumberError is Shown {
  fn text(self) -> Text {
    match self {
      :not_a_number => "not a finite number"
      :too_many_digits => "a number can have at most {max_digits} digits on each side of its point"
    }
  }
}

pub fn Number.new(whole: Int) -> Number { Number { spelling: json.Number.from_int(whole) } }

// Reads a number as JSON writes it, such as "-0.25" or "1e3".
pub fn Number.parse(text: Str) -> Number fails NumberError {
  Number.from_json(json.Number.of(text) else fail NumberError.not_a_number)
}

// Returns the shortest decimal that reads back as `float`, so 0.1 is exactly one tenth.
pub fn Number.from_float(float: F64) -> Number fails NumberError {
  :number(written) = json.from_float(float) else fail NumberError.not_a_number
  Number.from_json(written)
}

pub fn Number.from_json(written: json.Number) -> Number fails NumberError {
  (mantissa, exponent) = written.source.cut(if written.source.has('E') { 'E' } else { 'e' })
  (whole, fraction) = mantissa.trim_prefix("-").cut('.')
  digits = "{whole}{fraction else ""}"
  if digits.bytes.all(digit => digit == '0') { return Number(0) }

  shift = (exponent else "0").to_int() else fail NumberError.too_many_digits
  point = shift.checked_add(whole.size) else fail NumberError.too_many_digits
  spelled(mantissa.starts_with("-"), digits, point)
}

pub fn Number.to_json(self) -> json.Number { @spelling }

// Returns none if the number has a fraction, or doesn't fit.
pub fn Number.to_int(self) -> Int? { @spelling.int() }

// Returns the nearest float, or none if the number is too large for one.
pub fn Number.to_float(self) -> F64? { @spelling.float() }

pub fn Number.digits(self) -> Str { @spelling.source }

pub fn Number.is_whole(self) -> Bool { @places() == 0 }

pub fn Number.is_below(self, other: Number) -> Bool {
  claim result == is_less(self, other)

  (@spelling.compare(other.spelling) else panic("a Number has no exponent")) < 0
}

pub fn Number.plus(self, other: Number) -> Number fails NumberError {
  places = max(@places(), other.places())
  sum = @units(places).add(other.units(places))
  if sum.is_zero() { return Number(0) }

  digits = sum.magnitude.decimal()
  spelled(sum.negative, digits, digits.size - places)
}

fn Number.places(self) -> Size { (@digits().cut('.').1 else "").size }

// The number times 10 to the power of `places`, which is at least as many as it has.
fn Number.units(self, places: Size) -> Integer {
  (whole, fraction) = @digits().cut('.')
  Integer.parse_decimal("{whole}{(fraction else "").pad_end(places, '0')}")
    else panic("a Number is written in digits")
}

// Spells a number other than zero. Its point comes after the first `point` of its digits, which
// may put it outside them.
fn spelled(is_negative: Bool, digits: Str, point: Int) -> Number fails NumberError {
  first = digits.bytes.skip(0, "0")
  significant = digits.trim_chars("0")
  if point > first + max_digits or point < first + significant.size - max_digits {
    fail NumberError.too_many_digits
  }

  whole_size = point - first
  unsigned = if whole_size <= 0 {
    "0.{"0".repeat(-whole_size)}{significant}"
  } else if whole_size < significant.size {
    "{significant[..whole_size]}.{significant[whole_size..]}"
  } else {
    significant.pad_end(whole_size, '0')
  }

  text = if is_negative { "-{unsigned}" } else { unsigned }
  Number { spelling: json.Number.of(text) else panic("that's how JSON writes a number") }
}

// For claims, which can't rely on a call that may panic. The JSON library does the comparing.
pub spec fn is_less(a: Number, b: Number) -> Bool {
  a.spelling.compare(b.spelling) is some(order) and order < 0
}
