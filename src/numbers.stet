// Numbers as callers send them, and as readers see them. They're never rounded, and trailing zeros
// are kept, since "1 file" and "1.0 files" differ.
import json { Json }

const max_digits = 18

pub type Digits = Int where 0 <= it < 1_000_000_000_000_000_000
pub type Places = Int where 0 <= it <= max_digits

// 1.50 has a `whole` of 1, a `fraction` of 50, and two `places`.
pub data Number {
  is_negative: Bool = false,
  whole: Digits,
  fraction: Digits = 0,
  places: Places = 0,
} where places > 0 or fraction == 0

// Reads a number such as 5, -12 or 1.50.
pub fn Number.parse(text: Str) -> Number? {
  (before, after) = text.trim_prefix("-").cut('.')
  whole = try parse_digits(before)
  fraction = try parse_digits(after else "0")
  places = try Places.of((after else "").size)
  Number {
    is_negative: text.starts_with("-") and (whole > 0 or fraction > 0),
    whole,
    fraction,
    places,
  }
}

fn parse_digits(text: Str) -> Digits? { Digits.of(try text.parse_digits(10)) }

// The value as an integer, if it is one, however many zeros follow its point.
pub fn Number.to_int(self) -> Int? {
  if @fraction != 0 { none } else if @is_negative { -@whole } else { @whole }
}

type Mark = Text where not it.is_empty(), "can't be empty"

// How a language writes numbers. Thousands are separated in a number that has at least `group_from`
// digits before its point, which is 5 in Polish.
pub data NumberStyle { decimal: Mark, group: Text, group_from: Size = 4 }
  where decimal != group, "can't have the same mark for decimal and group"

pub NumberStyle is Json

pub fn NumberStyle.format(self, number: Number) -> Text {
  digits = "{number.whole}"
  var text: Text = if number.is_negative { "-" } else { "" }
  for index, digit in digits.char_list() {
    if index > 0 and (digits.size - index) % 3 == 0 and digits.size >= @group_from {
      text.add(@group)
    }

    text.push_char(digit)
  }

  if number.places > 0 {
    text.add("{@decimal}{number.fraction.zero_pad(number.places)}")
  }

  text
}

test "a number is written in a language's style" {
  english = NumberStyle { decimal: ".", group: "," }
  polish = NumberStyle { decimal: ",", group: " ", group_from: 5 }
  expect english.format(try Number.parse("1234")) == "1,234"
  expect english.format(try Number.parse("-123456.050")) == "-123,456.050"
  expect english.format(try Number.parse("-0.0")) == "0.0"
  expect english.format(try Number.parse("999999999999999999")) == "999,999,999,999,999,999"
  expect polish.format(try Number.parse("1234.5")) == "1234,5"
  expect polish.format(try Number.parse("12345")) == "12 345"
}

test "only plain decimal digits are a number" {
  expect Number.parse(each("", "-", "--1", "+1", "1.", ".5", "1.2.3", "1e3", " 1", "1,5", "five"))
    is none
  expect Number.parse(each("1000000000000000000", "0.0000000000000000001")) is none
}

test "no digit is lost or changed" (whole: Digits, fraction: Digits, is_negative: Bool) {
  text = "{if is_negative and whole > 0 { "-" } else { "" }}{whole}.{fraction}"
  style = NumberStyle { decimal: ".", group: "_" }
  expect style.format(try Number.parse(text)).replace("_", "") == text
}

test "a number below one keeps its sign and its zeros" {
  text = each("-0.5", "-0.050", "0.000000000000000001", "-0.000000000000000001")
  expect NumberStyle { decimal: ".", group: "," }.format(try Number.parse(text)) == text
}

test "thousands are grouped as std groups them" (whole: Digits) {
  expect NumberStyle { decimal: ".", group: "," }.format(Number { whole }) == whole.with_commas()
}
