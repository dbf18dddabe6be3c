// The cardinal plural rules as CLDR 42 words them, for the claim on `Rule.form`. Nothing here runs.
import ./numbers { Number }
import ./plural { Form, Rule }

// The first form whose condition holds is chosen, and `other` if none does.
pub spec fn form(rule: Rule, number: Number) -> Form {
  // These are CLDR's operands. `n` is the number itself, which is only ever compared with integers,
  // so -1 stands for one that has a fraction.
  i = number.whole
  v = number.places
  f = number.fraction
  t = without_trailing_zeros(f)
  n = if f == 0 { i } else { -1 }
  is_millions = i != 0 and i % 1_000_000 == 0 and v == 0

  match rule {
    :japanese => :other
    :english => first(one: i == 1 and v == 0)
    :turkish => first(one: n == 1)
    :hindi => first(one: i == 0 or n == 1)
    :punjabi => first(one: 0 <= n <= 1)
    :armenian => first(one: i is 0 | 1)
    :danish => first(one: n == 1 or (t != 0 and i is 0 | 1))
    :icelandic => first(one: (t == 0 and ends_1(i)) or ends_1(t))
    :macedonian => first(one: (v == 0 and ends_1(i)) or ends_1(f))
    :filipino =>
      first(one: (v == 0 and i % 10 is not 4 | 6 | 9) or (v != 0 and f % 10 is not 4 | 6 | 9))
    :french => first(one: i is 0 | 1, many: is_millions)
    :italian => first(one: i == 1 and v == 0, many: is_millions)
    :spanish => first(one: n == 1, many: is_millions)
    :romanian =>
      first(one: i == 1 and v == 0, few: v != 0 or n == 0 or (n != 1 and 1 <= n % 100 <= 19))
    :polish => first(
      one: i == 1 and v == 0,
      few: v == 0 and ends_2_to_4(i),
      many: v == 0 and ((i != 1 and i % 10 <= 1) or 5 <= i % 10 <= 9 or 12 <= i % 100 <= 14),
    )
    :czech => first(one: i == 1 and v == 0, few: 2 <= i <= 4 and v == 0, many: v != 0)
    :russian => first(
      one: v == 0 and ends_1(i),
      few: v == 0 and ends_2_to_4(i),
      many: v == 0 and (i % 10 == 0 or 5 <= i % 10 <= 9 or 11 <= i % 100 <= 14),
    )
    :belarusian => first(
      one: ends_1(n),
      few: ends_2_to_4(n),
      many: n % 10 == 0 or 5 <= n % 10 <= 9 or 11 <= n % 100 <= 14,
    )
    :croatian => first(
      one: (v == 0 and ends_1(i)) or ends_1(f),
      few: (v == 0 and ends_2_to_4(i)) or ends_2_to_4(f),
    )
    :slovenian => first(
      one: v == 0 and i % 100 == 1,
      two: v == 0 and i % 100 == 2,
      few: (v == 0 and 3 <= i % 100 <= 4) or v != 0,
    )
    :lithuanian => first(
      one: n % 10 == 1 and not (11 <= n % 100 <= 19),
      few: 2 <= n % 10 <= 9 and not (11 <= n % 100 <= 19),
      many: f != 0,
    )
    :latvian => first(
      zero: n % 10 == 0 or 11 <= n % 100 <= 19 or (v == 2 and 11 <= f % 100 <= 19),
      one: ends_1(n) or (v == 2 and ends_1(f)) or (v != 2 and f % 10 == 1),
    )
    :hebrew => first(one: (i == 1 and v == 0) or (i == 0 and v != 0), two: i == 2 and v == 0)
    :arabic => first(
      zero: n == 0,
      one: n == 1,
      two: n == 2,
      few: 3 <= n % 100 <= 10,
      many: 11 <= n % 100 <= 99,
    )
    :maltese =>
      first(one: n == 1, two: n == 2, few: n == 0 or 3 <= n % 100 <= 10, many: 11 <= n % 100 <= 19)
    :irish => first(one: n == 1, two: n == 2, few: 3 <= n <= 6, many: 7 <= n <= 10)
    :welsh => first(zero: n == 0, one: n == 1, two: n == 2, few: n == 3, many: n == 6)
  }
}

fn first(
  zero: Bool = false,
  one: Bool = false,
  two: Bool = false,
  few: Bool = false,
  many: Bool = false,
) -> Form {
  if zero { return :zero }
  if one { return :one }
  if two { return :two }
  if few { return :few }
  if many { :many } else { :other }
}

spec fn ends_1(x: Int) -> Bool { x % 10 == 1 and x % 100 != 11 }

spec fn ends_2_to_4(x: Int) -> Bool { 2 <= x % 10 <= 4 and not (12 <= x % 100 <= 14) }

pub spec fn without_trailing_zeros(f: Int) -> Int {
  claim (result == 0) == (f == 0)

  if f > 0 and f % 10 == 0 { without_trailing_zeros(f / 10) } else { f }
}
