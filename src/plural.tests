import ./helpers { tag }

const samples = """
  0 1 2 3 4 5 6 7 9 10 11 12 14 19 20 21 22 25 100 101 102 103 111 112 119 1000000 1000001 -1 -22
  0.0 0.1 0.5 1.0 1.5 2.0 2.1 3.0 0.10 0.11 0.21 5.12 0.111 11.0 21.0 1000000.0
  """

table letter(form: Form) -> Str {
  :zero  => "0"
  :one   => "1"
  :two   => "2"
  :few   => "f"
  :many  => "m"
  :other => "."
}

// What ICU 72 answers for each of the samples, and the languages that it answers so for.
const answers_of_icu: List<(Text, Text)> = [
  (".............................................", "bo dz id ig ja jv km ko lo ms my su"),
  (".............................................", "th to vi wo yo yue zh"),
  (".1.........................1.................", "ast de en et fi fy gl nl sv sw ur yi"),
  (".1.........................1....1............", "af az bg ckb el eo eu fo gsw ha hu ka"),
  (".1.........................1....1............", "kk ku ky lb ml mn mr nb ne nn no or"),
  (".1.........................1....1............", "ps rm sd so sq ta te tk tr ug uz xh"),
  ("11.........................1.1111....111.1...", "am as bn fa gu hi kn zu"),
  ("11.........................1.1..1............", "ak ln mg pa ti"),
  ("11.........................1.11111...111.1...", "ff hy kab"),
  (".1.........................1..1111...111.1...", "da"),
  (".1.............1...1......11..1.1..1.1.1...1.", "is"),
  (".1.............1...1......11..1....1...1.....", "mk"),
  ("1111.1.1.111..1111111111.11111111111111111111", "ceb fil tl"),
  ("11.......................m.1.11111...111.1...", "fr pt pt-AO pt-BR"),
  (".1.......................m.1.................", "ca it pt-PT"),
  (".1.......................m.1....1............", "es"),
  ("f1ffffffffffff.....ffffff.f1.ffffffffffffffff", "ro"),
  ("m1fffmmmmmmmmmmmfmmmffmmmmm1f................", "pl"),
  (".1fff......................1.mmmmmmmmmmmmmmmm", "cs sk"),
  ("m1fffmmmmmmmmmm1fmm1ffmmmm11f................", "ru uk"),
  ("m1fffmmmmmmmmmm1fmm1ffmmmm11fm..1.f.f.....m1m", "be"),
  (".1fff..........1f..1ff....11f.1....1...1.....", "bs hr sr"),
  (".12ff..............12f....11.ffffffffffffffff", "sl"),
  (".1fffffff......1ff.1ff....11f.mm1mfmfmmmmm.1.", "lt"),
  ("01.......0000001..01..000011.01.1..1..0101010", "lv"),
  (".12........................1.111.....111.1...", "he"),
  ("012fffffffmmmmmmmm...fmmm..1m0..1.2.f.....mm.", "ar"),
  ("f12fffffffmmmm.......fmmm..1.f..1.2.f.....m..", "mt"),
  (".12ffffmmm.................1....1.2.f........", "ga"),
  ("012f..m....................1.0..1.2.f........", "cy"),
]

test "every language agrees with ICU" {
  numbers = samples.words().map(text => Number.parse(text) else panic("not a number"))
  for (answers, languages) in answers_of_icu {
    for language in languages.words() {
      rule = try Rule.of(tag(language))
      expect (language, numbers.map(number => letter(rule.form(number))).join(""))
        == (language, answers)
    }
  }
}

test "a translator is asked for just the forms that can be chosen" {
  rule = each(Rule.all)
  chosen = samples.words().filter_map(text => rule.form(try Number.parse(text)))
  expect Set.of(chosen) == Set.of(rule.forms())
}

test "a region or a script has its language's rule, unless it has one of its own" {
  expect Rule.of(tag("pl-PL")) == :polish
  expect Rule.of(tag("sr-Latn-RS")) == :croatian
  expect Rule.of(tag("pt-BR")) == :french
  expect Rule.of(tag("pt-PT")) == :italian
  expect Rule.of(tag("tlh")) is none
}
