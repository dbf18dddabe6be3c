import random { Rng }

const shared_file = `{"wording": {"en": {"numbers": {"decimal": ".", "group": ","}}}}`

fn brand_problem(source: Str) -> Text {
  _ = parse_brand("acme", source, parse_shared(shared_file)) catch e { return e.problem }
  "accepted"
}

test "a brand's languages have to make sense together" {
  expect brand_problem(`{"languages": []}`).contains("languages")
  expect brand_problem(`{"languages": ["English"]}`).contains("must be a language tag")
  expect brand_problem(`{"languages": ["en"], "fallbacks": {"sk": ["cs"]}}`)
    .contains("isn't one of the brand's languages")
  expect brand_problem(`{"languages": ["en"], "wording": {"pl": {}}}`)
    .contains("would never be used")
  expect brand_problem(`{"languages": ["en-GB"], "wording": {"en": {}}}`) == "accepted"
}

test "two spellings of one language don't overwrite each other" {
  expect brand_problem(`{"languages": ["en-GB"], "wording": {"en-GB": {}, "en_gb": {}}}`)
    .contains("appears twice")
}

test "a Chinese tag with and without its script is one language, for wording and for fallbacks" {
  (first, second) = each(("zh", "zh-Hans"), ("zh-Hant-TW", "zh-TW"))
  (member, value) = each(("wording", `{}`), ("fallbacks", "[]"))
  filed = json.object().raw(first, value).raw(second, value)
  expect brand_problem(json.object().texts("languages", [first]).object(member, filed).finish())
    == `"` + "{member}.{second}" + `": appears twice`
}

test "a mistake in a message is reported with its place" {
  expect brand_problem(`{"languages": ["en"], "wording": {"en": {"messages": {"hi": "Hi {}"}}}}`)
    == `"wording.en.messages.hi": expected a name, at column 5`
}

test "each of a brand's languages needs a way to write numbers" {
  expect brand_problem(`{"languages": ["en", "pl"]}`).starts_with(`"languages[1]": needs`)
  own = `{"languages": ["pl"], "wording": {"pl": {"numbers": {"decimal": ",", "group": " "}}}}`
  expect brand_problem(own) == "accepted"
  expect brand_problem(own.replace(`","`, `""`)).contains("can't be empty")
}

test "a message can't be empty" {
  hi = each(`""`, `[]`, `["Hi", ""]`)
  expect brand_problem(`{"languages": ["en"], "wording": {"en": {"messages": {"hi": ` + hi + `}}}}`)
    .starts_with(`"wording.en.messages.hi`)
}

// Returns the problem with a brand's file that has these members in its English section.
fn section_problem(members: Str) -> Text {
  brand_problem(`{"languages": ["en"], "wording": {"en": {` + members + `}}}`)
}

fn message_problem(version: Str) -> Text {
  section_problem(`"messages": {"hi": ["Hello there", ` + json.quote(version) + `]}`)
}

test "a message can't be blank, even for just some counts" {
  version = each(" ", `{n, plural, one {# file} other {}}`)
  expect message_problem(version).starts_with(`"wording.en.messages.hi[1]": can't be blank`)
  expect message_problem(`file{n, plural, one {} other {s}}`) == "accepted"
}

// The first and last of each run of code points that show nothing, copied from Unicode's lists.
const blank_runs: List<(u32, u32)> = [
  // White_Space
  (0x9, 0xd),
  (0x20, 0x20),
  (0x85, 0x85),
  (0xa0, 0xa0),
  (0x1680, 0x1680),
  (0x2000, 0x200a),
  (0x2028, 0x2029),
  (0x202f, 0x202f),
  (0x205f, 0x205f),
  (0x3000, 0x3000),
  // Cc
  (0x0, 0x1f),
  (0x7f, 0x9f),
  // Default_Ignorable_Code_Point
  (0xad, 0xad),
  (0x34f, 0x34f),
  (0x61c, 0x61c),
  (0x115f, 0x1160),
  (0x17b4, 0x17b5),
  (0x180b, 0x180f),
  (0x200b, 0x200f),
  (0x202a, 0x202e),
  (0x2060, 0x206f),
  (0x3164, 0x3164),
  (0xfe00, 0xfe0f),
  (0xfeff, 0xfeff),
  (0xffa0, 0xffa0),
  (0xfff0, 0xfff8),
  (0x1bca0, 0x1bca3),
  (0x1d173, 0x1d17a),
  (0xe0000, 0xe0fff),
]

fn draw_blank(edit rng: Rng) -> Text {
  var text = ""
  for _ in 0..=rng.below(3) {
    (first, last) = blank_runs[rng.below(blank_runs.size)]
    code = first + u32(rng.below(Int(last - first) + 1))
    text.push_char(Char.of(code) else panic("none is a surrogate"))
  }

  text
}

test "a lone character is blank just if it shows nothing, as a form or as a version" {
  for code in 0..=0x10ffff {
    character = Char.of(u32(code)) else continue
    is_blank = blank_runs.any(((first, last)) => first <= code <= last)
    text = "{character}"
    expect (code, FormText.of(text) is none, can_be_blank([:words(text)]))
      == (code, is_blank, is_blank)
  }
}

// A version's text, and everything that a reader could see of it.
data Drawn { text: Text, readings: List<Text> }

fn draw_version(edit rng: Rng, depth: Int) -> Drawn {
  var drawn = Drawn { text: "", readings: [""] }
  for _ in 0..rng.below(3) {
    part = draw_part(edit rng, depth)
    drawn.text += part.text
    drawn.readings = drawn.readings.flat_map(start => part.readings.map(end => start + end))
  }

  drawn
}

fn draw_part(edit rng: Rng, depth: Int) -> Drawn {
  match rng.below(if depth == 0 { 5 } else { 9 }) {
    0 => Drawn { text: draw_blank(edit rng), readings: [""] }
    1 => Drawn { text: "Hi", readings: ["Hi"] }
    2 => Drawn { text: `{name}`, readings: ["Ola"] }
    3 => Drawn { text: `{n, number}`, readings: ["5"] }
    4 => Drawn { text: `{@product.plain}`, readings: ["Elm"] }
    5 | 6 => draw_choice(edit rng, "select", "owner other", depth)
    else => draw_choice(edit rng, "plural", "=0 one other", depth)
  }
}

// Each choice has a value of its own, so a caller can reach any mix of arms.
fn draw_choice(edit rng: Rng, kind: Str, labels: Str, depth: Int) -> Drawn {
  var drawn = Drawn { text: "\{v{rng.below(1_000_000_000)}, {kind},", readings: [] }
  for label in labels.words() {
    arm = draw_version(edit rng, depth - 1)
    drawn.text += " {label} " + `{` + arm.text + `}`
    drawn.readings += arm.readings
  }

  drawn.text += `}`
  drawn
}

test "a version loads just if every reader would see something" (seed: u64) {
  var rng = random.new(seed)
  for _ in 0..20 {
    Drawn { text, readings } = draw_version(edit rng, 2)
    expect (text, message_problem(text) == "accepted")
      == (text, readings.all(reading => not reading.is_empty()))
  }
}

test "a form of a term can't be blank" {
  terms = `"terms": {"trash": {"nominative": "Niszczarka", "genitive": "FORM"}}`
  expect section_problem(terms.replace("FORM", "Niszczarki")) == "accepted"
  expect section_problem(terms.replace("FORM", each("", " ", `\u00a0`)))
    == `"wording.en.terms.trash.genitive": can't be blank`
}

fn form_problem(form: Str) -> Text {
  section_problem(`"terms": {"product": {"plain": ` + json.quote(form) + `}}`)
}

test "a form loads just if a reader would see something" (seed: u64) {
  var rng = random.new(seed)
  (before, after) = (draw_blank(edit rng), draw_blank(edit rng))
  expect form_problem(before + after) == `"wording.en.terms.product.plain": can't be blank`
  expect form_problem("{before}.{after}") == "accepted"
}

test "marks load just if a reader can tell a fraction from thousands" (drawn: Text) {
  marks: List<Text> = [",", ".", " ", "\u{a0}", "٫", ", ", "<{drawn}>"]
  for decimal in marks {
    for group in marks + [""] {
      numbers = json.object().text("decimal", decimal).text("group", group).finish()
      is_clear = "1{decimal}234" != "1{group}234"
      expect (numbers, section_problem(`"numbers": ` + numbers) == "accepted")
        == (numbers, is_clear)
    }
  }
}

test "a misspelled member is a mistake, wherever it is" {
  expect brand_problem(`{"languages": ["en"], "wordings": {}}`).contains("wordings")
  expect section_problem(`"mesages": {}`).contains("mesages")
  expect section_problem(`"numbers": {"decimal": ".", "group": ",", "groupfrom": 5}`)
    .contains("groupfrom")
  expect parse_shared(`{"wording": {}, "brands": {}}`) fails InvalidFile { file: "shared.json", .. }
}

test "wording or a fallback under something that isn't a language is a mistake" {
  member = each(`"wording": {"English": {}}`, `"fallbacks": {"Slovak": ["en"]}`)
  expect brand_problem(`{"languages": ["en"], ` + member + `}`).contains("isn't a language tag")
}

test "a key or a form can't be given twice" {
  expect section_problem(`"messages": {"hi": "Hi", "ho": "Ho"}`) == "accepted"
  expect section_problem(`"messages": {"hi": "Hi", "hi": "Ho"}`) != "accepted"
  expect section_problem(`"terms": {"product": {"plain": "A", "plain": "B"}}`) != "accepted"
}
