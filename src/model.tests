// Compares the server's replies with a plain model's, on random catalogs. The model follows
// README.md and NOTES.md, and shares no code with the server. The server only gets JSON, so this
// covers loading, parsing and the protocol too.
import json
import random { Rng }
import ./catalog { Catalog }
import ./loading
import ./protocol

const counts: List<Text> = ["0", "1", "2", "21", "1234", "1.5"]

// `family` is the language with its script, and `chosen` has the plural form for each of `counts`.
table Language | tag: Str         | family: Str | forms: Str           | chosen: Str {
  en           | "en"             | "en"        | "one other"          | "other one other other other other"
  en_gb        | "en-GB"          | "en"        | "one other"          | "other one other other other other"
  en_gb_oxford | "en-GB-oxendict" | "en"        | "one other"          | "other one other other other other"
  en_au        | "en-AU"          | "en"        | "one other"          | "other one other other other other"
  pl           | "pl"             | "pl"        | "one few many other" | "many one few many few other"
  pt           | "pt"             | "pt"        | "one many other"     | "one one other other other one"
  pt_pt        | "pt-PT"          | "pt"        | "one many other"     | "other one other other other other"
  sr           | "sr"             | "sr"        | "one few other"      | "other one few one few other"
  sr_latn      | "sr-Latn"        | "sr-Latn"   | "one few other"      | "other one few one few other"
  tr           | "tr"             | "tr"        | "one other"          | "other one other other other other"
  tr_cy        | "tr-CY"          | "tr"        | "one other"          | "other one other other other other"
  az_latn      | "az-Latn"        | "az-Latn"   | "one other"          | "other one other other other other"
  zh_hans      | "zh-Hans"        | "zh-Hans"   | "other"              | "other other other other other other"
  zh_cn        | "zh-Hans-CN"     | "zh-Hans"   | "other"              | "other other other other other other"
  zh_hant      | "zh-Hant"        | "zh-Hant"   | "other"              | "other other other other other other"
  zh_tw        | "zh-Hant-TW"     | "zh-Hant"   | "other"              | "other other other other other other"
  zh_yue       | "zh-yue"         | "zh-yue"    | "other"              | "other other other other other other"
  zh_yue_hk    | "zh-yue-HK"      | "zh-yue"    | "other"              | "other other other other other other"
  zh_cmn       | "zh-cmn"         | "zh-cmn"    | "other"              | "other other other other other other"
}

// The ways that a file or a request may write a tag.
fn Language.spellings(self) -> List<Text> {
  match self {
    :zh_hans => [@tag, "zh", "ZH"]
    :zh_cn => [@tag, "zh-CN"]
    :zh_tw => [@tag, "zh-TW", "ZH_tw"]
    else => [@tag]
  }
}

fn Language.with_parents(self) -> List<Language> {
  [self]
    + Language.all
      .filter(other => other.family == @family and @tag.starts_with("{other.tag}-"))
      .sorted_by(other => -other.tag.size)
}

type Piece =
  | words(Text)
  | value
  | number
  | term(name: Text, form: Text)
  | by_value(if_one: List<Piece>, otherwise: List<Piece>)
  | by_gender(name: Text, feminine: List<Piece>, otherwise: List<Piece>)
  | by_count(if_zero: List<Piece>, after_form: List<Piece>)

const keys: List<Text> = ["first", "second", "third"]

// One owner's wording in one language. `messages` has each key's versions. The section's number
// marks are its `label`, so that a reply shows whose were used.
data Section {
  is_shared: Bool,
  language: Language,
  label: Text,
  has_marks: Bool,
  terms: Map<Text, Map<Text, Text>>,
  messages: Map<Text, List<List<Piece>>>,
}

data Brand {
  languages: List<Language>,
  fallbacks: Map<Language, List<Language>>,
  sections: List<Section>,
}

// Drawing a catalog

fn pick<T: Copy + Owned>(edit rng: Rng, choices: [T]) -> T { choices[rng.below(choices.size)] }

fn draw_pieces(edit rng: Rng, label: Str, depth: Int) -> List<Piece> {
  var pieces = List<Piece>()
  for _ in 0..=rng.below(3) {
    name = pick<Text>(edit rng, ["a", "b"])
    pieces.push(match rng.below(if depth == 0 { 5 } else { 8 }) {
      0 | 1 => :words(label + pick<Text>(edit rng, ["", " żółw's ", "ßiı", ` {n} #\`]))
      2 => :value
      3 => :number
      4 => :term(name, pick<Text>(edit rng, ["plain", "genitive"]))
      kind => {
        first = draw_pieces(edit rng, label, depth - 1)
        second = draw_pieces(edit rng, label.upper_ascii(), depth - 1)
        match kind {
          5 => :by_value(first, second)
          6 => :by_gender(name, first, second)
          else => :by_count(first, second)
        }
      }
    })
  }

  pieces
}

fn draw_section(edit rng: Rng, owner: Str, language: Language) -> Section {
  label = "<{owner} {language.tag}>"
  var terms = Map<Text, Map<Text, Text>>()
  for name in ["a", "b"] {
    if rng.below(2) == 0 { continue }
    var forms = Map.of_pairs<Text, Text>([
      ("plain", `{n}` + "{label}{name}"),
      ("genitive", "{label}{name}'s iß"),
      ("gender", pick<Text>(edit rng, ["feminine", "neuter"])),
    ])
    if rng.below(3) == 0 { forms.swap_remove(pick(edit rng, forms.keys())) }
    terms[name] = forms
  }

  var messages = Map<Text, List<List<Piece>>>()
  for at, key in keys {
    for index in 0..pick(edit rng, [0, 0, 0, 1, 2, 3]) {
      version = draw_pieces(edit rng, "{label}{at}{index}", rng.below(3))
      messages.get_or_insert(key, []).push(version)
    }
  }

  // Every language has marks, from its parent at least, or no brand could offer it.
  is_shared = owner == "shared"
  has_marks = (is_shared and language.tag == language.family) or rng.below(3) == 0
  Section { is_shared, language, label, has_marks, terms, messages }
}

fn draw_brand(edit rng: Rng, name: Str) -> Brand {
  var languages = copy Language.all[..]
  rng.shuffle(edit languages)
  languages.truncate(1 + rng.below(5))
  var fallbacks = Map<Language, List<Language>>(), sections = List<Section>()
  for language in Language.all {
    if rng.below(3) == 0 {
      fallbacks[language] = [pick(edit rng, languages), pick(edit rng, languages)]
    }

    if languages.any(offered => offered.with_parents().has(language)) and rng.below(4) > 0 {
      sections.push(draw_section(edit rng, name, language))
    }
  }

  Brand { languages, fallbacks, sections }
}

// Writing it as files

fn braced(text: Str) -> Text { `{` + text + `}` }

fn spell(pieces: [Piece], language: Language) -> Text {
  pieces
    .map(piece => match piece {
      :words(words) =>
        words.replace(`\`, `\\`).replace(`{`, `\{`).replace(`}`, `\}`).replace("#", `\#`)
      :value => `{v}`
      :number => `{n, number}`
      :term(name, form) => braced("@{name}.{form}")
      :by_value(if_one, otherwise) =>
        braced("v, select, {arm("1", if_one, language)} {arm("other", otherwise, language)}")
      :by_gender(name, feminine, otherwise) => {
        arms = arm("other", otherwise, language) + arm("feminine", feminine, language)
        braced("@{name}.gender, select, {arms}")
      }
      :by_count(if_zero, after_form) => {
        arms = language.forms.words()
          .map(form => form + braced("# {form}" + spell(after_form, language)))
        braced("n, plural, {arms.join(" ")} {arm("=0", if_zero, language)}")
      }
    })
    .join("")
}

fn arm(label: Str, pieces: [Piece], language: Language) -> Text {
  "{label} " + braced(spell(pieces, language))
}

fn wording_json(edit rng: Rng, sections: [Section]) -> json.Writer {
  var wording = json.object()
  for section in sections {
    var members = json.object().put("terms", section.terms)
    if section.has_marks {
      marks = json.object().text("decimal", ".{section.label}").text("group", ",{section.label}")
      members = members.object("numbers", marks)
    }

    if not section.messages.is_empty() {
      var messages = json.object()
      for key, versions in section.messages {
        messages = messages.texts(key, versions.map(version => spell(version, section.language)))
      }

      members = members.object("messages", messages)
    }

    wording = wording.object(draw_tag(edit rng, section.language), members)
  }

  wording
}

fn draw_tag(edit rng: Rng, language: Language) -> Text { pick(edit rng, language.spellings()) }

fn draw_tags(edit rng: Rng, languages: [Language]) -> List<Text> {
  languages.map(language => draw_tag(edit rng, language))
}

fn brand_json(edit rng: Rng, brand: Brand) -> Text {
  var fallbacks = json.object()
  for language, targets in brand.fallbacks {
    fallbacks = fallbacks.texts(draw_tag(edit rng, language), draw_tags(edit rng, targets))
  }

  json.object()
    .texts("languages", draw_tags(edit rng, brand.languages))
    .object("fallbacks", fallbacks)
    .object("wording", wording_json(edit rng, brand.sections))
    .finish()
}

// The model

data Item { key: Text, values: Map<Text, Text>, max_length: Int, capitals: Bool? }

type Asked = single(Item) | screen(values: Map<Text, Text>, items: List<Item>, one_language: Bool?)

data Listed { language: Language, spelling: Text }

// `id` is written as JSON, and `listed` has the reader's languages, best first.
data Question { id: Text?, listed: List<Listed>, asked: Asked }

// The listed languages that aren't ignored.
fn Question.reader(self) -> List<Language> {
  var heeded = List<Language>()
  for at, each in @listed {
    follows_traditional = @listed[..at].any(earlier => earlier.language.family == "zh-Hant")
    if each.spelling.lower_ascii() == "zh" and follows_traditional { continue }
    heeded.push(each.language)
  }

  heeded
}

// `sections` are those of one stop on the route, the brand's first, and `language` is the
// wording's.
data Scope { stop: Language, sections: List<Section>, language: Language, values: Map<Text, Text> }

data Filled { text: Text = "", has_shared_term: Bool = false }

data Refused { reason: Text, more: Text = "" }

fn route(brand: Brand, reader: [Language]) -> List<Language> {
  var stops = List<Language>()
  for wanted in reader {
    for language in wanted.with_parents() {
      if brand.languages.has(language) { stops.push(language) }
      if brand.fallbacks.get(language) is some(listed) { stops += listed }
    }

    varieties = brand.languages.filter(other => other.family == wanted.family)
    stops += reader.filter(listed => varieties.has(listed)) + varieties
  }

  Set.of(stops + [brand.languages[0]]).keys()
}

fn Scope.term(self, name: Str, form: Str) -> Filled? {
  section = try @sections.first_where(each => each.terms.has(name))
  Filled { text: try section.terms[name].get(form), has_shared_term: section.is_shared }
}

fn Scope.has_terms(self, pieces: [Piece]) -> Bool {
  pieces.all(piece => match piece {
    :words(_) | :value | :number => true
    :term(name, form) => @term(name, form) is not none
    :by_gender(name, first, second) =>
      @term(name, "gender") is not none and @has_terms(first + second)
    :by_value(first, second) | :by_count(first, second) => @has_terms(first + second)
  })
}

fn Scope.value(self, name: Str) -> Text fails Refused {
  @values.get(name)
    else fail Refused { reason: "missing_value", more: `,"value":` + json.quote(name) }
}

// Returns the position of the count in `counts`.
fn Scope.count(self) -> Size fails Refused {
  counts.find(@value("n")) else fail Refused { reason: "not_a_number", more: `,"value":"n"` }
}

fn Scope.number(self) -> Text fails Refused {
  marked = @stop.with_parents().flat_map(language => {
    @sections.filter(section => section.language == language and section.has_marks)
  })

  label = marked[0].label
  counts[@count()].replace("1234", "1,{label}234").replace("1.5", "1.{label}5")
}

fn Filled.add_term(edit self, scope: Scope, name: Str, form: Str) -> Text {
  term = scope.term(name, form) else panic("the version has its terms")
  @has_shared_term = @has_shared_term or term.has_shared_term
  term.text
}

fn Filled.add(edit self, scope: Scope, pieces: [Piece]) fails Refused {
  for piece in pieces {
    match piece {
      :words(words) => @text += words
      :value => @text += scope.value("v")
      :number => @text += scope.number()
      :term(name, form) => @text.add(@add_term(scope, name, form))
      :by_value(if_one, otherwise) =>
        @add(scope, if scope.value("v") == "1" { if_one } else { otherwise })
      :by_gender(name, feminine, otherwise) => @add(
        scope,
        if @add_term(scope, name, "gender") == "feminine" { feminine } else { otherwise },
      )
      :by_count(if_zero, _) if counts[scope.count()] == "0" => @add(scope, if_zero)
      :by_count(_, after_form) => {
        @text += "{scope.number()} {scope.language.chosen.words().list()[scope.count()]}"
        @add(scope, after_form)
      }
    }
  }
}

// This knows just the letters that are drawn.
fn in_capitals(text: Str, language: Language) -> Text {
  text.char_list()
    .map(letter => match letter {
      'i' if language is :tr | :tr_cy | :az_latn => "İ"
      'ı' => "I"
      'ß' => "SS"
      'ż' => "Ż"
      'ó' => "Ó"
      'ł' => "Ł"
      else => "{letter}".upper_ascii()
    })
    .join("")
}

// What one stop makes of a key. `found` is the section that has its wording, if the stop has it.
data Tried { sections: List<Section>, found: Section?, has_passed_over: Bool }

fn try_stop(common: [Section], brand: Brand, stop: Language, key: Str) -> Tried {
  sections = [brand.sections[..], common].flat_map(book => {
    stop.with_parents().flat_map(language => book.filter(section => section.language == language))
  })

  var has_passed_over = false
  for section in sections.filter(each => each.messages.has(key)) {
    scope = Scope { stop, sections, language: section.language, values: Map() }
    if scope.has_terms(section.messages[key][0]) {
      return Tried { sections, found: section, has_passed_over }
    }

    has_passed_over = true
  }

  Tried { sections, found: none, has_passed_over }
}

fn screen_stop(common: [Section], brand: Brand, reader: [Language], items: [Item]) -> Language {
  stops = route(brand, reader)
  asked = keys.filter(key => items.any(item => item.key == key))
  scores =
    stops.map(stop => asked.count(key => try_stop(common, brand, stop, key).found is not none))
  stops[scores.find(scores.sorted()[scores.size - 1]) else panic("the best score is a score")]
}

// Returns the members of the reply that follow its status. `only` is the screen's stop, if any.
fn message(common: [Section], brand: Brand, reader: [Language], only: Language?, item: Item) -> Text
    fails Refused {
  var has_passed_over = false, was_elsewhere = false
  for stop in route(brand, reader) {
    tried = try_stop(common, brand, stop, item.key)
    if tried.has_passed_over { has_passed_over = true }
    section = tried.found else continue
    if only is none or only == stop {
      scope = Scope {
        stop,
        sections: tried.sections,
        language: section.language,
        values: item.values,
      }

      return fitted(section, scope, reader[0], item, has_passed_over, was_elsewhere)
    }

    was_elsewhere = true
  }

  if was_elsewhere { fail Refused { reason: "not_in_language" } }
  fail Refused { reason: if has_passed_over { "missing_term" } else { "no_wording" } }
}

fn fitted(
  section: Section,
  scope: Scope,
  first: Language,
  item: Item,
  has_passed_over: Bool,
  was_elsewhere: Bool,
) -> Text {
  var usable = List<(Int, Filled)>()
  for index, version in section.messages[item.key] {
    if not scope.has_terms(version) { continue }
    var filled = Filled {}
    filled.add(scope, version)
    if item.capitals == true { filled.text = in_capitals(filled.text, section.language) }
    usable.push((index, filled))
  }

  lengths = usable.map(((_, filled)) => filled.text.char_count())
  at = lengths.find_where(length => length <= item.max_length)
    else fail Refused { reason: "too_long", more: `,"shortest":` + "{lengths.sorted()[0]}" }
  (index, filled) = usable[at]
  is_related = section.language.family == first.family
  fallbacks: List<(Text, Bool)> = [
    ("related_language", is_related and section.language != first),
    ("other_language", not is_related),
    ("shared_wording", section.is_shared),
    ("shared_term", filled.has_shared_term),
    ("missing_term", has_passed_over or at != index),
    ("shorter_version", index > 0),
    ("screen_language", was_elsewhere),
  ]
  used = fallbacks.filter(each => each.1).map(each => json.quote(each.0)).join(",")
  `"text":`
    + json.quote(filled.text)
    + `,"language":"`
    + section.language.tag
    + `","fallbacks":[`
    + used
    + "]"
}

// Returns the members of a message's reply, apart from the id.
fn outcome(
  common: [Section],
  brand: Brand,
  reader: [Language],
  only: Language?,
  item: Item,
) -> Text {
  members = message(common, brand, reader, only, item) catch refused {
    return `"status":"refused","reason":` + json.quote(refused.reason) + refused.more
  }

  `"status":"ok",` + members
}

// Returns the members of a screen's reply, apart from the id.
fn screen(
  common: [Section],
  brand: Brand,
  reader: [Language],
  values: Map<Text, Text>,
  items: [Item],
  is_one_language: Bool,
) -> Text {
  only: Language? = if is_one_language { screen_stop(common, brand, reader, items) } else { none }
  entries = items.map(item => {
    var alone = copy item
    for name, value in values {
      if not item.values.has(name) { alone.values[name] = value }
    }

    braced(outcome(common, brand, reader, only, alone))
  })

  language = only.map(stop => `"language":` + json.quote(stop.tag) + ",") else ""
  `"status":"ok",` + language + `"messages":[` + entries.join(",") + "]"
}

fn model_reply(common: [Section], brand: Brand, question: Question) -> Text {
  id = question.id else "null"
  if id == "null" {
    return `{"status":"refused","reason":"bad_request","detail":"\"id\": is needed"}`
  }

  members = match question.asked {
    :single(item) => outcome(common, brand, question.reader(), none, item)
    :screen(values, items, one_language) =>
      screen(common, brand, question.reader(), values, items, one_language == true)
  }

  braced(`"id":` + id + "," + members)
}

// The comparison

// Each value is left out once in `one_in` times.
fn draw_values(edit rng: Rng, one_in: Int) -> Map<Text, Text> {
  var values = Map<Text, Text>()
  if rng.below(one_in) > 0 { values["n"] = pick(edit rng, counts + counts + ["many"]) }
  if rng.below(one_in) > 0 {
    values["v"] = pick<Text>(edit rng, ["1", "", `{n}"#`, "ż".repeat(40), "ßi".repeat(10)])
  }

  values
}

fn draw_item(edit rng: Rng, take values: Map<Text, Text>) -> Item {
  Item {
    key: pick(edit rng, keys),
    values,
    max_length: pick(edit rng, [rng.below(30), rng.below(80), 10_000]),
    capitals: pick<Bool?>(edit rng, [none, none, false, true, true]),
  }
}

fn draw_asked(edit rng: Rng, is_screen: Bool) -> Asked {
  if not is_screen {
    return :single(draw_item(edit rng, draw_values(edit rng, 12)))
  }

  var items = List<Item>()
  for _ in 0..=rng.below(5) { items.push(draw_item(edit rng, draw_values(edit rng, 2))) }
  :screen(draw_values(edit rng, 6), items, pick<Bool?>(edit rng, [none, false, true, true, true]))
}

fn draw_question(edit rng: Rng, first: Language, is_screen: Bool) -> Question {
  var reader: List<Language> = [first]
  for _ in 0..pick(edit rng, [0, 0, 0, 1, 2, 19]) { reader.push(pick(edit rng, Language.all)) }

  id: Text? = match rng.below(30) {
    0 => none
    1 => "null"
    2..=15 => "{rng.below(100)}"
    else => json.quote("#".repeat(rng.below(4)))
  }

  listed = reader.map(language => Listed { language, spelling: draw_tag(edit rng, language) })
  Question { id, listed, asked: draw_asked(edit rng, is_screen) }
}

fn with_item(take start: json.Writer, item: Item) -> json.Writer {
  members =
    start.text("key", item.key).put("values", item.values).put("max_length", item.max_length)
  if item.capitals is some(flag) { members.put("capitals", flag) } else { members }
}

fn request_json(edit rng: Rng, brand: Str, question: Question) -> Text {
  var start = if question.id is some(id) { json.object().raw("id", id) } else { json.object() }
  start = start.text("brand", brand).raw("language", language_json(edit rng, question.listed))
  match question.asked {
    :single(item) => with_item(start, item).finish()
    :screen(values, items, one_language) => {
      if one_language is some(flag) { start = start.put("one_language", flag) }
      messages = items.map(item => with_item(json.object(), item).finish())
      start.put("values", values).raw_list("messages", messages).finish()
    }
  }
}

fn language_json(edit rng: Rng, listed: [Listed]) -> Text {
  tags = listed.map(each => each.spelling)
  if tags.size == 1 and rng.below(4) > 0 { json.quote(tags[0]) } else { json.encode(tags) }
}

// Returns the replies, once they've all matched. The model is only ever shown the brand that asks.
fn compare(seed: u64) -> List<Text> {
  var rng = random.new(seed), common = List<Section>(), brands = Map<Text, Brand>()
  for language in Language.all { common.push(draw_section(edit rng, "shared", language)) }
  var loaded = Catalog.new(
    loading.parse_shared(json.object().object("wording", wording_json(edit rng, common)).finish())
  )
  for name in ["ash", "elm"] {
    brands[name] = draw_brand(edit rng, name)
    file = brand_json(edit rng, brands[name])
    loaded.add_brand(name, loading.parse_brand(name, file, loaded.common))
  }

  var replies = List<Text>()
  for name, brand in brands {
    for reader in Language.all {
      for is_screen in [false, true] {
        question = draw_question(edit rng, reader, is_screen)
        request = request_json(edit rng, name, question)
        expected = model_reply(common, brand, question)
        expect (seed, request, protocol.answer(loaded, request)) == (seed, request, some(expected))
        replies.push(expected)
      }
    }
  }

  replies
}

test "every reply is the model's" (seed: u64) { _ = compare(seed) }

// Returns the fallbacks that a reply or an entry names, or its reason.
fn words_in(reply: json.Node) -> List<Text> {
  if reply.at("reason").as_text() is some(reason) { return ["refused:{reason}"] }
  reply.at("fallbacks").list(item => item.text())
}

test "the catalogs that are drawn lead to every fallback and refusal" {
  var alone = Set<Text>(), on_screens = Set<Text>()
  for seed in 0..200 {
    for text in compare(u64(seed)) {
      reply = json.parse(text)
      if reply.root().get("messages") is some(entries) {
        for entry in entries.items() { on_screens.extend(words_in(entry)) }
      } else {
        alone.extend(words_in(reply.root()))
      }
    }
  }

  fallbacks =
    "related_language other_language shared_wording shared_term missing_term shorter_version"
  for fallback in fallbacks.words() { expect alone.has(fallback) and on_screens.has(fallback) }
  for reason in "too_long no_wording missing_term missing_value not_a_number".words() {
    expect alone.has("refused:{reason}") and on_screens.has("refused:{reason}")
  }

  expect alone.has("refused:bad_request")
  expect on_screens.has("screen_language") and on_screens.has("refused:not_in_language")
}
