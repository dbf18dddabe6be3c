// What readers in different regions get from brands that offer several varieties of a language.
import json
import random { Rng }
import ./catalog { Catalog }
import ./gaps
import ./loading
import ./protocol

const shared_file = `
  {"wording": {
    "en": {
      "numbers": {"decimal": ".", "group": ","},
      "terms": {"product": {"plain": "the app"}},
      "messages": {"open": "Open {@product.plain}"}
    },
    "zh": {
      "numbers": {"decimal": ".", "group": ","},
      "terms": {"product": {"plain": "应用"}},
      "messages": {"open": "打开{@product.plain}"}
    },
    "zh-Hant": {
      "numbers": {"decimal": ".", "group": ","},
      "terms": {"product": {"plain": "應用程式"}},
      "messages": {"open": "開啟{@product.plain}"}
    },
    "es": {"numbers": {"decimal": ",", "group": "."}, "messages": {"computer": "Ordenador"}},
    "es-419": {"numbers": {"decimal": ".", "group": ","}, "messages": {"computer": "Computadora"}}
  }}
  `

const elm_file =
  `{"languages": ["en", "zh", "zh-Hant", "es", "es-419"], "fallbacks": {"es-MX": ["es-419"]}}`

const fir_file = `{"languages": ["en", "zh-TW"], "wording": {"zh-TW": {"terms": {"product": {"plain": "雲端硬碟"}}}}}`

fn catalog_with(brand_file: Str, common_file: Str = shared_file) -> Catalog {
  var made = Catalog.new(loading.parse_shared(common_file))
  made.add_brand("brand", loading.parse_brand("brand", brand_file, made.common))
  made
}

fn request(language: Str, key: Str) -> json.Writer {
  json.object()
    .text("brand", "brand")
    .text("language", language)
    .text("key", key)
    .put("max_length", 40)
}

// Returns the text, its language and the fallbacks.
fn ask(brand_file: Str, language: Str, key: Str) -> Text {
  datagram = request(language, key).put("id", 1).finish()
  reply = json.parse(protocol.answer(catalog_with(brand_file), datagram) else panic("no reply"))
  fallbacks = reply.at("fallbacks").list(item => item.text()).join(" ")
  "{reply.at("text").text()} | {reply.at("language").text()} | {fallbacks}"
}

const in_english = "Open the app | en | other_language shared_wording shared_term"

test "readers in Taiwan, Hong Kong and Macao get Traditional Chinese" {
  expect ask(elm_file, each("zh-TW", "zh_hk", "zh-MO"), "open")
    == "開啟應用程式 | zh-Hant | related_language shared_wording shared_term"
}

test "other Chinese readers get Simplified, and so does one who names that script" {
  expect ask(elm_file, each("zh", "zh-Hans"), "open")
    == "打开应用 | zh-Hans | shared_wording shared_term"
  expect ask(elm_file, each("zh-CN", "zh-Hans-TW"), "open")
    == "打开应用 | zh-Hans | related_language shared_wording shared_term"
}

test "a Cantonese reader isn't given a script" {
  expect ask(elm_file, "zh-yue", "open") == in_english
}

test "a brand's term for Taiwan goes in a Traditional sentence, and not in a Simplified one" {
  expect ask(fir_file, each("zh-TW", "zh-Hant-TW"), "open")
    == "開啟雲端硬碟 | zh-Hant | related_language shared_wording"
  expect ask(fir_file, "zh-CN", "open") == in_english
}

test "a check spells the script out" {
  expect gaps.find(catalog_with(fir_file.replace("plain", "short")))
    == ["brand zh-Hant-TW: open needs @product.plain"]
}

table Chinese          | tag: Str     | script: Str {
  plain                | "zh"         | "Simplified"
  mainland             | "zh-CN"      | "Simplified"
  singapore            | "zh-SG"      | "Simplified"
  simplified_taiwan    | "zh-Hans-TW" | "Simplified"
  traditional          | "zh-Hant"    | "Traditional"
  taiwan               | "zh-TW"      | "Traditional"
  hong_kong            | "zh-HK"      | "Traditional"
  macao                | "zh-MO"      | "Traditional"
  traditional_mainland | "zh-Hant-CN" | "Traditional"
}

// Each sentence and each term is the name of the script that it's filed under.
fn draw_wording(edit rng: Rng, languages: [Chinese]) -> json.Writer {
  var wording = json.object()
  for language in languages {
    var section = json.object().raw("numbers", `{"decimal": ".", "group": ","}`)
    var messages = json.object()
    for key in ["open", "save", "quit"] {
      if rng.below(2) == 0 {
        messages = messages.text(key, language.script + ` {@product.plain}`)
      }
    }

    section = section.object("messages", messages)
    if rng.below(2) == 0 {
      term = json.object().text("plain", language.script)
      section = section.object("terms", json.object().object("product", term))
    }

    wording = wording.object(language.tag, section)
  }

  wording
}

test "scripts are never mixed, and a reader only gets the other if the brand chose it" (seed: u64) {
  var rng = random.new(seed), offered = copy Chinese.all[..]
  rng.shuffle(edit offered)
  offered.truncate(1 + rng.below(4))
  source = try rng.choice(Chinese.all)
  target = try rng.choice(offered)
  common = json.object().object("wording", draw_wording(edit rng, Chinese.all))
  brand = json.object()
    .texts("languages", offered.map(language => language.tag))
    .object("fallbacks", json.object().texts(source.tag, [target.tag]))
    .object("wording", draw_wording(edit rng, offered))
  catalog = catalog_with(brand.finish(), common.finish())

  for reader in Chinese.all {
    datagram = request(reader.tag, "open").put("id", 1).finish()
    reply = json.parse(try protocol.answer(catalog, datagram))
    if reply.at("status").text() == "refused" {
      expect ["no_wording", "missing_term"].has(reply.at("reason").text())
      continue
    }

    text = reply.at("text").text()
    (sentence, term) = text.cut(' ')
    expect term == sentence
    is_reported = reply.at("fallbacks").list(item => item.text()).has("other_language")
    expect (reader.tag, sentence, is_reported) == (reader.tag, sentence, sentence != reader.script)
    expect sentence == reader.script
      or sentence == offered[0].script
      or (source.script == reader.script and sentence == target.script)
  }
}

fn draw_some(edit rng: Rng, most: Int) -> List<Chinese> {
  var languages = copy Chinese.all[..]
  rng.shuffle(edit languages)
  languages.truncate(1 + rng.below(most))
  languages
}

fn draw_catalog(edit rng: Rng) -> Catalog {
  offered = draw_some(edit rng, 6)
  common = json.object().object("wording", draw_wording(edit rng, Chinese.all))
  brand = json.object()
    .texts("languages", offered.map(language => language.tag))
    .object("wording", draw_wording(edit rng, offered))
  catalog_with(brand.finish(), common.finish())
}

// Asks for every key that's drawn.
fn ask_for_screen(catalog: Catalog, tags: [Text], is_one_language: Bool) -> Text {
  slots = ["open", "save", "quit"].map(
    key => json.object().text("key", key).put("max_length", 40).finish()
  )
  datagram = json.object()
    .put("id", 1)
    .text("brand", "brand")
    .texts("language", tags)
    .put("one_language", is_one_language)
    .raw_list("messages", slots)
    .finish()
  protocol.answer(catalog, datagram) else panic("no reply")
}

test "a screen in one language has one script, whatever the reader lists" (seed: u64) {
  var rng = random.new(seed)
  listed = draw_some(edit rng, 4)
  tags: List<Text> = listed.map(language => language.tag)
  reply = json.parse(ask_for_screen(draw_catalog(edit rng), tags, is_one_language: true))
  is_traditional = reply.at("language").text().starts_with("zh-Hant")
  script = if is_traditional { "Traditional" } else { "Simplified" }
  for entry in reply.at("messages").items() {
    text = entry.at("text").as_text() else continue
    expect text == "{script} {script}"
    is_reported = entry.at("fallbacks").list(item => item.text()).has("other_language")
    expect is_reported == (script != listed[0].script)
  }
}

test "a bare zh anywhere after Traditional Chinese changes no byte of a reply" (seed: u64) {
  var rng = random.new(seed)
  catalog = draw_catalog(edit rng)
  listed = draw_some(edit rng, 4)
  traditional = listed.find_where(language => language.script == "Traditional") else return
  tags: List<Text> = listed.map(language => language.tag)
  for at in traditional + 1..=tags.size {
    var longer = copy tags
    longer.insert(at, try rng.choice(["zh", "ZH", "Zh", "zH"]))
    for is_one_language in [false, true] {
      expect (longer, ask_for_screen(catalog, longer, is_one_language))
        == (longer, ask_for_screen(catalog, tags, is_one_language))
    }
  }
}
