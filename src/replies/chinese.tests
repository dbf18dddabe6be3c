// Which script, or which Chinese language, a reader gets.
import json
import random { Rng }
import ../gaps
import ../helpers { Fixture, message, screen, summaries }

const shared_file = `
  {"wording": {
    "en": {
      "numbers": {"decimal": ".", "group": ","},
      "terms": {"product": {"plain": "the app"}},
      "messages": {"open": "Open {@product.plain}", "hello": "Hi", "help": "Help"}
    },
    "zh": {
      "numbers": {"decimal": ".", "group": ","},
      "terms": {"product": {"plain": "应用"}},
      "messages": {"open": "打开{@product.plain}", "hello": "欢迎", "help": "帮助"}
    },
    "zh-Hant": {
      "numbers": {"decimal": ".", "group": ","},
      "terms": {"product": {"plain": "應用程式"}},
      "messages": {"open": "開啟{@product.plain}", "hello": "歡迎"}
    },
    "zh-yue": {"numbers": {"decimal": ".", "group": ","}, "messages": {"help": "幫手"}}
  }}
  `

const both_scripts = Fixture { shared_file, brand_file: `{"languages": ["en", "zh", "zh-Hant"]}` }

const taiwanese = Fixture {
  shared_file,
  brand_file: `
    {"languages": ["en", "zh-TW"], "wording": {"zh-TW": {"terms": {"product": {"plain": "雲端硬碟"}}}}}
    `,
}

// A brand that offers Cantonese as well as both scripts. `fallbacks` is written as JSON.
fn with_cantonese(fallbacks: Str = `{}`) -> Fixture {
  brand = json.object()
    .texts("languages", ["en-US", "zh-Hans", "zh-Hant", "zh-yue"])
    .raw("fallbacks", fallbacks)
  Fixture { shared_file, brand_file: brand.finish() }
}

fn help_for(language: Str, fallbacks: Str = `{}`) -> Text {
  with_cantonese(fallbacks).ask(language, "help")
}

const open_in_english = "Open the app | en | other_language shared_wording shared_term"
const help_in_english = "Help | en | other_language shared_wording"
const help_in_simplified = "帮助 | zh-Hans | other_language shared_wording"

// The script that a tag names or implies

test "readers in Taiwan, Hong Kong and Macao get Traditional Chinese" {
  expect both_scripts.ask(each(`"zh-TW"`, `"zh_hk"`, `"zh-MO"`), "open")
    == "開啟應用程式 | zh-Hant | related_language shared_wording shared_term"
}

test "other Chinese readers get Simplified, and so does one who names that script" {
  expect both_scripts.ask(each(`"zh"`, `"zh-Hans"`), "open")
    == "打开应用 | zh-Hans | shared_wording shared_term"
  expect both_scripts.ask(each(`"zh-CN"`, `"zh-Hans-TW"`), "open")
    == "打开应用 | zh-Hans | related_language shared_wording shared_term"
}

test "a brand's term for Taiwan goes in a Traditional sentence, and not in a Simplified one" {
  expect taiwanese.ask(each(`"zh-TW"`, `"zh-Hant-TW"`), "open")
    == "開啟雲端硬碟 | zh-Hant | related_language shared_wording"
  expect taiwanese.ask(`"zh-CN"`, "open") == open_in_english
}

test "a check spells the script out" {
  lacking = taiwanese.with_brand(taiwanese.brand_file.replace("plain", "short"))
  expect gaps.find(lacking.catalog()) == ["Yew zh-Hant-TW: open needs @product.plain"]
}

test "a Chinese reader gets the other script by listing it" {
  expect both_scripts.ask(`["zh-TW"]`, "help") == help_in_english
  expect both_scripts.ask(`["zh-TW", "zh-CN"]`, "help") == help_in_simplified
}

test "a Chinese screen in one language has one script" {
  expect both_scripts.ask_in_one_language(`"zh-TW"`, "hello help")
    == ["en", "Hi | en | other_language shared_wording screen_language", help_in_english]
  expect both_scripts.ask_in_one_language(`["zh-TW", "zh-CN"]`, "hello help") == [
    "zh-Hans",
    "欢迎 | zh-Hans | other_language shared_wording screen_language",
    help_in_simplified,
  ]
}

// A bare zh in a reader's list

test "a bare zh after Traditional Chinese doesn't ask for Simplified" {
  expect help_for(each(`"zh-TW"`, `["zh-TW", "zh", "en"]`, `["zh-Hant", "fr", "ZH"]`))
    == help_in_english
}

test "any other way of listing Simplified Chinese still asks for it" {
  expect help_for(each(`["zh-TW", "zh-CN"]`, `["zh-TW", "zh", "zh-Hans"]`)) == help_in_simplified
  expect help_for(each(`["zh", "zh-TW"]`, `["zh", "zh-TW", "zh"]`))
    == "帮助 | zh-Hans | shared_wording"
}

test "a bare zh counts after a tag that only looks Traditional" {
  expect help_for(each(`["zh-yue-Hant", "zh"]`, `["ja-Hant", "zh"]`, `["fr-TW", "zh"]`))
    == help_in_simplified
}

test "an ignored zh brings no fallbacks" {
  expect help_for(`["zh-HK", "zh"]`, `{"zh": ["zh-yue"]}`) == help_in_english
}

test "an ignored zh counts toward the limit of 20" {
  expect help_for(`["zh-TW"` + `, "zh"`.repeat(19) + "]") == help_in_english
  expect help_for(`["zh-TW"` + `, "zh"`.repeat(20) + "]") == "bad_request"
}

test "a bare zh doesn't turn a Traditional reader's screen Simplified" {
  from_browser = `["zh-TW", "zh", "en"]`
  expect summaries(with_cantonese().send(from_browser, screen([message("hello"), message("help")])))
    == ["歡迎 | zh-Hant | related_language shared_wording", help_in_english]
  expect with_cantonese().ask_in_one_language(from_browser, "hello help")
    == ["en-US", "Hi | en | other_language shared_wording screen_language", help_in_english]
}

// Three letters after zh

test "a Cantonese reader isn't given a script" {
  expect both_scripts.ask(`"zh-yue"`, "open") == open_in_english
}

test "a Mandarin or a Min Nan reader doesn't get Cantonese" {
  expect help_for(each(`"zh-cmn"`, `"zh-nan-TW"`)) == help_in_english
}

test "Cantonese goes to its own varieties, and to a reader who lists it" {
  expect help_for(`"zh-yue-HK"`) == "幫手 | zh-yue | related_language shared_wording"
  expect help_for(`["zh-cmn", "zh-yue"]`) == "幫手 | zh-yue | other_language shared_wording"
}

test "a brand's fallback can give Mandarin a script" {
  expect help_for(`"zh-cmn-CN"`, `{"zh-cmn": ["zh-Hans"]}`) == help_in_simplified
}

// Drawn catalogs

table Chinese          | tag: Str     | script: Str {
  plain                | "zh"         | "Simplified"
  mainland             | "zh-CN"      | "Simplified"
  singapore            | "zh-SG"      | "Simplified"
  simplified_taiwan    | "zh-Hans-TW" | "Simplified"
  traditional          | "zh-Hant"    | "Traditional"
  taiwan               | "zh-TW"      | "Traditional"
  hong_kong            | "zh-HK"      | "Traditional"
  macao                | "zh-MO"      | "Traditional"
  traditional_mainland | "zh-Hant-CN" | "Traditional"
}

const keys = ["open", "save", "quit"]

// Each sentence and each term is the name of the script that it's filed under.
fn draw_wording(edit rng: Rng, languages: [Chinese]) -> json.Writer {
  var wording = json.object()
  for language in languages {
    var section = json.object().raw("numbers", `{"decimal": ".", "group": ","}`)
    var messages = json.object()
    for key in keys {
      if rng.below(2) == 0 {
        messages = messages.text(key, language.script + ` {@product.plain}`)
      }
    }

    section = section.object("messages", messages)
    if rng.below(2) == 0 {
      term = json.object().text("plain", language.script)
      section = section.object("terms", json.object().object("product", term))
    }

    wording = wording.object(language.tag, section)
  }

  wording
}

fn draw_some(edit rng: Rng, most: Int) -> List<Chinese> {
  var languages = copy Chinese.all[..]
  rng.shuffle(edit languages)
  languages.truncate(1 + rng.below(most))
  languages
}

fn draw_catalog(edit rng: Rng, offered: [Chinese], take fallbacks: json.Writer) -> Fixture {
  common = json.object().object("wording", draw_wording(edit rng, Chinese.all))
  brand = json.object()
    .texts("languages", offered.map(language => language.tag))
    .object("fallbacks", fallbacks)
    .object("wording", draw_wording(edit rng, offered))
  Fixture { shared_file: common.finish(), brand_file: brand.finish() }
}

test "scripts are never mixed, and a reader only gets the other if the brand chose it" (seed: u64) {
  var rng = random.new(seed)
  offered = draw_some(edit rng, 4)
  source = try rng.choice(Chinese.all)
  target = try rng.choice(offered)
  drawn = draw_catalog(edit rng, offered, json.object().texts(source.tag, [target.tag]))
  for reader in Chinese.all {
    reply = json.parse(drawn.send(json.quote(reader.tag), message("open")))
    if reply.at("status").text() == "refused" {
      expect ["no_wording", "missing_term"].has(reply.at("reason").text())
      continue
    }

    text = reply.at("text").text()
    (sentence, term) = text.cut(' ')
    expect term == sentence
    is_reported = reply.at("fallbacks").list(item => item.text()).has("other_language")
    expect (reader.tag, sentence, is_reported) == (reader.tag, sentence, sentence != reader.script)
    expect sentence == reader.script
      or sentence == offered[0].script
      or (source.script == reader.script and sentence == target.script)
  }
}

// Asks for every key that's drawn.
fn ask_for_screen(drawn: Fixture, tags: [Text], is_one_language: Bool) -> Text {
  content = screen(keys.map(key => message(key))).put("one_language", is_one_language)
  drawn.send(json.encode(copy tags), content)
}

test "a screen in one language has one script, whatever the reader lists" (seed: u64) {
  var rng = random.new(seed)
  listed = draw_some(edit rng, 4)
  tags: List<Text> = listed.map(language => language.tag)
  drawn = draw_catalog(edit rng, draw_some(edit rng, 6), json.object())
  reply = json.parse(ask_for_screen(drawn, tags, is_one_language: true))
  is_traditional = reply.at("language").text().starts_with("zh-Hant")
  script = if is_traditional { "Traditional" } else { "Simplified" }
  for entry in reply.at("messages").items() {
    text = entry.at("text").as_text() else continue
    expect text == "{script} {script}"
    is_reported = entry.at("fallbacks").list(item => item.text()).has("other_language")
    expect is_reported == (script != listed[0].script)
  }
}

test "a bare zh anywhere after Traditional Chinese changes no byte of a reply" (seed: u64) {
  var rng = random.new(seed)
  drawn = draw_catalog(edit rng, draw_some(edit rng, 6), json.object())
  listed = draw_some(edit rng, 4)
  traditional = listed.find_where(language => language.script == "Traditional") else return
  tags: List<Text> = listed.map(language => language.tag)
  for at in traditional + 1..=tags.size {
    var longer = copy tags
    longer.insert(at, try rng.choice(["zh", "ZH", "Zh", "zH"]))
    for is_one_language in [false, true] {
      expect (longer, ask_for_screen(drawn, longer, is_one_language))
        == (longer, ask_for_screen(drawn, tags, is_one_language))
    }
  }
}
