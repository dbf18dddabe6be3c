// What the brand Ash's readers get, where it offers several varieties of their language.
import json
import ./catalog { Catalog }
import ./loading
import ./protocol

const shared_file = `
  {"wording": {
    "en": {"numbers": {"decimal": ".", "group": ","}, "messages": {"open": "Open", "help": "Help"}},
    "en-US": {"numbers": {"decimal": ".", "group": ","}, "messages": {"color": "Color"}},
    "en-GB": {"numbers": {"decimal": ".", "group": ","}, "messages": {"color": "Colour"}},
    "es": {"numbers": {"decimal": ",", "group": "."}, "messages": {"weight": "{n, number} kg"}},
    "es-MX": {"numbers": {"decimal": ".", "group": ","}},
    "zh-Hans": {"numbers": {"decimal": ".", "group": ","}, "messages": {"open": "打开", "help": "帮助"}},
    "zh-Hant": {"numbers": {"decimal": ".", "group": ","}, "messages": {"open": "開啟"}},
    "zh-yue": {"numbers": {"decimal": ".", "group": ","}, "messages": {"help": "幫手"}}
  }}
  `

const ash_file = `
  {
    "languages": ["en-US", "en-GB", "es", "es-MX", "zh-Hans", "zh-Hant", "zh-yue"],
    "wording": {"es": {"numbers": {"decimal": ",", "group": " "}}}
  }
  `

data Files { common: Text = shared_file, ash: Text = ash_file }

fn with_fallbacks(fallbacks: Str) -> Text {
  ash_file.replace(`"wording"`, `"fallbacks": ` + fallbacks + `, "wording"`)
}

// `language` is written as JSON.
fn request(language: Str) -> json.Writer {
  json.object().put("id", 1).text("brand", "Ash").raw("language", language)
}

fn send(take sent: json.Writer, files: Files = Files {}) -> json.Doc {
  var catalog = Catalog.new(loading.parse_shared(files.common))
  catalog.add_brand("Ash", loading.parse_brand("Ash", files.ash, catalog.common))
  json.parse(protocol.answer(catalog, sent.finish()) else panic("there was no reply"))
}

// Returns the text, its language and the fallbacks.
fn summary(reply: json.Node) -> Text {
  fallbacks = reply.at("fallbacks").list(item => item.text()).join(" ")
  "{reply.at("text").text()} | {reply.at("language").text()} | {fallbacks}"
}

fn ask(language: Str, key: Str, files: Files = Files {}, values: Str = `{"n": 1234.567}`) -> Text {
  sent = request(language).text("key", key).put("max_length", 40).raw("values", values)
  summary(send(sent, files).root())
}

const help_in_english = "Help | en | other_language shared_wording"

test "a bare zh after Traditional Chinese doesn't ask for Simplified" {
  expect ask(each(`"zh-TW"`, `["zh-TW", "zh", "en"]`, `["zh-Hant", "fr", "ZH"]`), "help")
    == help_in_english
}

test "any other way of listing Simplified Chinese still asks for it" {
  expect ask(each(`["zh-TW", "zh-CN"]`, `["zh-TW", "zh", "zh-Hans"]`), "help")
    == "帮助 | zh-Hans | other_language shared_wording"
  expect ask(each(`["zh", "zh-TW"]`, `["zh", "zh-TW", "zh"]`), "help")
    == "帮助 | zh-Hans | shared_wording"
}

test "a bare zh counts after a tag that only looks Traditional" {
  expect ask(each(`["zh-yue-Hant", "zh"]`, `["ja-Hant", "zh"]`, `["fr-TW", "zh"]`), "help")
    == "帮助 | zh-Hans | other_language shared_wording"
}

test "an ignored zh brings no fallbacks" {
  ash = with_fallbacks(`{"zh": ["zh-yue"]}`)
  expect ask(`["zh-HK", "zh"]`, "help", Files { ash }) == help_in_english
}

test "an ignored zh counts toward the limit of 20" {
  expect ask(`["zh-TW"` + `, "zh"`.repeat(19) + "]", "help") == help_in_english
  sent = request(`["zh-TW"` + `, "zh"`.repeat(20) + "]").text("key", "help").put("max_length", 40)
  expect send(sent).at("reason").text() == "bad_request"
}

test "a bare zh doesn't turn a Traditional reader's screen Simplified" {
  slots = `[{"key": "open", "max_length": 40}, {"key": "help", "max_length": 40}]`
  screen = request(`["zh-TW", "zh", "en"]`).raw("messages", slots)
  expect send(screen).at("messages").list(entry => summary(entry))
    == ["開啟 | zh-Hant | related_language shared_wording", help_in_english]

  in_one = send(screen.put("one_language", true))
  expect in_one.at("language").text() == "en-US"
  expect in_one.at("messages").list(entry => summary(entry))
    == ["Open | en | other_language shared_wording screen_language", help_in_english]
}

test "a Mandarin or a Min Nan reader doesn't get Cantonese" {
  expect ask(each(`"zh-cmn"`, `"zh-nan-TW"`), "help") == help_in_english
}

test "Cantonese goes to its own varieties, and to a reader who lists it" {
  expect ask(`"zh-yue-HK"`, "help") == "幫手 | zh-yue | related_language shared_wording"
  expect ask(`["zh-cmn", "zh-yue"]`, "help") == "幫手 | zh-yue | other_language shared_wording"
}

test "a brand's fallback can give Mandarin a script" {
  ash = with_fallbacks(`{"zh-cmn": ["zh-Hans"]}`)
  expect ask(`"zh-cmn-CN"`, "help", Files { ash })
    == "帮助 | zh-Hans | other_language shared_wording"
}
