// What the brand Elm's callers get when they send a list of languages, or ask for a screen.
import json
import ./catalog { Catalog }
import ./loading
import ./protocol

const shared_file = `
  {"wording": {
    "en": {
      "numbers": {"decimal": ".", "group": ","},
      "messages": {
        "subject": "Hi, {name}",
        "body": "{n, plural, one {# file} other {# files}}",
        "button": ["Open {@product.plain}", "Open"],
        "footer": "Help"
      }
    },
    "pl": {
      "numbers": {"decimal": ",", "group": " "},
      "messages": {
        "subject": "Cześć, {name}",
        "body": "{n, plural, one {# plik} few {# pliki} many {# plików} other {# pliku}}",
        "button": "Otwórz {@product.accusative}",
        "promo": "Rabat"
      }
    },
    "pt": {
      "numbers": {"decimal": ",", "group": "."},
      "messages": {
        "subject": "Olá, {name}",
        "body": "{n, plural, one {# arquivo} many {# de arquivos} other {# arquivos}}",
        "button": "Abrir"
      }
    },
    "zh-Hant": {"numbers": {"decimal": ".", "group": ","}, "messages": {"subject": "{name}，歡迎"}},
    "zh-Hans": {
      "numbers": {"decimal": ".", "group": ","},
      "messages": {"subject": "{name}，欢迎", "footer": "帮助"}
    }
  }}
  `

const elm_file = `
  {
    "languages": ["en", "pl", "pt-BR", "zh-Hant", "zh-Hans"],
    "fallbacks": {"szl": ["pl"]},
    "wording": {
      "en": {"terms": {"product": {"plain": "Elm"}}},
      "pt-BR": {"messages": {"subject": "Oi, {name}"}}
    }
  }
  `

// `language` is written as JSON.
fn request(language: Str, brand: Str = "Elm", name: Str = "Ola") -> json.Writer {
  json.object()
    .put("id", 1)
    .text("brand", brand)
    .raw("language", language)
    .object("values", json.object().text("name", name).put("n", 22))
}

fn single(language: Str, key: Str) -> json.Writer {
  request(language).text("key", key).put("max_length", 40)
}

fn send(take sent: json.Writer, brand_file: Str = elm_file) -> Text {
  var catalog = Catalog.new(loading.parse_shared(shared_file))
  catalog.add_brand("Elm", loading.parse_brand("Elm", brand_file, catalog.common))
  protocol.answer(catalog, sent.finish()) else panic("there was no reply")
}

// Returns the text, its language and the fallbacks, or else the reason for the refusal.
fn summary(reply: json.Node) -> Text {
  if reply.at("reason").as_text() is some(reason) { return reason }
  fallbacks = reply.at("fallbacks").list(item => item.text()).join(" ")
  "{reply.at("text").text()} | {reply.at("language").text()} | {fallbacks}"
}

fn expect_bad_request(take sent: json.Writer, place: Str) {
  reply = send(sent)
  expect reply.starts_with(`{"id":1,"status":"refused","reason":"bad_request","detail":`)
  expect json.parse(reply).root().get("messages") is none
  expect json.parse(reply).at("detail").text().cut_text(": ").0 == json.quote(place)
}

// `values` is written as JSON.
fn slot(key: Str, max_length: Int = 40, values: Text? = none) -> Text {
  start = json.object().text("key", key).put("max_length", max_length)
  if values is some(given) { start.raw("values", given).finish() } else { start.finish() }
}

fn screen(language: Str, slots: [Text]) -> json.Writer {
  request(language).raw_list("messages", slots)
}

test "a screen has an entry for each message, and a message's own value is for it alone" {
  slots = [slot("body", values: `{"n": 5}`), slot("body"), slot("button", 4), slot("nope")]
  plain = screen(`"pl"`, slots)
  expect send(if each(true, false) { plain } else { plain.put("one_language", false) })
    == `{"id":1,"status":"ok","messages":[`
      + `{"status":"ok","text":"5 plików","language":"pl","fallbacks":["shared_wording"]},`
      + `{"status":"ok","text":"22 pliki","language":"pl","fallbacks":["shared_wording"]},`
      + `{"status":"ok","text":"Open","language":"en","fallbacks":["other_language","shared_wording","missing_term","shorter_version"]},`
      + `{"status":"refused","reason":"no_wording"}]}`
}

test "a screen has 1 to 100 messages, in place of a key and a length" {
  expect_bad_request(screen(`"pl"`, List.filled(each(0, 101), slot("body"))), "messages")
  expect_bad_request(request(`"pl"`).raw("messages", each("null", slot("body"))), "messages")
  expect_bad_request(screen(`"pl"`, [slot("body")]).text("key", "body"), "key")
  expect_bad_request(screen(`"pl"`, [slot("body")]).put("max_length", 40), "max_length")
}

test "one malformed message spoils its screen, and the refusal says where it is" {
  (second, place) = each(
    (`{"key": "body"}`, "messages[1].max_length"),
    (`{"max_length": 40}`, "messages[1].key"),
    (`{"key": "body", "max_length": 40, "language": "en"}`, "messages[1].language"),
    (`{"key": "body", "max_length": 40, "values": {"n": true}}`, "messages[1].values.n"),
    (`"body"`, "messages[1]"),
  )
  expect_bad_request(screen(`"pl"`, [slot("subject"), second]), place)
}

test "a screen for an unknown brand is refused whole" {
  expect send(request(`"pl"`, brand: "Yew").raw_list("messages", [slot("body")]))
    == `{"id":1,"status":"refused","reason":"unknown_brand"}`
}

const too_large = `{"id":1,"status":"refused","reason":"reply_too_large"}`

fn hundred_subjects(name: Str) -> Text {
  send(request(`"en"`, name: name).raw_list("messages", List.filled(100, slot("subject", 1_000))))
}

test "a screen's reply has every entry whole, or is too large" {
  name = "a".repeat(500)
  expect json.parse(hundred_subjects(name)).at("messages").list(entry => entry.at("text").text())
    == List.filled<Text>(100, "Hi, {name}")
  expect hundred_subjects("a".repeat(600)) == too_large
}

fn after_footer(name: Str) -> Text {
  slots = [slot("footer"), slot("subject", 100_000)]
  send(request(`"en"`, name: name).raw_list("messages", slots))
}

test "a screen's reply may fill a datagram, and an entry that outgrows one spoils it" {
  room = 65_507 - after_footer("").size
  expect after_footer("a".repeat(room)).size == 65_507
  expect after_footer("a".repeat(each(room + 1, 70_000))) == too_large
}

// Returns the screen's language, and then a summary of each entry.
fn in_one_language(language: Str, keys: Str, brand_file: Str = elm_file) -> List<Text> {
  sent = screen(language, keys.words().map(key => slot(key))).put("one_language", true)
  reply = json.parse(send(sent, brand_file))
  expect reply.at("status").text() == "ok"
  [reply.at("language").text()] + reply.at("messages").list(entry => summary(entry))
}

test "a screen in one language is made at the stop that has the most of its keys" {
  expect in_one_language(`"pl"`, "subject body button") == [
    "en",
    "Hi, Ola | en | other_language shared_wording screen_language",
    "22 files | en | other_language shared_wording screen_language",
    "Open Elm | en | other_language shared_wording missing_term",
  ]
}

test "an entry's language may be a parent of the screen's" {
  expect in_one_language(`["pl", "pt-BR"]`, "subject body button") == [
    "pt-BR",
    "Oi, Ola | pt-BR | other_language screen_language",
    "22 arquivos | pt | other_language shared_wording screen_language",
    "Abrir | pt | other_language shared_wording missing_term",
  ]
}

test "values and lengths play no part in a screen's language" {
  slots = [slot("subject", 9), slot("body", values: `{"n": "x"}`), slot("body"), slot("nope")]
  expect send(screen(`"pl"`, slots).put("one_language", true))
    == `{"id":1,"status":"ok","language":"pl","messages":[`
      + `{"status":"refused","reason":"too_long","shortest":10},`
      + `{"status":"refused","reason":"not_a_number","value":"n"},`
      + `{"status":"ok","text":"22 pliki","language":"pl","fallbacks":["shared_wording"]},`
      + `{"status":"refused","reason":"no_wording"}]}`
}

test "a repeated key counts once, and the earliest stop wins a tie" {
  expect in_one_language(`"pl"`, "promo footer footer")
    == ["pl", "Rabat | pl | shared_wording", "not_in_language", "not_in_language"]
  expect in_one_language(`"pl"`, "nope") == ["pl", "no_wording"]
}

test "a key that only other stops have is refused" {
  expect in_one_language(`"pl"`, "promo footer button") == [
    "en",
    "not_in_language",
    "Help | en | other_language shared_wording",
    "Open Elm | en | other_language shared_wording missing_term",
  ]
}

test "a key that no stop has is refused as it would be alone" {
  // The screen's stop has no wording for the button, and the default's lacks its term.
  expect in_one_language(`"zh-TW"`, "subject button", elm_file.replace("plain", "short"))
    == ["zh-Hant", "Ola，歡迎 | zh-Hant | related_language shared_wording", "missing_term"]
}

test "a missing term counts at any earlier stop, even after one that has the key" {
  expect in_one_language(`["pt", "pl"]`, "button footer")[1]
    == "Open Elm | en | other_language shared_wording missing_term screen_language"
}

test "one_language is true or false, and is only for a screen" {
  expect_bad_request(
    screen(`"pl"`, [slot("body")]).raw("one_language", each(`"yes"`, "1", "null")),
    "one_language",
  )
  expect_bad_request(single(`"pl"`, "body").put("one_language", each(true, false)), "one_language")
}

test "a caller who puts one_language on a single message is told what it's for" {
  expect json.parse(send(single(`"pl"`, "body").put("one_language", true))).at("detail").text()
    == "\"one_language\": is only for a list of `messages`"
}
