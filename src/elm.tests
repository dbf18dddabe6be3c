// What the brand Elm's callers get when they send a list of languages.
import json
import ./catalog { Catalog }
import ./loading
import ./protocol

const shared_file = `
  {"wording": {
    "en": {
      "numbers": {"decimal": ".", "group": ","},
      "messages": {
        "subject": "Hi, {name}",
        "body": "{n, plural, one {# file} other {# files}}",
        "button": ["Open {@product.plain}", "Open"],
        "footer": "Help"
      }
    },
    "pl": {
      "numbers": {"decimal": ",", "group": " "},
      "messages": {
        "subject": "Cześć, {name}",
        "body": "{n, plural, one {# plik} few {# pliki} many {# plików} other {# pliku}}",
        "button": "Otwórz {@product.accusative}",
        "promo": "Rabat"
      }
    },
    "pt": {
      "numbers": {"decimal": ",", "group": "."},
      "messages": {
        "subject": "Olá, {name}",
        "body": "{n, plural, one {# arquivo} many {# de arquivos} other {# arquivos}}",
        "button": "Abrir"
      }
    },
    "zh-Hant": {"numbers": {"decimal": ".", "group": ","}, "messages": {"subject": "{name}，歡迎"}},
    "zh-Hans": {
      "numbers": {"decimal": ".", "group": ","},
      "messages": {"subject": "{name}，欢迎", "footer": "帮助"}
    }
  }}
  `

const elm_file = `
  {
    "languages": ["en", "pl", "pt-BR", "zh-Hant", "zh-Hans"],
    "fallbacks": {"szl": ["pl"]},
    "wording": {
      "en": {"terms": {"product": {"plain": "Elm"}}},
      "pt-BR": {"messages": {"subject": "Oi, {name}"}}
    }
  }
  `

// `language` is written as JSON.
fn request(language: Str, brand: Str = "Elm", name: Str = "Ola") -> json.Writer {
  json.object()
    .put("id", 1)
    .text("brand", brand)
    .raw("language", language)
    .object("values", json.object().text("name", name).put("n", 22))
}

fn single(language: Str, key: Str) -> json.Writer {
  request(language).text("key", key).put("max_length", 40)
}

fn send(take sent: json.Writer, brand_file: Str = elm_file) -> Text {
  var catalog = Catalog.new(loading.parse_shared(shared_file))
  catalog.add_brand("Elm", loading.parse_brand("Elm", brand_file, catalog.common))
  protocol.answer(catalog, sent.finish()) else panic("there was no reply")
}

// Returns the text, its language and the fallbacks.
fn summary(reply: json.Node) -> Text {
  fallbacks = reply.at("fallbacks").list(item => item.text()).join(" ")
  "{reply.at("text").text()} | {reply.at("language").text()} | {fallbacks}"
}

fn ask(language: Str, key: Str) -> Text { summary(json.parse(send(single(language, key))).root()) }

fn expect_bad_request(take sent: json.Writer, place: Str) {
  reply = send(sent)
  expect reply.starts_with(`{"id":1,"status":"refused","reason":"bad_request","detail":`)
  expect json.parse(reply).root().get("messages") is none
  expect json.parse(reply).at("detail").text().cut_text(": ").0 == json.quote(place)
}

test "a list of one language is the same as its tag" {
  expect ask(each(`["pl"]`, `"pl"`), "subject") == "Cześć, Ola | pl | shared_wording"
}

test "a later language comes before the default, and is compared with the first" {
  expect ask(each(`["uk", "pl", "en"]`, `["szl", "en"]`), "subject")
    == "Cześć, Ola | pl | other_language shared_wording"
  expect ask(`["en-US", "pl"]`, "subject") == "Hi, Ola | en | related_language shared_wording"
  expect ask(`["uk", "de"]`, "subject") == "Hi, Ola | en | other_language shared_wording"
}

test "wording that lacks a term gives way to the reader's next language" {
  expect ask(`["pl", "pt"]`, "button") == "Abrir | pt | other_language shared_wording missing_term"
}

test "a Chinese reader gets the other script by listing it" {
  expect ask(`["zh-TW"]`, "footer") == "Help | en | other_language shared_wording"
  expect ask(`["zh-TW", "zh-CN"]`, "footer") == "帮助 | zh-Hans | other_language shared_wording"
}

fn polish_times(count: Size) -> Text { json.encode(List.filled<Text>(count, "pl")) }

test "a list has 1 to 20 tags, and nothing else" {
  expect ask(polish_times(20), "subject") == "Cześć, Ola | pl | shared_wording"
  expect_bad_request(single(polish_times(each(0, 21)), "subject"), "language")
  expect_bad_request(
    single(each(`["pl", "*"]`, `["pl", null]`, `["pl", ["en"]]`), "subject"),
    "language[1]",
  )
}
