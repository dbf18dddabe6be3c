// Several messages in one request, in any language or in one.
import json
import ../helpers { Fixture, expect_bad_request, member, message, sample, screen }

const shared_file = `
  {"wording": {
    "en": {
      "numbers": {"decimal": ".", "group": ","},
      "messages": {
        "subject": "Hi, {name}",
        "body": "{n, plural, one {# file} other {# files}}",
        "button": ["Open {@product.plain}", "Open"],
        "footer": "Help"
      }
    },
    "pl": {
      "numbers": {"decimal": ",", "group": " "},
      "messages": {
        "subject": "Cześć, {name}",
        "body": "{n, plural, one {# plik} few {# pliki} many {# plików} other {# pliku}}",
        "button": "Otwórz {@product.accusative}",
        "promo": "Rabat"
      }
    },
    "pt": {
      "numbers": {"decimal": ",", "group": "."},
      "messages": {
        "subject": "Olá, {name}",
        "body": "{n, plural, one {# arquivo} many {# de arquivos} other {# arquivos}}",
        "button": "Abrir"
      }
    },
    "de": {"numbers": {"decimal": ",", "group": "."}, "messages": {"subject": "Hallo, {name}"}}
  }}
  `

const brand_file = `
  {
    "languages": ["en", "pl", "pt-BR", "de"],
    "wording": {
      "en": {"terms": {"product": {"plain": "Yew"}}},
      "pt-BR": {"messages": {"subject": "Oi, {name}"}}
    }
  }
  `

const email = Fixture { shared_file, brand_file, values: `{"name": "Ola", "n": 22}` }

fn in_polish(take content: json.Writer) -> Text { email.send(`"pl"`, content) }

test "a screen has an entry for each message, and a message's own value is for it alone" {
  own_count = message("body", values: `{"n": 5}`)
  plain = screen([own_count, message("body"), message("button", 4), message("nope")])
  expect in_polish(if each(true, false) { plain } else { plain.put("one_language", false) })
    == `{"id":1,"status":"ok","messages":[`
      + `{"status":"ok","text":"5 plików","language":"pl","fallbacks":["shared_wording"]},`
      + `{"status":"ok","text":"22 pliki","language":"pl","fallbacks":["shared_wording"]},`
      + `{"status":"ok","text":"Open","language":"en","fallbacks":["other_language","shared_wording","missing_term","shorter_version"]},`
      + `{"status":"refused","reason":"no_wording"}]}`
}

test "a screen has 1 to 100 messages, in place of a key and a length" {
  body = message("body")
  expect_bad_request(in_polish(screen(List.filled(each(0, 101), body))), "messages")
  expect_bad_request(
    in_polish(json.object().raw("messages", each("null", body.finish()))),
    "messages",
  )
  expect_bad_request(in_polish(screen([body]).text("key", "body")), "key")
  expect_bad_request(in_polish(screen([body]).put("max_length", 40)), "max_length")
}

test "one malformed message spoils its screen, and the refusal says where it is" {
  (second, place) = each(
    (`{"key": "body"}`, "messages[1].max_length"),
    (`{"max_length": 40}`, "messages[1].key"),
    (`{"key": "body", "max_length": 40, "language": "en"}`, "messages[1].language"),
    (`{"key": "body", "max_length": 40, "values": {"n": true}}`, "messages[1].values.n"),
    (`"body"`, "messages[1]"),
  )
  content = json.object().raw_list("messages", [message("subject").finish(), second])
  expect_bad_request(in_polish(content), place)
}

test "a screen for an unknown brand is refused whole" {
  expect in_polish(screen([message("body")]).text("brand", "Oak"))
    == `{"id":1,"status":"refused","reason":"unknown_brand"}`
}

const too_large = `{"id":1,"status":"refused","reason":"reply_too_large"}`

fn send_with_name(name: Str, messages: [json.Writer]) -> Text {
  email.send(`"en"`, screen(messages).object("values", json.object().text("name", name)))
}

fn hundred_subjects(name: Str) -> Text {
  send_with_name(name, List.filled(100, message("subject", 1_000)))
}

test "a screen's reply has every entry whole, or is too large" {
  name = "a".repeat(500)
  expect json.parse(hundred_subjects(name)).at("messages").list(entry => entry.at("text").text())
    == List.filled<Text>(100, "Hi, {name}")
  expect hundred_subjects("a".repeat(600)) == too_large
}

fn after_footer(name: Str) -> Text {
  send_with_name(name, [message("footer"), message("subject", 100_000)])
}

test "a screen's reply may fill a datagram, and an entry that outgrows one spoils it" {
  room = 65_507 - after_footer("").size
  expect after_footer("a".repeat(room)).size == 65_507
  expect after_footer("a".repeat(each(room + 1, 70_000))) == too_large
}

// In one language

test "a screen in one language is made at the stop that has the most of its keys" {
  expect email.ask_in_one_language(`"pl"`, "subject body button") == [
    "en",
    "Hi, Ola | en | other_language shared_wording screen_language",
    "22 files | en | other_language shared_wording screen_language",
    "Open Yew | en | other_language shared_wording missing_term",
  ]
}

test "an entry's language may be a parent of the screen's" {
  expect email.ask_in_one_language(`["pl", "pt-BR"]`, "subject body button") == [
    "pt-BR",
    "Oi, Ola | pt-BR | other_language screen_language",
    "22 arquivos | pt | other_language shared_wording screen_language",
    "Abrir | pt | other_language shared_wording missing_term",
  ]
}

test "values and lengths play no part in a screen's language" {
  bad_count = message("body", values: `{"n": "x"}`)
  content = screen([message("subject", 9), bad_count, message("body"), message("nope")])
  expect in_polish(content.put("one_language", true))
    == `{"id":1,"status":"ok","language":"pl","messages":[`
      + `{"status":"refused","reason":"too_long","shortest":10},`
      + `{"status":"refused","reason":"not_a_number","value":"n"},`
      + `{"status":"ok","text":"22 pliki","language":"pl","fallbacks":["shared_wording"]},`
      + `{"status":"refused","reason":"no_wording"}]}`
}

test "a repeated key counts once, and the earliest stop wins a tie" {
  expect email.ask_in_one_language(`"pl"`, "promo footer footer")
    == ["pl", "Rabat | pl | shared_wording", "not_in_language", "not_in_language"]
  expect email.ask_in_one_language(`"pl"`, "nope") == ["pl", "no_wording"]
}

test "a key that only other stops have is refused" {
  expect email.ask_in_one_language(`"pl"`, "promo footer button") == [
    "en",
    "not_in_language",
    "Help | en | other_language shared_wording",
    "Open Yew | en | other_language shared_wording missing_term",
  ]
}

test "a key that no stop has is refused as it would be alone" {
  // The screen's stop has no wording for the button, and the default's lacks its term.
  lacking = email.with_brand(brand_file.replace("plain", "short"))
  expect lacking.ask_in_one_language(`"de-AT"`, "subject button")
    == ["de", "Hallo, Ola | de | related_language shared_wording", "missing_term"]
}

test "a missing term counts at any earlier stop, even after one that has the key" {
  expect email.ask_in_one_language(`["pt", "pl"]`, "button footer")[1]
    == "Open Yew | en | other_language shared_wording missing_term screen_language"
}

test "an entry names the screen's language even if an earlier stop has the same text" {
  expect sample.ask_in_one_language(`"en-US"`, "help bin") == [
    "en-GB",
    "Help | en | related_language shared_wording screen_language",
    "Bin | en-GB | related_language",
  ]
}

test "one_language is true or false, and is only for a screen" {
  flagged = screen([message("body")]).raw("one_language", each(`"yes"`, "1", "null"))
  expect_bad_request(in_polish(flagged), "one_language")
  single = message("body").put("one_language", each(true, false))
  expect_bad_request(in_polish(single), "one_language")
}

test "a caller who puts one_language on a single message is told what it's for" {
  expect member(in_polish(message("body").put("one_language", true)), "detail")
    == "\"one_language\": is only for a list of `messages`"
}
