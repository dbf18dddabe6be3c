// Messages that ask for capitals.
import json
import ../helpers { Fixture, expect_bad_request, member, message, screen, summary }

const shared_file = `
  {"wording": {
    "en": {
      "numbers": {"decimal": ".", "group": ","},
      "messages": {
        "open": ["Open {@product.plain}", "Open"],
        "sign_in": "Sign in",
        "hello": "Hi, {name}",
        "whose": "{role, select, owner {Your file} other {Their file}}"
      }
    },
    "pl": {
      "numbers": {"decimal": ",", "group": " "},
      "messages": {"files": "{n, plural, one {# plik} few {# pliki} many {# plików} other {# pliku}}"}
    },
    "tr": {"numbers": {"decimal": ",", "group": "."}, "messages": {"sign_in": "Giriş yapın"}},
    "az": {"numbers": {"decimal": ",", "group": "."}, "messages": {"sign_in": "Daxil ol"}},
    "de": {"numbers": {"decimal": ",", "group": "."}, "messages": {"close": "Schließen"}},
    "el": {"numbers": {"decimal": ",", "group": "."}, "messages": {"close": "Κλείσιμο"}},
    "ja": {"numbers": {"decimal": ".", "group": ","}, "messages": {"close": "閉じる"}}
  }}
  `

const brand_file = `
  {
    "languages": ["en", "pl", "tr", "tr-CY", "az", "de", "el", "ja"],
    "wording": {
      "en": {"terms": {"product": {"plain": "iYew"}}},
      "tr-CY": {"messages": {"hello": "İyi günler, {name}"}}
    }
  }
  `

const buttons = Fixture {
  shared_file,
  brand_file,
  values: `{"name": "Ali", "n": 5, "role": "owner"}`,
}

// `values` is written as JSON.
fn in_capitals(key: Str, max_length: Int = 40, values: Text? = none) -> json.Writer {
  message(key, max_length, values).put("capitals", true)
}

fn ask(language: Str, key: Str) -> Text { summary(buttons.send(language, in_capitals(key))) }

fn texts(reply: Str) -> List<Text> {
  json.parse(reply).at("messages").list(entry => entry.at("text").text())
}

test "a message is in capitals, with its terms, just if it asks for them" {
  expect buttons.send(`"en"`, in_capitals("open"))
    == `{"id":1,"status":"ok","text":"OPEN IYEW","language":"en","fallbacks":["shared_wording"]}`
  expect buttons.send(`"en"`, each(message("open"), message("open").put("capitals", false)))
    == `{"id":1,"status":"ok","text":"Open iYew","language":"en","fallbacks":["shared_wording"]}`
}

test "letters change by Unicode's full mapping" {
  expect ask(`"pl"`, "files") == "5 PLIKÓW | pl | shared_wording"
  expect ask(`"de"`, "close") == "SCHLIESSEN | de | shared_wording"
  expect ask(`"el"`, "close") == "ΚΛΕΊΣΙΜΟ | el | shared_wording"
  expect ask(`"ja"`, "close") == "閉じる | ja | shared_wording"
}

test "the dot on an i goes by the text's language, and not the reader's" {
  expect ask(`"tr"`, "sign_in") == "GİRİŞ YAPIN | tr | shared_wording"
  expect ask(`"az"`, "sign_in") == "DAXİL OL | az | shared_wording"
  expect ask(`["ku", "tr"]`, "sign_in") == "GİRİŞ YAPIN | tr | other_language shared_wording"
  expect ask(`"tr-CY"`, "hello") == "İYİ GÜNLER, ALİ | tr-CY | "
  expect ask(`"az"`, "hello") == "HI, ALI | en | other_language shared_wording"
}

test "a select matches a value as it was written" {
  expect ask(`"en"`, "whose") == "YOUR FILE | en | shared_wording"
  expect summary(buttons.send(`"en"`, in_capitals("whose", values: `{"role": "OWNER"}`)))
    == "THEIR FILE | en | shared_wording"
  expect buttons.send(`"en"`, in_capitals("whose", values: `{}`))
    == `{"id":1,"status":"refused","reason":"missing_value","value":"role"}`
}

test "a select matches a term as it was written" {
  own = `"messages": {"open": "{@product.plain, select, IYEW {No} iYew {Yes} other {No}}"}, "terms"`
  selecting = buttons.with_brand(brand_file.replace(`"terms"`, own))
  expect summary(selecting.send(`"en"`, in_capitals("open"))) == "YES | en | "
}

test "the space has to hold the capitals, and no other language stands in" {
  expect summary(buttons.send(`"de"`, message("close", 9))) == "Schließen | de | shared_wording"
  expect buttons.send(`"de"`, in_capitals("close", each(0, 9)))
    == `{"id":1,"status":"refused","reason":"too_long","shortest":10}`
  expect summary(buttons.send(`"de"`, in_capitals("close", 10)))
    == "SCHLIESSEN | de | shared_wording"
}

test "a version that only fits as it was written gives way to a shorter one" {
  renamed = buttons.with_brand(brand_file.replace("iYew", "Maß"))
  expect summary(renamed.send(`"en"`, message("open", 8))) == "Open Maß | en | shared_wording"
  expect summary(renamed.send(`"en"`, in_capitals("open", 8)))
    == "OPEN | en | shared_wording shorter_version"
}

test "capitals that only take more bytes or code points need no more space" {
  expect summary(buttons.send(`"tr"`, in_capitals("sign_in", 11)))
    == "GİRİŞ YAPIN | tr | shared_wording"
  expect summary(buttons.send(`"en"`, in_capitals("hello", 5, `{"name": "ǰ"}`)))
    == "HI, J\u{30c} | en | shared_wording"
}

fn turkish_screen() -> json.Writer {
  screen([in_capitals("sign_in"), message("sign_in"), in_capitals("open")])
}

test "each message on a screen has capitals or not, in its own language" {
  expect texts(buttons.send(`"tr"`, turkish_screen()))
    == ["GİRİŞ YAPIN", "Giriş yapın", "OPEN IYEW"]
  reply = buttons.send(`"tr"`, turkish_screen().put("one_language", true))
  expect member(reply, "language") == "en"
  expect texts(reply) == ["SIGN IN", "Sign in", "OPEN IYEW"]
}

test "capitals that outgrow a datagram refuse the whole request" {
  values = json.object().text("name", "i".repeat(40_000))
  is_capitals = each(true, false)
  long = message("hello", 50_000).put("capitals", is_capitals)
  content = if each(true, false) { long } else { screen([message("open"), long]) }
  reply = buttons.send(`"tr-CY"`, content.object("values", values))
  if is_capitals {
    expect reply == `{"id":1,"status":"refused","reason":"reply_too_large"}`
  } else {
    expect reply.contains("İyi günler, " + "i".repeat(40_000))
  }
}

test "capitals is true or false" {
  flagged = message("open").raw("capitals", each(`"yes"`, `"true"`, "1", "null", "[]"))
  expect_bad_request(buttons.send(`"en"`, flagged), "capitals")
  content = screen([in_capitals("open"), flagged])
  expect_bad_request(buttons.send(`"en"`, content), "messages[1].capitals")
}

test "capitals belongs to one message, and not to a screen" {
  reply = buttons.send(`"en"`, turkish_screen().raw("capitals", each("true", "false", "null")))
  expect_bad_request(reply, "capitals")
  expect member(reply, "detail")
    == "\"capitals\": is for one message, and can't stand beside `messages`"
}
