// What the brand Fir's callers get when they ask for capitals.
import json
import ./catalog { Catalog }
import ./loading
import ./protocol

const shared_file = `
  {"wording": {
    "en": {
      "numbers": {"decimal": ".", "group": ","},
      "messages": {
        "open": ["Open {@product.plain}", "Open"],
        "sign_in": "Sign in",
        "hello": "Hi, {name}",
        "whose": "{role, select, owner {Your file} other {Their file}}"
      }
    },
    "pl": {
      "numbers": {"decimal": ",", "group": " "},
      "messages": {"files": "{n, plural, one {# plik} few {# pliki} many {# plików} other {# pliku}}"}
    },
    "tr": {"numbers": {"decimal": ",", "group": "."}, "messages": {"sign_in": "Giriş yapın"}},
    "az": {"numbers": {"decimal": ",", "group": "."}, "messages": {"sign_in": "Daxil ol"}},
    "de": {"numbers": {"decimal": ",", "group": "."}, "messages": {"close": "Schließen"}},
    "el": {"numbers": {"decimal": ",", "group": "."}, "messages": {"close": "Κλείσιμο"}},
    "ja": {"numbers": {"decimal": ".", "group": ","}, "messages": {"close": "閉じる"}}
  }}
  `

const fir_file = `
  {
    "languages": ["en", "pl", "tr", "tr-CY", "az", "de", "el", "ja"],
    "wording": {
      "en": {"terms": {"product": {"plain": "iFir"}}},
      "tr-CY": {"messages": {"hello": "İyi günler, {name}"}}
    }
  }
  `

const usual_values = `{"name": "Ali", "n": 5, "role": "owner"}`

// `capitals` is written as JSON.
fn message(key: Str, max_length: Int = 40, capitals: Text? = "true") -> json.Writer {
  start = json.object().text("key", key).put("max_length", max_length)
  if capitals is some(flag) { start.raw("capitals", flag) } else { start }
}

fn screen(take messages: List<json.Writer>) -> json.Writer {
  var written = List<Text>()
  for each in take messages { written.push(each.finish()) }
  json.object().raw_list("messages", written)
}

// `language` and `values` are written as JSON.
fn send(
  language: Str,
  take content: json.Writer,
  values: Str = usual_values,
  brand_file: Str = fir_file,
) -> Text {
  var catalog = Catalog.new(loading.parse_shared(shared_file))
  catalog.add_brand("Fir", loading.parse_brand("Fir", brand_file, catalog.common))
  request =
    content.put("id", 1).text("brand", "Fir").raw("language", language).raw("values", values)
  protocol.answer(catalog, request.finish()) else panic("there was no reply")
}

// Returns the text, its language and the fallbacks.
fn summary(reply: Str) -> Text {
  parsed = json.parse(reply)
  fallbacks = parsed.at("fallbacks").list(item => item.text()).join(" ")
  "{parsed.at("text").text()} | {parsed.at("language").text()} | {fallbacks}"
}

fn ask(language: Str, key: Str) -> Text { summary(send(language, message(key))) }

fn texts(reply: Str) -> List<Text> {
  json.parse(reply).at("messages").list(entry => entry.at("text").text())
}

test "a message is in capitals, with its terms, just if it asks for them" {
  expect send(`"en"`, message("open"))
    == `{"id":1,"status":"ok","text":"OPEN IFIR","language":"en","fallbacks":["shared_wording"]}`
  expect send(`"en"`, message("open", capitals: each(none, some("false"))))
    == `{"id":1,"status":"ok","text":"Open iFir","language":"en","fallbacks":["shared_wording"]}`
}

test "letters change by Unicode's full mapping" {
  expect ask(`"pl"`, "files") == "5 PLIKÓW | pl | shared_wording"
  expect ask(`"de"`, "close") == "SCHLIESSEN | de | shared_wording"
  expect ask(`"el"`, "close") == "ΚΛΕΊΣΙΜΟ | el | shared_wording"
  expect ask(`"ja"`, "close") == "閉じる | ja | shared_wording"
}

test "the dot on an i goes by the text's language, and not the reader's" {
  expect ask(`"tr"`, "sign_in") == "GİRİŞ YAPIN | tr | shared_wording"
  expect ask(`"az"`, "sign_in") == "DAXİL OL | az | shared_wording"
  expect ask(`["ku", "tr"]`, "sign_in") == "GİRİŞ YAPIN | tr | other_language shared_wording"
  expect ask(`"tr-CY"`, "hello") == "İYİ GÜNLER, ALİ | tr-CY | "
  expect ask(`"az"`, "hello") == "HI, ALI | en | other_language shared_wording"
}

test "a select matches a value as it was written" {
  expect ask(`"en"`, "whose") == "YOUR FILE | en | shared_wording"
  expect summary(send(`"en"`, message("whose"), `{"role": "OWNER"}`))
    == "THEIR FILE | en | shared_wording"
  expect send(`"en"`, message("whose"), `{}`)
    == `{"id":1,"status":"refused","reason":"missing_value","value":"role"}`
}

test "a select matches a term as it was written" {
  own = `"messages": {"open": "{@product.plain, select, IFIR {No} iFir {Yes} other {No}}"}, "terms"`
  expect summary(send(`"en"`, message("open"), brand_file: fir_file.replace(`"terms"`, own)))
    == "YES | en | "
}

test "the space has to hold the capitals, and no other language stands in" {
  expect summary(send(`"de"`, message("close", 9, capitals: none)))
    == "Schließen | de | shared_wording"
  expect send(`"de"`, message("close", each(0, 9)))
    == `{"id":1,"status":"refused","reason":"too_long","shortest":10}`
  expect summary(send(`"de"`, message("close", 10))) == "SCHLIESSEN | de | shared_wording"
}

test "a version that only fits as it was written gives way to a shorter one" {
  file = fir_file.replace("iFir", "Maß")
  expect summary(send(`"en"`, message("open", 8, capitals: none), brand_file: file))
    == "Open Maß | en | shared_wording"
  expect summary(send(`"en"`, message("open", 8), brand_file: file))
    == "OPEN | en | shared_wording shorter_version"
}

test "capitals that only take more bytes or code points need no more space" {
  expect summary(send(`"tr"`, message("sign_in", 11))) == "GİRİŞ YAPIN | tr | shared_wording"
  expect summary(send(`"en"`, message("hello", 5), `{"name": "ǰ"}`))
    == "HI, J\u{30c} | en | shared_wording"
}

fn turkish_screen() -> json.Writer {
  screen([message("sign_in"), message("sign_in", capitals: none), message("open")])
}

test "each message on a screen has capitals or not, in its own language" {
  expect texts(send(`"tr"`, turkish_screen())) == ["GİRİŞ YAPIN", "Giriş yapın", "OPEN IFIR"]
  reply = send(`"tr"`, turkish_screen().put("one_language", true))
  expect json.parse(reply).at("language").text() == "en"
  expect texts(reply) == ["SIGN IN", "Sign in", "OPEN IFIR"]
}

test "capitals that outgrow a datagram refuse the whole request" {
  values = json.object().text("name", "i".repeat(40_000)).finish()
  capitals = each("true", "false")
  long = message("hello", 50_000, capitals)
  content = if each(true, false) { long } else { screen([message("open", capitals: none), long]) }
  reply = send(`"tr-CY"`, content, values)
  if capitals == "true" {
    expect reply == `{"id":1,"status":"refused","reason":"reply_too_large"}`
  } else {
    expect reply.contains("İyi günler, " + "i".repeat(40_000))
  }
}

fn expect_bad_request(take content: json.Writer, place: Str) {
  reply = send(`"en"`, content)
  expect reply.starts_with(`{"id":1,"status":"refused","reason":"bad_request","detail":`)
  expect json.parse(reply).at("detail").text().cut_text(": ").0 == json.quote(place)
}

test "capitals is true or false" {
  flag = each(`"yes"`, `"true"`, "1", "null", "[]")
  expect_bad_request(message("open", capitals: flag), "capitals")
  expect_bad_request(
    screen([message("open"), message("open", capitals: flag)]),
    "messages[1].capitals",
  )
}

test "capitals belongs to one message, and not to a screen" {
  expect_bad_request(turkish_screen().raw("capitals", each("true", "false", "null")), "capitals")
}
