// What the tests share: a way to load a catalog, send it a request and sum up the reply.
import json
import ./catalog { Catalog }
import ./language { Tag }
import ./loading
import ./protocol

pub fn tag(text: Str) -> Tag { Tag.parse(text) else panic("not a language tag") }

// Returns the tags with spaces between them.
pub fn texts(tags: [Tag]) -> Text { tags.map(each => each.text).join(" ") }

// `brands` has each brand's name and its file.
pub fn load_catalog(shared_file: [u8], brands: [(Str, [u8])]) -> Catalog {
  var loaded = Catalog.new(loading.parse_shared(shared_file))
  for (name, file) in brands {
    loaded.add_brand(name, loading.parse_brand(name, file, loaded.common))
  }

  loaded
}

// The files of a catalog with one brand, which is called Yew. `values` is written as JSON, and is
// sent with each request that has none of its own.
pub data Fixture { shared_file: Text, brand_file: Text, values: Text? = none }

pub fn Fixture.catalog(self) -> Catalog { load_catalog(@shared_file, [("Yew", @brand_file)]) }

pub fn Fixture.with_shared(self, take shared_file: Text) -> Fixture {
  Fixture { ..self, shared_file }
}

pub fn Fixture.with_brand(self, take brand_file: Text) -> Fixture { Fixture { ..self, brand_file } }

// Returns the reply to a message or a screen. `language` is written as JSON. A member that
// `content` already has, such as a `brand`, is left as it is.
pub fn Fixture.send(self, language: Str, take content: json.Writer) -> Text {
  var request = content.put("id", 1).text("brand", "Yew").raw("language", language)
  if @values is some(values) { request = request.raw("values", values) }
  protocol.answer(@catalog(), request.finish()) else panic("there was no reply")
}

// Returns a summary of the reply to one key.
pub fn Fixture.ask(self, language: Str, key: Str) -> Text { summary(@send(language, message(key))) }

// Returns the screen's language, and then a summary of each entry. `keys` has spaces between them.
pub fn Fixture.ask_in_one_language(self, language: Str, keys: Str) -> List<Text> {
  reply = @send(language, screen(keys.words().map(key => message(key))).put("one_language", true))
  [member(reply, "language")] + summaries(reply)
}

// A single message, or one of a screen's. `values` is written as JSON.
pub fn message(key: Str, max_length: Int = 40, values: Text? = none) -> json.Writer {
  start = json.object().text("key", key).put("max_length", max_length)
  if values is some(given) { start.raw("values", given) } else { start }
}

pub fn screen(messages: [json.Writer]) -> json.Writer {
  json.object().raw_list("messages", messages.map(each => each.finish()))
}

pub fn member(reply: Str, name: Str) -> Text { json.parse(reply).at(name).text() }

// Returns the text, its language and the fallbacks, or else the reason for the refusal.
pub fn summary(reply: Str) -> Text { summary_of(json.parse(reply).root()) }

// Returns a summary of each of a screen's entries.
pub fn summaries(reply: Str) -> List<Text> {
  expect member(reply, "status") == "ok"
  json.parse(reply).at("messages").list(entry => summary_of(entry))
}

fn summary_of(entry: json.Node) -> Text {
  if entry.at("reason").as_text() is some(reason) { return reason }
  fallbacks = entry.at("fallbacks").list(item => item.text()).join(" ")
  "{entry.at("text").text()} | {entry.at("language").text()} | {fallbacks}"
}

// `place` is where the refusal has to say that the mistake is.
pub fn expect_bad_request(reply: Str, place: Str) {
  expect reply.starts_with(`{"id":1,"status":"refused","reason":"bad_request","detail":`)
  expect json.parse(reply).root().get("messages") is none
  expect member(reply, "detail").cut_text(": ").0 == json.quote(place)
}

// A catalog for the tests that need no wording of their own.
pub const sample = Fixture {
  shared_file: `
    {"wording": {
      "en": {
        "numbers": {"decimal": ".", "group": ","},
        "terms": {"trash": {"plain": "Trash"}},
        "messages": {
          "help": "Help",
          "save": ["Save", "{name}"],
          "empty": "Empty {@trash.plain}",
          "weight": "{n, number} kg",
          "order": "{n, plural, one {Order #{order}} other {Orders \\#{order}}}"
        }
      },
      "pl": {
        "numbers": {"decimal": ",", "group": " "},
        "messages": {"files": "{n, plural, one {# plik} few {# pliki} many {# plików} other {# pliku}}"}
      },
      "cs": {"numbers": {"decimal": ",", "group": " "}, "messages": {"bye": "Sbohem"}},
      "fr": {
        "numbers": {"decimal": ",", "group": " "},
        "messages": {
          "files": "{n, plural, one {Un fichier} many {# de fichiers} other {# fichiers}}",
          "address": "L''adresse de {name}"
        }
      }
    }}
    `,
  brand_file: `
    {
      "languages": ["en-US", "en-GB", "pl", "cs", "fr"],
      "fallbacks": {"szl": ["pl"], "pl": ["cs"]},
      "wording": {"en-GB": {"messages": {"bin": "Bin"}}}
    }
    `,
}

// Returns the file with `member` first in the object that's called `name`.
pub fn with_member(file: Str, name: Str, member: Str) -> Text {
  opening = json.quote(name) + `: {`
  expect file.count(opening) == 1
  file.replace(opening, "{opening}{member}, ")
}
