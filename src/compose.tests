import ./helpers { tag }
import ./loading

const shared_file = `
  {"wording": {
    "en": {
      "numbers": {"decimal": ".", "group": ","},
      "messages": {
        "hello": "Hello", "bye": "Goodbye", "color": "Color", "help": "Help",
        "days": "{n, plural, one {# day} other {# days}}"
      }
    },
    "en-GB": {"messages": {"hello": "Good day", "color": "Colour"}},
    "pl": {
      "numbers": {"decimal": ",", "group": " ", "group_from": 5},
      "messages": {
        "hello": "Cześć", "polish": "Tylko po polsku",
        "files": "{n, plural, one {# plik} few {# pliki} many {# plików} other {# pliku}}"
      }
    },
    "cs": {
      "numbers": {"decimal": ",", "group": " "},
      "messages": {
        "bye": "Sbohem",
        "hours": "{n, plural, one {# hodina} few {# hodiny} many {# hodiny} other {# hodin}}"
      }
    },
    "fr": {"numbers": {"decimal": ",", "group": " "}},
    "de": {"messages": {"hello": "Hallo"}}
  }}
  `

const acme_file = `
  {
    "languages": ["en", "en-GB", "pl", "cs", "fr"],
    "fallbacks": {"pl": ["cs"]},
    "wording": {"en": {"messages": {"hello": "Howdy", "bye": "So long"}}}
  }
  `

// Returns the text, its language and the fallbacks.
fn ask(language: Str, key: Str, n: Str = "1") -> Text {
  request = Request {
    brand: "acme",
    language: tag(language),
    key,
    values: Map.of_pairs([("n", n)]),
  }

  common = loading.parse_shared(shared_file)
  message = compose(common, loading.parse_brand("acme", acme_file, common), request)
  "{message.text} | {message.language.text} | {message.fallbacks.map(each => each.name).join(" ")}"
}

test "the brand's wording comes first within a language" {
  expect ask("en", "hello") == "Howdy | en | "
  expect ask("en-GB", "hello") == "Howdy | en | related_language"
  expect ask("en-GB", "color") == "Colour | en-GB | shared_wording"
}

test "shared wording in the reader's language comes before the brand's in another" {
  expect ask("pl", "hello") == "Cześć | pl | shared_wording"
  expect ask("pl-PL", "hello") == "Cześć | pl | related_language shared_wording"
}

test "a missing translation takes the brand's fallback, and then its default" {
  expect ask("pl", "bye") == "Sbohem | cs | other_language shared_wording"
  expect ask("pl", "help") == "Help | en | other_language shared_wording"
}

test "a language that the brand doesn't offer isn't used" {
  expect ask("de", "hello") == "Howdy | en | other_language"
}

test "a key with no wording on the reader's route is refused" {
  expect ask("en", each("polish", "nothing")) fails Refusal.no_wording
}

test "plurals and numbers follow the text that was selected, and not the reader" {
  expect ask("pl", "files", "22") == "22 pliki | pl | shared_wording"

  // Polish would say `few` for 22 and `many` for 5, and French would say `one` for 0.
  expect ask("pl", "hours", "22") == "22 hodin | cs | other_language shared_wording"
  expect ask("pl", "hours", "5") == "5 hodin | cs | other_language shared_wording"
  expect ask("fr", "days", "0") == "0 days | en | other_language shared_wording"
  expect ask("pl", "days", "1234.5") == "1,234.5 days | en | other_language shared_wording"
}
