import ./helpers { tag }
import ./loading

const shared_file = `
  {"wording": {
    "en": {"messages": {"hello": "Hello", "bye": "Goodbye", "color": "Color", "help": "Help"}},
    "en-GB": {"messages": {"hello": "Good day", "color": "Colour"}},
    "pl": {"messages": {"hello": "Cześć", "polish": "Tylko po polsku"}},
    "cs": {"messages": {"bye": "Sbohem"}},
    "de": {"messages": {"hello": "Hallo"}}
  }}
  `

const acme_file = `
  {
    "languages": ["en", "en-GB", "pl", "cs"],
    "fallbacks": {"pl": ["cs"]},
    "wording": {"en": {"messages": {"hello": "Howdy", "bye": "So long"}}}
  }
  `

// Returns the text, its language and the fallbacks.
fn ask(language: Str, key: Str) -> Text {
  request = Request { brand: "acme", language: tag(language), key, values: Map() }
  brand = loading.parse_brand("acme", acme_file)
  message = compose(loading.parse_shared(shared_file), brand, request)
  "{message.text} | {message.language.text} | {message.fallbacks.map(each => each.name).join(" ")}"
}

test "the brand's wording comes first within a language" {
  expect ask("en", "hello") == "Howdy | en | "
  expect ask("en-GB", "hello") == "Howdy | en | related_language"
  expect ask("en-GB", "color") == "Colour | en-GB | shared_wording"
}

test "shared wording in the reader's language comes before the brand's in another" {
  expect ask("pl", "hello") == "Cześć | pl | shared_wording"
  expect ask("pl-PL", "hello") == "Cześć | pl | related_language shared_wording"
}

test "a missing translation takes the brand's fallback, and then its default" {
  expect ask("pl", "bye") == "Sbohem | cs | other_language shared_wording"
  expect ask("pl", "help") == "Help | en | other_language shared_wording"
}

test "a language that the brand doesn't offer isn't used" {
  expect ask("de", "hello") == "Howdy | en | other_language"
}

test "a key with no wording on the reader's route is refused" {
  expect ask("en", each("polish", "nothing")) fails Refusal.no_wording
}
