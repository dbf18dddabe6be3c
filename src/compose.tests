import ./helpers { tag }
import ./loading

const shared_file = `
  {"wording": {
    "en": {
      "numbers": {"decimal": ".", "group": ","},
      "terms": {"folder": {"plain": "folder"}},
      "messages": {
        "welcome": "Welcome to {@product.plain}", "empty": "This {@folder.plain} is empty",
        "save": ["Save {n}", "OK"],
        "open": ["Open this folder", "Open {@product.plain}", "Open it", "Go"],
        "where": "{n, select, 1 {Here} other {In a {@folder.plain}}}",
        "hello": "Hello", "bye": "Goodbye", "color": "Color", "help": "Help",
        "days": "{n, plural, one {# day} other {# days}}"
      }
    },
    "en-GB": {"messages": {"hello": "Good day", "color": "Colour"}},
    "pl": {
      "numbers": {"decimal": ",", "group": " ", "group_from": 5},
      "terms": {"folder": {"nominative": "Folder", "genitive": "folderu", "gender": "masculine"}},
      "messages": {
        "welcome": "Witamy w {@product.locative}",
        "empty": "{@folder.nominative} jest {@folder.gender, select, feminine {pusta} other {pusty}}",
        "save": "Zapisz {n}",
        "leave": "{n, select, 1 {Wyjdź} other {Wyjdź z {@folder.genitive}}}",
        "hello": "Cześć", "polish": "Tylko po polsku",
        "files": "{n, plural, one {# plik} few {# pliki} many {# plików} other {# pliku}}"
      }
    },
    "cs": {
      "numbers": {"decimal": ",", "group": " "},
      "messages": {
        "bye": "Sbohem",
        "hours": "{n, plural, one {# hodina} few {# hodiny} many {# hodiny} other {# hodin}}"
      }
    },
    "fr": {"numbers": {"decimal": ",", "group": " "}},
    "de": {"messages": {"hello": "Hallo"}}
  }}
  `

const acme_file = `
  {
    "languages": ["en", "en-GB", "pl", "cs", "fr"],
    "fallbacks": {"pl": ["cs"]},
    "wording": {"en": {"messages": {"hello": "Howdy", "bye": "So long", "save": "Stash {n}"}}}
  }
  `

const bee_file = `
  {
    "languages": ["en-GB", "pl"],
    "wording": {
      "en-GB": {"terms": {"product": {"plain": "{Bee}"}, "folder": {"plain": "hive"}}},
      "pl": {"terms": {
        "product": {"nominative": "Pszczoła", "locative": "Pszczole"},
        "folder": {"nominative": "Teczka", "gender": "feminine"}
      }}
    }
  }
  `

// A brand in English that has its own term for the product, and this wording for `save`.
fn elm_with(wording: Str) -> Text {
  own = `"terms": {"product": {"plain": "Elm"}}, "messages": {"save": ` + wording + `}`
  `{"languages": ["en"], "wording": {"en": {` + own + `}}}`
}

// Returns the text, its language and the fallbacks.
fn ask(
  language: Str,
  key: Str,
  n: Str = "1",
  brand_file: Str = acme_file,
  max_length: Size = 100,
) -> Text {
  common = loading.parse_shared(shared_file)
  brand = loading.parse_brand("acme", brand_file, common)
  slot = Slot { key, values: Map.of_pairs([("n", n)]), max_length, is_capitals: false }
  message = compose(common, brand, Reader(brand.offer, [tag(language)]), slot)
  "{message.text} | {message.language.text} | {message.fallbacks.map(each => each.name).join(" ")}"
}

test "the brand's wording comes first within a language" {
  expect ask("en", "hello") == "Howdy | en | "
  expect ask("en-GB", "hello") == "Howdy | en | related_language"
  expect ask("en-GB", "color") == "Colour | en-GB | shared_wording"
}

test "shared wording in the reader's language comes before the brand's in another" {
  expect ask("pl", "hello") == "Cześć | pl | shared_wording"
  expect ask("pl-PL", "hello") == "Cześć | pl | related_language shared_wording"
}

test "a missing translation takes the brand's fallback, and then its default" {
  expect ask("pl", "bye") == "Sbohem | cs | other_language shared_wording"
  expect ask("pl", "help") == "Help | en | other_language shared_wording"
}

test "the reader's language in another script is another language, and not a related one" {
  serbian = `{"numbers": {"decimal": ",", "group": "."}, "messages": {"hello": "Здраво"}}`
  elm_file = `{"languages": ["sr"], "wording": {"sr": ` + serbian + `}}`
  expect ask("sr-Latn", "hello", brand_file: elm_file) == "Здраво | sr | other_language"
  expect ask("sr-RS", "hello", brand_file: elm_file) == "Здраво | sr | related_language"
}

test "a language that the brand doesn't offer isn't used" {
  expect ask("de", "hello") == "Howdy | en | other_language"
}

test "a key with no wording on the reader's route is refused" {
  expect ask("en", each("polish", "nothing")) fails Refusal.no_wording
}

test "plurals and numbers follow the text that was selected, and not the reader" {
  expect ask("pl", "files", "22") == "22 pliki | pl | shared_wording"

  // Polish would say `few` for 22 and `many` for 5, and French would say `one` for 0.
  expect ask("pl", "hours", "22") == "22 hodin | cs | other_language shared_wording"
  expect ask("pl", "hours", "5") == "5 hodin | cs | other_language shared_wording"
  expect ask("fr", "days", "0") == "0 days | en | other_language shared_wording"
  expect ask("pl", "days", "1234.5") == "1,234.5 days | en | other_language shared_wording"
}

test "a brand's marks beat shared ones that are no nearer, even in shared wording" {
  elm_file = `{"languages": ["en-GB"], "wording": {"`
    + each("en", "en-GB")
    + `": {"numbers": {"decimal": "·", "group": "'"}}}}`
  expect ask("en-GB", "days", "1234.5", elm_file).starts_with("1'234·5 days |")
}

test "shared wording takes the brand's term in the form that it asks for, and agrees with it" {
  expect ask("pl", "welcome", brand_file: bee_file) == "Witamy w Pszczole | pl | shared_wording"
  expect ask("pl", "empty", brand_file: bee_file) == "Teczka jest pusta | pl | shared_wording"
}

test "wording in a parent language takes the terms of the brand's variety" {
  expect ask(each("en-GB", "en-US"), "empty", brand_file: bee_file)
    == "This hive is empty | en | related_language shared_wording"
}

test "a shared term stands in for one that the brand lacks, and is reported if it was used" {
  expect ask("pl", "empty") == "Folder jest pusty | pl | shared_wording shared_term"
  expect ask("en", "where", "2") == "In a folder | en | shared_wording shared_term"
  expect ask("en", "where", "1") == "Here | en | shared_wording"
}

test "a shared term is reported whether the brand's own comes before it or after" {
  text = each(`{@folder.plain} {@product.plain}`, `{@product.plain} {@folder.plain}`)
  expect ask("en", "save", brand_file: elm_with(`"` + text + `"`)).ends_with(" | en | shared_term")
}

test "a wording is passed over if a form is missing, and the next has terms in its own language" {
  expect ask("pl", "welcome", brand_file: bee_file.replace("locative", "dative"))
    == `Welcome to {Bee} | en | other_language shared_wording missing_term`
}

test "a gap in the brand's term isn't filled from the shared one, whatever the values" {
  expect ask("pl", "leave", each("1", "2"), bee_file) fails Refusal.missing_term
}

test "the first version that fits is used, to the last character" {
  expect ask("en", "open", max_length: 16) == "Open this folder | en | shared_wording"
  expect ask("en-GB", "open", "", bee_file, 15)
    == `Open {Bee} | en | related_language shared_wording shorter_version`
  expect ask("en-GB", "open", "", bee_file, 2)
    == "Go | en | related_language shared_wording shorter_version"
  expect ask("en", "open", max_length: 1) fails Refusal.too_long(2)
}

test "the space that a refusal names is the least that would do, once the values are in" {
  expect ask("en", "save", "", elm_with(`["Save {n}", "{n}!", "Keep"]`), 0) fails Refusal.too_long(
    1
  )
  expect ask(
    "en",
    "save",
    "12345",
    elm_with(`["Save {n}", "{n}!", "Keep"]`),
    3,
  ) fails Refusal.too_long(4)
  expect ask("en", "save", "12345", elm_with(`["Save", "{n}"]`), 3) fails Refusal.too_long(4)
}

test "a shorter version that lacks a term is passed over" {
  expect ask("en", "open", max_length: 15)
    == "Open it | en | shared_wording missing_term shorter_version"
}

test "another owner's or language's version isn't an approved shorter one" {
  expect ask("en", "save", max_length: 6) fails Refusal.too_long(7)
  expect ask("pl", "save", max_length: 7) fails Refusal.too_long(8)
}

test "values count toward the length, in characters as a reader sees them" {
  one_character = each("ż", "z\u{307}", "🇵🇱", "👩\u{200d}👩\u{200d}👧")
  expect ask("en", "save", one_character, max_length: 7) == "Stash {one_character} | en | "
  expect ask("en", "save", one_character + "x", max_length: 7) fails Refusal.too_long(8)
}
