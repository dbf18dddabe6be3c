// Which of a brand's languages a reader gets, from their tag or their list of tags.
import json
import ../helpers { Fixture, expect_bad_request, message, sample }

const shared_file = `
  {"wording": {
    "en": {
      "numbers": {"decimal": ".", "group": ","},
      "messages": {"hello": "Hi", "open": "Open"}
    },
    "en-US": {"messages": {"color": "Color"}},
    "en-GB": {"messages": {"color": "Colour"}},
    "pl": {
      "numbers": {"decimal": ",", "group": " "},
      "messages": {"hello": "Cześć", "open": "Otwórz {@product.accusative}"}
    },
    "pt": {"numbers": {"decimal": ",", "group": "."}, "messages": {"open": "Abrir"}},
    "es": {"numbers": {"decimal": ",", "group": "."}, "messages": {"computer": "Ordenador"}},
    "es-419": {"numbers": {"decimal": ".", "group": ","}, "messages": {"computer": "Computadora"}}
  }}
  `

// A brand with no wording of its own. `languages` has spaces between them, and `fallbacks` is
// written as JSON.
fn offering(languages: Str, fallbacks: Str = `{}`) -> Fixture {
  brand = json.object()
    .texts("languages", languages.words().map(each => "{each}"))
    .raw("fallbacks", fallbacks)
  Fixture { shared_file, brand_file: brand.finish() }
}

// Lists of languages

fn three_languages() -> Fixture { offering("en pl pt-BR", `{"szl": ["pl"]}`) }

test "a list of one language is the same as its tag" {
  expect three_languages().ask(each(`["pl"]`, `"pl"`), "hello") == "Cześć | pl | shared_wording"
}

test "a later language comes before the default, and is compared with the first" {
  brand = three_languages()
  expect brand.ask(each(`["uk", "pl", "en"]`, `["szl", "en"]`), "hello")
    == "Cześć | pl | other_language shared_wording"
  expect brand.ask(`["en-US", "pl"]`, "hello") == "Hi | en | related_language shared_wording"
  expect brand.ask(`["uk", "de"]`, "hello") == "Hi | en | other_language shared_wording"
}

test "wording that lacks a term gives way to the reader's next language" {
  expect three_languages().ask(`["pl", "pt"]`, "open")
    == "Abrir | pt | other_language shared_wording missing_term"
}

fn polish_times(count: Size) -> Text { json.encode(List.filled<Text>(count, "pl")) }

test "a list has 1 to 20 tags, and nothing else" {
  brand = three_languages()
  expect brand.ask(polish_times(20), "hello") == "Cześć | pl | shared_wording"
  expect_bad_request(brand.send(polish_times(each(0, 21)), message("hello")), "language")
  malformed = each(`["pl", "*"]`, `["pl", null]`, `["pl", ["en"]]`)
  expect_bad_request(brand.send(malformed, message("hello")), "language[1]")
}

// A brand's fallbacks

const for_mexico = `{"es-MX": ["es-419"]}`

test "a region's fallback comes before its parent language" {
  brand = offering("en es es-419", for_mexico)
  expect brand.ask(each(`"es-MX"`, `"es-MX-u-nu-latn"`), "computer")
    == "Computadora | es-419 | related_language shared_wording"
  expect brand.ask(`"es-ES"`, "computer") == "Ordenador | es | related_language shared_wording"
}

test "a region that the brand offers draws on its parent before its fallbacks" {
  expect offering("en es es-MX es-419", for_mexico).ask(`"es-MX"`, "computer")
    == "Ordenador | es | related_language shared_wording"
}

test "a fallback's own fallbacks aren't followed" {
  expect sample.ask(`"pl"`, "bye") == "Sbohem | cs | other_language shared_wording"
  expect sample.ask(`"szl"`, "bye") == "no_wording"
}

// Other varieties of the reader's language

const american = "Color | en-US | related_language shared_wording"
const british = "Colour | en-GB | related_language shared_wording"

fn color_for(language: Str, fallbacks: Str = `{}`) -> Text {
  offering("en-US en-GB es", fallbacks).ask(language, "color")
}

test "a variety that the reader lists beats one that they don't" {
  expect color_for(`["en-AU", "en-GB"]`) == british
}

test "listed varieties come in the reader's order, and the rest in the brand's" {
  expect color_for(`["en-AU", "es", "en-GB", "en-US"]`) == british
  expect color_for(each(`"en-AU"`, `["en-AU", "en-US", "en-GB"]`)) == american
}

test "a later tag's parents and fallbacks don't count as listed" {
  expect color_for(`["en-AU", "en-GB-scotland"]`) == american
  expect color_for(`["en-AU", "en-NZ"]`, `{"en-NZ": ["en-GB"]}`) == american
}

test "the fallbacks of a tag and of its parents still come before a listed variety" {
  fallbacks = each(`{"en-AU": ["en-US"]}`, `{"en": ["en-US"]}`)
  expect color_for(`["en-AU", "en-GB"]`, fallbacks) == american
}
