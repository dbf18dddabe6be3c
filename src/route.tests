import random { Rng }
import ./helpers { tag, texts }

// `preferences` is the reader's tags, with spaces between them.
fn route(preferences: Str) -> Text {
  offer = Offer {
    languages: ["en-US", "en-GB", "pt-BR", "pt", "cs", "sk", "sr"].map(text => tag(text)),
    fallbacks: Map.of_pairs([
      (tag("en-AU"), [tag("en-GB")]),
      (tag("sk"), [tag("cs")]),
      (tag("cs"), [tag("sk")]),
    ]),
  }

  texts(offer.route(preferences.words().map(text => tag(text))))
}

test "a route begins with the reader's language, and ends with the brand's default" {
  expect route("pt-BR") == "pt-BR pt en-US"
  expect route("pt-AO") == "pt pt-BR en-US"
  expect route("en-GB") == "en-GB en-US"
  expect route("ja") == "en-US"
}

test "a configured fallback comes before a related language, and two may name each other" {
  expect route("en-AU") == "en-GB en-US"
  expect route("sk-SK") == "sk cs en-US"
  expect route("cs") == "cs sk en-US"
}

test "another script isn't a related language" { expect route("sr-Latn") == "en-US" }

test "each tag has its parents, fallbacks and varieties before the next, and the default is last" {
  expect route("pt-AO sk") == "pt pt-BR sk cs en-US"
  expect route("ja sr") == "sr en-US"
  expect route("ja uk") == "en-US"
}

test "a stop keeps its first place" {
  expect route("sk sr cs sk") == "sk cs sr en-US"
  expect route("en-GB sr") == "en-GB en-US sr"
}

test "a parent that's already a stop stays before a later tag's fallbacks" {
  offer = Offer {
    languages: ["en", "es", "pt"].map(text => tag(text)),
    fallbacks: Map.of_pairs([(tag("es-UY"), [tag("pt")])]),
  }

  expect texts(offer.route([tag("es-UY")])) == "pt es en"
  expect texts(offer.route([tag("es-ES"), tag("es-UY")])) == "es pt en"
}

fn draw_tags(edit rng: Rng, most: Int) -> List<Tag> {
  var tags =
    "en en-AU en-GB en-GB-scotland en-NZ en-US pt pt-BR pt-PT".words().map(text => tag(text))
  rng.shuffle(edit tags)
  tags.truncate(1 + rng.below(most))
  tags
}

test "a listed variety only gives way to one that an earlier tag names" (seed: u64) {
  var rng = random.new(seed)
  languages = draw_tags(edit rng, 9)
  source = draw_tags(edit rng, 1)[0]
  target = try rng.choice(languages)
  offer = Offer { languages, fallbacks: Map.of_pairs([(source, [target])]) }
  preferences = draw_tags(edit rng, 4)
  stops = offer.route(preferences)
  for index, listed in preferences {
    if not languages.has(listed) { continue }
    var named = preferences[..index].flat_map(earlier => earlier.lineage())
    if named.has(source) { named.push(target) }
    ahead = stops[..try stops.find(listed)].filter(stop => stop.is_related(listed))
    expect (texts(preferences), texts(ahead.filter(stop => not named.has(stop))))
      == (texts(preferences), "")
  }
}
