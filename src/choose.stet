// Chooses the wording that a reader gets for a key. Values, space and capitals play no part.
import ./catalog { Book, Brand, Source, Wording, has_terms }
import ./language { Offer, Preferences, Tag }
import ./refusal { Refusal }

// `language` is the reader's first. On a screen in one language, `screen_stop` is the place on the
// route where every message has to be made.
pub data Reader { language: Tag, route: List<Tag>, screen_stop: Size? = none }
  where screen_stop is not some(stop) or stop < route.size

pub fn Reader.new(offer: Offer, wanted: Preferences) -> Reader {
  claim result.language == wanted[0] and result.route == offer.route(wanted)
  claim result.screen_stop is none

  Reader { language: wanted[0], route: offer.route(wanted) }
}

// The wording that will answer a request, and where it and its terms come from.
// `is_for_screen` says that an earlier stop would have answered, but for the screen's language.
pub data Choice {
  wording: read Wording,
  source: Source,
  sources: List<Source>,
  has_passed_over: Bool,
  is_for_screen: Bool = false,
}

// Chooses from the reader's whole route, or from the screen's stop alone if there is one.
pub fn choose_for(common: Book, brand: Brand, reader: Reader, key: Str) -> Choice fails Refusal {
  from common, brand

  claim if reader.screen_stop is none {
    if succeeds {
      identical(result, choose(common, brand, reader.route, key)) and not result.is_for_screen
    }
  }

  claim if reader.screen_stop is none and fails refusal {
    choose(common, brand, reader.route, key) fails refusal
  }

  // The wording and the terms are what a route of just the screen's stop would give.
  claim if succeeds and reader.screen_stop is some(at) {
    alone = choose(common, brand, reader.route[at..=at], key)
    identical(result.source, alone.source)
      and identical(result.wording, alone.wording)
      and identical(result.sources, brand.sources(common, reader.route[at]))
  }

  // It says whether an earlier stop has the key, and whether any up to this one skips wording.
  claim if succeeds and reader.screen_stop is some(at) {
    result.is_for_screen == any_serves(common, brand, reader.route[..at], key)
      and result.has_passed_over
        == any offered in reader.route[..=at] { skips_wording(brand.sources(common, offered), key) }
  }

  // It only refuses a key that the screen's stop doesn't have, and it gives the true reason.
  claim if fails refusal and reader.screen_stop is some(at) {
    not any_serves(common, brand, reader.route[at..=at], key)
      and if any_serves(common, brand, reader.route, key) {
        refusal == :not_in_language
      } else {
        choose(common, brand, reader.route, key) fails refusal
      }
  }

  stop = reader.screen_stop else return choose(common, brand, reader.route, key)
  here = choose(common, brand, reader.route[stop..=stop], key) catch _ {
    // A key that no stop has is refused as it would be alone.
    _ = choose(common, brand, reader.route, key)
    fail :not_in_language
  }

  earlier = reader.route[..stop].map(offered => brand.sources(common, offered))
  Choice {
    ..here,
    has_passed_over: here.has_passed_over or earlier.any(sources => passes_over(sources, key)),
    is_for_screen: earlier.any(sources => can_serve(sources, key)),
  }
}

// Whether the stop with these sources has the key, with the terms for its full version.
pub fn can_serve(sources: [Source], key: Str) -> Bool {
  claim result == any source in sources { serves(source, sources, key) }

  sources.any(source => {
    source.section.messages.get(key) is some(wording) and wording.versions[0].is_usable(sources)
  })
}

// Whether the stop with these sources passes over any wording, which it does just if the first that
// it tries lacks a term.
fn passes_over(sources: [Source], key: Str) -> Bool {
  claim result == skips_wording(sources, key)

  sources.first_where(source => source.section.messages.has(key)) is some(first)
    and not first.section.messages[key].versions[0].is_usable(sources)
}

// Returns the first wording on the reader's route whose full version the brand has the terms for.
fn choose(common: Book, brand: Brand, route: [Tag], key: Str) -> Choice fails Refusal {
  from common, brand

  claim if succeeds {
    book = if result.source.is_shared { common } else { brand.book }
    book.get(result.source.language) is some(section)
      and identical(section.messages.get(key), some(result.wording))
  }

  // Nothing on the route before it could be used, and it says whether any of that had the key.
  claim if succeeds {
    any stop in 0..route.size {
      identical(result.sources, brand.sources(common, route[stop]))
        and not any_serves(common, brand, route[..stop], key)
        and any at in 0..result.sources.size {
          identical(result.source, result.sources[at])
            and serves(result.source, result.sources, key)
            and (every earlier in result.sources[..at] { not serves(earlier, result.sources, key) })
            and result.has_passed_over
              == (any_has_key(common, brand, route[..stop], key)
                or has_key(result.sources[..at], key))
        }
    }
  }

  // It only refuses if nothing on the route could be used, and it gives the true reason.
  claim if fails refusal {
    not any_serves(common, brand, route, key)
      and refusal
        == if any_has_key(common, brand, route, key) { :missing_term } else { :no_wording }
  }

  var has_passed_over = false
  for stop, offered in route {
    invariant not any_serves(common, brand, route[..stop], key)
    invariant has_passed_over == any_has_key(common, brand, route[..stop], key)

    sources = brand.sources(common, offered)
    for at, source in sources {
      invariant every earlier in sources[..at] { not serves(earlier, sources, key) }
      invariant has_passed_over
        == (any_has_key(common, brand, route[..stop], key) or has_key(sources[..at], key))

      wording = source.section.messages.get(key) else continue
      if wording.versions[0].is_usable(sources) {
        return Choice { wording, source, sources, has_passed_over }
      }

      has_passed_over = true
    }
  }

  fail if has_passed_over { :missing_term } else { :no_wording }
}

spec fn serves(source: Source, sources: [Source], key: Str) -> Bool {
  source.section.messages.get(key) is some(wording) and has_terms(wording.versions[0], sources)
}

// Whether a stop comes to wording that it can't use, before any that it can.
spec fn skips_wording(sources: [Source], key: Str) -> Bool {
  any at, source in sources {
    source.section.messages.has(key)
      and every tried in sources[..=at] { not serves(tried, sources, key) }
  }
}

spec fn has_key(sources: [Source], key: Str) -> Bool {
  any source in sources { source.section.messages.has(key) }
}

spec fn any_serves(common: Book, brand: Brand, stops: [Tag], key: Str) -> Bool {
  any offered in stops {
    sources = brand.sources(common, offered)
    any source in sources { serves(source, sources, key) }
  }
}

spec fn any_has_key(common: Book, brand: Brand, stops: [Tag], key: Str) -> Bool {
  any offered in stops { has_key(brand.sources(common, offered), key) }
}
