// Chooses the wording that a reader gets for a key. Values, space and capitals play no part.
import ./catalog { Book, Brand, Source, Wording, has_terms }
import ./language { Tag }
import ./refusal { Refusal }
import ./route { Offer, Preferences }

// `language` is the reader's first. On a screen in one language, `screen_stop` is the place on the
// route where every message has to be made.
pub data Reader { language: Tag, route: List<Tag>, screen_stop: Size? = none }
  where screen_stop is not some(stop) or stop < route.size

pub fn Reader.new(offer: Offer, preferences: Preferences) -> Reader {
  claim result.language == preferences[0] and result.route == offer.route(preferences)
  claim result.screen_stop is none

  Reader { language: preferences[0], route: offer.route(preferences) }
}

// The wording that will answer a request, and where it and its terms come from.
// `is_for_screen` says that an earlier stop would have answered, but for the screen's language.
pub data Choice {
  wording: read Wording,
  source: Source,
  sources: List<Source>,
  has_passed_over_wording: Bool,
  is_for_screen: Bool,
}

// What one stop has for a key. `usable_at` is the place of the first source whose wording it can
// use, and any wording that it came to before that was passed over for lack of a term.
data Lookup { usable_at: Size?, has_passed_over_wording: Bool }

pub fn choose(common: Book, brand: Brand, reader: Reader, key: Str) -> Choice fails Refusal {
  from common, brand

  claim if succeeds {
    identical(result, match reader.screen_stop {
      none => choose_along_route(common, brand, reader.route, key)
      some(stop) => choose_at_screen_stop(common, brand, reader.route, stop, key)
    })
  }

  claim if fails refusal {
    match reader.screen_stop {
      none => choose_along_route(common, brand, reader.route, key) fails refusal
      some(stop) => choose_at_screen_stop(common, brand, reader.route, stop, key) fails refusal
    }
  }

  match reader.screen_stop {
    none => choose_along_route(common, brand, reader.route, key)
    some(stop) => choose_at_screen_stop(common, brand, reader.route, stop, key)
  }
}

// Returns the wording of the first stop that has the key.
fn choose_along_route(common: Book, brand: Brand, route: [Tag], key: Str) -> Choice fails Refusal {
  from common, brand

  claim if succeeds {
    is_filed_as_it_says(result, common, brand, key) and not result.is_for_screen
  }

  // Nothing on the route before it could be used, and it says whether any of that had the key.
  claim if succeeds {
    any stop in 0..route.size {
      identical(result.sources, brand.sources(common, route[stop]))
        and not any_serves(common, brand, route[..stop], key)
        and any at in 0..result.sources.size {
          identical(result.source, result.sources[at])
            and is_first_to_serve(result.sources, at, key)
            and result.has_passed_over_wording
              == (any_has_key(common, brand, route[..stop], key)
                or has_key(result.sources[..at], key))
        }
    }
  }

  // It only refuses if nothing on the route could be used, and it gives the true reason.
  claim if fails refusal {
    not any_serves(common, brand, route, key) and refusal == true_reason(common, brand, route, key)
  }

  var has_passed_over_wording = false
  for stop, offered in route {
    invariant not any_serves(common, brand, route[..stop], key)
    invariant has_passed_over_wording == any_has_key(common, brand, route[..stop], key)

    sources = brand.sources(common, offered)
    here = look_up(sources, key)
    if here.has_passed_over_wording { has_passed_over_wording = true }
    at = here.usable_at else continue
    source = sources[at]
    wording = source.section.messages[key]
    return Choice { wording, source, sources, has_passed_over_wording, is_for_screen: false }
  }

  fail if has_passed_over_wording { :missing_term } else { :no_wording }
}

// Returns the wording of the one stop that a screen is made at. The rest of the route only decides
// what the reply says of it.
fn choose_at_screen_stop(common: Book, brand: Brand, route: [Tag], stop: Size, key: Str) -> Choice
    fails Refusal {
  from common, brand

  require stop < route.size

  claim if succeeds { is_filed_as_it_says(result, common, brand, key) }

  // It's the first wording at that stop that could be used.
  claim if succeeds {
    identical(result.sources, brand.sources(common, route[stop]))
      and any at in 0..result.sources.size {
        identical(result.source, result.sources[at]) and is_first_to_serve(result.sources, at, key)
      }
  }

  // It says whether an earlier stop has the key, and whether any up to this one skips wording.
  claim if succeeds {
    result.is_for_screen == any_serves(common, brand, route[..stop], key)
      and result.has_passed_over_wording
        == any offered in route[..=stop] { skips_wording(brand.sources(common, offered), key) }
  }

  // It only refuses a key that the screen's stop doesn't have, and it gives the true reason.
  claim if fails refusal {
    not any_serves(common, brand, route[stop..=stop], key)
      and refusal == true_reason(common, brand, route, key)
  }

  sources = brand.sources(common, route[stop])
  here = look_up(sources, key)
  at = here.usable_at else fail why_screen_lacks(common, brand, route, key)
  earlier = route[..stop].map(offered => look_up(brand.sources(common, offered), key))
  source = sources[at]
  Choice {
    wording: source.section.messages[key],
    source,
    sources,
    has_passed_over_wording: here.has_passed_over_wording
      or earlier.any(lookup => lookup.has_passed_over_wording),
    is_for_screen: earlier.any(lookup => lookup.usable_at is not none),
  }
}

// The refusal for a key that the screen's stop doesn't have. If no other stop has it either, it's
// refused as it would be alone.
fn why_screen_lacks(common: Book, brand: Brand, route: [Tag], key: Str) -> Refusal {
  claim result == true_reason(common, brand, route, key)

  var reason = Refusal.no_wording
  for offered in route {
    here = look_up(brand.sources(common, offered), key)
    if here.usable_at is not none { return :not_in_language }
    if here.has_passed_over_wording { reason = :missing_term }
  }

  reason
}

// Whether the stop with these sources has the key.
pub fn can_serve(sources: [Source], key: Str) -> Bool {
  claim result == any source in sources { serves(source, sources, key) }

  look_up(sources, key).usable_at is not none
}

// A stop can use a wording if it has the terms for its full version. This alone decides that.
fn look_up(sources: [Source], key: Str) -> Lookup {
  claim match result.usable_at {
    some(at) => at < sources.size and is_first_to_serve(sources, at, key)
    none => every source in sources { not serves(source, sources, key) }
  }

  claim result.has_passed_over_wording == skips_wording(sources, key)

  var has_passed_over_wording = false
  for at, source in sources {
    invariant has_passed_over_wording == has_key(sources[..at], key)

    wording = source.section.messages.get(key) else continue
    if wording.versions[0].is_usable(sources) {
      return Lookup { usable_at: at, has_passed_over_wording }
    }

    has_passed_over_wording = true
  }

  Lookup { usable_at: none, has_passed_over_wording }
}

// The rest of this file is for the claims. The code above doesn't use it.

// Whether the wording is the key's, in the language and the book that its source names.
spec fn is_filed_as_it_says(choice: Choice, common: Book, brand: Brand, key: Str) -> Bool {
  book = if choice.source.is_shared { common } else { brand.book }
  book.get(choice.source.language) is some(section)
    and identical(section.messages.get(key), some(choice.wording))
}

// Why a key was refused, given that the stops which could be used don't have it.
spec fn true_reason(common: Book, brand: Brand, route: [Tag], key: Str) -> Refusal {
  if any_serves(common, brand, route, key) { return :not_in_language }
  if any_has_key(common, brand, route, key) { :missing_term } else { :no_wording }
}

spec fn is_first_to_serve(sources: [Source], at: Int, key: Str) -> Bool {
  serves(sources[at], sources, key)
    and every earlier in sources[..at] { not serves(earlier, sources, key) }
}

spec fn serves(source: Source, sources: [Source], key: Str) -> Bool {
  source.section.messages.get(key) is some(wording) and has_terms(wording.versions[0], sources)
}

// Whether a stop comes to wording that it can't use, before any that it can.
spec fn skips_wording(sources: [Source], key: Str) -> Bool {
  any at, source in sources {
    source.section.messages.has(key)
      and every tried in sources[..=at] { not serves(tried, sources, key) }
  }
}

spec fn has_key(sources: [Source], key: Str) -> Bool {
  any source in sources { source.section.messages.has(key) }
}

spec fn any_serves(common: Book, brand: Brand, stops: [Tag], key: Str) -> Bool {
  any offered in stops {
    sources = brand.sources(common, offered)
    any source in sources { serves(source, sources, key) }
  }
}

spec fn any_has_key(common: Book, brand: Brand, stops: [Tag], key: Str) -> Bool {
  any offered in stops { has_key(brand.sources(common, offered), key) }
}
