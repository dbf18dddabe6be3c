// Turns a request into a finished message. Nothing here sees the whole catalog, but only the shared
// wording and one brand's.
import json { Json }
import unicode
import ./catalog { Book, Brand, Source, Version, Wording, find_term }
import ./language { Offer, Preferences, Tag }
import ./render {
  BadValue, Context, Rendered, Values, has_problem, is_finished, render, uses_shared_term,
  whole_text,
}

// A place for one message.
pub data Slot { key: Text, values: Values, max_length: Size, is_capitals: Bool }

// `language` is the reader's first. On a screen in one language, `screen_stop` is the place on the
// route where every message has to be made.
pub data Reader { language: Tag, route: List<Tag>, screen_stop: Size? = none }
  where screen_stop is not some(stop) or stop < route.size

pub fn Reader.new(offer: Offer, wanted: Preferences) -> Reader {
  claim result.language == wanted[0] and result.route == offer.route(wanted)
  claim result.screen_stop is none

  Reader { language: wanted[0], route: offer.route(wanted) }
}

pub type Fallback =
  | related_language  // another variety of the reader's language, such as pt for pt-BR
  | other_language
  | shared_wording  // the agency's wording, and not the brand's own
  | shared_term     // the agency's word for something that the brand has no term for
  | missing_term    // a better wording was passed over, for lack of a term or of one of its forms
  | shorter_version
  | screen_language  // an earlier stop has the key, but the screen's language is another

pub Fallback is Json

pub data Message { text: Text, language: Tag, fallbacks: List<Fallback> }

pub type Refusal =
  | unknown_brand
  | no_wording
  | missing_term
  | not_in_language
  | bad_value(BadValue)
  | too_long(shortest: Int)

// The wording that will answer a request, and where it and its terms come from.
// `is_for_screen` says that an earlier stop would have answered, but for the screen's language.
data Choice {
  wording: read Wording,
  source: Source,
  sources: List<Source>,
  has_passed_over: Bool,
  is_for_screen: Bool = false,
}

// The version that fits, and whether one before it was passed over for lack of a term.
data Fitted { index: Size, rendered: Rendered, has_passed_over: Bool }

pub fn compose(common: Book, brand: Brand, reader: Reader, slot: Slot) -> Message fails Refusal {
  claim if succeeds { unicode.grapheme_count(result.text) <= slot.max_length }

  // The text is all of one rendered version of a wording, which is filed under the slot's key,
  // in the language that the reply names, by the owner that it names. It was rendered by that
  // language's rules, and it's the full version unless the reply says otherwise. It's in that
  // language's capitals if the slot asks for them, and otherwise as it was written.
  claim if succeeds {
    book = if result.fallbacks.has(:shared_wording) { common } else { brand.book }
    wording = book[result.language].messages[slot.key]
    sources = choose_for(common, brand, reader, slot.key).sources
    context = Context { language: result.language, sources, values: slot.values }
    index = fit(wording, context, slot.max_length, slot.is_capitals).index
    written = render(wording.versions[index].template, context).text
    result.text == (if slot.is_capitals { result.language.capitals(written) } else { written })
      and result.fallbacks.has(:shorter_version) == (index > 0)
  }

  // On a screen in one language, the text is in the language of the screen's stop, or in a parent.
  claim if succeeds and reader.screen_stop is some(stop) {
    reader.route[stop].lineage().has(result.language)
  }

  // A change of language is reported exactly when there was one.
  claim if succeeds {
    (result.language != reader.language)
      == (result.fallbacks.has(:related_language) or result.fallbacks.has(:other_language))
  }

  // It's called related just if the language and the script are those of the reader's first tag.
  claim if succeeds {
    result.fallbacks.has(:other_language) == not result.language.is_related(reader.language)
      and not (result.fallbacks.has(:other_language) and result.fallbacks.has(:related_language))
  }

  // It's the wording that `choose_for` found. Its text is whole, and shared and missing terms are
  // reported exactly.
  claim if succeeds {
    choice = choose_for(common, brand, reader, slot.key)
    context = Context { language: result.language, sources: choice.sources, values: slot.values }
    index = fit(choice.wording, context, slot.max_length, slot.is_capitals).index
    used = choice.wording.versions[index].template
    written = render(used, context).text
    result.language == choice.source.language
      and result.fallbacks.has(:shared_wording) == choice.source.is_shared
      and result.fallbacks.has(:screen_language) == choice.is_for_screen
      and written.bytes == whole_text(used, context)
      and result.text
        == (if slot.is_capitals { result.language.capitals(written) } else { written })
      and result.fallbacks.has(:shared_term) == uses_shared_term(used, context)
      and result.fallbacks.has(:missing_term)
        == (choice.has_passed_over or any version in choice.wording.versions[..index] {
          not has_terms(version, choice.sources)
        })
  }

  // It refuses nothing of its own accord, so the claims of `choose_for` and `fit` give every
  // reason.
  claim if fails refusal {
    if choose_for(common, brand, reader, slot.key) returns choice {
      context = Context {
        language: choice.source.language,
        sources: choice.sources,
        values: slot.values,
      }

      fit(choice.wording, context, slot.max_length, slot.is_capitals) fails refusal
    } else {
      choose_for(common, brand, reader, slot.key) fails refusal
    }
  }

  choice = choose_for(common, brand, reader, slot.key)
  language = choice.source.language
  context = Context { language, sources: choice.sources, values: slot.values }
  fitted = fit(choice.wording, context, slot.max_length, slot.is_capitals)
  Message {
    text: fitted.rendered.text,
    language,
    fallbacks: fallbacks_used(reader.language, choice, fitted),
  }
}

// Asking for capitals never changes a message's language, and nor do its values or its space.
pub proof fn capitals_keep_the_language(
  common: Book,
  brand: Brand,
  reader: Reader,
  a: Slot,
  b: Slot,
) {
  require a.key == b.key

  claim if compose(common, brand, reader, a) returns first
      and compose(common, brand, reader, b) returns second {
    first.language == second.language
  }
}

fn fallbacks_used(wanted: Tag, choice: Choice, fitted: Fitted) -> List<Fallback> {
  claim (result.has(:related_language) or result.has(:other_language))
    == (choice.source.language != wanted)
  claim result.has(:other_language) == not choice.source.language.is_related(wanted)
  claim not (result.has(:related_language) and result.has(:other_language))
  claim result.has(:shared_wording) == choice.source.is_shared
  claim result.has(:shared_term) == fitted.rendered.has_shared_term
  claim result.has(:missing_term) == (choice.has_passed_over or fitted.has_passed_over)
  claim result.has(:shorter_version) == (fitted.index > 0)
  claim result.has(:screen_language) == choice.is_for_screen

  language = choice.source.language
  var used = List<Fallback>()
  if language != wanted {
    used.push(if language.is_related(wanted) { :related_language } else { :other_language })
  }

  if choice.source.is_shared { used.push(:shared_wording) }
  if fitted.rendered.has_shared_term { used.push(:shared_term) }
  if choice.has_passed_over or fitted.has_passed_over { used.push(:missing_term) }
  if fitted.index > 0 { used.push(:shorter_version) }
  if choice.is_for_screen { used.push(:screen_language) }
  used
}

// Chooses from the reader's whole route, or from the screen's stop alone if there is one.
fn choose_for(common: Book, brand: Brand, reader: Reader, key: Str) -> Choice fails Refusal {
  from common, brand

  claim if reader.screen_stop is none {
    if succeeds {
      identical(result, choose(common, brand, reader.route, key)) and not result.is_for_screen
    }
  }

  claim if reader.screen_stop is none and fails refusal {
    choose(common, brand, reader.route, key) fails refusal
  }

  // The wording and the terms are what a route of just the screen's stop would give.
  claim if succeeds and reader.screen_stop is some(at) {
    alone = choose(common, brand, reader.route[at..=at], key)
    identical(result.source, alone.source)
      and identical(result.wording, alone.wording)
      and identical(result.sources, brand.sources(common, reader.route[at]))
  }

  // It says whether an earlier stop has the key, and whether any up to this one skips wording.
  claim if succeeds and reader.screen_stop is some(at) {
    result.is_for_screen == any_serves(common, brand, reader.route[..at], key)
      and result.has_passed_over
        == any offered in reader.route[..=at] { skips_wording(brand.sources(common, offered), key) }
  }

  // It only refuses a key that the screen's stop doesn't have, and it gives the true reason.
  claim if fails refusal and reader.screen_stop is some(at) {
    not any_serves(common, brand, reader.route[at..=at], key)
      and if any_serves(common, brand, reader.route, key) {
        refusal == :not_in_language
      } else {
        choose(common, brand, reader.route, key) fails refusal
      }
  }

  stop = reader.screen_stop else return choose(common, brand, reader.route, key)
  here = choose(common, brand, reader.route[stop..=stop], key) catch _ {
    // A key that no stop has is refused as it would be alone.
    _ = choose(common, brand, reader.route, key)
    fail :not_in_language
  }

  earlier = reader.route[..stop].map(offered => brand.sources(common, offered))
  Choice {
    ..here,
    has_passed_over: here.has_passed_over or earlier.any(sources => passes_over(sources, key)),
    is_for_screen: earlier.any(sources => can_serve(sources, key)),
  }
}

// Whether the stop with these sources has the key, with the terms for its full version.
pub fn can_serve(sources: [Source], key: Str) -> Bool {
  claim result == any source in sources { serves(source, sources, key) }

  sources.any(source => {
    source.section.messages.get(key) is some(wording) and wording.versions[0].is_usable(sources)
  })
}

// Whether the stop with these sources passes over any wording, which it does just if the first that
// it tries lacks a term.
fn passes_over(sources: [Source], key: Str) -> Bool {
  claim result == skips_wording(sources, key)

  sources.first_where(source => source.section.messages.has(key)) is some(first)
    and not first.section.messages[key].versions[0].is_usable(sources)
}

// Returns the first wording on the reader's route whose full version the brand has the terms for.
fn choose(common: Book, brand: Brand, route: [Tag], key: Str) -> Choice fails Refusal {
  from common, brand

  claim if succeeds {
    book = if result.source.is_shared { common } else { brand.book }
    book.get(result.source.language) is some(section)
      and identical(section.messages.get(key), some(result.wording))
  }

  // Nothing on the route before it could be used, and it says whether any of that had the key.
  claim if succeeds {
    any stop in 0..route.size {
      identical(result.sources, brand.sources(common, route[stop]))
        and not any_serves(common, brand, route[..stop], key)
        and any at in 0..result.sources.size {
          identical(result.source, result.sources[at])
            and serves(result.source, result.sources, key)
            and (every earlier in result.sources[..at] { not serves(earlier, result.sources, key) })
            and result.has_passed_over
              == (any_has_key(common, brand, route[..stop], key)
                or has_key(result.sources[..at], key))
        }
    }
  }

  // It only refuses if nothing on the route could be used, and it gives the true reason.
  claim if fails refusal {
    not any_serves(common, brand, route, key)
      and refusal
        == if any_has_key(common, brand, route, key) { :missing_term } else { :no_wording }
  }

  var has_passed_over = false
  for stop, offered in route {
    invariant not any_serves(common, brand, route[..stop], key)
    invariant has_passed_over == any_has_key(common, brand, route[..stop], key)

    sources = brand.sources(common, offered)
    for at, source in sources {
      invariant every earlier in sources[..at] { not serves(earlier, sources, key) }
      invariant has_passed_over
        == (any_has_key(common, brand, route[..stop], key) or has_key(sources[..at], key))

      wording = source.section.messages.get(key) else continue
      if wording.versions[0].is_usable(sources) {
        return Choice { wording, source, sources, has_passed_over }
      }

      has_passed_over = true
    }
  }

  fail if has_passed_over { :missing_term } else { :no_wording }
}

spec fn serves(source: Source, sources: [Source], key: Str) -> Bool {
  source.section.messages.get(key) is some(wording) and has_terms(wording.versions[0], sources)
}

// Whether a stop comes to wording that it can't use, before any that it can.
spec fn skips_wording(sources: [Source], key: Str) -> Bool {
  any at, source in sources {
    source.section.messages.has(key)
      and every tried in sources[..=at] { not serves(tried, sources, key) }
  }
}

spec fn has_terms(version: Version, sources: [Source]) -> Bool {
  every wanted in version.needs { find_term(sources, wanted) is not none }
}

spec fn has_key(sources: [Source], key: Str) -> Bool {
  any source in sources { source.section.messages.has(key) }
}

spec fn any_serves(common: Book, brand: Brand, stops: [Tag], key: Str) -> Bool {
  any offered in stops {
    sources = brand.sources(common, offered)
    any source in sources { serves(source, sources, key) }
  }
}

spec fn any_has_key(common: Book, brand: Brand, stops: [Tag], key: Str) -> Bool {
  any offered in stops { has_key(brand.sources(common, offered), key) }
}

// Every version is filled in, so that a caller hears of a bad value whatever space it has.
// Capitals can be longer, as SS is for ß, so a version is measured as it would be sent.
fn fit(wording: Wording, context: Context, max_length: Size, is_capitals: Bool) -> Fitted
    fails Refusal {
  claim if succeeds {
    result.index < wording.versions.size
      and result.rendered == draft(wording.versions[result.index], context, is_capitals)
      and unicode.grapheme_count(result.rendered.text) <= max_length
  }

  claim if succeeds {
    result.has_passed_over
      == any version in wording.versions[..result.index] { not has_terms(version, context.sources) }
  }

  // A message is only shortened, or refused as too long, if nothing before that would do.
  claim if succeeds {
    every index in 0..result.index {
      not would_do(draft(wording.versions[index], context, is_capitals), max_length)
    }
  }

  claim if fails :too_long(_) {
    every version in wording.versions {
      not would_do(draft(version, context, is_capitals), max_length)
    }
  }

  // The space that a refusal names would do, and no less would.
  claim if fails :too_long(space) {
    (any version in wording.versions { would_do(draft(version, context, is_capitals), space) })
      and every version in wording.versions {
        not would_do(draft(version, context, is_capitals), space - 1)
      }
  }

  // The only other refusal is for a value that a usable version needs, and that's never overlooked.
  claim if fails refusal { refusal is :too_long(_) | :bad_value(_) }
  claim if fails :bad_value(problem) {
    any version in wording.versions {
      has_terms(version, context.sources) and has_problem(version.template, context, problem)
    }
  }

  claim if succeeds or fails :too_long(_) {
    every version in wording.versions {
      if has_terms(version, context.sources) { is_finished(version.template, context) }
    }
  }

  drafts = wording.versions.map(version => draft(version, context, is_capitals))
  for index, each in drafts {
    if each is some(rendered) and length(rendered.text) <= max_length {
      return Fitted { index, rendered, has_passed_over: drafts[..index].has(none) }
    }
  }

  fail :too_long(shortest(drafts))
}

spec fn would_do(filled: Rendered?, max_length: Int) -> Bool {
  filled is some(rendered) and unicode.grapheme_count(rendered.text) <= max_length
}

// Returns none if the brand lacks one of the version's terms.
fn draft(version: Version, context: Context, is_capitals: Bool) -> Rendered? fails Refusal {
  claim if succeeds { (result is not none) == version.is_usable(context.sources) }

  claim if succeeds and result is some(rendered) {
    written = render(version.template, context)
    rendered.has_shared_term == written.has_shared_term
      and rendered.text
        == if is_capitals { context.language.capitals(written.text) } else { written.text }
  }

  if not version.is_usable(context.sources) { return none }
  var rendered = render(version.template, context) catch problem { fail :bad_value(problem) }
  if is_capitals { rendered.text = context.language.capitals(rendered.text) }
  rendered
}

// An accented letter or an emoji counts once, however many code points it has.
fn length(text: Str) -> Int { unicode.grapheme_count(text) }

fn shortest(drafts: [Rendered?]) -> Int {
  drafts.filter_map(each => length((try each).text)).min()
    else panic("the full version has its terms")
}
