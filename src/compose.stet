// Turns a request into a finished message. Nothing here sees the whole catalog, but only the shared
// wording and one brand's.
import json { Json }
import unicode
import ./catalog { Book, Brand, Source, Version, Wording }
import ./language { Tag }
import ./render { BadValue, Context, Rendered, Values, render }

pub data Request { brand: Text, language: Tag, key: Text, values: Values, max_length: Size }

pub type Fallback =
  | related_language  // another variety of the reader's language, such as pt for pt-BR
  | other_language
  | shared_wording  // the agency's wording, and not the brand's own
  | shared_term     // the agency's word for something that the brand has no term for
  | missing_term    // a better wording was passed over, for lack of a term or of one of its forms
  | shorter_version

pub Fallback is Json

pub data Message { text: Text, language: Tag, fallbacks: List<Fallback> }

pub type Refusal =
  | unknown_brand
  | no_wording
  | missing_term
  | bad_value(BadValue)
  | too_long(shortest: Int)

// The wording that will answer a request, and where it and its terms come from.
data Choice { wording: read Wording, source: Source, sources: List<Source>, has_passed_over: Bool }

pub fn compose(common: Book, brand: Brand, request: Request) -> Message fails Refusal {
  choice = choose(common, brand, request.language, request.key)
  language = choice.source.language
  context = Context { language, sources: choice.sources, values: request.values }
  drafts = choice.wording.versions.map(version => draft(version, context))
  (index, rendered) =
    first_that_fits(drafts, request.max_length) else fail :too_long(shortest(drafts))

  var fallbacks = List<Fallback>()
  if language != request.language {
    fallbacks.push(
      if language.is_related(request.language) { :related_language } else { :other_language }
    )
  }

  if choice.source.is_shared { fallbacks.push(:shared_wording) }
  if rendered.has_shared_term { fallbacks.push(:shared_term) }
  if choice.has_passed_over or drafts[..index].has(none) { fallbacks.push(:missing_term) }
  if index > 0 { fallbacks.push(:shorter_version) }
  Message { text: rendered.text, language, fallbacks }
}

// Returns the first wording on the reader's route whose full version the brand has the terms for.
fn choose(common: Book, brand: Brand, wanted: Tag, key: Str) -> Choice fails Refusal {
  from common, brand

  var has_passed_over = false
  for offered in brand.offer.route(wanted) {
    sources = brand.sources(common, offered)
    for source in sources {
      wording = source.section.messages.get(key) else continue
      if wording.versions[0].missing_term(sources) is none {
        return Choice { wording, source, sources, has_passed_over }
      }

      has_passed_over = true
    }
  }

  fail if has_passed_over { :missing_term } else { :no_wording }
}

// Returns none if the brand lacks one of the version's terms.
fn draft(version: Version, context: Context) -> Rendered? fails Refusal {
  if version.missing_term(context.sources) is not none { return none }
  render(version.template, context) catch problem { fail :bad_value(problem) }
}

// An accented letter or an emoji counts once, however many code points it has.
fn length(text: Str) -> Int { unicode.grapheme_count(text) }

// Returns its position too.
fn first_that_fits(drafts: [Rendered?], max_length: Size) -> (Int, Rendered)? {
  for index, each in drafts {
    if each is some(rendered) and length(rendered.text) <= max_length { return (index, rendered) }
  }

  none
}

fn shortest(drafts: [Rendered?]) -> Int {
  drafts.filter_map(each => length((try each).text)).min()
    else panic("the full version has its terms")
}
