// Turns a request into a finished message. Nothing here sees the whole catalog, but only the shared
// wording and one brand's.
import json { Json }
import ./catalog { Book, Brand, Source, Wording }
import ./language { Tag }
import ./render { BadValue, Context, Values, render }

pub data Request { brand: Text, language: Tag, key: Text, values: Values }

pub type Fallback =
  | related_language  // another variety of the reader's language, such as pt for pt-BR
  | other_language
  | shared_wording  // the agency's wording, and not the brand's own
  | shared_term     // the agency's word for something that the brand has no term for
  | missing_term    // a better wording was passed over, for lack of a term or of one of its forms

pub Fallback is Json

pub data Message { text: Text, language: Tag, fallbacks: List<Fallback> }

pub type Refusal = unknown_brand | no_wording | missing_term | bad_value(BadValue)

// The wording that will answer a request, and where it and its terms come from.
data Choice { wording: read Wording, source: Source, sources: List<Source>, has_passed_over: Bool }

pub fn compose(common: Book, brand: Brand, request: Request) -> Message fails Refusal {
  choice = choose(common, brand, request.language, request.key)
  language = choice.source.language
  context = Context { language, sources: choice.sources, values: request.values }
  rendered = render(choice.wording.template, context) catch problem { fail :bad_value(problem) }

  var fallbacks = List<Fallback>()
  if language != request.language {
    fallbacks.push(
      if language.is_related(request.language) { :related_language } else { :other_language }
    )
  }

  if choice.source.is_shared { fallbacks.push(:shared_wording) }
  if rendered.has_shared_term { fallbacks.push(:shared_term) }
  if choice.has_passed_over { fallbacks.push(:missing_term) }
  Message { text: rendered.text, language, fallbacks }
}

// Returns the first wording on the reader's route for which the brand has all the terms.
fn choose(common: Book, brand: Brand, wanted: Tag, key: Str) -> Choice fails Refusal {
  from common, brand

  var has_passed_over = false
  for offered in brand.offer.route(wanted) {
    sources = brand.sources(common, offered)
    for source in sources {
      wording = source.section.messages.get(key) else continue
      if wording.missing_term(sources) is none {
        return Choice { wording, source, sources, has_passed_over }
      }

      has_passed_over = true
    }
  }

  fail if has_passed_over { :missing_term } else { :no_wording }
}
