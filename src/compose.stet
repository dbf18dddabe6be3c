// Turns a request into a finished message. Nothing here sees the whole catalog, but only the shared
// wording and one brand's.
import json { Json }
import ./catalog { Book, Brand }
import ./language { Tag }
import ./render { BadValue, Values, render }
import ./template { Template }

pub data Request { brand: Text, language: Tag, key: Text, values: Values }

pub type Fallback =
  | related_language  // another variety of the reader's language, such as pt for pt-BR
  | other_language
  | shared_wording  // the agency's wording, and not the brand's own

pub Fallback is Json

pub data Message { text: Text, language: Tag, fallbacks: List<Fallback> }

pub type Refusal = unknown_brand | no_wording | bad_value(BadValue)

// A wording that could answer a request.
data Candidate { wording: read Template, language: Tag, is_shared: Bool }

pub fn compose(common: Book, brand: Brand, request: Request) -> Message fails Refusal {
  chosen = candidates(common, brand, request).first() else fail :no_wording
  text = render(chosen.wording, request.values) catch problem { fail :bad_value(problem) }
  Message { text, language: chosen.language, fallbacks: fallbacks_used(request.language, chosen) }
}

// Best first. The reader's language matters more than the brand's voice, but within one language,
// the brand's wording for a parent such as en comes before the shared wording for en-GB.
fn candidates(common: Book, brand: Brand, request: Request) -> List<Candidate> {
  var found = List<Candidate>()
  for locale in brand.offer.route(request.language) {
    for is_shared in [false, true] {
      book = if is_shared { common } else { brand.book }
      for language in locale.lineage() {
        wording = book.get(language)?.get(request.key) else continue
        found.push(Candidate { wording, language, is_shared })
      }
    }
  }

  found
}

fn fallbacks_used(wanted: Tag, chosen: Candidate) -> List<Fallback> {
  var used = List<Fallback>()
  if chosen.language != wanted {
    used.push(if chosen.language.is_related(wanted) { :related_language } else { :other_language })
  }

  if chosen.is_shared { used.push(:shared_wording) }
  used
}
