// Turns a request into a finished message. Nothing here sees the whole catalog, but only the shared
// wording and one brand's.
import json { Json }
import ./catalog { Book, Brand, Source, number_style }
import ./language { Tag }
import ./render { BadValue, Context, Values, render }

pub data Request { brand: Text, language: Tag, key: Text, values: Values }

pub type Fallback =
  | related_language  // another variety of the reader's language, such as pt for pt-BR
  | other_language
  | shared_wording  // the agency's wording, and not the brand's own

pub Fallback is Json

pub data Message { text: Text, language: Tag, fallbacks: List<Fallback> }

pub type Refusal = unknown_brand | no_wording | bad_value(BadValue)

pub fn compose(common: Book, brand: Brand, request: Request) -> Message fails Refusal {
  for offered in brand.offer.route(request.language) {
    sources = brand.sources(common, offered)
    for source in sources {
      template = source.section.messages.get(request.key) else continue
      style = number_style(sources) else panic("a brand only loads if its languages have styles")
      context = Context { language: source.language, style, values: request.values }
      text = render(template, context) catch problem { fail :bad_value(problem) }
      return Message {
        text,
        language: source.language,
        fallbacks: fallbacks_used(request.language, source),
      }
    }
  }

  fail :no_wording
}

fn fallbacks_used(wanted: Tag, chosen: Source) -> List<Fallback> {
  var used = List<Fallback>()
  if chosen.language != wanted {
    used.push(if chosen.language.is_related(wanted) { :related_language } else { :other_language })
  }

  if chosen.is_shared { used.push(:shared_wording) }
  used
}
