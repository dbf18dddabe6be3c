// Tells the caller how a message falls short of the brand's own full wording in the reader's first
// language.
import json { Json }
import ./choose { Choice }
import ./fit { Fitted }
import ./language { Tag }

pub type Fallback =
  | related_language  // another variety of the reader's language, such as pt for pt-BR
  | other_language
  | shared_wording  // the agency's wording, and not the brand's own
  | shared_term     // the agency's word for something that the brand has no term for
  | missing_term    // a better wording was passed over, for lack of a term or of one of its forms
  | shorter_version
  | screen_language  // an earlier stop has the key, but the screen's language is another

pub Fallback is Json

pub fn fallbacks_used(first_language: Tag, choice: Choice, fitted: Fitted) -> List<Fallback> {
  claim (result.has(:related_language) or result.has(:other_language))
    == (choice.source.language != first_language)
  claim result.has(:other_language) == not choice.source.language.is_related(first_language)
  claim not (result.has(:related_language) and result.has(:other_language))
  claim result.has(:shared_wording) == choice.source.is_shared
  claim result.has(:shared_term) == fitted.rendered.has_shared_term
  claim result.has(:missing_term)
    == (choice.has_passed_over_wording or fitted.has_passed_over_version)
  claim result.has(:shorter_version) == (fitted.index > 0)
  claim result.has(:screen_language) == choice.is_for_screen

  language = choice.source.language
  var used = List<Fallback>()
  if language != first_language {
    used.push(if language.is_related(first_language) { :related_language } else { :other_language })
  }

  if choice.source.is_shared { used.push(:shared_wording) }
  if fitted.rendered.has_shared_term { used.push(:shared_term) }
  if choice.has_passed_over_wording or fitted.has_passed_over_version { used.push(:missing_term) }
  if fitted.index > 0 { used.push(:shorter_version) }
  if choice.is_for_screen { used.push(:screen_language) }
  used
}
