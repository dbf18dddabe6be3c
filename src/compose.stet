// Makes a finished message: it chooses the wording, fits a version and names the fallbacks. Nothing
// here sees the whole catalog, but only the shared wording and one brand's.
import unicode
import ./catalog { Book, Brand, has_terms }
import ./choose { Reader, choose }
import ./fallback { Fallback, fallbacks_used }
import ./fit { fit }
import ./language { Tag }
import ./refusal { Refusal }
import ./render { Context, Values, render, uses_shared_term, whole_text }

// A place for one message.
pub data Slot { key: Text, values: Values, max_length: Size, is_capitals: Bool }

pub data Message { text: Text, language: Tag, fallbacks: List<Fallback> }

pub fn compose(common: Book, brand: Brand, reader: Reader, slot: Slot) -> Message fails Refusal {
  claim if succeeds { unicode.grapheme_count(result.text) <= slot.max_length }

  // Which wording: it's the one that `choose` found, and it's filed under the slot's key, in the
  // language that the reply names, by the owner that it names.
  claim if succeeds {
    choice = choose(common, brand, reader, slot.key)
    book = if result.fallbacks.has(:shared_wording) { common } else { brand.book }
    identical(choice.wording, book[result.language].messages[slot.key])
      and result.language == choice.source.language
      and result.fallbacks.has(:shared_wording) == choice.source.is_shared
      and result.fallbacks.has(:screen_language) == choice.is_for_screen
  }

  // Which text: it's all of the version that `fit` found, rendered by that language's rules, and in
  // its capitals just if the slot asks for them. A shorter version, a shared term and a missing
  // term are each reported exactly.
  claim if succeeds {
    choice = choose(common, brand, reader, slot.key)
    context = Context { language: result.language, sources: choice.sources, values: slot.values }
    index = fit(choice.wording, context, slot.max_length, slot.is_capitals).index
    used = choice.wording.versions[index].template
    written = render(used, context).text
    shown = if slot.is_capitals { result.language.capitals(written) } else { written }
    has_passed_over_version = any version in choice.wording.versions[..index] {
      not has_terms(version, choice.sources)
    }

    written.bytes == whole_text(used, context)
      and result.text == shown
      and result.fallbacks.has(:shorter_version) == (index > 0)
      and result.fallbacks.has(:shared_term) == uses_shared_term(used, context)
      and result.fallbacks.has(:missing_term)
        == (choice.has_passed_over_wording or has_passed_over_version)
  }

  // On a screen in one language, the text is in the language of the screen's stop, or in a parent.
  claim if succeeds and reader.screen_stop is some(stop) {
    reader.route[stop].lineage().has(result.language)
  }

  // A change of language is reported exactly when there was one.
  claim if succeeds {
    (result.language != reader.language)
      == (result.fallbacks.has(:related_language) or result.fallbacks.has(:other_language))
  }

  // It's called related just if the language and the script are those of the reader's first tag.
  claim if succeeds {
    result.fallbacks.has(:other_language) == not result.language.is_related(reader.language)
      and not (result.fallbacks.has(:other_language) and result.fallbacks.has(:related_language))
  }

  // It refuses nothing of its own accord, so the claims of `choose` and `fit` give every reason.
  claim if fails refusal {
    if choose(common, brand, reader, slot.key) returns choice {
      context = Context {
        language: choice.source.language,
        sources: choice.sources,
        values: slot.values,
      }

      fit(choice.wording, context, slot.max_length, slot.is_capitals) fails refusal
    } else {
      choose(common, brand, reader, slot.key) fails refusal
    }
  }

  choice = choose(common, brand, reader, slot.key)
  language = choice.source.language
  context = Context { language, sources: choice.sources, values: slot.values }
  fitted = fit(choice.wording, context, slot.max_length, slot.is_capitals)
  Message {
    text: fitted.rendered.text,
    language,
    fallbacks: fallbacks_used(reader.language, choice, fitted),
  }
}

// Asking for capitals never changes a message's language, and nor do its values or its space.
pub proof fn capitals_keep_the_language(
  common: Book,
  brand: Brand,
  reader: Reader,
  a: Slot,
  b: Slot,
) {
  require a.key == b.key

  claim if compose(common, brand, reader, a) returns first
      and compose(common, brand, reader, b) returns second {
    first.language == second.language
  }
}
