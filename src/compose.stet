// Turns a request into a finished message. Nothing here sees the whole catalog, but only the shared
// wording and one brand's.
import json { Json }
import ./catalog { Book, Brand }

pub data Request { brand: Text, language: Text, key: Text }

pub type Fallback = shared_wording
pub Fallback is Json

pub data Message { text: Text, language: Text, fallbacks: List<Fallback> }

pub type Refusal = unknown_brand | no_wording

pub fn compose(common: Book, brand: Brand, request: Request) -> Message fails Refusal {
  Request { language, key, .. } = request
  if brand.book.get(language)?.get(key) is some(text) {
    return Message { text, language, fallbacks: [] }
  }

  text = common.get(language)?.get(key) else fail :no_wording
  Message { text, language, fallbacks: [:shared_wording] }
}
