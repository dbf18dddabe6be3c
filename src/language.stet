// Language tags, such as pl, pt-BR and sr-Latn-RS.
part chinese

import json
import unicode

const max_tag_size = 100

// `text` is always in the usual case, has hyphens and spells out an implied script, so that equal
// tags are spelled alike.
pub type Tag { pub readonly text: Text }

// Takes any case, and underscores for hyphens.
pub fn Tag.parse(text: Str) -> Tag? {
  if text.size > max_tag_size { return none }
  plain = text.lower_ascii().replace("_", "-")
  given = plain.split('-').list()
  script_at = find_script(given)
  var subtags = List<Text>()
  for index, subtag in given {
    if not is_subtag(index, subtag) { return none }
    subtags.push(in_usual_case(index, subtag, script_at))
  }

  if implied_script(given) is some(script) { subtags.insert(1, script) }
  Tag { text: subtags.join("-") }
}

pub fn Tag.from_json(node: json.Node) -> Tag {
  Tag.parse(node.text()) else fail node.error("must be a language tag, such as pl or pt-BR")
}

fn is_subtag(index: Int, subtag: Str) -> Bool {
  if index == 0 {
    return 2 <= subtag.size <= 3 and subtag.bytes.all(b => b.is_letter())
  }

  1 <= subtag.size <= 8 and subtag.bytes.all(b => b.is_letter() or b.is_digit())
}

fn is_letters(subtag: Str, size: Int) -> Bool {
  subtag.size == size and subtag.bytes.all(b => b.is_letter())
}

// A script is four letters that follow the language, which may have subtags of three letters of its
// own, as in zh-yue-Hant.
fn find_script(subtags: [Str]) -> Size? {
  for index in 1..subtags.size {
    if is_letters(subtags[index], 4) { return index }
    if not is_letters(subtags[index], 3) { break }
  }

  none
}

fn in_usual_case(index: Int, subtag: Str, script_at: Size?) -> Text {
  if index == script_at { return subtag[..1].upper_ascii() + subtag[1..] }
  if index > 0 and subtag.size == 2 { subtag.upper_ascii() } else { subtag }
}

// The first subtag, such as sr for sr-Latn-RS.
pub fn Tag.base(self) -> Str { @text.cut('-').0 }

// The language and its script, if the tag names one.
fn Tag.root(self) -> Str {
  subtags = @text.split('-').list()
  language_at = if is_language_under_zh(subtags) { 1 } else { 0 }
  last = find_script(subtags) else language_at
  @text[..subtags[..=last].sum(subtag => subtag.size + 1) - 1]
}

// Whether the tags are varieties of one written language, as pt, pt-BR and pt-PT are.
pub fn Tag.is_related(self, other: Tag) -> Bool { @root() == other.root() }

// The tag and its parents, nearest first, as in pt-BR and then pt. A script is never dropped, since
// someone who reads sr-Latn may not read whatever is filed under sr.
pub fn Tag.lineage(self) -> List<Tag> {
  claim result.first() == self

  var tags: List<Tag> = [self], text = @text[..]
  while text.size > @root().size {
    text = text.cut_last('-').0
    tags.push(Tag { text })
  }

  tags
}

// Returns a text in this language in capitals. Turkish and Azerbaijani, in any script or region,
// keep the dot on an i. No other language has a rule of its own.
pub fn Tag.capitals(self, text: Str) -> Text {
  claim if @text.cut('-').0 is "tr" | "az" {
    result == unicode.upper(text.replace("i", "\u{130}"))
  } else {
    result == unicode.upper(text)
  }

  if @base() is "tr" | "az" { unicode.upper(text.replace("i", "İ")) } else { unicode.upper(text) }
}
