// The rules that only Chinese tags have.
part of language

// Whether the subtags begin with zh and three letters. Those name a language of their own, since
// Cantonese, zh-yue, is no variety of Mandarin, zh-cmn.
fn is_language_under_zh(subtags: [Str]) -> Bool {
  subtags is ["zh", next, ..] and is_letters(next, 3)
}

// Browsers name a Chinese reader's region, and leave the script to be understood. `subtags` are in
// lower case.
fn implied_script(subtags: [Str]) -> Text? {
  if is_language_under_zh(subtags) or find_script(subtags) is not none { return none }
  match subtags {
    ["zh", "tw" | "hk" | "mo", ..] => "Hant"
    ["zh", ..] => "Hans"
    else => none
  }
}

// A tag in a reader's list, and how they wrote it. A bare zh and zh-Hans are the same tag.
pub data ListedTag { written: Text, tag: Tag }

// Returns a reader's tags, less any bare zh after Traditional Chinese. Browsers add the bare
// language, as in zh-TW, zh, en, and the reader hasn't asked for Simplified by that.
pub fn without_added_zh(take listed: List<ListedTag>) -> List<Tag> {
  var tags = List<Tag>()
  for each in take listed {
    is_added = each.written.equals_no_case_ascii("zh") and tags.any(tag => tag.root() == "zh-Hant")
    if not is_added { tags.push(take each.tag) }
  }

  tags
}
