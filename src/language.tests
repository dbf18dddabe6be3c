import random
import ./helpers { tag, texts }

expect tag("PT_br").text == "pt-BR"
expect tag("SR-latn-rs").text == "sr-Latn-RS"
expect tag("zh-YUE-hant-hk").text == "zh-yue-Hant-HK"
expect tag("es-419").text == "es-419"

test "a malformed tag is refused" {
  expect Tag.parse(each("", "p", "polish", "pl-", "-pl", "p1", "pl PL", "pł", "pl-abcdefghi"))
    is none
  expect Tag.parse("pl" + "-a".repeat(50)) is none
}

test "a tag may have 100 bytes" { expect tag("pl" + "-a".repeat(49)).text.size == 100 }

test "a tag that's accepted reads back as itself, and its parents are related to it" (text: Text) {
  parsed = Tag.parse("de-{text}") else return
  expect Tag.parse(parsed.text) == parsed
  expect parsed.lineage().all(parent => parent.is_related(parsed))
}

const letters = "ABCDEFGHIJKLMNOPQRSTUVWXYZ"

test "in every region, Chinese has the script that's written, or else the region's" {
  rest = each("", "-u-nu-hanidec", "-x-Hans-TW")
  for region in letters.char_list().flat_map(a => letters.char_list().map(b => "{a}{b}")) {
    implied = if ["TW", "HK", "MO"].has(region) { "Hant" } else { "Hans" }
    expect tag("zh-{region}{rest}") == tag("zh-{implied}-{region}{rest}")
    for script in ["Hans", "Hant", "Latn"] {
      expect tag("zh-{script}-{region}{rest}").text.starts_with("zh-{script}-{region}")
    }
  }
}

test "Chinese is Simplified if neither a script nor a region follows it" {
  rest = each("", "-419", "-1996", "-pinyin", "-x-TW", "-x-Hant")
  expect tag("zh{rest}").text == tag("zh-Hans{rest}").text
}

test "no other tag gains a script, or is an alias" {
  text = each("zh-yue", "zh-yue-HK", "zh-min-nan", "zho-TW", "yue-HK", "en-HK", "sr-RS", "iw", "no")
  expect tag(text).text == text
}

test "the limit counts a tag as it's written" {
  expect tag("zh" + "-a".repeat(49)).text == "zh-Hans" + "-a".repeat(49)
  expect Tag.parse("zh-TW" + "-a".repeat(48)) is none
}

expect texts(tag("pl").lineage()) == "pl"
expect texts(tag("de-CH-1996").lineage()) == "de-CH-1996 de-CH de"
expect texts(tag("zh-Hant-TW").lineage()) == "zh-Hant-TW zh-Hant"

// Returns tags of every shape, each with its language and its script.
fn sample_tags() -> List<(Tag, Text, Text)> {
  var samples = List<(Tag, Text, Text)>()
  for language in ["sr", "srn", "zh", "zh-cmn", "zh-nan", "zh-yue"] {
    for script in ["", "-Latn", "-Hant", "-yue-Hant"] {
      for rest in ["", "-RS", "-419", "-1996", "-RS-1996", "-RS-x-Latn"] {
        meant = if language == "zh" and script == "" { "-Hans" } else { script }
        samples.push((tag("{language}{script}{rest}"), language, meant))
      }
    }
  }

  samples
}

test "tags are related just if they have the same language and the same script" {
  for (a, a_language, a_script) in sample_tags() {
    for (b, b_language, b_script) in sample_tags() {
      is_same = a_language + a_script == b_language + b_script
      expect (a.text, b.text, a.is_related(b)) == (a.text, b.text, is_same)
    }
  }
}

test "a tag's parents lose a subtag at a time, down to its language and its script" {
  for (sample, language, script) in sample_tags() {
    lineage = sample.lineage()
    expect lineage.first() == sample and lineage.last()?.text == language + script
    for index in 1..lineage.size {
      expect lineage[index].text == lineage[index - 1].text.cut_last('-').0
    }
  }
}

test "any three letters after zh name a language, and after another tag only a variety" (
  seed: u64,
) {
  var rng = random.new(seed), name = ""
  for _ in 0..3 { name.push_char(try rng.choice(letters.char_list())) }
  chinese = tag("zh-{name}")
  expect chinese.is_related(tag("zh-yue")) == (name == "YUE")
  for rest in ["-HK", "-nan"] {
    expect tag("zh-{name}{rest}").lineage() == [tag("zh-{name}{rest}"), chinese]
  }

  for other in ["ar", "ms", "zho", "zh-Hant"] {
    expect tag("{other}-{name}").lineage() == [tag("{other}-{name}"), tag(other)]
  }
}

test "capitals follow Unicode's full mapping, and leave what has none" {
  (written, expected) = each(
    ("Schließen", "SCHLIESSEN"),
    ("ﬁle ŉ ǆ ǅ", "FILE ʼN Ǆ Ǆ"),
    ("Κλείσιμο ς ᾳ", "ΚΛΕΊΣΙΜΟ Σ ΑΙ"),
    ("żółw z\u{307} ёж 𐐨", "ŻÓŁW Z\u{307} ЁЖ 𐐀"),
    ("閉じる 1,5 🇵🇱 \u{0}\n", "閉じる 1,5 🇵🇱 \u{0}\n"),
    ("", ""),
  )
  expect tag(each("en", "de", "el")).capitals(written) == expected
}

test "every variety of Turkish and Azerbaijani keeps the dot on an i" {
  language = tag(each("tr", "TR_cy", "az", "az-AZ", "az-Latn", "az-Cyrl-AZ"))
  expect language.capitals("i ı İ I î iki") == "İ I İ I Î İKİ"
  expect language.capitals("Schließen ﬁ ί") == "SCHLİESSEN FI Ί"
}

test "no other language has a rule of its own" {
  language = tag(each("en", "en-TR", "ku-TR", "ru-AZ", "trv", "azb", "crh", "kk", "lt", "nl"))
  expect language.capitals("i ı İ I i\u{307} ij") == "I I İ I I\u{307} IJ"
}

test "capitals leave no letter that has a capital, and never lose a Turkish dot" (text: Text) {
  written = "i{text}ı{text}i"
  turkish = tag("tr").capitals(written)
  expect turkish.count("İ") == written.count("i") + written.count("İ")
  for result in [turkish, tag("en").capitals(written)] {
    expect result.char_list().all(letter => unicode.upper_char(letter) == letter)
  }
}
