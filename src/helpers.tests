import ./language { Tag }

pub fn tag(text: Str) -> Tag { Tag.parse(text) else panic("not a language tag") }
