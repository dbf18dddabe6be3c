// Reads a catalog's folder, which has shared.json, and brands/NAME.json for each brand. Any mistake
// in it stops the server from starting, so that no reader meets it.
import io
import json
import scan
import system
import ./blank { can_be_blank }
import ./catalog { Book, Brand, Catalog, FormText, Section, Version, Wording, number_style }
import ./language { Tag }
import ./numbers { NumberStyle }
import ./route { Offer }
import ./template { Template }

pub data InvalidFile { file: Text, problem: Text }

pub InvalidFile is Shown {
  fn text(self) -> LogLine { "{system.unquoted_line("{@file}: {@problem}")}" }
}

pub fn load(folder: Path) -> Catalog {
  // Each brand is made from its own file and the shared wording, and from nothing else.
  claim before Catalog.add_brand(into, name, brand) {
    last io.read(path, _) returned source
      and path == brand_path(folder, "{name}.json")
      and identical(brand, parse_brand(name, source, into.common))
  }

  var loaded = Catalog.new(parse_shared(io.read("{folder}/shared.json")))
  for file in io.list_names("{folder}/brands") {
    name = file.strip_suffix(".json") else continue
    loaded.add_brand(name, parse_brand(name, io.read(brand_path(folder, file)), loaded.common))
  }

  loaded
}

fn brand_path(folder: Path, file: Str) -> Path { "{folder}/brands/{file}" }

pub fn parse_shared(source: [u8]) -> Book {
  parse_file("shared.json", source, root => {
    root.deny_unknown_names(["wording"])
    read_book(root.at("wording"), _ => true)
  })
}

pub fn parse_brand(name: Str, source: [u8], common: Book) -> Brand {
  parse_file("brands/{name}.json", source, root => {
    root.deny_unknown_names(["languages", "fallbacks", "wording"])
    offer = read_offer(root)
    brand = Brand {
      offer,
      book: read_book(root.at("wording"), language => offer.draws_on(language)),
    }

    for index, offered in offer.languages {
      if number_style(brand.sources(common, offered)) is none {
        fail root.at("languages").item(index).error("needs `numbers`, in this file or shared.json")
      }
    }

    brand
  })
}

fn parse_file<T: Owned>(file: Str, source: [u8], read: fn(json.Node) -> T fails json.Error) -> T {
  read(json.parse(source).root()) catch e { fail InvalidFile { file, problem: e.public_message() } }
}

// Reads an object's members by their names. An object that's left out has none.
fn read_members<T: Owned>(
  node: json.Node,
  read: fn(json.Node) -> T fails json.Error,
) -> Map<Text, T> {
  var members = Map<Text, T>()
  if node.has_value() {
    for member in node.entries() { members[member.name] = read(member.value) }
  }

  members
}

fn read_by_language<T: Owned>(
  node: json.Node,
  read: fn(Tag, json.Node) -> T fails json.Error,
) -> Map<Tag, T> {
  var members = Map<Tag, T>()
  if not node.has_value() { return members }
  for member in node.entries() {
    language = Tag.parse(member.name) else fail member.value.error("isn't a language tag")
    if members.has(language) { fail member.value.error("appears twice") }
    members[language] = read(language, member.value)
  }

  members
}

fn read_offer(root: json.Node) -> Offer {
  languages = root.at("languages").list(min_items: 1, item => Tag.from_json(item))
  fallbacks = read_by_language(root.at("fallbacks"), (_, targets) => targets.list(item => {
    target = Tag.from_json(item)
    if not languages.has(target) { fail item.error("isn't one of the brand's languages") }
    target
  }))

  Offer { languages, fallbacks }
}

fn read_book(node: json.Node, is_used: fn(Tag) -> Bool) -> Book {
  read_by_language(node, (language, section) => {
    if not is_used(language) {
      fail section.error("would never be used by the brand's languages")
    }

    section.deny_unknown_names(["numbers", "terms", "messages"])
    Section {
      numbers: section.get("numbers").map(style => style.decode_strict<NumberStyle>()),
      terms: read_members(section.at("terms"), term => read_members(term, read_form)),
      messages: read_members(section.at("messages"), message => read_wording(message, language)),
    }
  })
}

// Translators' tools export what isn't translated yet as an empty text.
fn read_form(node: json.Node) -> FormText {
  FormText.of(node.text()) else fail node.error("can't be blank")
}

// A wording is a text, or a list of a text and its shorter versions.
fn read_wording(node: json.Node, language: Tag) -> Wording {
  if node.as_list() is none { return Wording { versions: [read_version(node, language)] } }
  Wording { versions: node.list(min_items: 1, item => read_version(item, language)) }
}

fn read_version(node: json.Node, language: Tag) -> Version {
  parsed = read_template(node, language)

  // An arm that isn't translated yet may be exported empty too, and a blank text would always fit.
  if can_be_blank(parsed) { fail node.error("can't be blank, whichever arms are taken") }
  Version { needs: template.term_forms(parsed), template: parsed }
}

fn read_template(node: json.Node, language: Tag) -> Template {
  template.parse(node.text(), language) catch scan.ParseError(e) {
    reason = system.unquoted_line("{e.message}, at column {e.column}")
    fail json.Error { ..node.error("isn't a message"), reason }
  }
}
