// Reads a catalog's folder, which has shared.json, and brands/NAME.json for each brand. Any mistake
// in it stops the server from starting, so that no reader meets it.
import io
import json
import system
import ./catalog { Book, Brand, Catalog }

pub data InvalidFile { file: Text, problem: Text }

pub InvalidFile is Shown {
  fn text(self) -> LogLine { "{system.unquoted_line("{@file}: {@problem}")}" }
}

pub fn load(folder: Path) -> Catalog {
  var loaded = Catalog.new(parse_shared(io.read("{folder}/shared.json")))
  for file in io.list_names("{folder}/brands") {
    name = file.strip_suffix(".json") else continue
    loaded.add_brand(name, parse_brand(name, io.read("{folder}/brands/{file}")))
  }

  loaded
}

pub fn parse_shared(source: [u8]) -> Book {
  parse_file("shared.json", source, root => {
    root.deny_unknown_names(["wording"])
    read_book(root.at("wording"))
  })
}

pub fn parse_brand(name: Str, source: [u8]) -> Brand {
  parse_file("brands/{name}.json", source, root => {
    root.deny_unknown_names(["wording"])
    Brand { book: read_book(root.at("wording")) }
  })
}

fn parse_file<T: Owned>(file: Str, source: [u8], read: fn(json.Node) -> T fails json.Error) -> T {
  read(json.parse(source).root()) catch e { fail InvalidFile { file, problem: e.public_message() } }
}

// Reads an object's members by their names. An object that's left out has none.
fn read_members<T: Owned>(
  node: json.Node,
  read: fn(json.Node) -> T fails json.Error,
) -> Map<Text, T> {
  var members = Map<Text, T>()
  if node.has_value() {
    for member in node.entries() { members[member.name] = read(member.value) }
  }

  members
}

fn read_book(node: json.Node) -> Book {
  read_members(node, section => {
    section.deny_unknown_names(["messages"])
    read_members(section.at("messages"), message => message.text())
  })
}
