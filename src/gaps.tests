import json
import ./helpers { load_catalog }

const shared_file = `
  {"wording": {
    "en": {
      "numbers": {"decimal": ".", "group": ","},
      "messages": {"open": ["Open {@product.plain}", "{@product.short}"]}
    },
    "pl": {
      "numbers": {"decimal": ",", "group": " "},
      "messages": {"open": "Otwórz {@product.accusative}"}
    }
  }}
  `

const elm_file = `
  {"languages": ["en", "pl"], "wording": {"en": {"terms": {"product": {"plain": "Elm"}}}}}
  `

test "gaps are found in every language and every version" {
  expect find(load_catalog(shared_file, [("elm", elm_file)]))
    == ["elm en: open needs @product.short", "elm pl: open needs @product.accusative"]
}

// Returns the gaps of a brand in English that has these terms and messages, and shares nothing.
fn gaps_of(terms: Map<Text, Map<Text, Text>>, messages: Map<Text, List<Text>>) -> List<Text> {
  section = json
    .object()
    .object("numbers", json.object().text("decimal", ".").text("group", ","))
    .put("terms", terms)
    .put("messages", messages)
  file =
    json.object().texts("languages", ["en"]).object("wording", json.object().object("en", section))
  find(load_catalog(`{}`, [("elm", file.finish())]))
}

test "a version that lacks two forms has both listed" {
  text = `{@trash.plain} is {@trash.gender, select, other {empty}}`
  expect gaps_of(Map(), Map.of_pairs<Text, List<Text>>([("empty", [text])]))
    == ["elm en: empty needs @trash.plain", "elm en: empty needs @trash.gender"]
}

type Name = a | b | c

// A term, and one of its forms.
type Need = (Name, Name)

test "just the missing forms are listed, once for each key" (
  owned: List<Need>,
  used: List<(Name, List<Need>)>,
) {
  var terms = Map<Text, Map<Text, Text>>(), messages = Map<Text, List<Text>>()
  var expected = Set<Text>()
  for (term, form) in owned { terms.get_or_insert(term.name, Map()).put(form.name, "word") }
  for (key, needs) in used {
    var version = "Hi"
    for (term, form) in needs {
      version += `{` + "@{term.name}.{form.name}" + `}`
      if not owned.has((term, form)) {
        expected.add("elm en: {key.name} needs @{term.name}.{form.name}")
      }
    }

    messages.get_or_insert(key.name, []).push(version)
  }

  expect gaps_of(terms, messages).sorted() == expected.keys().sorted()
}

// This runs out of time if each gap is compared with all those before it.
test "a long list of gaps doesn't slow the check" {
  var messages = Map<Text, List<Text>>()
  for key in 0..200_000 { messages["key{key.zero_pad(6)}"] = [`{@product.plain}`] }
  expect gaps_of(Map(), messages).size == 200_000
}
