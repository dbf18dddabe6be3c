// How a message's values, terms and plurals are filled in.
import json
import ../helpers { message, sample, screen, summaries, summary, with_member }

// `values` is written as JSON.
fn fill(key: Str, values: Str, language: Str = `"en"`) -> Text {
  summary(sample.send(language, message(key, values: values)))
}

test "a value that only a shorter version uses is needed, though the full one fits" {
  expect sample.send(`"en"`, message("save"))
    == `{"id":1,"status":"refused","reason":"missing_value","value":"name"}`
  expect fill("save", `{"name": "Ola"}`) == "Save | en | shared_wording"
}

test "values that are null are the same as none, and leave the screen's to serve" {
  expect fill("help", "null") == "Help | en | shared_wording"
  content = screen([message("save", values: "null")]).raw("values", `{"name": "Ola"}`)
  expect summaries(sample.send(`"en"`, content)) == ["Save | en | shared_wording"]
}

test "a direction mark beside a value is kept, and the value isn't screened" {
  marked = sample.with_shared(sample.shared_file.replace(`"Help"`, `"\u200f{name}"`))
  name = each("Ola", "", "\u{200e}")
  values = json.object().text("name", name)
  expect summary(marked.send(`"en"`, message("help").object("values", values)))
    == "\u{200f}{name} | en | shared_wording"
}

test "a brand's term that's null hides the shared one" {
  expect sample.ask(`"en"`, "empty") == "Empty Trash | en | shared_wording shared_term"
  brand_file = with_member(sample.brand_file, "wording", `"en": {"terms": {"trash": null}}`)
  expect sample.with_brand(brand_file).ask(`"en"`, "empty") == "missing_term"
}

test "a count takes its form as it was written, by the language's own rule" {
  expect fill("files", `{"n": 2.0}`, `"pl"`) == "2,0 pliku | pl | shared_wording"
  expect fill("files", `{"n": 0}`, `"fr"`) == "Un fichier | fr | shared_wording"
}

test "a # before a placeholder in a plural is the count, unless it's quoted" {
  expect fill("order", `{"n": 1, "order": 4711}`) == "Order 14711 | en | shared_wording"
  expect fill("order", `{"n": 2, "order": 4711}`) == "Orders #4711 | en | shared_wording"
}

test "an apostrophe quotes nothing" {
  expect fill("address", `{"name": "Ola"}`, `"fr"`) == "L''adresse de Ola | fr | shared_wording"
}
