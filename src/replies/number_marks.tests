// Whose decimal and group marks a number is written with.
import ../helpers { Fixture, message, sample, summary, with_member }

const shared_file = `
  {"wording": {
    "es": {"numbers": {"decimal": ",", "group": "."}, "messages": {"weight": "{n, number} kg"}},
    "es-MX": {"numbers": {"decimal": ".", "group": ","}}
  }}
  `

const brand_file =
  `{"languages": ["es", "es-MX"], "wording": {"es": {"numbers": {"decimal": ",", "group": " "}}}}`

const spanish = Fixture { shared_file, brand_file, values: `{"n": 1234.567}` }

test "the shared marks for a region beat the brand's for its parent" {
  expect spanish.ask(`"es-MX"`, "weight") == "1,234.567 kg | es | related_language shared_wording"
}

test "the brand's marks beat the shared ones under the same tag" {
  expect spanish.ask(`"es"`, "weight") == "1 234,567 kg | es | shared_wording"
  own = with_member(brand_file, "wording", `"es-MX": {"numbers": {"decimal": ".", "group": " "}}`)
  expect spanish.with_brand(own).ask(`"es-MX"`, "weight")
    == "1 234.567 kg | es | related_language shared_wording"
}

test "the brand's wording for a parent still comes first, and takes the region's marks" {
  reworded = spanish.with_shared(
    with_member(shared_file, "es-MX", `"messages": {"weight": "Son {n, number} kg"}`)
  ).with_brand(with_member(brand_file, "es", `"messages": {"weight": "Pesa {n, number} kg"}`))
  expect reworded.ask(`"es-MX"`, "weight") == "Pesa 1,234.567 kg | es | related_language"
}

test "group_from comes from the same place as the marks, even if it's left out there" {
  from_five = spanish.with_brand(with_member(brand_file, "numbers", `"group_from": 5`))
  expect from_five.ask(`"es"`, "weight").starts_with("1234,567 kg |")
  expect from_five.ask(`"es-MX"`, "weight").starts_with("1,234.567 kg |")
}

test "an empty group mark loads" {
  ungrouped = spanish.with_brand(brand_file.replace(`"group": " "`, `"group": ""`))
  expect ungrouped.ask(`"es"`, "weight") == "1234,567 kg | es | shared_wording"
}

test "a decimal mark that a reader can't see loads" {
  odd = sample.with_shared(sample.shared_file.replace(`"decimal": "."`, `"decimal": "\u200f"`))
  expect summary(odd.send(`"en"`, message("weight", values: `{"n": 1.234}`)))
    == "1\u{200f}234 kg | en | shared_wording"
}
