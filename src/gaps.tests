import ./loading

const shared_file = `
  {"wording": {
    "en": {
      "numbers": {"decimal": ".", "group": ","},
      "messages": {"open": ["Open {@product.plain}", "{@product.short}"]}
    },
    "pl": {
      "numbers": {"decimal": ",", "group": " "},
      "messages": {"open": "Otwórz {@product.accusative}"}
    }
  }}
  `

const elm_file = `
  {"languages": ["en", "pl"], "wording": {"en": {"terms": {"product": {"plain": "Elm"}}}}}
  `

test "gaps are found in every language and every version" {
  var loaded = Catalog.new(loading.parse_shared(shared_file))
  loaded.add_brand("elm", loading.parse_brand("elm", elm_file, loaded.common))
  expect find(loaded)
    == ["elm en: open needs @product.short", "elm pl: open needs @product.accusative"]
}
