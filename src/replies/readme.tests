// The examples in README.md, on the catalog in example/.
import ../catalog { Catalog }
import ../gaps
import ../helpers { load_catalog }
import ../protocol { answer }

const example_shared: [u8] = embed "../../example/shared.json"
const example_brands = embed "../../example/brands/"

fn example() -> Catalog {
  brands = example_brands.map(((file, source)) => (file.trim_suffix(".json"), source))
  load_catalog(example_shared, brands)
}

fn ask_example(request: Str) -> Text? { answer(example(), request) }

test "the examples in the README" {
  expect ask_example(
    `{"id":1,"brand":"nimbus","language":"pl","key":"files.moved","values":{"count":2},"max_length":40}`
  )
    == `{"id":1,"status":"ok","text":"Przeniesiono 2 pliki do Niszczarki","language":"pl","fallbacks":["shared_wording"]}`
  expect ask_example(
    `{"id":2,"brand":"oak","language":"pl-PL","key":"files.moved","values":{"count":5},"max_length":25}`
  )
    == `{"id":2,"status":"ok","text":"Przeniesiono 5 plików","language":"pl","fallbacks":["related_language","shared_wording","shorter_version"]}`
  expect ask_example(
    `{"id":3,"brand":"oak","language":"pl","key":"trial.left","values":{"days":22},"max_length":5}`
  ) == `{"id":3,"status":"refused","reason":"too_long","shortest":12}`
}

test "the screens in the README" {
  expect ask_example(
    `{"id":4,"brand":"nimbus","language":["uk","pl"],"values":{"name":"Ola"},"messages":[{"key":"welcome","max_length":40},{"key":"trial.left","values":{"days":3},"max_length":20}]}`
  )
    == `{"id":4,"status":"ok","messages":[{"status":"ok","text":"Witamy w Nimbusie, Ola!","language":"pl","fallbacks":["other_language","shared_wording"]},{"status":"ok","text":"3 days left","language":"en","fallbacks":["other_language","shared_wording"]}]}`
  expect ask_example(
    `{"id":5,"brand":"nimbus","language":["uk","pl"],"one_language":true,"values":{"name":"Ola"},"messages":[{"key":"welcome","max_length":40},{"key":"trial.left","values":{"days":3},"max_length":20}]}`
  )
    == `{"id":5,"status":"ok","language":"en","messages":[{"status":"ok","text":"Welcome to Nimbus, Ola!","language":"en","fallbacks":["other_language","shared_wording","screen_language"]},{"status":"ok","text":"3 days left","language":"en","fallbacks":["other_language","shared_wording"]}]}`
}

test "the capitals in the README" {
  expect ask_example(
    `{"id":6,"brand":"nimbus","language":"pl","key":"files.moved","values":{"count":5},"max_length":40,"capitals":true}`
  )
    == `{"id":6,"status":"ok","text":"PRZENIESIONO 5 PLIKÓW DO NISZCZARKI","language":"pl","fallbacks":["shared_wording"]}`
  expect ask_example(
    `{"id":7,"brand":"nimbus","language":"en","values":{"name":"Strauß"},"messages":[{"key":"welcome","max_length":26},{"key":"welcome","max_length":26,"capitals":true}]}`
  )
    == `{"id":7,"status":"ok","messages":[{"status":"ok","text":"Welcome to Nimbus, Strauß!","language":"en","fallbacks":["shared_wording"]},{"status":"ok","text":"HI, STRAUSS!","language":"en","fallbacks":["shared_wording","shorter_version"]}]}`
}

test "the check in the README" {
  expect gaps.find(example()) == ["oak pl: welcome needs @product.locative"]
}
