import ./loading

const shared_file = `
  {"wording": {"en": {
    "numbers": {"decimal": ".", "group": ","},
    "messages": {"hello": "Hello, {name}", "size": "{size, number} MB"}
  }}}
  `

fn small_catalog() -> Catalog {
  var made = Catalog.new(loading.parse_shared(shared_file))
  made.add_brand("acme", loading.parse_brand("acme", `{"languages": ["en"]}`, made.common))
  made
}

// `more` is the rest of the request's members.
fn ask(more: Str, key: Str = "hello", max_length: Str = "100000") -> Text {
  request = `{"brand": "acme", "language": "en", "key": "`
    + key
    + `", "max_length": `
    + max_length
    + ", "
    + more
    + `}`
  answer(small_catalog(), request) else panic("there was no reply")
}

fn member(reply: Str, name: Str) -> Text { json.parse(reply).at(name).text() }

test "a value is a string or a number, which keeps its digits" {
  expect member(ask(`"values": {"name": "\"O\u0142a\""}`), "text") == `Hello, "Oła"`
  expect member(ask(`"values": {"name": 1.50}`), "text") == "Hello, 1.50"
  expect member(ask(`"values": {"name": ` + each("null", "true", "[]") + `}`), "reason")
    == "bad_request"
}

test "a refusal names the value that's missing, or isn't a number" {
  expect ask(`"values": {"size": "big"}`, "size")
    == `{"status":"refused","reason":"not_a_number","value":"size"}`
  expect ask(`"values": {}`) == `{"status":"refused","reason":"missing_value","value":"name"}`
}

test "a message that's too long is refused with the space that it needs" {
  expect ask(`"values": {"name": "Ola"}`, max_length: each("0", "9"))
    == `{"status":"refused","reason":"too_long","shortest":10}`
}

test "the space has to be a count" {
  expect member(ask(`"values": {}`, max_length: each("-1", "1.5", "null", "1e99")), "reason")
    == "bad_request"
}

test "an id comes back with every kind of reply" {
  id = each("7", `"a-1"`, "12345678901234567890123")
  more = each(`"values": {"name": "Ola"}`, `"values": {}`, `"valeus": {}`)
  expect ask(`"id": ` + id + ", " + more).starts_with(`{"id":` + id + `,"status":`)
}

test "an id that couldn't be sent back is refused" {
  expect ask(`"id": ` + each("[1]", "1".repeat(201)))
    .starts_with(`{"status":"refused","reason":"bad_request"`)
}

test "a reply that's too large for a datagram is refused whole" {
  room = max_reply_size - ask(`"values": {"name": ""}`).size
  expect ask(`"values": {"name": "` + "x".repeat(room) + `"}`).size == max_reply_size
  expect ask(`"values": {"name": "` + "x".repeat(room + 1) + `"}`)
    == `{"status":"refused","reason":"reply_too_large"}`
}

test "a reply is never answered" (members: json.Sample) {
  reply = ask(`"values": ` + json.encode_deep(members.tree()))
  expect answer(small_catalog(), reply) is none
}

test "no datagram makes the server panic" (datagram: List<u8>) {
  _ = answer(small_catalog(), datagram)
}

const example_shared: [u8] = embed "../example/shared.json"
const example_brands = embed "../example/brands/"

fn ask_example(request: Str) -> Text? {
  var example = Catalog.new(loading.parse_shared(example_shared))
  for (file, source) in example_brands {
    name = file.trim_suffix(".json")
    example.add_brand(name, loading.parse_brand(name, source, example.common))
  }

  answer(example, request)
}

test "the examples in the README" {
  expect ask_example(
    `{"id":1,"brand":"nimbus","language":"pl","key":"files.moved","values":{"count":2},"max_length":40}`
  )
    == `{"id":1,"status":"ok","text":"Przeniesiono 2 pliki do Niszczarki","language":"pl","fallbacks":["shared_wording"]}`
  expect ask_example(
    `{"brand":"oak","language":"pl-PL","key":"files.moved","values":{"count":5},"max_length":25}`
  )
    == `{"status":"ok","text":"Przeniesiono 5 plików","language":"pl","fallbacks":["related_language","shared_wording","shorter_version"]}`
  expect ask_example(
    `{"brand":"oak","language":"pl","key":"trial.left","values":{"days":22},"max_length":5}`
  ) == `{"status":"refused","reason":"too_long","shortest":12}`
}
