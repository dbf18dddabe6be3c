import ./loading
import ./template { is_invisible }

const shared_file = `
  {"wording": {"en": {
    "numbers": {"decimal": ".", "group": ","},
    "messages": {"hello": "Hello, {name}", "size": "{size, number} MB"}
  }}}
  `

fn small_catalog() -> Catalog {
  var made = Catalog.new(loading.parse_shared(shared_file))
  made.add_brand("acme", loading.parse_brand("acme", `{"languages": ["en"]}`, made.common))
  made
}

// `more` is the rest of the request's members, and `id` is written as JSON.
fn ask(more: Str, key: Str = "hello", max_length: Str = "100000", id: Text? = "1") -> Text {
  start = if id is some(given) { `{"id": ` + given + ", " } else { `{` }
  request = start
    + `"brand": "acme", "language": "en", "key": "`
    + key
    + `", "max_length": `
    + max_length
    + ", "
    + more
    + `}`
  answer(small_catalog(), request) else panic("there was no reply")
}

fn member(reply: Str, name: Str) -> Text { json.parse(reply).at(name).text() }

test "a value is a string or a number, which keeps its digits" {
  expect member(ask(`"values": {"name": "\"O\u0142a\""}`), "text") == `Hello, "Oła"`
  expect member(ask(`"values": {"name": 1.50}`), "text") == "Hello, 1.50"
  expect member(ask(`"values": {"name": ` + each("null", "true", "[]") + `}`), "reason")
    == "bad_request"
}

// Asks a brand that has these members in its English section.
fn ask_own(
  section: json.Writer,
  key: Str,
  values: json.Writer,
  brand: Str = "Elm",
  max_length: Int = 100_000,
) -> Text {
  file =
    json.object().texts("languages", ["en"]).object("wording", json.object().object("en", section))
  var made = small_catalog()
  made.add_brand("Elm", loading.parse_brand("Elm", file.finish(), made.common))
  request = json.object()
    .put("id", 1)
    .text("brand", brand)
    .text("language", "en")
    .text("key", key)
    .object("values", values)
    .put("max_length", max_length)
  answer(made, request.finish()) else panic("there was no reply")
}

fn expect_arrives_whole(text: Str) {
  words = text.replace(`\`, `\\`).replace(`{`, `\{`).replace(`}`, `\}`)
  form = if is_invisible(text) { "{text}x{text}" } else { "{text}" }  // A blank one wouldn't load.
  section = json
    .object()
    .object("terms", json.object().object("term", json.object().text("form", form)))
    .object("messages", json.object().text("key", words + `|{@term.form}|{value}|` + words))
  reply =
    ask_own(section, "key", json.object().text("value", text), max_length: Int(u32.max_value()))
  quoted = json.quote("{text}|{form}|{text}|{text}")
  whole = `{"id":1,"status":"ok","text":` + quoted + `,"language":"en","fallbacks":[]}`
  if whole.size <= 65_507 {
    expect reply == whole
  } else {
    expect reply == `{"id":1,"status":"refused","reason":"reply_too_large"}`
  }
}

test "wording, terms and values reach the reply unchanged" (text: Text) {
  expect_arrives_whole(text)
}

test "nothing is cut off or trimmed between the file and the reply" {
  expect_arrives_whole(
    each("", " \t a\n\n", "z\u{307}\u{0}\u{a0}", "\u{200f}a\u{ad}b\u{2069}", " żółw ".repeat(1_700))
  )
}

test "text that only outgrows a datagram once it's escaped is refused whole" {
  expect_arrives_whole("\u{0}".repeat(each(2_700, 2_728)))
}

test "brands, keys, values, terms and labels are all named exactly" {
  terms = json.object().object("Term", json.object().text("Form", "upper").text("form", "lower"))
  text = `{@Term.Form} {Role, select, Owner {upper} owner {lower} other {}} {N, plural, one {#} other {#}}`
  section = json
    .object()
    .object("terms", terms)
    .object("messages", json.object().text("Key", text).text("key", "lower"))
  values = json.object().text("Role", "Owner").text("role", "owner").text("N", "1").text("n", "2")
  expect member(ask_own(section, "Key", values), "text") == "upper upper 1"
  expect member(ask_own(section, each("KEY", "Key "), values), "reason") == "no_wording"
  expect member(ask_own(section, "Key", values, each("elm", "Elm ")), "reason") == "unknown_brand"
}

test "each of many approved versions can be used" {
  versions = List.filled_by(20, index => "x".repeat(20 - index))
  section = json.object().object("messages", json.object().texts("key", versions))
  space = each(1..=20)
  expect member(ask_own(section, "key", json.object(), max_length: space), "text").size == space
}

test "a refusal names the value that's missing, or isn't a number" {
  expect ask(`"values": {"size": "big"}`, "size")
    == `{"id":1,"status":"refused","reason":"not_a_number","value":"size"}`
  expect ask(`"values": {}`)
    == `{"id":1,"status":"refused","reason":"missing_value","value":"name"}`
}

test "a message that's too long is refused with the space that it needs" {
  expect ask(`"values": {"name": "Ola"}`, max_length: each("0", "9"))
    == `{"id":1,"status":"refused","reason":"too_long","shortest":10}`
}

test "the space has to be a count" {
  expect member(ask(`"values": {}`, max_length: each("-1", "1.5", "null", "1e99")), "reason")
    == "bad_request"
}

test "an id comes back with every kind of reply" {
  id = each("7", `"a-1"`, "12345678901234567890123")
  more = each(`"values": {"name": "Ola"}`, `"values": {}`, `"valeus": {}`)
  expect ask(more, id: id).starts_with(`{"id":` + id + `,"status":`)
}

test "a request with no id is refused, and gets no wording" {
  expect ask(`"values": {"name": "Ola"}`, id: each(none, some("null")))
    == `{"status":"refused","reason":"bad_request","detail":"\"id\": is needed"}`
}

test "zero and an empty string are ids" {
  id = each("0", `""`)
  expect ask(`"values": {"name": "Ola"}`, id: id)
    .starts_with(`{"id":` + id + `,"status":"ok","text":"Hello, Ola"`)
}

test "whatever is sent as the id, a reply has wording just if it repeats it" (
  sample: json.Sample?,
) {
  id = sample.map(given => json.encode_deep(given.tree()))
  sent = json.parse(id else "null")
  reply = json.parse(ask(`"values": {"name": "Ola"}`, id: id))
  if sent.root().value() is :text(text) | :number(text) and text.size <= 200 {
    expect reply.at("id").equals(sent.root()) and reply.at("text").text() == "Hello, Ola"
  } else {
    expect reply.root().get("id") is none and reply.root().get("text") is none
    expect reply.at("reason").text() == "bad_request"
    expect reply.at("detail").text().starts_with(`"id": `)
  }
}

test "an id may have 200 bytes" {
  expect ask(`"values": {}`, id: "1".repeat(200)).starts_with(`{"id":` + "1".repeat(200) + ",")
}

test "a string's quotes don't count toward an id's 200 bytes" {
  id = json.quote("x".repeat(200))
  expect ask(`"values": {}`, id: id).starts_with(`{"id":` + id + ",")
}

test "any string comes back as the id just if it has at most 200 bytes" (text: Text) {
  size = each(199, 200, 201)
  start = text.first_bytes(size)
  id = start + each("x", `"`, "\u{0}").repeat(size - start.size)
  reply = ask(`"values": {"name": "Ola"}`, id: json.quote(id))
  if size <= 200 {
    expect (member(reply, "id"), member(reply, "text")) == (id, "Hello, Ola")
  } else {
    expect reply.starts_with(`{"status":"refused","reason":"bad_request"`)
  }
}

test "an id that couldn't be sent back is refused" {
  expect ask(`"values": {}`, id: each("[1]", "1".repeat(201)))
    .starts_with(`{"status":"refused","reason":"bad_request"`)
}

test "a reply that's too large for a datagram is refused whole" {
  expect max_reply_size == 65_535 - 20 - 8  // the largest IPv4 packet, less its header and UDP's
  room = max_reply_size - ask(`"values": {"name": ""}`).size
  expect ask(`"values": {"name": "` + "x".repeat(room) + `"}`).size == max_reply_size
  expect ask(`"values": {"name": "` + "x".repeat(room + 1) + `"}`)
    == `{"id":1,"status":"refused","reason":"reply_too_large"}`
}

test "a reply is never answered" (members: json.Sample) {
  reply = ask(`"values": ` + json.encode_deep(members.tree()))
  expect answer(small_catalog(), reply) is none
}

test "no datagram makes the server panic" (datagram: List<u8>) {
  _ = answer(small_catalog(), datagram)
}

const example_shared: [u8] = embed "../example/shared.json"
const example_brands = embed "../example/brands/"

fn ask_example(request: Str) -> Text? {
  var example = Catalog.new(loading.parse_shared(example_shared))
  for (file, source) in example_brands {
    name = file.trim_suffix(".json")
    example.add_brand(name, loading.parse_brand(name, source, example.common))
  }

  answer(example, request)
}

test "the examples in the README" {
  expect ask_example(
    `{"id":1,"brand":"nimbus","language":"pl","key":"files.moved","values":{"count":2},"max_length":40}`
  )
    == `{"id":1,"status":"ok","text":"Przeniesiono 2 pliki do Niszczarki","language":"pl","fallbacks":["shared_wording"]}`
  expect ask_example(
    `{"id":2,"brand":"oak","language":"pl-PL","key":"files.moved","values":{"count":5},"max_length":25}`
  )
    == `{"id":2,"status":"ok","text":"Przeniesiono 5 plików","language":"pl","fallbacks":["related_language","shared_wording","shorter_version"]}`
  expect ask_example(
    `{"id":3,"brand":"oak","language":"pl","key":"trial.left","values":{"days":22},"max_length":5}`
  ) == `{"id":3,"status":"refused","reason":"too_long","shortest":12}`
}

test "the screens in the README" {
  expect ask_example(
    `{"id":4,"brand":"nimbus","language":["uk","pl"],"values":{"name":"Ola"},"messages":[{"key":"welcome","max_length":40},{"key":"trial.left","values":{"days":3},"max_length":20}]}`
  )
    == `{"id":4,"status":"ok","messages":[{"status":"ok","text":"Witamy w Nimbusie, Ola!","language":"pl","fallbacks":["other_language","shared_wording"]},{"status":"ok","text":"3 days left","language":"en","fallbacks":["other_language","shared_wording"]}]}`
  expect ask_example(
    `{"id":5,"brand":"nimbus","language":["uk","pl"],"one_language":true,"values":{"name":"Ola"},"messages":[{"key":"welcome","max_length":40},{"key":"trial.left","values":{"days":3},"max_length":20}]}`
  )
    == `{"id":5,"status":"ok","language":"en","messages":[{"status":"ok","text":"Welcome to Nimbus, Ola!","language":"en","fallbacks":["other_language","shared_wording","screen_language"]},{"status":"ok","text":"3 days left","language":"en","fallbacks":["other_language","shared_wording"]}]}`
}

test "the capitals in the README" {
  expect ask_example(
    `{"id":6,"brand":"nimbus","language":"pl","key":"files.moved","values":{"count":5},"max_length":40,"capitals":true}`
  )
    == `{"id":6,"status":"ok","text":"PRZENIESIONO 5 PLIKÓW DO NISZCZARKI","language":"pl","fallbacks":["shared_wording"]}`
  expect ask_example(
    `{"id":7,"brand":"nimbus","language":"en","values":{"name":"Strauß"},"messages":[{"key":"welcome","max_length":26},{"key":"welcome","max_length":26,"capitals":true}]}`
  )
    == `{"id":7,"status":"ok","messages":[{"status":"ok","text":"Welcome to Nimbus, Strauß!","language":"en","fallbacks":["shared_wording"]},{"status":"ok","text":"HI, STRAUSS!","language":"en","fallbacks":["shared_wording","shorter_version"]}]}`
}
