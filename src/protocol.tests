import ./blank { looks_blank }
import ./helpers { Fixture, member, message }

const shared_file = `
  {"wording": {"en": {
    "numbers": {"decimal": ".", "group": ","},
    "messages": {"hello": "Hello, {name}", "size": "{size, number} MB"}
  }}}
  `

const plain_brand = Fixture { shared_file, brand_file: `{"languages": ["en"]}` }

// Writes the request by hand, so that any part of it can be wrong.
// `more` is the rest of the request's members, and `id` is written as JSON.
fn ask(more: Str, key: Str = "hello", max_length: Str = "100000", id: Text? = "1") -> Text {
  start = if id is some(given) { `{"id": ` + given + ", " } else { `{` }
  request = start
    + `"brand": "Yew", "language": "en", "key": "`
    + key
    + `", "max_length": `
    + max_length
    + ", "
    + more
    + `}`
  answer(plain_brand.catalog(), request) else panic("there was no reply")
}

test "a value is a string or a number, which keeps its digits" {
  expect member(ask(`"values": {"name": "\"O\u0142a\""}`), "text") == `Hello, "Oła"`
  expect member(ask(`"values": {"name": 1.50}`), "text") == "Hello, 1.50"
  expect member(ask(`"values": {"name": ` + each("null", "true", "[]") + `}`), "reason")
    == "bad_request"
}

// Asks a brand that has these members in its English section.
fn ask_own(
  section: json.Writer,
  key: Str,
  values: json.Writer,
  brand: Str = "Yew",
  max_length: Int = 100_000,
) -> Text {
  file =
    json.object().texts("languages", ["en"]).object("wording", json.object().object("en", section))
  content = message(key, max_length).object("values", values).text("brand", brand)
  plain_brand.with_brand(file.finish()).send(`"en"`, content)
}

fn expect_arrives_whole(text: Str) {
  words = text.replace(`\`, `\\`).replace(`{`, `\{`).replace(`}`, `\}`)
  form = if looks_blank(text) { "{text}x{text}" } else { "{text}" }  // A blank one wouldn't load.
  section = json
    .object()
    .object("terms", json.object().object("term", json.object().text("form", form)))
    .object("messages", json.object().text("key", words + `|{@term.form}|{value}|` + words))
  reply =
    ask_own(section, "key", json.object().text("value", text), max_length: Int(u32.max_value()))
  quoted = json.quote("{text}|{form}|{text}|{text}")
  whole = `{"id":1,"status":"ok","text":` + quoted + `,"language":"en","fallbacks":[]}`
  if whole.size <= 65_507 {
    expect reply == whole
  } else {
    expect reply == `{"id":1,"status":"refused","reason":"reply_too_large"}`
  }
}

test "wording, terms and values reach the reply unchanged" (text: Text) {
  expect_arrives_whole(text)
}

test "nothing is cut off or trimmed between the file and the reply" {
  expect_arrives_whole(
    each("", " \t a\n\n", "z\u{307}\u{0}\u{a0}", "\u{200f}a\u{ad}b\u{2069}", " żółw ".repeat(1_700))
  )
}

test "text that only outgrows a datagram once it's escaped is refused whole" {
  expect_arrives_whole("\u{0}".repeat(each(2_700, 2_728)))
}

test "brands, keys, values, terms and labels are all named exactly" {
  terms = json.object().object("Term", json.object().text("Form", "upper").text("form", "lower"))
  text = `{@Term.Form} {Role, select, Owner {upper} owner {lower} other {}} {N, plural, one {#} other {#}}`
  section = json
    .object()
    .object("terms", terms)
    .object("messages", json.object().text("Key", text).text("key", "lower"))
  values = json.object().text("Role", "Owner").text("role", "owner").text("N", "1").text("n", "2")
  expect member(ask_own(section, "Key", values), "text") == "upper upper 1"
  expect member(ask_own(section, each("KEY", "Key "), values), "reason") == "no_wording"
  expect member(ask_own(section, "Key", values, each("yew", "Yew ")), "reason") == "unknown_brand"
}

test "each of many approved versions can be used" {
  versions = List.filled_by(20, index => "x".repeat(20 - index))
  section = json.object().object("messages", json.object().texts("key", versions))
  space = each(1..=20)
  expect member(ask_own(section, "key", json.object(), max_length: space), "text").size == space
}

test "a refusal names the value that's missing, or isn't a number" {
  expect ask(`"values": {"size": "big"}`, "size")
    == `{"id":1,"status":"refused","reason":"not_a_number","value":"size"}`
  expect ask(`"values": {}`)
    == `{"id":1,"status":"refused","reason":"missing_value","value":"name"}`
}

test "a message that's too long is refused with the space that it needs" {
  expect ask(`"values": {"name": "Ola"}`, max_length: each("0", "9"))
    == `{"id":1,"status":"refused","reason":"too_long","shortest":10}`
}

test "the space has to be a count" {
  expect member(ask(`"values": {}`, max_length: each("-1", "1.5", "null", "1e99")), "reason")
    == "bad_request"
}

test "an id comes back with every kind of reply" {
  id = each("7", `"a-1"`, "12345678901234567890123")
  more = each(`"values": {"name": "Ola"}`, `"values": {}`, `"valeus": {}`)
  expect ask(more, id: id).starts_with(`{"id":` + id + `,"status":`)
}

test "a request with no id is refused, and gets no wording" {
  expect ask(`"values": {"name": "Ola"}`, id: each(none, some("null")))
    == `{"status":"refused","reason":"bad_request","detail":"\"id\": is needed"}`
}

test "zero and an empty string are ids" {
  id = each("0", `""`)
  expect ask(`"values": {"name": "Ola"}`, id: id)
    .starts_with(`{"id":` + id + `,"status":"ok","text":"Hello, Ola"`)
}

test "whatever is sent as the id, a reply has wording just if it repeats it" (
  sample: json.Sample?,
) {
  id = sample.map(given => json.encode_deep(given.tree()))
  sent = json.parse(id else "null")
  reply = json.parse(ask(`"values": {"name": "Ola"}`, id: id))
  if sent.root().value() is :text(text) | :number(text) and text.size <= 200 {
    expect reply.at("id").equals(sent.root()) and reply.at("text").text() == "Hello, Ola"
  } else {
    expect reply.root().get("id") is none and reply.root().get("text") is none
    expect reply.at("reason").text() == "bad_request"
    expect reply.at("detail").text().starts_with(`"id": `)
  }
}

test "an id may have 200 bytes" {
  expect ask(`"values": {}`, id: "1".repeat(200)).starts_with(`{"id":` + "1".repeat(200) + ",")
}

test "a string's quotes don't count toward an id's 200 bytes" {
  id = json.quote("x".repeat(200))
  expect ask(`"values": {}`, id: id).starts_with(`{"id":` + id + ",")
}

test "any string comes back as the id just if it has at most 200 bytes" (text: Text) {
  size = each(199, 200, 201)
  start = text.first_bytes(size)
  id = start + each("x", `"`, "\u{0}").repeat(size - start.size)
  reply = ask(`"values": {"name": "Ola"}`, id: json.quote(id))
  if size <= 200 {
    expect (member(reply, "id"), member(reply, "text")) == (id, "Hello, Ola")
  } else {
    expect reply.starts_with(`{"status":"refused","reason":"bad_request"`)
  }
}

test "an id that couldn't be sent back is refused" {
  expect ask(`"values": {}`, id: each("[1]", "1".repeat(201)))
    .starts_with(`{"status":"refused","reason":"bad_request"`)
}

test "a reply that's too large for a datagram is refused whole" {
  expect max_reply_size == 65_535 - 20 - 8  // the largest IPv4 packet, less its header and UDP's
  room = max_reply_size - ask(`"values": {"name": ""}`).size
  expect ask(`"values": {"name": "` + "x".repeat(room) + `"}`).size == max_reply_size
  expect ask(`"values": {"name": "` + "x".repeat(room + 1) + `"}`)
    == `{"id":1,"status":"refused","reason":"reply_too_large"}`
}

test "a reply is never answered" (members: json.Sample) {
  reply = ask(`"values": ` + json.encode_deep(members.tree()))
  expect answer(plain_brand.catalog(), reply) is none
}

test "no datagram makes the server panic" (datagram: List<u8>) {
  _ = answer(plain_brand.catalog(), datagram)
}
