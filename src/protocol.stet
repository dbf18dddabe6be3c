// A request is one JSON object in one datagram, and so is its reply.
import error
import json
import ./catalog { Catalog }
import ./choose { Reader }
import ./compose { Message, Slot }
import ./language { ListedTag, Tag, without_added_zh }
import ./refusal { Refusal, RequestRefusal }
import ./render { Values }
import ./route { Preferences }
import ./screen { Entries, Entry, Screen, compose_screen, entry_for }

// The most that UDP carries over IPv4.
pub const max_reply_size = 65_507

// An id has a limit so that there's always room to send it back with a refusal.
const max_id_size = 200

const max_languages = 20
const max_messages = 100

data Request { brand: Text, preferences: Preferences, content: Content }

type Content = single(Slot) | screen(Screen)

// The members that one shape of request may have. The other shape's flag is an easy mistake, so
// it's refused with a hint, and not as an unknown name.
data Shape { members: [Str], misplaced_flag: Str, hint: error.Sentence }

const single_shape = Shape {
  members: ["id", "brand", "language", "key", "values", "max_length", "capitals"],
  misplaced_flag: "one_language",
  hint: "is only for a list of `messages`",
}

const screen_shape = Shape {
  members: ["id", "brand", "language", "values", "messages", "one_language"],
  misplaced_flag: "capitals",
  hint: "is for one message, and can't stand beside `messages`",
}

type Incoming = request(id: json.RawJson, Request) | invalid(id: json.RawJson?, detail: Text)

// Returns none if the datagram gets no reply.
pub fn answer(catalog: Catalog, datagram: [u8]) -> Text? {
  // A request's reply is what was composed for it from the brand that it names, unless that's too
  // large.
  claim if read_datagram(datagram) is some(:request(id, request)) {
    written = match catalog.brand(request.brand) {
      none => begin_refusal(id, "unknown_brand")
      some(brand) => match request.content {
        :single(slot) => entry_reply(
          id,
          entry_for(catalog.common, brand, Reader(brand.offer, request.preferences), slot),
        )
        :screen(screen) =>
          screen_reply(id, compose_screen(catalog.common, brand, request.preferences, screen))
      }
    }

    whole = written.finish()
    result
      == if whole.size <= 65_507 { whole } else { begin_refusal(id, "reply_too_large").finish() }
  }

  match try read_datagram(datagram) {
    :request(id, request) => within_datagram(id, answer_request(catalog, id, request).finish())
    :invalid(id, detail) => within_datagram(id, refuse_request(id, :bad_request(detail)).finish())
  }
}

// No byte of a reply depends on another brand's wording, or even on which other brands exist.
pub proof fn other_brands_make_no_difference(a: Catalog, b: Catalog, datagram: [u8]) {
  require identical(a.common, b.common)
  require if read_datagram(datagram) is some(:request(_, request)) {
    identical(a.brand(request.brand), b.brand(request.brand))
  }

  claim answer(a, datagram) == answer(b, datagram)
}

fn answer_request(catalog: Catalog, id: json.RawJson, request: Request) -> json.Writer {
  brand = catalog.brand(request.brand) else return refuse_request(id, :unknown_brand)
  match request.content {
    :single(slot) => entry_reply(
      id,
      entry_for(catalog.common, brand, Reader(brand.offer, request.preferences), slot),
    )
    :screen(screen) =>
      screen_reply(id, compose_screen(catalog.common, brand, request.preferences, screen))
  }
}

fn within_datagram(id: json.RawJson?, take reply: Text) -> Text {
  if reply.size <= max_reply_size { reply } else { refuse_request(id, :reply_too_large).finish() }
}

// Returns none for a datagram that isn't a JSON object, or that has a status, as every reply does.
// Two servers that answered each other's refusals would never stop.
fn read_datagram(datagram: [u8]) -> Incoming? {
  // Only a request can be given wording, and it always has the id that was sent.
  claim if result is some(:request(id, _)) {
    sent = json.parse(datagram)
    sent.root().at("id").has_value() and id == sent.root().at("id").raw()
  }

  document = json.parse(datagram) catch _ { return none }
  root = document.root()
  if root.as_object() is none or root.get("status") is not none { return none }

  id = read_id(root.at("id")) catch e { return :invalid(none, e.public_message()) }
  request = read_request(root) catch e { return :invalid(id, e.public_message()) }
  :request(id, request)
}

// A reply doesn't name its brand, so its id is all that tells a late one from the one that's
// awaited.
fn read_id(node: json.Node) -> json.RawJson {
  match node.value() {
    :missing | :null => fail node.error("is needed")
    :text(text) | :number(text) if text.size <= max_id_size => node.raw()
    else => fail node.error("must be a string or a number of at most {max_id_size} bytes")
  }
}

fn read_request(root: json.Node) -> Request {
  is_screen = root.get("messages") is not none
  check_members(root, if is_screen { screen_shape } else { single_shape })
  Request {
    brand: root.at("brand").text(),
    preferences: read_preferences(root.at("language")),
    content: if is_screen { :screen(read_screen(root)) } else { :single(read_slot(root)) },
  }
}

fn check_members(root: json.Node, shape: Shape) {
  if root.get(shape.misplaced_flag) is some(flag) { fail flag.error(shape.hint) }
  root.deny_unknown_names(shape.members)
}

fn read_screen(root: json.Node) -> Screen {
  Screen {
    values: read_values(root.at("values")),
    slots: root.at("messages").list(min_items: 1, max_items: max_messages, item => {
      item.deny_unknown_names(["key", "values", "max_length", "capitals"])
      read_slot(item)
    }),
    is_one_language: root.get("one_language") is some(flag) and flag.bool(),
  }
}

fn read_slot(node: json.Node) -> Slot {
  Slot {
    key: node.at("key").text(),
    values: read_values(node.at("values")),
    max_length: node.at("max_length").decode_strict<Size>(),
    is_capitals: node.get("capitals") is some(flag) and flag.bool(),
  }
}

fn read_preferences(node: json.Node) -> Preferences {
  if node.as_list() is none { return [Tag.from_json(node)] }
  listed = node.list(min_items: 1, max_items: max_languages, item => {
    ListedTag { written: item.text(), tag: Tag.from_json(item) }
  })

  without_added_zh(listed)
}

// A number is kept as it was written, so that it's never rounded.
fn read_values(node: json.Node) -> Values {
  var values = Map<Text, Text>()
  if not node.has_value() { return values }
  for member in node.entries() {
    values[member.name] = match member.value.value() {
      :text(text) | :number(text) => text
      else => fail member.value.error("must be a string or a number")
    }
  }

  values
}

fn begin_reply(id: json.RawJson?, status: Str) -> json.Writer {
  reply = if id is some(given) { json.object().json("id", given) } else { json.object() }
  reply.text("status", status)
}

fn begin_refusal(id: json.RawJson?, reason: Str) -> json.Writer {
  begin_reply(id, "refused").text("reason", reason)
}

fn screen_reply(id: json.RawJson, entries: Entries) -> json.Writer {
  var reply = begin_reply(id, "ok")
  if entries.language is some(stop) { reply = reply.text("language", stop.text) }
  reply.json_list("messages", entries.list.map(entry => entry_reply(none, entry).finish_raw()))
}

// A screen's entry is a single message's reply, without the id.
fn entry_reply(id: json.RawJson?, entry: Entry) -> json.Writer {
  match entry {
    :answered(message) => message_reply(id, message)
    :refused(refusal) => refuse_message(id, refusal)
  }
}

fn message_reply(id: json.RawJson?, message: Message) -> json.Writer {
  begin_reply(id, "ok")
    .text("text", message.text)
    .text("language", message.language.text)
    .put("fallbacks", message.fallbacks)
}

fn refuse_message(id: json.RawJson?, refusal: Refusal) -> json.Writer {
  match refusal {
    :no_wording => begin_refusal(id, "no_wording")
    :missing_term => begin_refusal(id, "missing_term")
    :not_in_language => begin_refusal(id, "not_in_language")
    :too_long(shortest) => begin_refusal(id, "too_long").put("shortest", shortest)
    :bad_value(:missing(name)) => begin_refusal(id, "missing_value").text("value", name)
    :bad_value(:not_a_number(name)) => begin_refusal(id, "not_a_number").text("value", name)
  }
}

fn refuse_request(id: json.RawJson?, refusal: RequestRefusal) -> json.Writer {
  match refusal {
    :bad_request(detail) => begin_refusal(id, "bad_request").text("detail", detail)
    :unknown_brand => begin_refusal(id, "unknown_brand")
    :reply_too_large => begin_refusal(id, "reply_too_large")
  }
}
