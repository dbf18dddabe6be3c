// Runs the built server on real sockets, with forty brands, many callers and the largest requests.
//
// It starts in an empty folder, with the program's path in PROGRAM and a free port in PORT.
import exec
import io
import json
import net
import settings
import tasks

const brand_count = 40
const key_count = 1_000
const largest_datagram = 65_507

const shared_file = `
  {"wording": {"pl": {
    "numbers": {"decimal": ",", "group": " "},
    "messages": {"echo": ["{text}{text}", "{text}"]}
  }}}
  `

// Every brand has the same keys and the same term, with wording that names it.
fn brand_file(brand: Int) -> Text {
  files = `{n, plural, one {# plik} few {# pliki} many {# plików} other {# pliku}}`
  messages = List.filled_by(key_count, key => {
    json.quote("key{key}") + ":" + json.quote("{brand}/{key}: {files} w " + `{@product.locative}`)
  })

  `{"languages": ["pl"], "wording": {"pl": {"terms": {"product": {"locative": "Marce `
    + "{brand}"
    + `"}}, "messages": {`
    + messages.join(",")
    + `}}}}`
}

fn request(brand: Int, key: Str, name: Str, value: Str, max_length: Int) -> Text {
  json.object()
    .text("id", "{brand}/{key}")
    .text("brand", "brand{brand}")
    .text("language", "pl")
    .text("key", key)
    .object("values", json.object().text(name, value))
    .put("max_length", max_length)
    .finish()
}

fn connect(port: net.Port) -> net.Socket {
  :ok(socket) = Udp.connect("127.0.0.1", port) else panic("couldn't open a socket")
  socket
}

// Returns the reply.
fn expect_member(
  socket: net.Socket,
  datagram: Str,
  name: Str,
  expected: Str,
) -> ignorable json.Doc {
  if Udp.write(socket, datagram) is not :sent { panic("couldn't send a request") }
  var reply = List<u8>()
  received = tasks.limit_waits(20s, () => Udp.receive(socket, edit reply, largest_datagram))
  if received is not :ok(_, _) { panic("no reply came") }
  (sent, got) = (json.parse(datagram), json.parse(reply))
  if got.at(name).as_text() != expected or not got.at("id").equals(sent.at("id")) {
    Log.line("{datagram.first_bytes(200)} got {reply.utf8_lossy().first_bytes(200)}")
    panic("a reply was wrong")
  }

  got
}

fn ask_for_every_key(port: net.Port, brand: Int) {
  socket = connect(port)
  for key in 0..key_count {
    datagram = request(brand, "key{key}", "n", "22", 100)
    expect_member(socket, datagram, "text", "{brand}/{key}: 22 pliki w Marce {brand}")
  }
}

// As many messages as a screen may have, for a reader with the most tags, each of the longest.
// Every other brand asks for one language.
fn screen(
  brand: Int,
  key: fn(Int) -> Text,
  take values: json.Writer,
  max_length: Int,
  is_capitals: Bool = false,
) -> Text {
  slots = List.filled_by(100, at => {
    slot = json.object().text("key", key(at)).put("max_length", max_length)
    if is_capitals { slot.put("capitals", true).finish() } else { slot.finish() }
  })

  json.object()
    .text("id", "{brand}/screen")
    .text("brand", "brand{brand}")
    .texts("language", List.filled_by(20, at => "pl-{1000 + at}" + "-ab".repeat(31)))
    .put("one_language", brand % 2 == 0)
    .object("values", values)
    .raw_list("messages", slots)
    .finish()
}

fn expect_entries(socket: net.Socket, datagram: Str, name: Str, expected: fn(Int) -> Text) {
  entries = expect_member(socket, datagram, "status", "ok")
    .at("messages")
    .list(entry => entry.at(name).text())
  if entries != List.filled_by(100, at => expected(at)) { panic("a screen's entries were wrong") }
}

fn ask_for_screen(socket: net.Socket, brand: Int, extra_values: Int) {
  var values = json.object().put("n", 22)
  for extra in 0..extra_values { values = values.put("{extra}", 0) }
  datagram = screen(brand, at => "key{at}", values, 100)
  expect_entries(socket, datagram, "text", at => "{brand}/{at}: 22 pliki w Marce {brand}")
}

fn send_largest_screens(port: net.Port, brand: Int) {
  socket = connect(port)
  ask_for_screen(socket, brand, extra_values: 6_700)

  room = largest_datagram - screen(brand, _ => "echo", json.object().text("text", ""), 99_999).size
  text = "ż".repeat(room / 2)
  expect_entries(
    socket,
    screen(brand, _ => "echo", json.object().text("text", text), 1),
    "reason",
    _ => "too_long",
  )
  expect_member(
    socket,
    screen(brand, _ => "echo", json.object().text("text", text), 99_999),
    "reason",
    "reply_too_large",
  )
}

// The capital of ΐ has three times its bytes, which is the most that any letter grows.
fn send_largest_in_capitals(port: net.Port, brand: Int) {
  socket = connect(port)
  keyed = screen(brand, at => "key{at}", json.object().put("n", 22), 100, is_capitals: true)
  expect_entries(socket, keyed, "text", at => "{brand}/{at}: 22 PLIKI W MARCE {brand}")

  text = "\u{390}".repeat((largest_datagram - echoes_in_capitals(brand, "", 99_999).size) / 2)
  expect_entries(socket, echoes_in_capitals(brand, text, 1), "reason", _ => "too_long")
  expect_member(socket, echoes_in_capitals(brand, text, 99_999), "reason", "reply_too_large")
}

fn echoes_in_capitals(brand: Int, text: Str, max_length: Int) -> Text {
  screen(brand, _ => "echo", json.object().text("text", text), max_length, is_capitals: true)
}

fn send_largest(port: net.Port) {
  socket = connect(port)
  text = "x".repeat(largest_datagram - request(0, "echo", "text", "", 100_000).size)
  expect_member(socket, request(0, "echo", "text", text[100..], 100_000), "text", text[100..])
  expect_member(socket, request(0, "echo", "text", text, 200_000), "reason", "reply_too_large")
  expect_member(socket, request(0, "echo", "text", text, 1), "reason", "too_long")

  nested = `{"id":1,"values":` + "[".repeat(32_000) + "]".repeat(32_000) + `}`
  expect_member(socket, nested, "reason", "bad_request")
}

fn main() {
  io.make_folders("words/brands")
  io.save("words/shared.json", shared_file)
  for brand in 0..brand_count { io.save("words/brands/brand{brand}.json", brand_file(brand)) }

  program = Env.get("PROGRAM") else panic("PROGRAM isn't set")
  port = settings.port("PORT") else panic("PORT isn't set")
  command = exec.any_program(program, ["--catalog", "words", "--listen", "127.0.0.1:{port}"])
  :started(server) = exec.start(command, exec.Start { output: :pipe, error: :inherit })
    else panic("the server didn't start")
  if Exec.stream(server, :output)?.next() is none { panic("the server didn't start") }

  _ = tasks.map_index(brand_count, brand => ask_for_every_key(port, brand))
  _ = tasks.map_index(
    brand_count,
    max_tasks: 8,
    brand => ask_for_screen(connect(port), brand, extra_values: 0),
  )
  send_largest(port)
  for brand in [0, 1] {
    send_largest_screens(port, brand)
    send_largest_in_capitals(port, brand)
  }

  if exec.stop(server, :term, 10s) is not :exited(0) { panic("the server didn't stop cleanly") }
}
