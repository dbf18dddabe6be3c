// These tests run the real main on a simulated network and clock.
import json
import tasks
import server/scenarios {
  TestHost, checkpoint, host, run_command, send_sigterm, udp_connect_to, write_bytes,
}
import ./helpers { sample, with_member }

with scenarios

const shared_file = `
  {"wording": {"en": {
    "numbers": {"decimal": ".", "group": ","},
    "messages": {"hello": "Hello"}
  }}}
  `

const acme_file =
  `{"languages": ["en"], "wording": {"en": {"messages": {"hello": "Howdy", "launch": "Rockets"}}}}`

const birch_file = `{"languages": ["en"]}`

fn with_server(scenario: fn(), listen: Str = "127.0.0.1:8090", allow: [Str] = []) {
  var settings: List<Str> = ["--listen", listen, "--catalog", "words"]
  for network in allow { settings.extend(["--allow", network]) }
  scenarios.run(
    main,
    settings: settings,
    files: [
      ("words/shared.json", shared_file),
      ("words/brands/acme.json", acme_file),
      ("words/brands/birch.json", birch_file),
      ("words/brands/README", "This isn't a brand."),
    ],
    scenario,
  )
}

// Returns the reply, which is empty if none came.
fn send(client: Str, datagram: Str) -> Text {
  udp_connect_to(client, 8090)
  write_bytes(client, datagram, 1s).bytes().utf8_lossy()
}

fn request(brand: Str, key: Str) -> Text {
  `{"id":1,"brand":"` + brand + `","language":"en","max_length":20,"key":"` + key + `"}`
}

const acme_hello = `{"id":1,"status":"ok","text":"Howdy","language":"en","fallbacks":[]}`

const shared_hello =
  `{"id":1,"status":"ok","text":"Hello","language":"en","fallbacks":["shared_wording"]}`

test "a brand gets its own wording, or else the shared one" {
  with_server(() => {
    expect send("a", request("acme", "hello")) == acme_hello
    expect send("a", request("birch", "hello")) == shared_hello
  })
}

test "another brand's key is refused just as one that nobody has" {
  with_server(() => {
    expect send("a", request("birch", each("launch", "nothing")))
      == `{"id":1,"status":"refused","reason":"no_wording"}`
  })
}

test "only a JSON file in brands/ is a brand" {
  with_server(() => {
    expect send("a", request(each("README", "../shared", "Acme", ""), "hello"))
      == `{"id":1,"status":"refused","reason":"unknown_brand"}`
  })
}

test "a datagram that isn't a request gets no reply, and the server carries on" {
  with_server(() => {
    expect send("a", each("hello", "[]", `{"brand":`, `{"id":1,"id":2}`, acme_hello)) == ""
    expect send("a", request("acme", "hello")) == acme_hello
  })
}

// With `only: []` there are no faults, and just the order of the server's tasks changes.
test "callers that ask at once each get their own brand's reply" {
  with_server(() => {
    brands = ["acme", "birch", "acme", "birch"]
    replies = simulate(only: [], () => {
      tasks.map_index(brands.size, i => send("client-{i}", request(brands[i], "hello")))
    })

    expect replies == [acme_hello, shared_hello, acme_hello, shared_hello]
  })
}

fn allows(sender: Str, networks: Str) -> Bool {
  is_allowed(addr.parse(sender) else panic("not an address"), addr.parse_nets(networks))
}

test "only this machine and the listed networks are answered" {
  expect allows(each("127.0.0.1", "::1", "::ffff:127.0.0.1"), "")
  expect allows(each("10.1.2.3", "::ffff:10.1.2.3", "fd00::5"), "10.1.0.0/16,fd00::/8")
  expect not allows(each("10.1.2.3", "203.0.113.9", "0.0.0.0"), each("", "10.2.0.0/16"))
}

// Returns the reply to a request from another machine, which is empty if none came.
fn ask_from(machine: TestHost) -> Text {
  machine.run_function(() => {
    :ok(socket) = Udp.connect("server", 8090) else panic("couldn't open a socket")
    expect Udp.write(socket, request("acme", "hello")) is :sent
    var reply = List<u8>()
    _ = tasks.limit_waits(1s, () => Udp.receive(socket, edit reply, max_request_size))
    reply.utf8_lossy()
  })
}

test "another machine only gets a reply if its network is listed, first or last" {
  networks: List<Str> = ["10.0.0.2/32", "192.0.2.0/24"]
  with_server(listen: "0.0.0.0:8090", allow: each(networks, networks.reversed()), scenario: () => {
    (listed, stranger) = (host("listed"), host("stranger"))
    expect (listed.address(), stranger.address()) == ("10.0.0.2", "10.0.0.3")
    expect ask_from(stranger) == ""
    expect ask_from(listed) == acme_hello
  })
}

test "no other machine gets a reply by default" {
  with_server(listen: "0.0.0.0:8090", scenario: () => {
    expect ask_from(host("stranger")) == ""
    expect send("a", request("acme", "hello")) == acme_hello
  })
}

test "an IPv6 address that only has 127.0.0.1 inside it isn't this machine" {
  expect not allows(each("2002:7f00:1::5", "64:ff9b::7f00:1", "::127.0.0.1"), "")
}

test "a broken catalog stops the server from starting" {
  files: List<(Str, [u8])> = [
    ("words/shared.json", shared_file),
    ("words/brands/a.json", `{"x":1}`),
  ]
  scenarios.run(main, autostart: false, files: files, () => {
    ended = run_command("--catalog words --listen 127.0.0.1:8090")
    expect ended.exit_code == 2
    expect ended.stderr.contains("brands/a.json")
  })
}

fn expect_check_reports(common_file: Str, brand_file: Str, mistake: Str) {
  files: List<(Str, [u8])> = [
    ("words/shared.json", common_file),
    ("words/brands/birch.json", brand_file),
  ]
  scenarios.run(main, autostart: false, files: files, () => {
    ended = run_command("--catalog words --check")
    expect ended.exit_code == 2
    expect ended.stderr == "brand-words: {mistake}\n"
  })
}

test "a check names the file and the place of wording under both zh and zh-Hans" {
  both = shared_file.replace(`"en":`, `"zh": {}, "zh-Hans": {}, "en":`)
  expect_check_reports(both, birch_file, `shared.json: "wording.zh-Hans": appears twice`)
}

test "a check names the file and the place of a decimal mark that's also the group's" {
  spanish = `"es": {"numbers": {"decimal": ",", "group": ","}}`
  mistake = `"wording.es.numbers": can't have the same mark for decimal and group`
  in_shared = shared_file.replace(`"en":`, spanish + `, "en":`)
  expect_check_reports(in_shared, birch_file, "shared.json: {mistake}")
  in_brand = `{"languages": ["es"], "wording": {` + spanish + `}}`
  expect_check_reports(shared_file, in_brand, "brands/birch.json: {mistake}")
}

test "a check names the file and the place of a version that a reader couldn't see" {
  version = each(
    "\u{200f}",
    "\u{2066} \u{2069}",
    "\u{7}",
    "\u{200f}" + `{n, plural, one {} other {# files}}`,
  )
  (wording, place) =
    each((json.quote(version), "hello"), (`["Hello", ` + json.quote(version) + "]", "hello[1]"))
  expect_check_reports(
    shared_file.replace(`"Hello"`, wording),
    birch_file,
    `shared.json: "wording.en.messages.` + place + `": can't be blank, whichever arms are taken`,
  )
}

test "a check names the file and the place of a form that a reader couldn't see" {
  terms = `"terms": {"product": {"plain": ` + json.quote(each("\u{200e}", "\u{ad}")) + `}}`
  expect_check_reports(
    shared_file.replace(`"messages"`, terms + `, "messages"`),
    birch_file,
    `shared.json: "wording.en.terms.product.plain": can't be blank`,
  )
}

test "a check lists the terms that brands lack, but not for wording that they've replaced" {
  files: List<(Str, [u8])> = [
    ("words/shared.json", shared_file.replace("Hello", `Hello from {@product.plain}`)),
    ("words/brands/acme.json", acme_file),
    ("words/brands/birch.json", birch_file),
  ]
  scenarios.run(main, autostart: false, files: files, () => {
    ended = run_command("--catalog words --check")
    expect ended.exit_code == 0
    expect ended.stdout == "birch en: hello needs @product.plain\n"
    expect run_command("--catalog words").exit_code == 2
    expect run_command("--catalog nowhere --check").exit_code == 2
  })
}

test "a check lists what a term that's null hides, in each language that draws on it" {
  brand_file = with_member(sample.brand_file, "wording", `"en": {"terms": {"trash": null}}`)
  files: List<(Str, [u8])> = [
    ("words/shared.json", sample.shared_file),
    ("words/brands/yew.json", brand_file),
  ]
  scenarios.run(main, autostart: false, files: files, () => {
    ended = run_command("--catalog words --check")
    expect ended.exit_code == 0
    expect ended.stdout
      == "yew en-US: empty needs @trash.plain\nyew en-GB: empty needs @trash.plain\n"
  })
}

test "an error from a caller that has gone doesn't stop the server" {
  with_server(() => {
    socket = net.listen_udp("127.0.0.1", 8091)
    Udp.receive.answer_next(:refused)
    expect next_datagram(socket) is :not_yet
  })
}

test "SIGTERM stops the server at once" {
  with_server(() => {
    since = checkpoint()
    send_sigterm()
    expect since.exit_codes() == [0] and checkpoint().at - since.at < 1000
  })
}
