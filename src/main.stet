// brand-words --catalog FOLDER --listen HOST:PORT [--allow NETWORK]...
// brand-words --catalog FOLDER --check
//
// A UDP server that returns finished interface messages in a brand's own wording. It keeps nothing
// between requests, so a caller whose reply was lost just asks again.

import addr
import cli
import io
import net
import serving
import system
import tasks
import ./catalog { Catalog }
import ./gaps
import ./loading
import ./protocol

// No datagram is larger, so none is dropped for its size.
const max_request_size = 65_535

data Options is cli.Cli {
  catalog: cli.File,      // the folder that has shared.json and brands/
  listen: net.Address?,   // where services send their requests
  allow: List<addr.Net>,  // a network to answer besides this machine, such as 10.0.0.0/8
  check: Bool,            // only check the catalog, and list the terms that brands lack
}

// Nothing is sent to anyone but this machine and the networks that were given to --allow.
claim before Udp.reply(_, to, _) {
  any cli.read<Options>(_, _, _, _, _) returned options {
    to.endpoint() is some(sender) and may_be_answered(sender.address, options.allow)
  }
}

// Each datagram is handled with all of those networks, so that none of them is left out.
claim before handle_datagram(_, _, networks, _) {
  any cli.read<Options>(_, _, _, _, _) returned options { networks == options.allow }
}

claim never uses network except [net.listen_udp, Udp.receive, Udp.reply]

// This machine is 127.0.0.0/8, which may be mapped into IPv6, and ::1.
spec fn may_be_answered(sender: addr.Addr, networks: [addr.Net]) -> Bool {
  is_local = match sender {
    :v4(bits) => 0x7f00_0000 <= bits <= 0x7fff_ffff
    :v6(high, low) => high == 0 and (low == 1 or 0xffff_7f00_0000 <= low <= 0xffff_7fff_ffff)
  }

  is_local or any network in networks { network.contains(sender) }
}

data Datagram { sender: net.Peer, bytes: List<u8> }

fn next_datagram(socket: net.Socket) -> tasks.Next<Datagram> {
  var bytes = List<u8>()
  match Udp.receive(socket, edit bytes, max_request_size) {
    :ok(_, sender) => :ok(Datagram { sender, bytes })
    :refused | :timed_out => :not_yet
    :closed | :canceled | :malformed => :done
  }
}

// A sender's address can be forged, and a reply can be larger than its request. A server that
// answered everyone would give its wording away, and could be used to flood a stranger.
fn is_allowed(sender: addr.Addr, networks: [addr.Net]) -> Bool {
  claim result == may_be_answered(sender, networks)

  is_this_machine(sender) or networks.any(network => network.contains(sender))
}

// `scope()` won't do here. It also calls a 6to4 or NAT64 address loopback if 127.0.0.1 is inside
// it, and a datagram from one of those comes over the network.
fn is_this_machine(sender: addr.Addr) -> Bool {
  match sender.unmapped() {
    :v4(bits) => bits >> 24 == 127
    :v6(high, low) => high == 0 and low == 1
  }
}

fn handle_datagram(socket: net.Socket, catalog: Catalog, networks: [addr.Net], datagram: Datagram) {
  // A reply is the answer to this datagram, and goes to its sender.
  claim before Udp.reply(_, to, bytes) {
    to == datagram.sender
      and protocol.answer(catalog, datagram.bytes) is some(text)
      and bytes == text.bytes
  }

  // A sender that may be answered gets its answer, once, and any other gets nothing.
  claim Udp.reply.calls.size
    == if datagram.sender.endpoint() is some(sender)
        and may_be_answered(sender.address, networks)
        and protocol.answer(catalog, datagram.bytes) is not none {
          1
        } else {
          0
        }

  sender = datagram.sender.endpoint() else return
  if not is_allowed(sender.address, networks) { return }
  reply = protocol.answer(catalog, datagram.bytes) else return

  // To the caller, a reply that couldn't be sent is the same as one that the network lost.
  _ = Udp.reply(socket, datagram.sender, reply)
}

// Returns true if it was canceled, and false if the socket failed.
fn serve(socket: net.Socket, catalog: Catalog, networks: [addr.Net]) -> Bool {
  tasks.workers<Datagram>(
    limits: tasks.request_limits,
    () => next_datagram(socket),
    datagram => handle_datagram(socket, catalog, networks, datagram),
  )
  tasks.is_canceled()
}

// The exit code is 2 for a bad option or catalog, and 1 for any other failure.
fn main() -> u8 {
  options = cli.read<Options>("brand-words") catch e { return cli.report(e) }
  catalog = loading.load(options.catalog.path()) catch e { return io.report(2, "brand-words: {e}") }

  if options.check {
    for gap in gaps.find(catalog) { Console.line("{system.unquoted_line(gap)}") }
    return 0
  }

  address =
    options.listen else return cli.report(cli.invalid("brand-words", "give --listen or --check"))
  _serving = serving.begin()
  socket = net.listen_udp(address.host, address.port)
  Console.line("listening on {address}")
  was_told_to_stop = tasks.cancel_when(
    () => serve(socket, catalog, options.allow),
    () => { _ = Signal.wait_for_term() },
  )
  if was_told_to_stop { 0 } else { io.report(1, "brand-words: the socket failed") }
}
