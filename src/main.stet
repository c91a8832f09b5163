// which-front-door --listen HOST:PORT --register FILE --towns FILE
//
// A UDP server that resolves a typed Dutch address to one registered dwelling.

import cli
import io
import net
import serving
import tasks
import ./protocol
import ./register { Register }
import ./register_file
import ./towns

// Nothing else sends a datagram, so the claims on `handle` cover all that's sent.
claim never uses Udp except [net.listen_udp, Udp.receive, handle]

const max_datagram_size = 8192

data Options is cli.Cli {
  listen: net.Address,  // where forms send their datagrams
  register: cli.File,   // the registered dwellings, as CSV
  towns: cli.File,      // each town's suffix conventions, as JSON
}

data Datagram { sender: net.Peer, bytes: List<u8> }

fn next_datagram(socket: net.Socket) -> tasks.Next<Datagram> {
  claim if result is :ok(datagram) {
    last Udp.receive returned :ok(_, sender) and datagram.sender == sender
  }

  var bytes = List<u8>()
  match Udp.receive(socket, edit bytes, max_datagram_size) {
    :ok(_, sender) => :ok(Datagram { sender, bytes })
    :refused | :timed_out => :not_yet
    :closed | :canceled | :malformed => :done
  }
}

fn handle(socket: net.Socket, register: Register, datagram: Datagram) {
  // A datagram gets at most one reply, which goes to its sender. Unless that sender's own address
  // is local, the reply is at most three times as large.
  claim never uses Udp except [Udp.reply]
  claim Udp.reply.calls.size <= 1
  claim before Udp.reply(_, to, bytes) {
    to == datagram.sender
      and to.endpoint() is some(sender)
      and (protocol.is_local(sender.address.scope()) or bytes.size <= 3 * datagram.bytes.size)
  }

  // Whatever the protocol has to say to that sender is sent.
  claim if datagram.sender.endpoint() is some(sender) {
    if protocol.reply_to(register, datagram.bytes, sender.address.scope()) is some(reply) {
      any Udp.reply(_, _, bytes) returned _ { bytes == reply.bytes }
    }
  }

  sender = datagram.sender.endpoint() else panic("main only listens on an IP address")
  reply = protocol.reply_to(register, datagram.bytes, sender.address.scope()) else return

  // A reply that can't be sent is like one that's lost on the way: the form asks again.
  _ = Udp.reply(socket, datagram.sender, reply)
}

// Returns true if it was told to stop, and false if the socket failed.
fn serve(socket: net.Socket, register: Register) -> Bool {
  tasks.workers<Datagram>(
    limits: tasks.request_limits,
    () => next_datagram(socket),
    datagram => handle(socket, register, datagram),
  )
  tasks.is_canceled()
}

// The exit code is 2 for a bad option or file, and 1 for any other failure.
fn main() -> u8 {
  options = cli.read<Options>("which-front-door") catch e { return cli.report(e) }
  all_towns = towns.parse(io.read(options.towns.path())) catch e {
    return io.report(2, "can't use the towns file: {e}")
  }

  register = register_file.parse(io.read_text(options.register.path()), all_towns) catch e {
    return io.report(2, "can't use the register: {e}")
  }

  if register.doors.is_empty() {
    return io.report(2, "can't use the register: it has no doors")
  }

  _serving = serving.begin()
  socket = net.listen_udp(options.listen.host, options.listen.port)
  port = LocalPort.of_socket(socket) else return io.report(2, "--listen must be HOST:PORT")
  Console.line(
    "listening on {options.listen.line_with_port(port)} with {register.doors.size} doors"
  )

  was_told_to_stop =
    tasks.cancel_when(() => serve(socket, register), () => { _ = Signal.wait_for_term() })
  if was_told_to_stop { 0 } else { io.report(1, "the socket failed") }
}
