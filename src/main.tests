// These tests run the real main on a simulated network and clock.
import addr
import fake_net
import json
import sim
import tasks
import server/scenarios { checkpoint, send_sigterm, udp_connect_to, write_bytes }
import ./samples

with scenarios

const settings: [Str] = [
  "--listen", "127.0.0.1:8090", "--register", "register.csv", "--towns", "towns.json",
]

const files: [(Str, [u8])] = [
  ("register.csv", samples.register_csv),
  ("towns.json", samples.towns_json),
]

fn with_server(scenario: fn()) {
  scenarios.run(main, settings: settings, files: files, scenario)
}

// Returns the reply, which is empty if none came.
fn send(datagram: [u8], form: Str = "form") -> Text {
  udp_connect_to(form, 8090)
  write_bytes(form, datagram, 1s).bytes().utf8_lossy()
}

const official = "Kerkstraat 12-2, 1017 GC Amsterdam"

const listing = `"id":"0363200000000005","spelling":"Kerkstraat 12-2, 1017 GC Amsterdam"`

fn request(tag: Str, address: Str) -> Text {
  json.object().text("tag", tag).text("address", address).finish()
}

fn found(tag: Str) -> Text { `{"status":"found","tag":"` + tag + `",` + listing + "}" }

test "forms that ask at once each get their own reply" {
  with_server(() => {
    replies =
      simulate(only: [], () => tasks.map_index(3, i => send(request("{i}", official), "form-{i}")))
    for i, reply in replies { expect reply == found("{i}") }
  })
}

test "a datagram that isn't a request gets no reply, and the server carries on" {
  with_server(() => {
    reply = send(request("a", official))
    expect send(reply) == ""
    expect send([0xff, 0, 1]) == ""
    expect send(official) == ""
    expect send(request("a", official).pad_end(max_datagram_size + 1)) == ""
    expect send(request("a", official).pad_end(max_datagram_size)) == found("a")
  })
}

// Returns what the server sends in reply to this IP address. It's read from the server's own calls,
// since the simulated network doesn't carry it back to such an address.
fn send_from(sender: Str, datagram: [u8]) -> Text {
  earlier = Udp.reply.calls.size
  fake_net.at(sender)
  :ok(socket) = Udp.connect("127.0.0.1", 8090) else panic("the network has no faults")
  _ = Udp.write(socket, datagram)
  _ = tasks.sleep(1s)

  calls = Udp.reply.calls
  expect calls.size == earlier + 1
  expect calls[earlier].args.to.endpoint()?.address == addr.parse(sender)
  calls[earlier].args.bytes.utf8_lossy()
}

const choice = `{"address":"1017GC 12"}`

test "a sender on a local network gets a long reply at once" {
  sender = each("127.0.0.1", "10.1.2.3", "172.16.0.9", "192.168.1.7", "169.254.3.4", "fd00::1")
  with_server(() => {
    expect send_from(sender, choice).starts_with(`{"status":"choose","total":5,`)
  })
}

test "a sender on the internet gets a long reply by padding, and a short one without" {
  sender = each("8.8.8.8", "172.32.0.1", "100.64.0.1", "203.0.113.5", "2a00:1450::1")
  with_server(() => {
    whole = send(choice)
    size = whole.size.ceil_div(3)
    advice = `{"status":"pad","to":` + "{size}}"
    expect send_from(sender, choice) == advice
    expect send_from(sender, choice.pad_end(size - 1)) == advice
    expect send_from(sender, choice.pad_end(size)) == whole
    expect send_from(sender, request("a", official)) == found("a")
  })
}

// No request is known to cause a panic, so this plants one in the task that's handling it.
data PanicsOnBoom {}

PanicsOnBoom is Udp {
  forward listen,
    connect,
    connect_public,
    write,
    write_all,
    send,
    send_public,
    receive,
    receive_now,
    reply_all,
    close

  fn reply(self, socket: net.Socket, to: net.Peer, bytes: [u8]) -> Udp.reply {
    if bytes.contains("boom") { panic("a planted bug") }
    Udp.reply(socket, to, bytes)
  }
}

fn main_with_bug() -> u8 {
  with Udp = PanicsOnBoom {} { main() }
}

test "a panic loses only its own request" {
  sim.allow_panics(3)
  scenarios.run(main_with_bug, settings: settings, files: files, () => {
    since = checkpoint()
    expect send(request("boom", official)) == ""

    tags = ["a", "boom", "b", "boom"]
    replies = simulate(
      only: [],
      () => tasks.map_index(4, i => send(request(tags[i], official), "form-{i}")),
    )
    expect replies == [found("a"), "", found("b"), ""]
    expect send(request("c", official)) == found("c")
    expect Sim.panic_count() == 3
    expect since.exit_codes().is_empty()
  })
}

test "a signal stops the server cleanly" {
  with_server(() => {
    since = checkpoint()
    send_sigterm()
    expect since.exit_codes() == [0]
  })
}
