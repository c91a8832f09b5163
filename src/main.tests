// These tests run the real main on a simulated network and clock.
import json
import tasks
import server/scenarios { checkpoint, send_sigterm, udp_connect_to, write_bytes }
import ./samples

with scenarios

fn with_server(scenario: fn()) {
  scenarios.run(
    main,
    settings: ["--listen", "127.0.0.1:8090", "--register", "register.csv", "--towns", "towns.json"],
    files: [("register.csv", samples.register_csv), ("towns.json", samples.towns_json)],
    scenario,
  )
}

// Returns the reply, which is empty if none came.
fn send(datagram: [u8], form: Str = "form") -> Text {
  udp_connect_to(form, 8090)
  write_bytes(form, datagram, 1s).bytes().utf8_lossy()
}

const official = "Kerkstraat 12-2, 1017 GC Amsterdam"

const listing = `"id":"0363200000000005","spelling":"Kerkstraat 12-2, 1017 GC Amsterdam"`

fn request(tag: Str, address: Str) -> Text {
  json.object().text("tag", tag).text("address", address).finish()
}

fn found(tag: Str) -> Text { `{"status":"found","tag":"` + tag + `",` + listing + "}" }

test "forms that ask at once each get their own reply" {
  with_server(() => {
    replies =
      simulate(only: [], () => tasks.map_index(3, i => send(request("{i}", official), "form-{i}")))
    for i, reply in replies { expect reply == found("{i}") }
  })
}

test "a datagram that isn't a request gets no reply, and the server carries on" {
  with_server(() => {
    reply = send(request("a", official))
    expect send(reply) == ""
    expect send([0xff, 0, 1]) == ""
    expect send(official) == ""
    expect send(request("a", official).pad_end(max_datagram_size + 1)) == ""
    expect send(request("a", official).pad_end(max_datagram_size)) == found("a")
  })
}

test "a signal stops the server cleanly" {
  with_server(() => {
    since = checkpoint()
    send_sigterm()
    expect since.exit_codes() == [0]
  })
}
