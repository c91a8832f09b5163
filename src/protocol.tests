// Tests the wire format. The other files test which answer an address gets.
import ./outcomes { ask }
import ./register_file
import ./samples {
  lookalike_register, register_csv, register_of, sample_register, spread_register, towns_json,
}
import ./towns

// The sample, with its own identifiers.
fn numbered_sample() -> Register { register_file.parse(register_csv, towns.parse(towns_json)) }

test "a door that's found comes with its identifier and official spelling" {
  expect ask("1017GC 12 II", numbered_sample())
    == `{"status":"found","id":"0363200000000005","spelling":"Kerkstraat 12-2, 1017 GC Amsterdam"}`
}

test "every official spelling resolves to itself, even with space around it" {
  register = numbered_sample()
  for door in register.doors {
    reply = json.decode<Body>(ask(" {door.spelling()}\n", register))
    expect reply == :found(Listing { id: door.id, spelling: door.spelling() })
  }
}

test "the longest official spelling fits in a request" {
  name = "a 1 ".repeat(49) + "end."
  register = register_file.parse(
    "id,street,number,letter,addition,postcode,town\nx,{name},99999,A,1234,1234AB,{name}",
    towns.parse("\{\"{name}\": \{}}"),
  )
  expect ask(register.doors[0].spelling(), register).starts_with(`{"status":"found","id":"x"`)
}

test "a choice lists its doors" {
  expect ask("1015DV 12", numbered_sample())
    == `{"status":"choose","total":1,"doors":[`
      + `{"id":"0363200000000013","spelling":"Prinsengracht 12-2, 1015 DV Amsterdam"}]}`
}

test "a long list is cut short, says so, and keeps the best fits in order" {
  var rows = ""
  for number in reverse 1..31 { rows.add("{number},Dam,7,A,{number},1012JS,Amsterdam\n") }
  rows.add("exact,Dam,7,,A,1012JS,Amsterdam\n")

  :choose(list) =
    json.decode<Body>(ask("1012JS 7a", sample_register(rows))) else panic("it should be a choice")
  expect list.total == 31
  expect list.doors.map(door => door.id).join(" ") == "exact 1 2 3 4 5 6 7 8 9"
}

test "a disagreement says where the postcode is, and offers both sides" {
  expect ask("2e Helmersstraat 12, 1015DV", numbered_sample())
    == `{"status":"disagreement","about":"street","postcode":"1015 DV",`
      + `"postcode_covers":["Prinsengracht, Amsterdam"],"by_postcode":{"total":1,"doors":[`
      + `{"id":"0363200000000013","spelling":"Prinsengracht 12-2, 1015 DV Amsterdam"}]},`
      + `"by_street":{"total":1,"doors":[`
      + `{"id":"0363200000000014","spelling":"Tweede Helmersstraat 12, 1054 CH Amsterdam"}]}}`
}

test "a disagreement with half a postcode gives its digits, and the streets that they cover" {
  :disagreement(told) = look_up(spread_register(), "Kerkstraat 12-2, 1087 Amsterdam")
    else panic("it should be a disagreement")
  expect told.postcode == "1087" and told.postcode_covers == ["IJburglaan, Amsterdam"]
}

test "a postcode's streets say so if they're cut short" {
  count = each(10, 11)
  var rows = ""
  for street in 0..count {
    for number in [1, 2] {
      rows.add("{street}.{number},Hof {street},{number},,,1012JS,Amsterdam\n")
    }
  }

  :disagreement(told) = json.decode<Body>(ask("Kerkstraat 1, 1012JS", sample_register(rows)))
    else panic("it should be a disagreement")
  expect told.postcode_covers == List.filled_by(10, street => "Hof {street}, Amsterdam")
  expect told.postcode_covers_total == if count == 11 { 11 } else { none }
}

test "a suffix that isn't registered is answered with the doors that are" {
  expect ask("1017GA 11B", numbered_sample())
    == `{"status":"not_found","reason":"unknown_suffix","nearby":{"total":1,"doors":[`
      + `{"id":"0363200000000012","spelling":"Kerkstraat 11, 1017 GA Amsterdam"}]}}`
}

expect ask("Molenhof 12", numbered_sample()) == `{"status":"unreadable","reason":"no_postcode"}`

expect ask("Kerkstraat, 1017GC", numbered_sample())
  == `{"status":"unreadable","reason":"no_number"}`

test "a bad request is told what's wrong, with its tag if that's usable" {
  register = sample_register()
  expect reply_to(register, `{"tag":"a","address":12}`, :private)
      ?.starts_with(`{"status":"bad_request","tag":"a","message":`)
    == true
  expect reply_to(register, `{"tag":1,"address":"1017GC 10"}`, :private)
      ?.starts_with(`{"status":"bad_request","message":`)
    == true
  expect ask("1017GC 10".pad_end(513), numbered_sample()).contains("must be at most 512 bytes")
}

test "a suffix that's sent as a member of its own isn't dropped" {
  register = lookalike_register()
  expect reply_to(register, `{"tag":"f","address":"1017GA 10","suffix":"A"}`, :private)
    == `{"status":"bad_request","tag":"f","message":"only address and tag are allowed"}`
  expect reply_to(register, `{"tag":"f","address":"1017GA 10"}`, :private)
    == `{"status":"found","tag":"f","id":"Kerkstraat 10","spelling":"Kerkstraat 10, 1017 GA Amsterdam"}`
  expect reply_to(register, `{"tag":"f","suffix":"A"}`, :private) is none
}

test "another member is refused whatever it holds, and whatever else is wrong" {
  extra = each(`"suffix":null`, `"suffix":""`, `"":0`, `"Tag":"f"`, `"form":{"tag":"f"}`)
  rest = each(
    `"address":"Kerkstraat 10, 1017 GA Amsterdam"`,
    `"address":null`,
    `"address":"1017GA 10","tag":1`,
  )
  expect reply_to(lookalike_register(), each("\{{extra},{rest}}", "\{{rest},{extra}}"), :private)
    == `{"status":"bad_request","message":"only address and tag are allowed"}`
}

test "any text gets a reply that isn't itself a request" (before: Text, after: Text) {
  register = sample_register()
  reply = ask("{before} 1017GC 12{after}", register)
  _ = json.decode<Reply>(reply)
  expect reply_to(register, reply, :private) is none
}

test "a sender on the internet has to pad its request to get a long reply" {
  register = numbered_sample()
  request = `{"address":"1017GC 12"}`
  advice = reply_to(register, request, :public) else panic("a request gets a reply")
  :pad(padding) = json.decode<Body>(advice) else panic("it should ask for padding")
  expect reply_to(register, request.pad_end(padding.to - 1), :public) == advice
  expect reply_to(register, request.pad_end(padding.to), :public)
    == ask("1017GC 12", numbered_sample())
}

expect reply_to(sample_register(), `{"address":1}`, :public) is not none

test "a sender on the internet is always answered, whatever its tag" (tag: Text, is_valid: Bool) {
  register = sample_register()
  address = if is_valid { `"1017GC 12"` } else { "1" }
  request = `{"address":` + address + `,"tag":` + json.encode(tag) + "}"
  whole = reply_to(register, request, :private) else panic("a request gets a reply")
  first = reply_to(register, request, :public) else panic("so does one from the internet")
  if first == whole { return }

  :pad(padding) = json.decode<Body>(first) else panic("it should ask for padding")
  expect reply_to(register, request.pad_end(padding.to), :public) == whole
}

test "with the longest names and full lists, the padding still fits in a datagram" {
  (long, town) = ("s".repeat(199), "t".repeat(200))
  var rows = ""
  for n in 0..11 {
    rows.add("{n.zero_pad(64)},{long}{Char(u8('a' + n))},99999,A,1234,1234AB,{town}\n")
    rows.add("{(100 + n).zero_pad(64)},{long}z,99999,A,{1000 + n},1234CD,{town}\n")
  }

  register = register_of(rows, "\{\"{town}\": \{}}")
  request = json.object().text("address", "{long}z 99999, 1234AB").finish()
  advice = reply_to(register, request, :public) else panic("a request gets a reply")
  :pad(padding) = json.decode<Body>(advice) else panic("it should ask for padding")
  expect padding.to <= 8192

  whole = reply_to(register, request.pad_end(padding.to), :public) else panic("so does this one")
  :disagreement(told) = json.decode<Body>(whole) else panic("it should be a disagreement")
  expect (told.by_postcode.total, told.by_street.total) == (11, 11)
}
