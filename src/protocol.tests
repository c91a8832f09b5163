import ./layouts { Address, Layout, layouts }
import ./names
import ./outcomes { ask, outcome }
import ./register_file
import ./samples {
  lookalike_register, register_csv, register_of, sample_register, spread_register, towns_json,
  village_register,
}
import ./towns

// The sample, with its own identifiers.
fn numbered_sample() -> Register { register_file.parse(register_csv, towns.parse(towns_json)) }

test "a door that's found comes with its identifier and official spelling" {
  expect ask("1017GC 12 II", numbered_sample())
    == `{"status":"found","id":"0363200000000005","spelling":"Kerkstraat 12-2, 1017 GC Amsterdam"}`
}

test "every official spelling resolves to itself, even with space around it" {
  register = numbered_sample()
  for door in register.doors {
    reply = json.decode<Body>(ask(" {door.spelling()}\n", register))
    expect reply == :found(Listing { id: door.id, spelling: door.spelling() })
  }
}

test "the longest official spelling fits in a request" {
  name = "a 1 ".repeat(49) + "end."
  register = register_file.parse(
    "id,street,number,letter,addition,postcode,town\nx,{name},99999,A,1234,1234AB,{name}",
    towns.parse("\{\"{name}\": \{}}"),
  )
  expect ask(register.doors[0].spelling(), register).starts_with(`{"status":"found","id":"x"`)
}

test "a choice lists its doors" {
  expect ask("1015DV 12", numbered_sample())
    == `{"status":"choose","total":1,"doors":[`
      + `{"id":"0363200000000013","spelling":"Prinsengracht 12-2, 1015 DV Amsterdam"}]}`
}

test "a long list is cut short, says so, and keeps the best fits in order" {
  var rows = ""
  for number in reverse 1..31 { rows.add("{number},Dam,7,A,{number},1012JS,Amsterdam\n") }
  rows.add("exact,Dam,7,,A,1012JS,Amsterdam\n")

  :choose(list) =
    json.decode<Body>(ask("1012JS 7a", sample_register(rows))) else panic("it should be a choice")
  expect list.total == 31
  expect list.doors.map(door => door.id).join(" ") == "exact 1 2 3 4 5 6 7 8 9"
}

test "a disagreement says where the postcode is, and offers both sides" {
  expect ask("2e Helmersstraat 12, 1015DV", numbered_sample())
    == `{"status":"disagreement","about":"street","postcode":"1015 DV",`
      + `"postcode_covers":["Prinsengracht, Amsterdam"],"by_postcode":{"total":1,"doors":[`
      + `{"id":"0363200000000013","spelling":"Prinsengracht 12-2, 1015 DV Amsterdam"}]},`
      + `"by_street":{"total":1,"doors":[`
      + `{"id":"0363200000000014","spelling":"Tweede Helmersstraat 12, 1054 CH Amsterdam"}]}}`
}

test "a disagreement with half a postcode gives its digits, and the streets that they cover" {
  :disagreement(told) = look_up(spread_register(), "Kerkstraat 12-2, 1087 Amsterdam")
    else panic("it should be a disagreement")
  expect told.postcode == "1087" and told.postcode_covers == ["IJburglaan, Amsterdam"]
}

test "a postcode's streets say so if they're cut short" {
  count = each(10, 11)
  var rows = ""
  for street in 0..count {
    for number in [1, 2] {
      rows.add("{street}.{number},Hof {street},{number},,,1012JS,Amsterdam\n")
    }
  }

  :disagreement(told) = json.decode<Body>(ask("Kerkstraat 1, 1012JS", sample_register(rows)))
    else panic("it should be a disagreement")
  expect told.postcode_covers == List.filled_by(10, street => "Hof {street}, Amsterdam")
  expect told.postcode_covers_total == if count == 11 { 11 } else { none }
}

test "any other street is reported against a door's postcode, in every layout" {
  register = sample_register()
  street = each(
    "Kerkstraat",
    "Prinsengracht",
    "2e Helmersstr.",
    "Plein '40-'45",
    "Oudegracht",
    "Laan van Nieuw Oost-Indië",
    "Prinsegracht",
    "Van Baerlestraat",
    "5 Meiplein",
  )
  for door in register.doors.filter(door => door.street.key != names.key_of(street)) {
    postcode = door.postcode.spelling()
    house = "{door.number}{door.letter} {door.addition}"
    address = Address { street, house, postcode, town: door.street.town.name }
    for layout in layouts.filter(layout => layout.has(:street)) {
      text = address.laid_out(layout)
      :disagreement(told) =
        json.decode<Body>(ask(text, register)) else panic("{text} gave {ask(text, register)}")
      expect (text, told.about, told.postcode) == (text, Subject.street, postcode)
    }
  }
}

test "no extra words hide a registered street that disagrees, wherever they stand" {
  register = sample_register()
  street = each("Prinsengracht", "2e Helmersstr.", "Plein '40-'45", "Laan van Nieuw Oost-Indië")
  address = Address { street, house: "12", postcode: "1017GC", town: "Amsterdam" }
  for extra in ["second floor", "2nd floor", "Centrum", "Rotterdam", "the Netherlands", "app 3"] {
    for layout in layouts.filter(layout => layout.has(:street)) {
      for at in 0..=layout.size {
        text = "{address.laid_out(layout[..at])} {extra} {address.laid_out(layout[at..])}"
        :disagreement(told) =
          look_up(register, text) else panic("{text} gave {ask(text, register)}")
        expect (text, told.about) == (text, Subject.street)
      }
    }
  }
}

test "pl. may stand for plaats as well as plein" {
  expect outcome("Kerkpl. 1, 1017GC", lookalike_register()) == "choose Kerkplein 1, Kerkplaats 1"
  expect outcome("Kerkpl. 3, 1017GC", lookalike_register()) == "choose Kerkplein 3, Kerkplaats 3A"
  expect outcome("Kerkpl. 2, 1017GC", lookalike_register()) == "Kerkplaats 2"
  expect outcome("Kerkpln 1, 1017GC", lookalike_register()) == "Kerkplein 1"
  expect outcome("Mariapl. 4, 3511LH", lookalike_register()) == "Mariaplaats 4"
  expect outcome("Mariaplein 4, 3511LH", lookalike_register()) == "street: Mariaplaats 4 / "
  expect outcome("Kerkpl. 1, 3511LH", lookalike_register())
    == "street:  / Kerkplein 1, Kerkplaats 1"
  expect outcome("4 Mariapl., second floor, 1017GC", lookalike_register())
    == "street:  / Mariaplaats 4"
}

test "a door that takes its letter from a floor's name is only offered" {
  expect outcome("1017GA 12 III", lookalike_register()) == "choose Kerkstraat 12I-2"
  expect outcome("1017GA 24 bg", lookalike_register()) == "choose Kerkstraat 24B-G"
  expect outcome("1017GA 14 III", lookalike_register())
    == "choose Kerkstraat 14-3, Kerkstraat 14I-2"
  expect outcome("1017GA 20 III", lookalike_register()) == "choose Kerkstraat 20I-II"

  expect outcome("1017GA 12I II", lookalike_register()) == "Kerkstraat 12I-2"
  expect outcome("1017GA 12AII", lookalike_register()) == "Kerkstraat 12A-2"
  expect outcome("Kerkstraat 20I-II, 1017 GA Amsterdam", lookalike_register())
    == "Kerkstraat 20I-II"
}

test "the start of a street's name isn't a floor, even if that street lacks the door" {
  expect outcome("16 {each("Tweede", "2e")} Weteringdwarsstraat, 1017SV", lookalike_register())
    == "street: Weteringdwarsstraat 16-2 / "

  expect outcome("Weteringdwarsstraat 16 tweede, 1017SV", lookalike_register())
    == "Weteringdwarsstraat 16-2"
  expect outcome("16-2 Weteringdwarsstraat, 1017SV", lookalike_register())
    == "Weteringdwarsstraat 16-2"
  expect outcome("12 Tweede Weteringdwarsstraat, 1017SW", lookalike_register())
    == "Tweede Weteringdwarsstraat 12"
}

test "a space in a name doesn't turn its address away" {
  expect outcome("Laan van Nieuw Oost-Indië 12, 2593 BT s' Gravenhage", village_register())
    == "Laan van Nieuw Oost-Indië 12"
  expect outcome("t' Hoogt 4, 3512 GW Utrecht", village_register()) == "'t Hoogt 4"
  expect outcome("Lincoln weg 1, 1033 SN Amsterdam", village_register()) == "Lincolnweg 1"
  expect outcome("Tiende weg 1, 2011BB Haarlem", village_register()) == "Tiendeweg 1"
  expect outcome("Burg wal 1, Haarlem", village_register()) == "Burgwal 1"
}

test "an apostrophe after a suffix still matches nothing" {
  expect outcome(
    each("1017GC 10A '", "1017GC 10A' Kerkstraat", "10 A ' Kerkstraat, Amsterdam"),
    village_register(),
  ) == "unknown_suffix: Kerkstraat 10, Kerkstraat 10A"
}

test "a door that takes its number or suffix from a longer town's name is only offered" {
  expect outcome("Zuiderdiep 12, 2e Valthermond{each("", ", 7876 AA")}", village_register())
    == "choose Zuiderdiep 12-2"
  expect outcome(
    each("Zuiderdiep, 2e Valthermond", "Zuiderdiep 2E, Valthermond"),
    village_register(),
  ) == "choose Zuiderdiep 2E"
}

test "it's found if the text doesn't have that name, and so is the longer town's door" {
  expect outcome("Zuiderdiep {each("12-2", "12 2e etage")}, Valthermond", village_register())
    == "Zuiderdiep 12-2"
  expect outcome("zuiderdiep 2e, 7876aa valthermond", village_register()) == "Zuiderdiep 2E"
  expect outcome("Zuiderdiep 14, 2e Valthermond", village_register()) == "Zuiderdiep 14"
}

test "a street with a town's name is checked against the postcode" {
  text = each("Oosterblokker 12, 1696 AB", "1696 AB Oosterblokker 12", "12 Oosterblokker, 1696 AB")
  expect outcome(text, village_register()) == "street: Kerkweg 12 / Oosterblokker 12"
  expect outcome("Oosterblokker 14, 1696 AB", village_register()) == "street: Kerkweg 14 / "
  expect outcome("Oosterblokker 12, 1017 GC", village_register())
    == "street: Kerkstraat 12-H, Kerkstraat 12-1, Kerkstraat 12-2, Kerkstraat 12-3A, "
      + "Kerkstraat 12-3V / Oosterblokker 12"
  expect outcome("Oosterblokker 20, 1696 BA", village_register()) == "number:  / Oosterblokker 20"
  expect outcome("Noordeinde 14, 2514GL", village_register()) == "unknown_number: "
}

test "so is one that's part of a town's name, if it has the door" {
  expect outcome("10A Dam, 1017 GC", village_register())
    == "street: Kerkstraat 10A, Kerkstraat 10 / Dam 10A"
  expect outcome("1017GC 22 A'dam", village_register()) == "Kerkstraat 22"
}

test "such a name still finds its own street's door, or the town's" {
  expect outcome("Oosterblokker 12, 1696 BA", village_register()) == "Oosterblokker 12"
  expect outcome(
    each("12, 1696 AB Oosterblokker", "Oosterblokker, Kerkweg 12, 1696 AB"),
    village_register(),
  ) == "Kerkweg 12"
  expect outcome("Noordeinde 1, 1485 EV", village_register()) == "Dorpsweg 1"
  expect outcome(each("10, 1017 GC A'dam", "Kerkstraat 10 A'dam, 1017 GC"), village_register())
    == "Kerkstraat 10"
}

test "a suffix that isn't registered is answered with the doors that are" {
  expect ask("1017GA 11B", numbered_sample())
    == `{"status":"not_found","reason":"unknown_suffix","nearby":{"total":1,"doors":[`
      + `{"id":"0363200000000012","spelling":"Kerkstraat 11, 1017 GA Amsterdam"}]}}`
}

expect ask("Molenhof 12", numbered_sample()) == `{"status":"unreadable","reason":"no_postcode"}`

expect ask("Kerkstraat, 1017GC", numbered_sample())
  == `{"status":"unreadable","reason":"no_number"}`

test "a bad request is told what's wrong, with its tag if that's usable" {
  register = sample_register()
  expect reply_to(register, `{"tag":"a","address":12}`, :private)
      ?.starts_with(`{"status":"bad_request","tag":"a","message":`)
    == true
  expect reply_to(register, `{"tag":1,"address":"1017GC 10"}`, :private)
      ?.starts_with(`{"status":"bad_request","message":`)
    == true
  expect ask("1017GC 10".pad_end(513), numbered_sample()).contains("must be at most 512 bytes")
}

test "a suffix that's sent as a member of its own isn't dropped" {
  register = lookalike_register()
  expect reply_to(register, `{"tag":"f","address":"1017GA 10","suffix":"A"}`, :private)
    == `{"status":"bad_request","tag":"f","message":"only address and tag are allowed"}`
  expect reply_to(register, `{"tag":"f","address":"1017GA 10"}`, :private)
    == `{"status":"found","tag":"f","id":"Kerkstraat 10","spelling":"Kerkstraat 10, 1017 GA Amsterdam"}`
  expect reply_to(register, `{"tag":"f","suffix":"A"}`, :private) is none
}

test "another member is refused whatever it holds, and whatever else is wrong" {
  extra = each(`"suffix":null`, `"suffix":""`, `"":0`, `"Tag":"f"`, `"form":{"tag":"f"}`)
  rest = each(
    `"address":"Kerkstraat 10, 1017 GA Amsterdam"`,
    `"address":null`,
    `"address":"1017GA 10","tag":1`,
  )
  expect reply_to(lookalike_register(), each("\{{extra},{rest}}", "\{{rest},{extra}}"), :private)
    == `{"status":"bad_request","message":"only address and tag are allowed"}`
}

test "any text gets a reply that isn't itself a request" (before: Text, after: Text) {
  register = sample_register()
  reply = ask("{before} 1017GC 12{after}", register)
  _ = json.decode<Reply>(reply)
  expect reply_to(register, reply, :private) is none
}

test "a sender on the internet has to pad its request to get a long reply" {
  register = numbered_sample()
  request = `{"address":"1017GC 12"}`
  advice = reply_to(register, request, :public) else panic("a request gets a reply")
  :pad(padding) = json.decode<Body>(advice) else panic("it should ask for padding")
  expect reply_to(register, request.pad_end(padding.to - 1), :public) == advice
  expect reply_to(register, request.pad_end(padding.to), :public)
    == ask("1017GC 12", numbered_sample())
}

expect reply_to(sample_register(), `{"address":1}`, :public) is not none

test "a sender on the internet is always answered, whatever its tag" (tag: Text, is_valid: Bool) {
  register = sample_register()
  address = if is_valid { `"1017GC 12"` } else { "1" }
  request = `{"address":` + address + `,"tag":` + json.encode(tag) + "}"
  whole = reply_to(register, request, :private) else panic("a request gets a reply")
  first = reply_to(register, request, :public) else panic("so does one from the internet")
  if first == whole { return }

  :pad(padding) = json.decode<Body>(first) else panic("it should ask for padding")
  expect reply_to(register, request.pad_end(padding.to), :public) == whole
}

test "with the longest names and full lists, the padding still fits in a datagram" {
  (long, town) = ("s".repeat(199), "t".repeat(200))
  var rows = ""
  for n in 0..11 {
    rows.add("{n.zero_pad(64)},{long}{Char(u8('a' + n))},99999,A,1234,1234AB,{town}\n")
    rows.add("{(100 + n).zero_pad(64)},{long}z,99999,A,{1000 + n},1234CD,{town}\n")
  }

  register = register_of(rows, "\{\"{town}\": \{}}")
  request = json.object().text("address", "{long}z 99999, 1234AB").finish()
  advice = reply_to(register, request, :public) else panic("a request gets a reply")
  :pad(padding) = json.decode<Body>(advice) else panic("it should ask for padding")
  expect padding.to <= 8192

  whole = reply_to(register, request.pad_end(padding.to), :public) else panic("so does this one")
  :disagreement(told) = json.decode<Body>(whole) else panic("it should be a disagreement")
  expect (told.by_postcode.total, told.by_street.total) == (11, 11)
}
