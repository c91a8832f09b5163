// The wire format: one JSON object in a datagram, and one in reply.
import addr
import format
import json { Json }
import ./door { Door }
import ./explain { Disagreement, Subject, Unknown, explain, lists_distinct_doors }
import ./fit
import ./interpret { readings_of }
import ./reading { Unreadable }
import ./register { Register }
import ./resolve { resolve }
import ./search { Candidate, are_distinct_doors }
import ./street_check {
  disagrees_and_leads, is_longer_street_in_town, likeliest_street_disagrees, street_disagrees,
}

const max_listed = 10

// A sender's address can be forged, to aim large replies at a stranger. So a reply that would leave
// the local networks is at most this many times the size of its request.
const max_amplification = 3

// The reply repeats the tag, since datagrams can arrive late, twice or out of order.
type Tag = Text where it.size <= 128, "must be at most 128 bytes"

// There's room for the longest official spelling.
type TypedAddress = Text where it.size <= 512, "must be at most 512 bytes"

data Tagged is Json { tag: Tag? }
data Request is Json { tag: Tag?, address: TypedAddress }

data Reply is Json { tag: Tag?, body: format.Flat<Body> }

type Body =
  | found(Listing)
  | choose(Shortlist)
  | disagreement(Report)
  | not_found(NotFound)
  | unreadable(Unread)
  | bad_request(BadRequest)
  | pad(Padding)

Body is Json { tag = :member("status") }

data Listing { id: Text, spelling: Text }
data Shortlist { total: Size, doors: List<Listing> }
data NotFound { reason: Unknown, nearby: Shortlist }
data Unread { reason: Unreadable }
data BadRequest { message: Text }
data Padding { to: Size }

data Report {
  about: Subject,
  postcode: Text,
  postcode_covers: List<Text>,
  postcode_covers_total: Size?,  // only if there are more streets than it shows
  by_postcode: Shortlist,
  by_street: Shortlist,
}

spec fn names_door(shown: Listing, door: Door) -> Bool {
  shown.id == door.id and shown.spelling == door.spelling()
}

// The list counts all the candidates, and shows them once each, or else ten of them.
spec fn shows(list: Shortlist, register: Register, candidates: [Candidate]) -> Bool {
  opaque
  list.total == candidates.size
    and list.doors.size == min(candidates.size, 10)
    and list.doors.all_distinct(shown => shown.id)
    and (every shown in list.doors {
      any candidate in candidates {
        candidate.position < register.doors.size
          and names_door(shown, register.doors[candidate.position])
      }
    })
    and every candidate in candidates {
      candidates.size > 10 or any shown in list.doors {
        candidate.position < register.doors.size
          and names_door(shown, register.doors[candidate.position])
      }
    }
}

fn listing(door: Door) -> Listing { Listing { id: door.id, spelling: door.spelling() } }

// The best fits come first, so that they're the last to be cut.
pub fn best_first(register: Register, candidates: [Candidate]) -> List<Candidate> {
  candidates.sorted_by(
    candidate => (Int(candidate.fit), register.doors[candidate.position].list_order())
  )
}

fn shortlist(register: Register, candidates: [Candidate]) -> Shortlist {
  proved require are_distinct_doors(candidates, register)
  claim shows(result, register, candidates)

  ranked = best_first(register, candidates)
  doors =
    ranked.first_items(max_listed).map(candidate => listing(register.doors[candidate.position]))
  Shortlist { total: candidates.size, doors }
}

fn report(register: Register, disagreement: Disagreement) -> Report {
  proved require lists_distinct_doors(:disagreement(disagreement), register)
  claim result.about == disagreement.about and result.postcode == disagreement.postcode.spelling()
  claim shows(result.by_postcode, register, disagreement.by_postcode)
  claim shows(result.by_street, register, disagreement.by_street)

  // Half a postcode can have thousands of doors, so a name is only written out when it changes.
  var streets = Set<Text>()
  for run in register.in_postcode(disagreement.postcode)
      .chunks_by(position => register.doors[position].street) {
    street = register.doors[run[0]].street
    streets.add("{street.name}, {street.town.name}")
  }

  Report {
    about: disagreement.about,
    postcode: disagreement.postcode.spelling(),
    postcode_covers: streets.keys().first_items(max_listed),
    postcode_covers_total: if streets.size > max_listed { streets.size } else { none },
    by_postcode: shortlist(register, disagreement.by_postcode),
    by_street: shortlist(register, disagreement.by_street),
  }
}

fn look_up(register: Register, address: Str) -> Body {
  // An official spelling is answered with its own door's identifier, and that same spelling.
  claim every door in register.doors {
    if door.spelling() == address {
      result is :found(shown) and shown.id == door.id and shown.spelling == address
    }
  }

  // For any other text, I'm only given a door if I typed its number, and either its whole postcode
  // or its street and its town. Any half postcode that I typed is its own.
  claim if result is :found(shown) and register.spelled(address) is none {
    any door in register.doors {
      names_door(shown, door) and any reading in readings_of(register, address) {
        has_names = reading.place.street != ""
          and fit.is_on_street(door, reading.place)
          and reading.place.town != ""
          and fit.is_in_typed_town(door, reading.place)
        reading.number == door.number and match reading.postcode {
          :whole(postcode) => postcode == door.postcode
          :half(digits) => has_names and digits == door.postcode.digits
          :missing => has_names
        }
      }
    }
  }

  // When the street and the postcode disagree, the reply says so, unless the text can also be read
  // as a door that does go with its postcode.
  claim if register.spelled(address) is none and readings_of(register, address) returns readings {
    if likeliest_street_disagrees(register, readings)
        and (every door in register.doors { fit.of_readings(readings, door) is :unrelated }) {
      result is :disagreement(told) and told.about is :street
    }
  }

  // There's no such door if the street disagrees however the text is read.
  claim if register.spelled(address) is none and readings_of(register, address) returns readings {
    if every reading in readings { street_disagrees(register.doors, reading) } {
      result is :disagreement(told) and told.about is :street
    }
  }

  // Nor does such a door win over a registered door on the street that was typed, or over a longer
  // street in the postcode's town.
  claim if register.spelled(address) is none and readings_of(register, address) returns readings {
    every reading in readings {
      if disagrees_and_leads(register, readings, reading)
          and (is_longer_street_in_town(register.doors, readings, reading)
            or any door in register.doors { fit.apart_from_postcode(reading, door) }) {
        result is :disagreement(told) and told.about is :street
      }
    }
  }

  // It never says so unless they do disagree, for the postcode that it names.
  claim if result is :disagreement(told) and told.about is :street {
    any reading in readings_of(register, address) {
      street_disagrees(register.doors, reading) and told.postcode == reading.postcode.spelling()
    }
  }

  // The reply says what was decided, with the right doors.
  claim match resolve(register, address) {
    :found(position) => position < register.doors.size
      and result is :found(shown)
      and names_door(shown, register.doors[position])
    :choose(candidates) => result is :choose(list) and shows(list, register, candidates)
    :unreadable(reason) => result is :unreadable(unread) and unread.reason == reason
    :unmatched(readings) => match explain(register, readings) {
      :disagreement(found) => result is :disagreement(told)
        and told.about == found.about
        and told.postcode == found.postcode.spelling()
        and shows(told.by_postcode, register, found.by_postcode)
        and shows(told.by_street, register, found.by_street)
      :not_found(reason, nearby) => result is :not_found(told)
        and told.reason == reason
        and shows(told.nearby, register, nearby)
    }
  }

  match resolve(register, address) {
    :found(position) => :found(listing(register.doors[position]))
    :choose(candidates) => :choose(shortlist(register, candidates))
    :unmatched(readings) => match explain(register, readings) {
      :disagreement(disagreement) => :disagreement(report(register, disagreement))
      :not_found(reason, nearby) =>
        :not_found(NotFound { reason, nearby: shortlist(register, nearby) })
    }
    :unreadable(reason) => :unreadable(Unread { reason })
  }
}

spec fn has_only_known_members(message: json.Node) -> Bool {
  message.deny_unknown_names(["address", "tag"]) returns _
}

fn answer(register: Register, message: json.Node) -> Body {
  // Nothing that was sent beside the address is ignored.
  claim has_only_known_members(message) or result is :bad_request(_)

  claim if has_only_known_members(message) and message.decode<Request>() returns request {
    result == look_up(register, request.address.trim())
  }

  // Trimming does no harm to an official spelling.
  claim if has_only_known_members(message) and message.decode<Request>() returns request {
    every door in register.doors {
      if door.spelling() == request.address { result is :found(shown) and shown.id == door.id }
    }
  }

  message.deny_unknown_names(["address", "tag"]) catch _ {
    return :bad_request(BadRequest { message: "only address and tag are allowed" })
  }

  request = message.decode<Request>() catch e { return :bad_request(BadRequest { message: "{e}" }) }
  look_up(register, request.address.trim())
}

// A bad tag isn't repeated, and `answer` says what's wrong with it.
fn tag_of(message: json.Node) -> Tag? {
  (message.decode<Tagged>().tag) catch _ { none }
}

fn encode(tag: Tag?, body: Body) -> Text { json.encode(Reply { tag, body: format.Flat(body) }) }

pub spec fn is_local(sender: addr.Scope) -> Bool { sender is :loopback | :private | :link_local }

// Only a JSON object with an "address" gets a reply. No reply has that member, so two servers can't
// be set answering each other forever.
pub fn reply_to(register: Register, datagram: [u8], sender: addr.Scope) -> Text? {
  claim if not is_local(sender) and result is some(reply) { reply.size <= 3 * datagram.size }

  // A request gets its whole answer if that bound allows. If not, it's told the least size that
  // would, unless even that is too much to say.
  claim if json.parse_object(datagram) is some(document)
      and document.root().get("address") is not none {
    tag = tag_of(document.root())
    whole = encode(tag, answer(register, document.root()))
    if is_local(sender) or whole.size <= 3 * datagram.size {
      result == whole
    } else {
      advice = encode(tag, :pad(Padding { to: (whole.size + 2) / 3 }))
      result == advice or (result is none and advice.size > 3 * datagram.size)
    }
  } else {
    result is none
  }

  document = try json.parse_object(datagram)
  message = document.root()
  if message.get("address") is none { return none }

  tag = tag_of(message)
  reply = encode(tag, answer(register, message))
  allowance = max_amplification * datagram.size
  if sender is :loopback | :private | :link_local or reply.size <= allowance { return reply }

  advice = encode(tag, :pad(Padding { to: reply.size.ceil_div(max_amplification) }))
  if advice.size <= allowance { advice } else { none }
}
