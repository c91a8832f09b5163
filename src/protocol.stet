// The wire format: one JSON object in a datagram, and one in reply.
import format
import json { Json }
import ./door { Door }
import ./reading { Unreadable }
import ./register { Register }
import ./resolve { Candidate, resolve }

const max_listed = 10

// The reply repeats the tag, since datagrams can arrive late, twice or out of order.
type Tag = Text where it.size <= 128, "must be at most 128 bytes"

// There's room for the longest official spelling.
type TypedAddress = Text where it.size <= 512, "must be at most 512 bytes"

data Tagged is Json { tag: Tag? }
data Request is Json { tag: Tag?, address: TypedAddress }

data Reply is Json { tag: Tag?, body: format.Flat<Body> }

type Body =
  | found(Listing)
  | choose(Shortlist)
  | not_found
  | unreadable(Unread)
  | bad_request(BadRequest)

Body is Json { tag = :member("status") }

data Listing { id: Text, spelling: Text }
data Shortlist { total: Size, doors: List<Listing> }
data Unread { reason: Unreadable }
data BadRequest { message: Text }

fn listing(door: Door) -> Listing { Listing { id: door.id, spelling: door.spelling() } }

// The best fits come first, so that they're the last to be cut.
fn shortlist(register: Register, candidates: [Candidate]) -> Shortlist {
  ranked = candidates.sorted_by(
    candidate => (Int(candidate.fit), register.doors[candidate.position].list_order())
  )
  doors =
    ranked.first_items(max_listed).map(candidate => listing(register.doors[candidate.position]))
  Shortlist { total: candidates.size, doors }
}

fn answer(register: Register, message: json.Node) -> Body {
  request = message.decode<Request>() catch e { return :bad_request(BadRequest { message: "{e}" }) }
  match resolve(register, request.address.trim()) {
    :found(position) => :found(listing(register.doors[position]))
    :choose(candidates) => :choose(shortlist(register, candidates))
    :unmatched(_) => :not_found
    :unreadable(reason) => :unreadable(Unread { reason })
  }
}

// Only a JSON object with an "address" gets a reply. No reply has that member, so two servers can't
// be set answering each other forever.
pub fn reply_to(register: Register, datagram: [u8]) -> Text? {
  document = try json.parse_object(datagram)
  message = document.root()
  if message.get("address") is none { return none }

  // A bad tag isn't repeated, and `answer` says what's wrong with it.
  tag = (message.decode<Tagged>().tag) catch _ { none }
  json.encode(Reply { tag, body: format.Flat { value: answer(register, message) } })
}
