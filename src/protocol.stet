// The wire format: one JSON object in a datagram, and one in reply.
import format
import json { Json }
import ./door { Door }
import ./register { Register }

// The reply repeats the tag, since datagrams can arrive late, twice or out of order.
type Tag = Text where it.size <= 128, "must be at most 128 bytes"

// There's room for the longest official spelling.
type TypedAddress = Text where it.size <= 512, "must be at most 512 bytes"

data Tagged is Json { tag: Tag? }
data Request is Json { tag: Tag?, address: TypedAddress }

data Reply is Json { tag: Tag?, body: format.Flat<Body> }

type Body = found(Listing) | not_found | bad_request(BadRequest)
Body is Json { tag = :member("status") }

data Listing { id: Text, spelling: Text }
data BadRequest { message: Text }

fn listing(door: Door) -> Listing { Listing { id: door.id, spelling: door.spelling() } }

fn answer(register: Register, message: json.Node) -> Body {
  request = message.decode<Request>() catch e { return :bad_request(BadRequest { message: "{e}" }) }
  position = register.spelled(request.address.trim()) else return :not_found
  :found(listing(register.doors[position]))
}

// Only a JSON object with an "address" gets a reply. No reply has that member, so two servers can't
// be set answering each other forever.
pub fn reply_to(register: Register, datagram: [u8]) -> Text? {
  document = try json.parse_object(datagram)
  message = document.root()
  if message.get("address") is none { return none }

  // A bad tag isn't repeated, and `answer` says what's wrong with it.
  tag = (message.decode<Tagged>().tag) catch _ { none }
  json.encode(Reply { tag, body: format.Flat { value: answer(register, message) } })
}
