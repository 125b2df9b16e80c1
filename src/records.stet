// The lines of the gateway's two logs, each of which is a JSON object.
import json { Json }

pub type Name = Text where not it.is_empty(), "can't be empty"

// The header that links the parts of a long text counts them in one byte.
pub type PartNumber = Int where 1 <= it <= 255

// A line of the sending log, which says that a route has accepted one part of a message.
pub data Sending {
  at: Moment,
  route: Name,
  id: Name,  // What the carrier calls this part in its receipts.
  message: Name,
  part: PartNumber = 1,
  parts: PartNumber = 1,
  to: Name,
  expires: Moment,
  replaces: Name? = none,  // The earlier message that this one sends again.
} where part <= parts, "part can't be above parts"

pub Sending is Json

// What a carrier says about a part. All but `pending` are final. A part that has `failed` might get
// through another time, but one that's `rejected`, as for a barred number, never would.
pub type Status = pending | failed | expired | rejected | delivered

// A line of the receipt log.
pub data Receipt { at: Moment, route: Name, id: Name, status: Status }

pub Receipt is Json

pub fn Sending.parse(line: [u8]) -> Sending { json.decode<Sending>(line) }

pub fn Receipt.parse(line: [u8]) -> Receipt { json.decode<Receipt>(line) }
