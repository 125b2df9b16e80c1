// What's left of the messages that were forgotten before they were delivered. Later lines can still
// show that one was, and then no other attempt at its text is worth resending.
import ./message { Message, PartKey, Place, status_of }

pub type Forgotten {
  unconfirmed: Map<Text, List<Size>> = Map(),  // The indexes of each message's unconfirmed parts.
  places: Map<PartKey, Place> = Map(),         // Those of them that are in the sending log.
}

pub fn Forgotten.new() -> Forgotten { Forgotten {} }

pub spec fn Forgotten.has(self, id: Text) -> Bool { @unconfirmed.has(id) }

// One that comes back and is forgotten again carries on from where it was.
pub fn Forgotten.add(edit self, message: Message) {
  if @unconfirmed.has(message.id) { return }
  var indexes = List<Size>()
  for index, slot in message.parts {
    if status_of(slot) == :delivered { continue }
    indexes.push(index)
    if slot is some(part) {
      @places[PartKey { route: message.route, id: part.id }] = Place { message: message.id, index }
    }
  }

  @unconfirmed[message.id] = indexes
}

// This is for a part whose sending record comes after the rest of its message was forgotten.
pub fn Forgotten.add_part(edit self, key: PartKey, place: Place) {
  if @unconfirmed.has(place.message) { @places[key] = place }
}

// Returns the message that this part's confirmation completes, if there is one.
pub fn Forgotten.confirm(edit self, key: PartKey) -> Text? {
  place = try @places.swap_remove(key)
  edit indexes = @unconfirmed.get(place.message) else return none
  indexes.retain(index => index != place.index)
  if not indexes.is_empty() { return none }
  _ = @unconfirmed.swap_remove(place.message)
  place.message
}
