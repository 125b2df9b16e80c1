// Which messages are attempts at the same text, and which of them were delivered. This holds only
// ids, and forgets none, since a resend may name a message of any age.

// The attempts at one text.
type Group { ids: List<Text> = [], delivered_as: Text? = none }

pub type Attempts {
  pub readonly delivered: Set<Text> = Set(),
  group_of: Map<Text, Size> = Map(),  // A message has no group until it's linked to another.
  groups: List<Group> = [],           // One that has been merged into another is left empty.
}

pub fn Attempts.new() -> Attempts { Attempts {} }

// Makes one text of the two messages' texts. Neither message has to be in the logs.
pub fn Attempts.link(edit self, a: Text, b: Text) {
  (first, second) = (@group_for(a), @group_for(b))
  if first == second { return }

  // Moving the smaller group keeps this quick, however many attempts a text has.
  if @groups[first].ids.size < @groups[second].ids.size {
    @merge(first, second)
  } else {
    @merge(second, first)
  }
}

fn Attempts.group_for(edit self, id: Text) -> Size {
  if @group_of.get(id) is some(index) { return index }
  @groups.push(Group { ids: [id], delivered_as: if @delivered.has(id) { id } else { none } })
  @group_of[id] = @groups.size - 1
  @groups.size - 1
}

fn Attempts.merge(edit self, from: Size, into: Size) {
  moved = replace(edit @groups[from], Group {})
  for id in moved.ids { @group_of[id] = into }
  edit group = @groups[into]
  group.ids.extend(moved.ids)
  if group.delivered_as is none { group.delivered_as = moved.delivered_as }
}

pub fn Attempts.mark_delivered(edit self, id: Text) {
  @delivered.add(id)
  index = @group_of.get(id) else return
  if @groups[index].delivered_as is none { @groups[index].delivered_as = id }
}

// Returns a delivered attempt at the message's text, if it has been sent more than once.
pub fn Attempts.delivered_as(self, id: Text) -> Text? {
  @groups[try @group_of.get(id)].delivered_as
}
