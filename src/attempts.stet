// Which messages are attempts at the same text, and which of them were delivered. This holds only
// ids, and forgets none, since a resend may name a message of any age.

// The attempts at one text.
type Group { ids: List<Text> = [], delivered_as: Text? = none }

pub type Attempts {
  pub readonly delivered: Set<Text> = Set(),
  // A message has no group until it's linked to another.
  pub readonly group_of: Map<Text, Size> = Map(),
  groups: List<Group> = [],  // One that has been merged into another is left empty.
}
  claim every id, index in @group_of { index < @groups.size and @groups[index].ids.has(id) }
  claim every index, group in @groups {
    every id in group.ids { @group_of.get(id) == index }
  }

  // A group names one of its own delivered attempts, if it has any.
  claim every index, group in @groups {
    if group.delivered_as is some(id) { @delivered.has(id) and @group_of.get(id) == index }
  }
  claim every id, index in @group_of {
    if @delivered.has(id) {
      @groups.get(index) is some(group) and group.delivered_as is not none
    }
  }

// Says that two ids are those of attempts at one text.
pub spec fn Attempts.are_linked(self, a: Text, b: Text) -> Bool {
  a == b or (@group_of.has(a) and @group_of.get(a) == @group_of.get(b))
}

// Says that the texts are those of `earlier`, except that a's and b's have become one.
pub spec fn Attempts.has_joined(self, earlier: Attempts, a: Text, b: Text) -> Bool {
  every x: Text, y: Text {
    @are_linked(x, y)
      == (earlier.are_linked(x, y)
        or (earlier.are_linked(x, a) and earlier.are_linked(y, b))
        or (earlier.are_linked(x, b) and earlier.are_linked(y, a)))
  }
}

pub spec fn Attempts.has_links_of(self, earlier: Attempts) -> Bool {
  every x: Text, y: Text { @are_linked(x, y) == earlier.are_linked(x, y) }
}

// Says that the message's text was sent more than once, and that one of the attempts was delivered.
pub spec fn Attempts.has_delivered_attempt(self, id: Text) -> Bool {
  @group_of.has(id) and any other in @delivered { @are_linked(id, other) }
}

pub fn Attempts.new() -> Attempts { Attempts {} }

// Makes one text of the two messages' texts. Neither message has to be in the logs.
pub fn Attempts.link(edit self, a: Text, b: Text) {
  claim @has_joined(old self, a, b)
  claim identical(@delivered, old @delivered)

  (first, second) = (@group_for(a), @group_for(b))
  if first == second { return }

  // Moving the smaller group keeps this quick, however many attempts a text has.
  if @groups[first].ids.size < @groups[second].ids.size {
    @merge(first, second)
  } else {
    @merge(second, first)
  }
}

fn Attempts.group_for(edit self, id: Text) -> Size {
  claim @group_of.get(id) == result and @has_links_of(old self)
  claim every other: Text {
    if other != id or (old @group_of).has(id) { @group_of.get(other) == (old @group_of).get(other) }
  }

  if @group_of.get(id) is some(index) { return index }
  @groups.push(Group { ids: [id], delivered_as: if @delivered.has(id) { id } else { none } })
  @group_of[id] = @groups.size - 1
  @groups.size - 1
}

fn Attempts.merge(edit self, from: Size, into: Size) {
  proved require from != into and from < @groups.size and into < @groups.size
  claim every id: Text {
    @group_of.get(id)
      == if (old @group_of).get(id) == from { into } else { (old @group_of).get(id) }
  }

  moved = replace(edit @groups[from], Group {})
  for done, id in moved.ids {
    invariant every other: Text {
      @group_of.get(other)
        == if moved.ids[..done].has(other) { into } else { (old @group_of).get(other) }
    }

    @group_of[id] = into
  }

  edit group = @groups[into]
  group.ids.extend(moved.ids)
  if group.delivered_as is none { group.delivered_as = moved.delivered_as }
}

pub fn Attempts.mark_delivered(edit self, id: Text) {
  claim every other: Text {
    @delivered.has(other) == (other == id or (old @delivered).has(other))
  }

  claim @has_links_of(old self)

  @delivered.add(id)
  index = @group_of.get(id) else return
  if @groups[index].delivered_as is none { @groups[index].delivered_as = id }
}

// Returns a delivered attempt at the message's text, if it has been sent more than once.
pub fn Attempts.delivered_as(self, id: Text) -> Text? {
  claim if result is some(other) { @delivered.has(other) and @are_linked(id, other) }
  claim (result is not none) == @has_delivered_attempt(id)

  @groups[try @group_of.get(id)].delivered_as
}

pub fn Attempts.others(self, id: Text) -> List<Text> {
  claim every other: Text {
    result.has(other) == (other != id and @are_linked(id, other))
  }

  index = @group_of.get(id) else return []
  @groups[index].ids.filter(other => other != id)
}

pub fn Attempts.groups_of(self, ids: Set<Str>) -> Set<Size> {
  claim every index: Size {
    result.has(index) == any id in ids { @group_of.get(id) == index }
  }

  var indexes = Set<Size>()
  for id in ids {
    if @group_of.get(id) is some(index) { indexes.add(index) }
  }

  indexes
}
