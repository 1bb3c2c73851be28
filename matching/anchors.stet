// What's settled about each group by the time that a weaker kind is matched. A group is *anchored*
// if it has a stored entity or a value of a stronger single-valued kind, and otherwise
// it's *loose*.

import ./identifier { Identifier }
import ./policy { Kind }
import ./pool { Pool }

// What a group holds of one single-valued kind.
type Held = nothing | one(Str) | several

fn combined(a: Held, b: Held) -> Held {
  if a is :nothing or a == b { b } else if b is :nothing { a } else { :several }
}

// Both `held` and `has_stored` are indexed by a group's label.
type Column { kind: Str, held: List<Held> }
pub type Anchors { has_stored: List<Bool>, columns: List<Column> }

// `labels` gives each member's group, as the position of one of that group's members.
pub fn Anchors.new(stronger: [Kind], pool: Pool, labels: [Size]) -> Anchors {
  from stronger, pool

  var has_stored = List.filled(labels.size, false)
  for member, label in labels {
    if pool.is_stored(member) { has_stored[label] = true }
  }

  var columns = List<Column>()
  for kind in stronger {
    if kind.is_single_valued { columns.push(Column(kind.name, pool, labels)) }
  }

  Anchors { has_stored, columns }
}

fn Column.new(kind: Str, pool: Pool, labels: [Size]) -> Column {
  from kind, pool

  var held = List.filled(labels.size, Held.nothing)
  for member, label in labels {
    for identifier in pool.members[member].identifiers {
      if identifier.kind == kind { held[label] = combined(held[label], :one(identifier.value)) }
    }
  }

  Column { kind, held }
}

pub fn Anchors.is_anchored(self, group: Size) -> Bool {
  @has_stored[group] or @columns.any(column => column.held[group] is not :nothing)
}

// Whether joining these groups would put two values of a stronger single-valued kind together.
pub fn Anchors.have_mismatch(self, groups: [Size]) -> Bool {
  @columns.any(column => {
    var held = Held.nothing
    for group in groups { held = combined(held, column.held[group]) }
    held is :several
  })
}

// Finds the strongest kind of which each of these groups has a value of its own, which shows that
// they're all different entities. Returns those identifiers, in the order of the groups.
pub fn Anchors.telling_apart(self, groups: [Size]) -> List<Identifier>? {
  for column in @columns {
    var identifiers = Set<Identifier>()
    for group in groups {
      if column.held[group] is :one(value) { identifiers.add(Identifier(column.kind, value)) }
    }

    if identifiers.size == groups.size { return identifiers.keys() }
  }

  none
}
