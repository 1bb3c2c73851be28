// What's settled about each group by the time that a weaker kind is matched. A group is *anchored*
// if it has a stored entity or a value of a stronger single-valued kind, and otherwise
// it's *loose*.

import ./identifier { Identifier }
import ./policy { Kind }
import ./pool { Pool }
import ./round { Round }

// What a group holds of one single-valued kind.
type Held = nothing | one(Str) | several

fn combined(a: Held, b: Held) -> Held {
  if a is :nothing or a == b { b } else if b is :nothing { a } else { :several }
}

// Both `held` and `has_stored` are indexed by a group's label. `round` is what they sum up, and is
// only there for the claims.
type Column { kind: Str, held: List<Held> }

pub type Anchors {
  has_stored: List<Bool>,
  columns: List<Column>,
  pub readonly round: ProofOnly<Round>,
}
  claim every group, has_stored in @has_stored { has_stored == @round.has_stored(group) }
  claim every column in @columns { column.is_right(@round) }
  claim every each: Identifier {
    @round.is_anchor(each) == any column in @columns { column.kind == each.kind }
  }

// `labels` gives each member's group, as the position of one of that group's members.
pub fn Anchors.new(stronger: [Kind], pool: Pool, labels: [Size]) -> Anchors {
  from stronger, pool

  claim result.round == Round { stronger, pool, labels }

  var has_stored = List.filled(labels.size, false)
  for member, label in labels {
    if pool.is_stored(member) { has_stored[label] = true }
  }

  var columns = List<Column>()
  for kind in stronger {
    if kind.is_single_valued { columns.push(Column(kind.name, pool, labels)) }
  }

  Anchors { has_stored, columns, round: proof_only(Round { stronger, pool, labels }) }
}

fn Column.new(kind: Str, pool: Pool, labels: [Size]) -> Column {
  from kind, pool

  claim result.kind == kind
  claim every group, held in result.held {
    held.sums_up(kind, each => any member in 0..labels.size {
      labels[member] == group and pool.holds(member, each)
    })
  }

  var held = List.filled(labels.size, Held.nothing)
  for member, label in labels {
    for at, identifier in pool.members[member].identifiers {
      invariant every group in 0..held.size {
        held[group].sums_up(
          kind,
          each => (any done in 0..member { labels[done] == group and pool.holds(done, each) })
            or (group == label and pool.members[member].identifiers[..at].has(each)),
        )
      }

      if identifier.kind == kind { held[label] = combined(held[label], :one(identifier.value)) }
    }
  }

  Column { kind, held }
}

pub fn Anchors.is_anchored(self, group: Size) -> Bool {
  claim result == @round.is_anchored(group)

  @has_stored[group] or @columns.any(column => column.held[group] is not :nothing)
}

// Whether joining these groups would join two that are anchored.
pub fn Anchors.is_bridge(self, groups: [Size]) -> Bool {
  claim if groups.all_distinct(group => group) { result == @round.is_bridge(groups) }

  groups.count(group => @is_anchored(group)) > 1
}

// Whether joining these groups would put two values of a stronger single-valued kind together.
pub fn Anchors.have_mismatch(self, groups: [Size]) -> Bool {
  claim result == @round.have_mismatch(groups)

  @columns.any(column => column.held_by(groups, @round) is :several)
}

fn Column.held_by(self, groups: [Size], round: ProofOnly<Round>) -> Held {
  claim if @is_right(round) {
    result.sums_up(@kind, each => any group in groups { round.holds(group, each) })
  }

  var held = Held.nothing
  for group in groups { held = combined(held, @held[group]) }

  held
}

// Finds the strongest kind of which each of these groups has a value of its own, which shows that
// they're all different entities. Returns those identifiers, in the order of the groups.
pub fn Anchors.telling_apart(self, groups: [Size]) -> List<Identifier>? {
  claim if result is some(found) {
    found.size == groups.size and every at, identifier in found {
      @round.holds(groups[at], identifier)
        and (groups.size < 2 or @round.mismatch_on(groups, identifier))
    }
  }

  for column in @columns {
    var identifiers = Set<Identifier>()
    for at, group in groups {
      invariant identifiers.size <= at
      invariant if identifiers.size == at {
        every done, each in identifiers.keys() {
          each.kind == column.kind and @round.holds(groups[done], each)
        }
      }

      if column.held[group] is :one(value) { identifiers.add(Identifier(column.kind, value)) }
    }

    if identifiers.size == groups.size { return identifiers.keys() }
  }

  none
}

// Whether this is right about the identifiers of one kind that `is_held` accepts.
spec fn Held.sums_up(self, kind: Str, is_held: fn(Identifier) -> Bool) -> Bool {
  match self {
    :nothing => every each: Identifier { not (each.kind == kind and is_held(each)) }
    :one(value) => (any each: Identifier { each.kind == kind and is_held(each) })
      and every each: Identifier {
        if each.kind == kind and is_held(each) { each.value == value }
      }
    :several => any a: Identifier {
      a.kind == kind
        and is_held(a)
        and any b: Identifier { b.kind == kind and is_held(b) and a.value != b.value }
    }
  }
}

spec fn Column.is_right(self, round: Round) -> Bool {
  every group, held in @held { held.sums_up(@kind, each => round.holds(group, each)) }
}
