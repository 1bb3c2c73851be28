// What's settled about each group by the time that a weaker kind is matched. A group is *anchored*
// if it has a person, stored or new, or a value of a stronger single-valued kind, and otherwise
// it's *loose*.

part anchors_lemmas

import ./identifier { Identifier }
import ./policy { Kind }
import ./pool { Pool }
import ./round { Round, overruling_takes_a_mismatch }

// What the groups hold of one single-valued kind, by their labels. A group with no value has no
// entry.
type Column { held: Map<Size, Set<read Identifier>> = Map() }

// `has_person` is indexed by a group's label, and `columns` by a kind's name. `round` is what they
// sum up, and is only there for the claims.
pub type Anchors {
  stronger: [Kind],
  has_person: List<Bool>,
  columns: Map<Str, Column>,
  pub readonly round: ProofOnly<Round>,
}
  claim @stronger == @round.stronger
  claim every group, has_person in @has_person { has_person == @round.has_person(group) }
  claim every kind, column in @columns {
    column.sums_up(kind, (group, each) => @round.holds(group, each))
  }
  claim every each: Identifier { @round.is_anchor(each) == @columns.has(each.kind) }

// `labels` gives each member's group, as the position of one of that group's members.
pub fn Anchors.new(stronger: [Kind], pool: Pool, labels: [Size]) -> Anchors {
  from stronger, pool

  claim identical(result.round, Round { stronger, pool, labels })

  var has_person = List.filled(labels.size, false)
  for member, label in labels {
    if pool.is_stored_or_placed(member) { has_person[label] = true }
  }

  columns = columns_of(stronger, pool, labels)
  Anchors { stronger, has_person, columns, round: proof_only(Round { stronger, pool, labels }) }
}

// This runs for every kind, so it fills all the columns in one pass over the pool.
fn columns_of(stronger: [Kind], pool: Pool, labels: [Size]) -> Map<Str, Column> {
  from stronger, pool

  spec round = Round { stronger, pool, labels }

  claim every kind, column in result {
    column.sums_up(kind, (group, each) => round.holds(group, each))
  }

  claim every each: Identifier { round.is_anchor(each) == result.has(each.kind) }

  var columns = Map<Str, Column>()
  for rank, kind in stronger {
    invariant every _, column in columns { column.held.is_empty() }
    invariant every name: Text {
      columns.has(name)
        == any done in stronger[..rank] { done.name == name and done.is_single_valued }
    }

    if kind.is_single_valued { columns[kind.name] = Column {} }
  }

  for member, label in labels {
    spec before = columns
    add_to_columns(edit columns, label, pool.members[member].identifiers)
    proof one_more_member_is_summed_up(columns, before, member, round)
  }

  columns
}

fn add_to_columns(edit columns: Map<Str, Column>, label: Size, identifiers: [Identifier]) {
  from identifiers

  proved require every kind, column in columns {
    column.sums_up(kind, (group, each) => column.holds(group, each))
  }

  claim are_added(columns, old columns, label, identifiers)

  for at, identifier in identifiers {
    invariant are_added(columns, old columns, label, identifiers[..at])

    if edit columns.get(identifier.kind) is some(column) { column.add(label, identifier) }
  }
}

spec fn are_added(
  columns: Map<Str, Column>,
  before: Map<Str, Column>,
  label: Size,
  identifiers: [Identifier],
) -> Bool {
  (every kind: Text { columns.has(kind) == before.has(kind) }) and every kind, column in columns {
    before.get(kind) is some(earlier) and column.sums_up(kind, (group, each) => {
      earlier.holds(group, each) or (group == label and identifiers.has(each))
    })
  }
}

fn Column.add(edit self, group: Size, identifier: read Identifier) {
  from identifier

  claim every other: Size {
    @held.has(other) == ((old @held).has(other) or other == group) and every each: Identifier {
      @holds(other, each)
        == ((old self).holds(other, each) or (other == group and each == identifier))
    }
  }

  @held.get_or_insert(group, Set()).add(identifier)
}

pub fn Anchors.is_anchored(self, group: Size) -> Bool {
  claim result == @round.is_anchored(group)

  @has_person[group] or @columns.any((_, column) => column.held.has(group))
}

// Whether joining these groups would join two that are anchored.
pub fn Anchors.is_bridge(self, groups: [Size]) -> Bool {
  claim if groups.all_distinct(group => group) { result == @round.is_bridge(groups) }

  groups.count(group => @is_anchored(group)) > 1
}

// Whether joining these groups would put two values of a stronger single-valued kind together.
pub fn Anchors.have_mismatch(self, groups: [Size]) -> Bool {
  claim result == @round.have_mismatch(groups)

  @columns.any((_, column) => column.has_two_values(groups))
}

fn Column.has_two_values(self, groups: [Size]) -> Bool {
  claim result == any a: Identifier {
    @any_holds(groups, a) and any b: Identifier { a != b and @any_holds(groups, b) }
  }

  // A group with thousands of values may end thousands of chains, so stop at the second.
  var first: (read Identifier)? = none
  for at, group in groups {
    invariant every each: Identifier { (first == each) == @any_holds(groups[..at], each) }

    held = @held.get(group) else continue
    for value in held {
      invariant every each: Identifier {
        (first == each)
          == (@any_holds(groups[..at], each) or (held.has(each) and not _rest.has(each)))
      }

      if first is some(seen) and seen != value { return true }
      first = value
    }
  }

  false
}

// Finds those of a value's holders that it's overruled for, each with its strongest identifier that
// tells it from its rivals.
pub fn Anchors.telling_apart(
  self,
  holders: [Size],
  value: ProofOnly<Identifier>,
) -> Map<Size, Identifier> {
  proved require @round.are_holders(holders, value)

  claim every group, own in result { @round.is_overruled_by(own, group, value) }
  claim every group: Size { result.has(group) == @round.is_overruled(group, value) }

  proof overruling_takes_a_mismatch(holders, value, @round)
  if holders.size < 2 or not @have_mismatch(holders) { return Map() }

  // A holder is passed over until the first kind that it has a value of, unless it has a person.
  var rivals = Set.of(holders.filter(group => @has_person[group]))
  var found = Map<Size, Identifier>()
  for rank, kind in @stronger {
    invariant every group: Size {
      rivals.has(group) == (holders.has(group) and not @round.is_passed_over(group, rank))
    }

    invariant every group, own in found { @round.is_overruled_by(own, group, value) }
    invariant every done in 0..rank {
      every group: Size {
        every own: Identifier {
          if @round.sets_apart(done, own, group, value) { found.has(group) }
        }
      }
    }

    if not kind.is_single_valued { continue }
    column = @columns[kind.name]
    prove every group: Size { column.held.has(group) == @round.has_kind(group, kind.name) }
    spec before = rivals
    rivals.extend(holders.filter(group => column.held.has(group)))
    prove every group: Size {
      rivals.has(group) == (before.has(group) or (holders.has(group) and column.held.has(group)))
    }

    prove every group: Size { rivals.keys().has(group) == rivals.has(group) }
    proof column_settles_its_rank(column, rank, rivals.keys(), value, @round)
    if rivals.size > 1 { add_new(edit found, column.sole_holders(rivals.keys())) }
  }

  found
}

// A group that was found already keeps its stronger identifier.
fn add_new(edit found: Map<Size, Identifier>, sole_holders: Map<read Identifier, Size>) {
  claim every group, own in found {
    (old found).get(group) == own or sole_holders.get(own) == group
  }

  claim every group: Size {
    if (old found).has(group) or any _, holder in sole_holders { holder == group } {
      found.has(group)
    }
  }

  for own, group in sole_holders { _ = found.get_or_insert(group, own) }
}

// Finds each value that sets one of these groups apart from the rest, and that group.
fn Column.sole_holders(self, groups: [Size]) -> Map<read Identifier, Size> {
  claim every own: Identifier {
    every group: Size {
      (result.get(own) == group) == @sets_apart(own, group, groups)
    }
  }

  if not groups.all(group => @held.has(group)) { return Map() }

  var holders = @only_values(groups)
  spec first = holders

  // A group with thousands of values may be in thousands of ties, so don't loop over its own.
  candidates = Set.of(holders.keys())
  for at, group in groups {
    invariant every own: Identifier {
      every holder: Size {
        (holders.get(own) == holder)
          == (first.get(own) == holder
            and every other in groups[..at] { other == holder or not @holds(other, own) })
      }
    }

    drop_rivals(edit holders, group, candidates.intersection(@held[group]))
  }

  holders
}

// Drops each of a group's values that another group was taken to be the sole holder of.
fn drop_rivals(
  edit holders: Map<read Identifier, Size>,
  group: Size,
  values: Set<read Identifier>,
) {
  claim every own: Identifier {
    every holder: Size {
      (holders.get(own) == holder)
        == ((old holders).get(own) == holder and (holder == group or not values.has(own)))
    }
  }

  for value in values {
    invariant every own: Identifier {
      every holder: Size {
        (holders.get(own) == holder)
          == ((old holders).get(own) == holder
            and (holder == group or not values.has(own) or _rest.has(own)))
      }
    }

    if holders.get(value) != group { _ = holders.swap_remove(value) }
  }
}

// Finds each value that's the only one of any of these groups, and one such group.
fn Column.only_values(self, groups: [Size]) -> Map<read Identifier, Size> {
  claim every own, group in result { groups.has(group) and @holds_only(group, own) }
  claim every group in groups {
    every own: Identifier {
      if @holds_only(group, own) { result.has(own) }
    }
  }

  var holders = Map<read Identifier, Size>()
  for group in groups {
    if @held.get(group) is some(held) and held.size == 1 { holders[held.keys()[0]] = group }
  }

  holders
}

spec fn Column.sets_apart(self, own: Identifier, group: Size, groups: [Size]) -> Bool {
  groups.has(group) and @holds_only(group, own) and every other in groups {
    @held.has(other) and (other == group or not @holds(other, own))
  }
}

spec fn Column.holds_only(self, group: Size, own: Identifier) -> Bool {
  every each: Identifier { @holds(group, each) == (each == own) }
}

spec fn Column.holds(self, group: Size, identifier: Identifier) -> Bool {
  @held.get(group) is some(held) and held.has(identifier)
}

spec fn Column.any_holds(self, groups: [Size], identifier: Identifier) -> Bool {
  any group in groups { @holds(group, identifier) }
}

// Whether this has just the identifiers of one kind that `is_held` gives each group.
spec fn Column.sums_up(self, kind: Str, is_held: fn(Size, Identifier) -> Bool) -> Bool {
  every group: Size {
    (every each: Identifier {
      @holds(group, each) == (each.kind == kind and is_held(group, each))
    }) and @held.has(group) == any each: Identifier { @holds(group, each) }
  }
}

// Whether these have just what the first `count` members hold.
spec fn sum_up_members(columns: Map<Str, Column>, count: Size, round: Round) -> Bool {
  count <= round.labels.size and every kind, column in columns {
    column.sums_up(kind, (group, each) => {
      any member in 0..count {
        round.labels[member] == group and round.pool.holds(member, each)
      }
    })
  }
}
