// The terms for what's claimed of matching one kind. They mention no order of records or values.
//
// A *side* is any set of groups or members. A chain is the smallest side that no value leads out
// of, so what every such side holds is what the chain holds. That saves the proofs from naming
// paths.

import ./identifier { Identifier }
import ./policy { Kind }
import ./pool { Pool }

// The groups as the stronger kinds left them. `labels` gives each member's group.
pub spec data Round { stronger: List<Kind>, pool: Pool, labels: List<Size> }

pub spec fn Round.holds(self, group: Int, identifier: Identifier) -> Bool {
  any member in 0..@labels.size { @labels[member] == group and @pool.holds(member, identifier) }
}

// A round's *holders* of a value are the groups that can be matched by it.
pub spec fn Round.offers(self, group: Int, identifier: Identifier) -> Bool {
  any member in 0..@labels.size {
    @labels[member] == group and @pool.offers(member, identifier)
  }
}

pub spec fn Round.has_person(self, group: Int) -> Bool {
  any member in 0..@labels.size { @labels[member] == group and @pool.has_person(member) }
}

pub spec fn Round.is_anchor(self, identifier: Identifier) -> Bool {
  any kind in @stronger { kind.name == identifier.kind and kind.is_single_valued }
}

pub spec fn Round.is_anchored(self, group: Int) -> Bool {
  opaque
  @has_person(group) or any each: Identifier { @is_anchor(each) and @holds(group, each) }
}

// Whether these groups hold this stronger single value, and another of its kind.
pub spec fn Round.mismatch_on(self, groups: [Size], identifier: Identifier) -> Bool {
  @is_anchor(identifier)
    and (any group in groups { @holds(group, identifier) })
    and any other: Identifier {
      other.kind == identifier.kind
        and other.value != identifier.value
        and any group in groups { @holds(group, other) }
    }
}

pub spec fn Round.have_mismatch(self, groups: [Size]) -> Bool {
  any identifier: Identifier { @mismatch_on(groups, identifier) }
}

pub spec fn Round.has_kind(self, group: Int, kind: Str) -> Bool {
  any each: Identifier { each.kind == kind and @holds(group, each) }
}

// Whether a group has no person, and no single value of the strongest `count` kinds.
pub spec fn Round.is_passed_over(self, group: Int, count: Int) -> Bool {
  opaque
  not @has_person(group) and every rank, kind in @stronger {
    if rank < count and kind.is_single_valued { not @has_kind(group, kind.name) }
  }
}

// Whether `own` is a holder's only value of the single-valued kind of this rank, another holder has
// that kind, and each of the others either has only other values of it or is passed over.
pub spec fn Round.sets_apart(
  self,
  rank: Int,
  own: Identifier,
  group: Size,
  value: Identifier,
) -> Bool {
  opaque
  0 <= rank < @stronger.size
    and @stronger[rank].is_single_valued
    and @stronger[rank].name == own.kind
    and @offers(group, value)
    and (every each: Identifier {
      (each.kind == own.kind and @holds(group, each)) == (each == own)
    })
    and (any rival: Size {
      rival != group and @offers(rival, value) and @has_kind(rival, own.kind)
    })
    and every rival: Size {
      if rival != group and @offers(rival, value) and not @is_passed_over(rival, rank + 1) {
        @has_kind(rival, own.kind) and not @holds(rival, own)
      }
    }
}

pub spec fn Round.is_overruled_by(self, own: Identifier, group: Size, value: Identifier) -> Bool {
  any rank in 0..@stronger.size { @sets_apart(rank, own, group, value) }
}

pub spec fn Round.is_overruled(self, group: Size, value: Identifier) -> Bool {
  opaque
  any own: Identifier { @is_overruled_by(own, group, value) }
}

pub spec fn Round.are_holders(self, groups: [Size], value: Identifier) -> Bool {
  every group: Size { groups.has(group) == @offers(group, value) }
}

// So a value that's overruled for anyone is disputed, wherever its chain goes on to.
pub proof fn overruling_takes_a_mismatch(holders: [Size], value: Identifier, round: Round) {
  require round.are_holders(holders, value)

  claim every group: Size {
    every own: Identifier {
      if round.is_overruled_by(own, group, value) {
        round.holds(group, own) and round.mismatch_on(holders, own)
      }
    }
  }

  claim every group: Size {
    if round.is_overruled(group, value) {
      holders.size > 1 and round.is_anchored(group) and round.have_mismatch(holders)
    }
  }
}

// Whether two groups mismatch on a stronger kind.
pub spec fn Round.differ(self, group: Size, other: Size) -> Bool {
  opaque
  any own: Identifier {
    @is_anchor(own) and @holds(group, own) and any theirs: Identifier {
      theirs.kind == own.kind and theirs.value != own.value and @holds(other, theirs)
    }
  }
}

// Two groups can't each pass over the other, since one's kind is at least as strong as the other's.
pub proof fn overruled_group_differs(group: Size, other: Size, value: Identifier, round: Round) {
  require round.is_overruled(group, value), round.offers(other, value), other != group
  require round.has_person(other) or round.is_overruled(other, value)

  claim round.differ(group, other)

  // Each of the two either passes over the other, or differs from it.
  prove every rank in 0..round.stronger.size {
    every own: Identifier {
      if round.sets_apart(rank, own, group, value) {
        round.holds(group, own)
          and not round.is_passed_over(group, rank + 1)
          and (round.is_passed_over(other, rank + 1) or round.differ(group, other))
      }
    }
  }

  prove every rank in 0..round.stronger.size {
    every own: Identifier {
      if round.sets_apart(rank, own, other, value) {
        round.holds(other, own)
          and not round.is_passed_over(other, rank + 1)
          and (round.is_passed_over(group, rank + 1) or round.differ(group, other))
      }
    }
  }
}

pub spec fn Round.is_bridge(self, groups: [Size]) -> Bool {
  any a in groups {
    @is_anchored(a) and any b in groups { a != b and @is_anchored(b) }
  }
}

pub spec fn Round.encloses(self, side: [Size], value: Identifier) -> Bool {
  every group: Size {
    if @offers(group, value) { side.has(group) }
  }
}

// Whether a chain goes on from a group by this value.
pub spec fn Round.goes_on(self, group: Size, value: Identifier) -> Bool {
  opaque
  @offers(group, value) and not @is_overruled(group, value)
}

// Whether `side` has the holders of `start`, and all the groups that values of its kind lead on to.
pub spec fn Round.has_all_reached(
  self,
  side: [Size],
  start: Identifier,
  stops_at_anchors: Bool,
) -> Bool {
  @encloses(side, start) and every value: Identifier {
    every group in side {
      if value.kind == start.kind
          and @pool.is_common(value)
          and @goes_on(group, value)
          and not (stops_at_anchors and @is_anchored(group)) {
        @encloses(side, value)
      }
    }
  }
}

// Whether a value mustn't link its holders: its chain has a stronger mismatch, and its piece of
// that chain runs between two anchored groups.
pub spec fn Round.disputes(self, value: Identifier) -> Bool {
  opaque
  (any a: Size {
    @offers(a, value) and any b: Size { a != b and @offers(b, value) }
  })
    and (every side: [Size] {
      if @has_all_reached(side, value, stops_at_anchors: false) { @have_mismatch(side) }
    })
    and every side: [Size] {
      if @has_all_reached(side, value, stops_at_anchors: true) { @is_bridge(side) }
    }
}

pub spec fn Round.links(self, kind: Kind, value: Identifier) -> Bool {
  value.kind == kind.name
    and not kind.can_be_shared
    and @pool.is_common(value)
    and not @disputes(value)
}

// Whether `labels` has this round's groups, joined by its links and by nothing else.
pub spec fn Round.ends_with(self, kind: Kind, labels: [Size]) -> Bool {
  opaque
  every side: [Size] {
    splits_no_group(side, labels)
      == (splits_no_group(side, @labels) and every value: Identifier {
        if @links(kind, value) { @pool.is_on_one_side(side, value) }
      })
  }
}

pub spec fn splits_no_group(side: [Size], labels: [Size]) -> Bool {
  every a in 0..labels.size {
    every b in 0..labels.size {
      if labels[a] == labels[b] { side.has(a) == side.has(b) }
    }
  }
}

pub spec fn is_grouped_by_person(labels: [Size], pool: Pool) -> Bool {
  every a in 0..labels.size {
    every b in 0..labels.size { (labels[a] == labels[b]) == pool.begin_together(a, b) }
  }
}

// Whether these are the groups that a round for each of these kinds leads to.
pub spec fn is_grouping(labels: [Size], kinds: [Kind], pool: Pool) -> Bool {
  decreases kinds.size

  if labels.size != pool.members.size or any label in labels { label >= labels.size } {
    return false
  }

  weakest = kinds.last() else return is_grouped_by_person(labels, pool)
  stronger = kinds[..kinds.size - 1]
  any before: [Size] {
    is_grouping(before, stronger, pool)
      and Round { stronger, pool, labels: before }.ends_with(weakest, labels)
  }
}
