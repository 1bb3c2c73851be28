// The terms for what's claimed of a Linker.

part of linking

pub spec fn Linker.is_for(self, policy: Policy, pool: Pool) -> Bool {
  identical(@policy, policy) and identical(@pool, pool)
}

pub spec fn Linker.are_together(self, a: Int, b: Int) -> Bool {
  @sets.smallest_in_set(a) == @sets.smallest_in_set(b)
}

pub spec fn Linker.keeps_people_together(self) -> Bool {
  every a: Size {
    every b: Size {
      if @pool.begin_together(a, b) { @are_together(a, b) }
    }
  }
}

pub spec fn Linker.labels(self) -> List<Size> {
  opaque

  claim result.size == @pool.members.size
  claim every member, label in result {
    label == @sets.smallest_in_set(member) and 0 <= label <= member
  }

  range_list(0, @pool.members.size).map(member => @sets.smallest_in_set(member))
}

// Whether the groups are just those that the strongest `count` kinds call for.
pub spec fn Linker.has_grouped(self, count: Size) -> Bool {
  opaque
  count <= @policy.kinds.size and is_grouping(@labels(), @policy.kinds[..count], @pool)
}

spec fn Linker.round(self, rank: Size) -> Round {
  Round { stronger: @policy.kinds.first_items(rank), pool: @pool, labels: @labels() }
}

// Whether this has added just the links that the kind of this rank calls for.
spec fn Linker.is_round_after(self, earlier: Linker, rank: Size) -> Bool {
  rank < @policy.kinds.size and every value: Identifier {
    @has_link(value)
      == (earlier.has_link(value) or earlier.round(rank).links(@policy.kinds[rank], value))
  }
}

pub spec fn Linker.group_holds(self, member: Int, value: Identifier) -> Bool {
  any holder in 0..@pool.members.size {
    @pool.holds(holder, value) and @are_together(holder, member)
  }
}

pub spec fn Linker.group_offers(self, member: Int, value: Identifier) -> Bool {
  any holder in 0..@pool.members.size {
    @pool.offers(holder, value) and @are_together(holder, member)
  }
}

// Whether a finding is true of this member's group.
pub spec fn Linker.is_true(self, member: Int, finding: Finding) -> Bool {
  value = finding.evidence.identifier
  @pool.is_match(finding.evidence) and @group_offers(member, value) and match finding.ruling {
    :link => @policy.links_by(value) and every holder in 0..@pool.members.size {
      if @pool.offers(holder, value) { @are_together(holder, member) }
    }
    :overruled(stronger) =>
      @group_holds(member, stronger) and is_contested_by(value, stronger, @policy, @pool)
    :ambiguous => is_contested(value, @policy, @pool)
    :shareable => not @policy.links_by(value)
  }
}

// A *side* is any set of members. That no group crosses one unless a link does is a way to say that
// there's a path of links between any two members of a group. A placement counts as a link here.
pub spec fn Linker.no_link_crosses(self, side: [Size]) -> Bool {
  @pool.splits_no_person(side) and every value: Identifier {
    if @has_link(value) { @pool.is_on_one_side(side, value) }
  }
}

pub spec fn Linker.has_link(self, value: Identifier) -> Bool {
  any (_, finding) in @findings {
    finding.ruling is :link and finding.evidence.identifier == value
  }
}

spec fn Linker.has_same_links(self, earlier: Linker) -> Bool {
  identical(@sets, earlier.sets)
    and every value: Identifier { @has_link(value) == earlier.has_link(value) }
}

spec fn Linker.has_added_links(self, ties: [Tie], earlier: Linker) -> Bool {
  every value: Identifier {
    @has_link(value)
      == (earlier.has_link(value) or any tie in ties { tie.evidence.identifier == value })
  }
}

// Whether each link is a match of one of the strongest `count` kinds.
spec fn Linker.has_only_matched(self, count: Int) -> Bool {
  every value: Identifier {
    if @has_link(value) {
      @policy.links_by(value) and @policy.rank_of(value) < count and @pool.is_common(value)
    }
  }
}

pub spec fn Linker.no_group_crosses(self, side: [Size]) -> Bool {
  every a in 0..@pool.members.size {
    every b in 0..@pool.members.size {
      if @are_together(a, b) { side.has(a) == side.has(b) }
    }
  }
}

pub spec fn Finding.denies(self, value: Identifier) -> Bool {
  @evidence.identifier == value and (@ruling is :overruled(_) or @ruling is :ambiguous)
}

pub spec fn Linker.is_denied(self, member: Int, value: Identifier) -> Bool {
  any (other, finding) in @findings { finding.denies(value) and @are_together(other, member) }
}

pub spec fn Linker.is_in_doubt(self, member: Int, value: Identifier) -> Bool {
  any (other, finding) in @findings {
    finding.evidence.identifier == value
      and finding.ruling is :ambiguous
      and @are_together(other, member)
  }
}

// Whether two members' groups mismatch on a kind that's stronger than this value's.
pub spec fn Linker.differ_above(self, member: Int, other: Int, value: Identifier) -> Bool {
  any own: Identifier {
    @group_holds(member, own)
      and @policy.rank_of(own) < @policy.rank_of(value)
      and any theirs: Identifier {
        @policy.is_mismatch(own, theirs) and @group_holds(other, theirs)
      }
  }
}

// Whether a holder of this value may be kept apart from another: it's in doubt, they differ, or the
// other is a batch record that's in doubt.
pub spec fn Linker.may_part(self, holder: Int, other: Int, value: Identifier) -> Bool {
  opaque
  @is_in_doubt(holder, value)
    or @differ_above(holder, other, value)
    or (other < @pool.batch_size and @is_in_doubt(other, value))
}

// Whether a holder can only be given this value if those outside its group are denied it, and don't
// have it stored already. There's also a reason for their being outside it.
pub spec fn Linker.is_settled(self, value: Identifier) -> Bool {
  every holder in 0..@pool.members.size {
    every other in 0..@pool.members.size {
      if @pool.offers(holder, value)
          and @pool.offers(other, value)
          and not @are_together(holder, other) {
        (@is_denied(holder, value) or (other < @pool.batch_size and @is_denied(other, value)))
          and @may_part(holder, other, value)
      }
    }
  }
}

spec fn Linker.has_settled_ties(self, ties: [Tie]) -> Bool {
  every tie in ties { @is_settled(tie.evidence.identifier) }
}

// Whether the values of the strongest `count` kinds are all settled.
pub spec fn Linker.has_settled(self, count: Int) -> Bool {
  every rank, kind in @policy.kinds {
    every value: Identifier {
      if rank < count
          and not kind.can_be_shared
          and value.kind == kind.name
          and @pool.is_common(value) {
        @is_settled(value)
      }
    }
  }
}

spec fn Linker.builds_on(self, earlier: Linker) -> Bool {
  @is_for(earlier.policy, earlier.pool)
    and (every a: Size {
      every b: Size {
        if earlier.are_together(a, b) { @are_together(a, b) }
      }
    })
    and every value: Identifier {
      if earlier.is_settled(value) { @is_settled(value) }
    }
}

// Whether this has kept together the groups that a round began with.
spec fn Linker.is_in(self, round: Round) -> Bool {
  identical(round.pool, @pool)
    and round.labels.size == @pool.members.size
    and every member, label in round.labels { @are_together(member, label) }
}

spec fn is_ruled_on(rulings: [(Size, Ruling)], group: Size) -> Bool {
  any (each, _) in rulings { each == group }
}

// Whether a group only goes ahead of those that it differs from, and of rows that are in doubt.
spec fn parts_only_for_cause(rulings: [(Size, Ruling)], groups: [Size], round: Round) -> Bool {
  every group in groups {
    every other in groups {
      other == group
        or rulings.has((group, :ambiguous))
        or round.differ(group, other)
        or (not round.has_person(other) and rulings.has((other, :ambiguous)))
    }
  }
}

// Whether the sets that these members were in have become one, and no others have changed.
spec fn has_joined_just(sets: UnionFind, members: [Size], before: UnionFind) -> Bool {
  every a: Size {
    every b: Size {
      (sets.smallest_in_set(a) == sets.smallest_in_set(b))
        == (before.smallest_in_set(a) == before.smallest_in_set(b)
          or (is_with_any(before, a, members) and is_with_any(before, b, members)))
    }
  }
}

spec fn is_with_any(sets: UnionFind, member: Int, others: [Size]) -> Bool {
  any other in others { sets.smallest_in_set(other) == sets.smallest_in_set(member) }
}

// Whether just those members before `end` that belong to one person are in one set.
spec fn has_joined_people(sets: UnionFind, end: Int, pool: Pool) -> Bool {
  every a: Size {
    every b: Size {
      (sets.smallest_in_set(a) == sets.smallest_in_set(b))
        == (a == b or (a < end and b < end and pool.begin_together(a, b)))
    }
  }
}
