// Follows chains of identifiers, to find which members of a pool stand for one entity. The kinds
// are matched strongest first, and a group is never split. All the values of a kind are judged
// against the groups as the stronger kinds left them, so that no order decides between equals.

part linking_lemmas, linking_terms

import graph { UnionFind }
import ./anchors { Anchors }
import ./answer { Person }
import ./cutting { Cut }
import ./identifier { Identifier }
import ./policy { Policy }
import ./pool { Match, Pool }
import ./reach {
  dispute_has_grounds, has_grounds, is_contested, is_contested_by, is_outranked,
  rests_on_stronger_kinds,
}
import ./round {
  Round, is_grouping, overruled_group_differs, overruling_takes_a_mismatch, splits_no_group,
}
import ./ties { Tie }

// What an identifier that several members hold means for one group.
pub type Ruling =
  // All of its holders are in this group.
  | link
  // Other groups hold it too, and this stronger identifier tells this one from its rivals.
  | overruled(Identifier)
  // Other groups hold it too, and no one stronger kind shows that this one is none of them.
  | ambiguous
  // Its kind can be shared, so it's no proof either way.
  | shareable

pub data Finding { ruling: Ruling, evidence: Frozen<Match> }

// Each finding is filed under a member, and goes to whichever group that member ends up in. The
// policy and the pool are only here for the claims, and take no memory.
pub type Linker {
  pub readonly sets: UnionFind,
  pub readonly findings: List<(Size, Finding)> = [],
  pub readonly policy: ProofOnly<Policy>,
  pub readonly pool: ProofOnly<Pool>,
}
  claim every (member, finding) in @findings { @is_true(member, finding) }
  // Only links and placements hold a group together.
  claim every side: [Size] {
    if @no_link_crosses(side) { @no_group_crosses(side) }
  }
  claim @keeps_people_together()

pub fn Linker.new(policy: Policy, pool: Pool) -> Linker {
  claim result.is_for(policy, pool), result.has_settled(policy.kinds.size)
  claim result.has_grouped(policy.kinds.size)

  var linker = Linker {
    sets: groups_by_person(pool),
    policy: proof_only(policy),
    pool: proof_only(pool),
  }

  for rank, kind in policy.kinds {
    // The stronger kinds are finished, and nothing weaker has linked anyone.
    invariant linker.has_settled(rank), linker.has_grouped(rank), linker.has_only_matched(rank)

    spec before = linker
    if kind.can_be_shared {
      linker.note_shared(kind.name, pool)
    } else {
      linker.match_kind(rank, policy, pool)
    }

    proof links_decide_the_groups(before, linker, rank)
  }

  linker
}

// A person and the rows that are placed with them begin as one group.
fn groups_by_person(pool: Pool) -> UnionFind {
  claim has_joined_people(result, pool.members.size, pool)

  if pool.placements.people.is_empty() { return UnionFind() }

  var sets = UnionFind(), first_row_of = Map<Person, Size>()
  for member in 0..pool.members.size {
    invariant every person, first in first_row_of {
      first < member and pool.belongs_to(first, person)
    }

    invariant every row in 0..min(member, pool.batch_size) {
      every person: Person {
        if pool.belongs_to(row, person) { first_row_of.has(person) }
      }
    }

    invariant has_joined_people(sets, member, pool)

    person = pool.person_of(member) else continue
    if first_row_of.get(person) is some(first) {
      _ = sets.union(first, member)
    } else if not pool.is_stored(member) {
      first_row_of[person] = member
    }
  }

  sets
}

fn Linker.note_shared(edit self, kind: Str, pool: Pool) {
  proved require identical(@pool, pool)
  proved require every value: Identifier {
    if value.kind == kind { not @policy.links_by(value) }
  }

  claim @builds_on(old self), @has_same_links(old self)

  for overlap in pool.overlaps(kind) {
    for member in overlap.holders { @file(member, :shareable, overlap.evidence) }
  }
}

fn Linker.match_kind(edit self, rank: Size, policy: Policy, pool: Pool) {
  require rank < policy.kinds.size
  proved require @is_for(policy, pool),
    not policy.kinds[rank].can_be_shared,
    @has_only_matched(rank)

  claim @builds_on(old self), @is_round_after(old self, rank)
  claim every value: Identifier {
    if value.kind == policy.kinds[rank].name and pool.is_common(value) { @is_settled(value) }
  }

  labels = @sets.labels(pool.members.size)
  anchors = Anchors(policy.kinds[..rank], pool, labels)
  cut = Cut.of_kind(policy.kinds[rank].name, pool, labels, anchors)
  prove labels == @labels() and identical(anchors.round, @round(rank))
  proof round_rests_on_stronger_kinds(self, rank)

  prove every tie in cut.disputed {
    has_grounds(tie.evidence.identifier, anchors.round, policy)
      and is_outranked(tie.evidence.identifier, anchors.round, policy)
  } by {
    dispute_has_grounds(tie.evidence.identifier, anchors.round, policy)
  }

  @follow(cut, anchors)
}

fn Linker.follow(edit self, cut: Cut, anchors: Anchors) {
  proved require @is_in(anchors.round)
  proved require every tie in cut.linked {
    tie.is_real(anchors.round) and @policy.links_by(tie.evidence.identifier)
  }

  proved require every tie in cut.disputed {
    tie.is_real(anchors.round)
      and has_grounds(tie.evidence.identifier, anchors.round, @policy)
      and is_outranked(tie.evidence.identifier, anchors.round, @policy)
  }

  claim @builds_on(old self), @has_settled_ties(cut.linked), @has_settled_ties(cut.disputed)
  claim @has_added_links(cut.linked, old self)

  for at, tie in cut.linked {
    invariant @builds_on(old self), @has_added_links(cut.linked[..at], old self)
    invariant @has_settled_ties(cut.linked[..at])

    @link(tie, anchors.round)
  }

  for tie in cut.disputed { @dispute(tie, anchors) }
}

fn Linker.link(edit self, tie: Tie, round: ProofOnly<Round>) {
  proved require @is_in(round), tie.is_real(round), @policy.links_by(tie.evidence.identifier)
  claim @builds_on(old self),
    @is_settled(tie.evidence.identifier),
    @has_added_links([tie], old self)

  spec before = self
  prove every member in 0..@pool.members.size {
    is_with_any(@sets, member, tie.groups) == @group_offers(member, tie.evidence.identifier)
  }

  join_all(edit @sets, tie.groups)
  @findings.push((tie.groups[0], Finding { ruling: :link, evidence: tie.evidence }))
  proof reasons_to_part_last(before, self)
  prove every side: [Size] {
    if @no_link_crosses(side) { @no_group_crosses(side) }
  } by {
    prove before.no_link_crosses(side) and @pool.is_on_one_side(side, tie.evidence.identifier)
  }
}

fn join_all(edit sets: UnionFind, members: [Size]) {
  claim has_joined_just(sets, members, old sets)

  for at, member in members {
    invariant has_joined_just(sets, members[..at], old sets)

    _ = sets.union(members[0], member)
  }
}

fn Linker.dispute(edit self, tie: Tie, anchors: Anchors) {
  proved require @is_in(anchors.round), tie.is_real(anchors.round)
  proved require has_grounds(tie.evidence.identifier, anchors.round, @policy)
  proved require is_outranked(tie.evidence.identifier, anchors.round, @policy)
  claim @builds_on(old self), @is_settled(tie.evidence.identifier), @has_same_links(old self)

  rulings = rulings_on(tie, anchors)
  for at, (group, ruling) in rulings {
    invariant @builds_on(old self), @has_same_links(old self)
    invariant every (done, _) in rulings[..at] { @is_denied(done, tie.evidence.identifier) }
    invariant every (done, ruled) in rulings[..at] {
      if ruled is :ambiguous { @is_in_doubt(done, tie.evidence.identifier) }
    }

    @file(group, ruling, tie.evidence)
  }

  proof rulings_part_rightly(self, rulings, tie, anchors.round)
  prove every holder, label in anchors.round.labels {
    if @pool.offers(holder, tie.evidence.identifier) {
      tie.groups.has(label)
        and (holder < @pool.batch_size or anchors.round.has_person(label))
        and (@is_denied(holder, tie.evidence.identifier) or not is_ruled_on(rulings, label))
    }
  }
}

// Rules on a tie that can't be linked. A loose group could belong to either end of its bridge. An
// anchored one has only the other anchored groups for rivals, and keeps the value if it has none.
fn rulings_on(tie: Tie, anchors: Anchors) -> List<(Size, Ruling)> {
  proved require tie.is_real(anchors.round)

  claim every (group, ruling) in result {
    tie.groups.has(group)
      and (ruling is :ambiguous
        or (ruling is :overruled(stronger)
          and anchors.round.holds(group, stronger)
          and anchors.round.mismatch_on(tie.groups, stronger)))
  }

  // At most one group keeps the value, and only if none of the others has a person.
  claim every keeper in tie.groups {
    is_ruled_on(result, keeper) or every other in tie.groups {
      other == keeper or (is_ruled_on(result, other) and not anchors.round.has_person(other))
    }
  }

  claim parts_only_for_cause(result, tie.groups, anchors.round)

  told_apart = anchors.telling_apart(tie.groups, proof_only(tie.evidence.identifier))
  proof overruling_takes_a_mismatch(tie.groups, tie.evidence.identifier, anchors.round)
  prove every group in tie.groups {
    every other in tie.groups {
      if other != group
          and told_apart.has(group)
          and (told_apart.has(other) or anchors.round.has_person(other)) {
        anchors.round.differ(group, other)
      }
    }
  } by {
    overruled_group_differs(group, other, tie.evidence.identifier, anchors.round)
  }

  has_rivals = anchors.is_bridge(tie.groups)
  tie.groups.filter_map(group => {
    if told_apart.get(group) is some(own) { return (group, Ruling.overruled(own)) }
    if anchors.is_anchored(group) and not has_rivals { return none }
    (group, Ruling.ambiguous)
  })
}

fn Linker.file(edit self, member: Size, ruling: Ruling, evidence: Frozen<Match>) {
  proved require @is_true(member, Finding { ruling, evidence })
  claim @builds_on(old self), identical(@sets, old @sets)
  claim @findings == old @findings + [(member, Finding { ruling, evidence })]

  spec before = self
  @findings.push((member, Finding { ruling, evidence }))
  proof reasons_to_part_last(before, self)
}
