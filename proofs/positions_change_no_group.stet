// Rule 3. Why two pools that differ only in their members' names and positions are grouped alike.

import ../matching/identifier { Identifier }
import ../matching/policy { Kind }
import ../matching/pool { Pool }
import ../matching/record { Name }
import ../matching/round { Round, is_grouping, splits_no_group }
import ./links_are_right { members_where }

// The member that's called `names[at]` in `pool` is called `new_names[at]` in `new_pool`.
pub spec data Renaming { pool: Pool, names: List<Name>, new_pool: Pool, new_names: List<Name> }

pub spec fn Renaming.pairs(self, member: Int, moved: Int) -> Bool {
  opaque

  claim if result {
    0 <= member < @pool.members.size and 0 <= moved < @new_pool.members.size
  }

  any at in 0..min(@names.size, @new_names.size) {
    @pool.is_named(member, @names[at]) and @new_pool.is_named(moved, @new_names[at])
  }
}

// Whether this pairs the members one to one, each with one that's just like it. None is placed.
pub spec fn Renaming.is_faithful(self) -> Bool {
  @pool.placements.is_empty()
    and @new_pool.placements.is_empty()
    and (every member in 0..@pool.members.size {
      any moved: Size { @pairs(member, moved) }
    })
    and (every moved in 0..@new_pool.members.size {
      any member: Size { @pairs(member, moved) }
    })
    and every member: Size {
      every moved: Size {
        if @pairs(member, moved) {
          (member < @pool.batch_size) == (moved < @new_pool.batch_size)
            and (every value: Identifier {
              @pool.holds(member, value) == @new_pool.holds(moved, value)
            })
            and every a: Size {
              every b: Size {
                if @pairs(a, b) { (a == member) == (b == moved) }
              }
            }
        }
      }
    }
}

pub spec fn Renaming.keeps_groups(self, labels: [Size], new_labels: [Size]) -> Bool {
  labels.size == @pool.members.size
    and new_labels.size == @new_pool.members.size
    and every a in 0..labels.size {
      every new_a in 0..new_labels.size {
        if @pairs(a, new_a) {
          every b in 0..labels.size {
            every new_b in 0..new_labels.size {
              if @pairs(b, new_b) {
                (labels[a] == labels[b]) == (new_labels[new_a] == new_labels[new_b])
              }
            }
          }
        }
      }
    }
}

spec fn Renaming.turns(self, round: Round, new_round: Round) -> Bool {
  @is_faithful()
    and identical(round.pool, @pool)
    and identical(new_round.pool, @new_pool)
    and round.stronger == new_round.stronger
    and @keeps_groups(round.labels, new_round.labels)
    and (every label in round.labels { label < round.labels.size })
    and every label in new_round.labels { label < new_round.labels.size }
}

spec fn Renaming.undone(self) -> Renaming {
  Renaming { pool: @new_pool, names: @new_names, new_pool: @pool, new_names: @names }
}

pub proof fn groupings_agree(
  renaming: Renaming,
  kinds: [Kind],
  labels: [Size],
  new_labels: [Size],
) {
  require renaming.is_faithful()
  require is_grouping(labels, kinds, renaming.pool),
    is_grouping(new_labels, kinds, renaming.new_pool)
  decreases kinds.size

  claim renaming.keeps_groups(labels, new_labels)

  if kinds.last() is some(weakest) {
    spec stronger = kinds[..kinds.size - 1]
    prove every before: [Size] {
      every new_before: [Size] {
        if is_grouping(before, stronger, renaming.pool)
            and is_grouping(new_before, stronger, renaming.new_pool)
            and Round { stronger, pool: renaming.pool, labels: before }.ends_with(weakest, labels)
            and Round { stronger, pool: renaming.new_pool, labels: new_before }.ends_with(
              weakest, new_labels,
            ) {
          renaming.keeps_groups(labels, new_labels)
        }
      }
    } by {
      groupings_agree(renaming, stronger, before, new_before)
      spec round = Round { stronger, pool: renaming.pool, labels: before }
      spec new_round = Round { stronger, pool: renaming.new_pool, labels: new_before }
      rounds_agree(renaming, round, new_round, weakest, labels, new_labels)
    }
  }
}

proof fn rounds_agree(
  renaming: Renaming,
  round: Round,
  new_round: Round,
  kind: Kind,
  labels: [Size],
  new_labels: [Size],
) {
  require renaming.turns(round, new_round)
  require labels.size == round.labels.size, new_labels.size == new_round.labels.size
  require round.ends_with(kind, labels), new_round.ends_with(kind, new_labels)

  claim renaming.keeps_groups(labels, new_labels)

  spec undone = renaming.undone()
  prove every a: Size {
    every b: Size { renaming.pairs(a, b) == undone.pairs(b, a) }
  }

  prove undone.turns(new_round, round)
  prove every value: Identifier { round.links(kind, value) == new_round.links(kind, value) } by {
    dispute_carries_over(renaming, round, new_round, value)
    dispute_carries_over(undone, new_round, round, value)
  }

  joins_carry_over(renaming, round, new_round, kind, labels, new_labels)
  joins_carry_over(undone, new_round, round, kind, new_labels, labels)
}

proof fn dispute_carries_over(
  renaming: Renaming,
  round: Round,
  new_round: Round,
  value: Identifier,
) {
  require renaming.turns(round, new_round)

  claim if round.pool.is_common(value) { new_round.pool.is_common(value) }
  claim if round.disputes(value) { new_round.disputes(value) }

  spec twins = Twins { renaming, round, new_round }
  groups_are_paired(twins)
  twins_dispute_alike(twins, value)
}

// The same round in each pool.
spec data Twins { renaming: Renaming, round: Round, new_round: Round }

spec fn Twins.pairs(self, group: Size, new_group: Size) -> Bool {
  opaque
  any member, label in @round.labels {
    any moved, new_label in @new_round.labels {
      @renaming.pairs(member, moved) and label == group and new_label == new_group
    }
  }
}

spec fn sets_nothing_aside(round: Round) -> Bool {
  every group: Size {
    every value: Identifier { round.offers(group, value) == round.holds(group, value) }
  }
}

spec fn Twins.are_alike(self) -> Bool {
  @round.stronger == @new_round.stronger
    and sets_nothing_aside(@round)
    and sets_nothing_aside(@new_round)
    and (every value: Identifier {
      if @round.pool.is_common(value) { @new_round.pool.is_common(value) }
    })
    and (every group: Size {
      every value: Identifier {
        if @round.holds(group, value) {
          any twin: Size { @pairs(group, twin) }
        }
      }
    })
    and (every twin: Size {
      every value: Identifier {
        if @new_round.holds(twin, value) {
          any group: Size { @pairs(group, twin) }
        }
      }
    })
    and every group: Size {
      every twin: Size {
        if @pairs(group, twin) { @are_alike_in(group, twin) }
      }
    }
}

spec fn Twins.are_alike_in(self, group: Size, twin: Size) -> Bool {
  group < @round.pool.members.size
    and @round.has_person(group) == @new_round.has_person(twin)
    and @round.is_anchored(group) == @new_round.is_anchored(twin)
    and (every value: Identifier { @round.holds(group, value) == @new_round.holds(twin, value) })
    and every other: Size {
      (other == group or not @pairs(other, twin)) and (other == twin or not @pairs(group, other))
    }
}

proof fn groups_are_paired(twins: Twins) {
  require twins.renaming.turns(twins.round, twins.new_round)

  claim twins.are_alike()

  prove every member, group in twins.round.labels {
    every moved, twin in twins.new_round.labels {
      if twins.renaming.pairs(member, moved) { twins.are_alike_in(group, twin) }
    }
  } by {
    paired_groups_are_alike(twins, member, moved)
  }

  matches_carry_over(twins.renaming)
  each_group_has_a_twin(twins)
}

proof fn matches_carry_over(renaming: Renaming) {
  require renaming.is_faithful()

  claim every value: Identifier {
    if renaming.pool.is_common(value) { renaming.new_pool.is_common(value) }
  }
}

proof fn each_group_has_a_twin(twins: Twins) {
  require twins.renaming.turns(twins.round, twins.new_round)

  claim every group in twins.round.labels {
    any twin: Size { twins.pairs(group, twin) }
  }

  claim every twin in twins.new_round.labels {
    any group: Size { twins.pairs(group, twin) }
  }

  prove every member: Size {
    every moved: Size {
      if twins.renaming.pairs(member, moved) {
        twins.pairs(twins.round.labels[member], twins.new_round.labels[moved])
      }
    }
  }
}

proof fn paired_groups_are_alike(twins: Twins, member: Int, moved: Int) {
  require twins.renaming.turns(twins.round, twins.new_round), twins.renaming.pairs(member, moved)

  spec group = twins.round.labels[member]
  spec twin = twins.new_round.labels[moved]
  claim twins.are_alike_in(group, twin)

  prove every a, label in twins.round.labels {
    if label == group {
      any b, new_label in twins.new_round.labels {
        twins.renaming.pairs(a, b) and new_label == twin
      }
    }
  }

  prove every b, new_label in twins.new_round.labels {
    if new_label == twin {
      any a, label in twins.round.labels { twins.renaming.pairs(a, b) and label == group }
    }
  }

  prove every value: Identifier {
    twins.round.holds(group, value) == twins.new_round.holds(twin, value)
  }
}

proof fn twins_dispute_alike(twins: Twins, value: Identifier) {
  require twins.are_alike()

  spec round = twins.round
  spec new_round = twins.new_round
  claim if round.disputes(value) { new_round.disputes(value) } by {
    prove every new_side: [Size] {
      every stops: Bool {
        if new_round.has_all_reached(new_side, value, stops) {
          if stops { new_round.is_bridge(new_side) } else { new_round.have_mismatch(new_side) }
        }
      }
    } by {
      side_carries_over(twins, value, new_side, stops)
    }
  }
}

proof fn side_carries_over(twins: Twins, value: Identifier, new_side: [Size], stops: Bool) {
  spec round = twins.round
  spec new_round = twins.new_round

  require twins.are_alike(), new_round.has_all_reached(new_side, value, stops)

  claim any side: [Size] {
    round.has_all_reached(side, value, stops)
      and (new_round.have_mismatch(new_side) or not round.have_mismatch(side))
      and (new_round.is_bridge(new_side) or not round.is_bridge(side))
  }

  spec groups = members_where(round.pool.members.size, group => any twin in new_side {
    twins.pairs(group, twin)
  })

  twin_side_is_reached(twins, value, groups, new_side, stops)
  twin_side_has_as_much(twins, groups, new_side)
}

spec fn Twins.pairs_sides(self, side: [Size], new_side: [Size]) -> Bool {
  every group: Size {
    side.has(group) == any twin in new_side { @pairs(group, twin) }
  }
}

proof fn twin_side_is_reached(
  twins: Twins,
  value: Identifier,
  side: [Size],
  new_side: [Size],
  stops: Bool,
) {
  spec round = twins.round
  spec new_round = twins.new_round

  require twins.are_alike(), twins.pairs_sides(side, new_side)
  require new_round.has_all_reached(new_side, value, stops)

  claim round.has_all_reached(side, value, stops)

  prove every each: Identifier {
    if new_round.encloses(new_side, each) { round.encloses(side, each) }
  }

  prove every group: Size {
    every twin: Size {
      every each: Identifier {
        if twins.pairs(group, twin) and round.goes_on(group, each) { new_round.goes_on(twin, each) }
      }
    }
  } by {
    overruling_carries_back(twins, group, twin, each)
  }
}

proof fn twin_side_has_as_much(twins: Twins, side: [Size], new_side: [Size]) {
  require twins.are_alike(), twins.pairs_sides(side, new_side)

  claim if twins.round.have_mismatch(side) { twins.new_round.have_mismatch(new_side) }
  claim if twins.round.is_bridge(side) { twins.new_round.is_bridge(new_side) }
}

proof fn overruling_carries_back(twins: Twins, group: Size, twin: Size, value: Identifier) {
  spec round = twins.round
  spec new_round = twins.new_round

  require twins.are_alike(), twins.pairs(group, twin)

  claim if new_round.is_overruled(twin, value) { round.is_overruled(group, value) }

  prove every rank in 0..round.stronger.size {
    every own: Identifier {
      if new_round.sets_apart(rank, own, twin, value) { round.sets_apart(rank, own, group, value) }
    }
  } by {
    twins_have_the_same_kinds(twins, own.kind)
    twins_are_passed_over_alike(twins, rank + 1)
    unfold new_round.sets_apart(rank, own, twin, value)
    unfold round.sets_apart(rank, own, group, value)
  }
}

proof fn twins_have_the_same_kinds(twins: Twins, kind: Text) {
  require twins.are_alike()

  claim every a: Size {
    every b: Size {
      if twins.pairs(a, b) {
        twins.round.has_kind(a, kind) == twins.new_round.has_kind(b, kind)
      }
    }
  }
}

proof fn twins_are_passed_over_alike(twins: Twins, count: Int) {
  require twins.are_alike()

  claim every a: Size {
    every b: Size {
      if twins.pairs(a, b) {
        twins.round.is_passed_over(a, count) == twins.new_round.is_passed_over(b, count)
      }
    }
  }
}

proof fn joins_carry_over(
  renaming: Renaming,
  round: Round,
  new_round: Round,
  kind: Kind,
  labels: [Size],
  new_labels: [Size],
) {
  require renaming.turns(round, new_round)
  require labels.size == round.labels.size, new_labels.size == new_round.labels.size
  require round.ends_with(kind, labels), new_round.ends_with(kind, new_labels)
  require every value: Identifier { round.links(kind, value) == new_round.links(kind, value) }

  claim every new_a in 0..new_labels.size {
    every new_b in 0..new_labels.size {
      every a in 0..labels.size {
        every b in 0..labels.size {
          if renaming.pairs(a, new_a) and renaming.pairs(b, new_b) and labels[a] == labels[b] {
            new_labels[new_a] == new_labels[new_b]
          }
        }
      }
    }
  } by {
    spec label = new_labels[new_a]
    spec new_side =
      members_where(new_round.pool.members.size, moved => new_labels.get(moved) == label)
    spec side = members_where(round.pool.members.size, member => any moved in new_side {
      renaming.pairs(member, moved)
    })

    prove splits_no_group(new_side, new_labels)
    paired_sides_split_alike(renaming, round.labels, new_round.labels, side, new_side)
    prove splits_no_group(side, labels)
  }
}

spec fn Renaming.pairs_sides(self, side: [Size], new_side: [Size]) -> Bool {
  every member: Size {
    every moved: Size {
      if @pairs(member, moved) { side.has(member) == new_side.has(moved) }
    }
  }
}

proof fn paired_sides_split_alike(
  renaming: Renaming,
  labels: [Size],
  new_labels: [Size],
  side: [Size],
  new_side: [Size],
) {
  require renaming.is_faithful(),
    renaming.keeps_groups(labels, new_labels),
    renaming.pairs_sides(side, new_side)

  claim if splits_no_group(new_side, new_labels) { splits_no_group(side, labels) }
  claim every value: Identifier {
    if renaming.new_pool.is_on_one_side(new_side, value) {
      renaming.pool.is_on_one_side(side, value)
    }
  }

  prove every member in 0..labels.size {
    any moved in 0..new_labels.size {
      renaming.pairs(member, moved) and side.has(member) == new_side.has(moved)
    }
  }
}
