// Why the right links make the right groups.

part of linking

proof fn links_decide_the_groups(before: Linker, after: Linker, rank: Size) {
  require before.has_grouped(rank), after.is_for(before.policy, before.pool)
  require after.is_round_after(before, rank)

  claim after.has_grouped(rank + 1)

  groups_are_their_links(before)
  groups_are_their_links(after)
  spec kinds = before.policy.kinds
  prove before.round(rank).ends_with(kinds[rank], after.labels())
}

proof fn groups_are_their_links(linker: Linker) {
  claim every side: [Size] {
    splits_no_group(side, linker.labels()) == linker.no_link_crosses(side)
  }
}

proof fn reasons_to_part_last(before: Linker, after: Linker) {
  require after.is_for(before.policy, before.pool), before.findings.is_prefix_of(after.findings)
  require every a: Size {
    every b: Size {
      if before.are_together(a, b) { after.are_together(a, b) }
    }
  }

  claim every value: Identifier {
    every a: Size {
      every b: Size {
        if before.may_part(a, b, value) { after.may_part(a, b, value) }
      }
    }
  }
}

proof fn rulings_part_rightly(linker: Linker, rulings: [(Size, Ruling)], tie: Tie, round: Round) {
  spec value = tie.evidence.identifier

  require linker.is_in(round), tie.is_real(round), is_outranked(value, round, linker.policy)
  require parts_only_for_cause(rulings, tie.groups, round)
  require every (group, ruling) in rulings {
    if ruling is :ambiguous { linker.is_in_doubt(group, value) }
  }

  claim every holder, group in round.labels {
    every other, other_group in round.labels {
      if round.pool.offers(holder, value)
          and round.pool.offers(other, value)
          and group != other_group {
        linker.may_part(holder, other, value)
      }
    }
  } by {
    prove tie.groups.has(group) and tie.groups.has(other_group)
    prove if round.differ(group, other_group) { linker.differ_above(holder, other, value) }
  }
}

proof fn round_rests_on_stronger_kinds(linker: Linker, rank: Size) {
  require rank < linker.policy.kinds.size, linker.has_only_matched(rank)

  spec round = linker.round(rank)
  claim rests_on_stronger_kinds(round, linker.policy), linker.is_in(round)
  claim every value: Identifier {
    if value.kind == linker.policy.kinds[rank].name { linker.policy.rank_of(value) == rank }
  }
}
