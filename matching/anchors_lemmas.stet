// Why one column can say whom its kind tells apart.

part of anchors

proof fn column_settles_its_rank(
  column: Column,
  rank: Size,
  rivals: [Size],
  value: Identifier,
  round: Round,
) {
  require rank < round.stronger.size, round.stronger[rank].is_single_valued
  require column.sums_up(round.stronger[rank].name, (group, each) => round.holds(group, each))
  require rivals.all_distinct(group => group),
    every group: Size {
      rivals.has(group)
        == (round.offers(group, value) and not round.is_passed_over(group, rank + 1))
    }

  claim every own: Identifier {
    every group: Size {
      round.sets_apart(rank, own, group, value)
        == (rivals.size > 1 and column.sets_apart(own, group, rivals))
    }
  } by {
    prove every each: Size {
      column.held.has(each) == round.has_kind(each, round.stronger[rank].name)
    }

    prove if rivals.size > 1 { rivals[0] != rivals[1] }
  }
}

proof fn one_more_member_is_summed_up(
  columns: Map<Str, Column>,
  before: Map<Str, Column>,
  member: Size,
  round: Round,
) {
  require member < round.labels.size, member < round.pool.members.size
  require sum_up_members(before, member, round)
  require are_added(columns, before, round.labels[member], round.pool.members[member].identifiers)

  claim sum_up_members(columns, member + 1, round)
}
