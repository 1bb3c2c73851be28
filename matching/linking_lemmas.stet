// Why the right links make the right groups.

part of linking

proof fn links_decide_the_groups(before: Linker, after: Linker, rank: Size) {
  require before.has_grouped(rank), after.is_for(before.policy, before.pool)
  require after.is_round_after(before, rank)

  claim after.has_grouped(rank + 1)

  groups_are_their_links(before)
  groups_are_their_links(after)
  spec kinds = before.policy.kinds
  prove before.round(rank).ends_with(kinds[rank], after.labels())
}

proof fn groups_are_their_links(linker: Linker) {
  claim every side: [Size] {
    splits_no_group(side, linker.labels()) == linker.no_link_crosses(side)
  }
}
