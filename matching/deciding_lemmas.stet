// The steps from "each group agrees" to the same about the records that the caller gave.

part of deciding

// A decision has only ids. As no id is repeated, they name no records but its group's.
proof fn ids_name_the_group(policy: Policy, group: Group, stored: [Record], batch: [Record]) {
  require group.is_from(stored, batch)
  require stored.all_distinct(record => record.id), batch.all_distinct(record => record.id)

  spec ids = group.records.map(record => record.id)
  claim if agrees(policy, group) { named_agree(policy, batch, ids, batch, ids) }
  claim if agrees(policy, group) and group.stored.size > 0 {
    named_agree(policy, batch, ids, stored, [group.stored[0].id])
  }
}

pub proof fn holds_before_cleaning(
  plan: Plan,
  policy: Policy,
  pool: Pool,
  stored: [Record],
  batch: [Record],
) {
  require covers(policy, pool.stored(), stored), covers(policy, pool.batch(), batch)
  require plan.respects_mismatches(policy, pool.stored(), pool.batch())

  claim plan.respects_mismatches(policy, stored, batch)

  originals_agree(policy, pool.batch(), batch, pool.batch(), batch)
  originals_agree(policy, pool.batch(), batch, pool.stored(), stored)
}

proof fn originals_agree(
  policy: Policy,
  cleaned: [Record],
  originals: [Record],
  other_cleaned: [Record],
  other_originals: [Record],
) {
  require covers(policy, cleaned, originals), covers(policy, other_cleaned, other_originals)

  claim every ids: [Text] {
    every other_ids: [Text] {
      if named_agree(policy, cleaned, ids, other_cleaned, other_ids) {
        named_agree(policy, originals, ids, other_originals, other_ids)
      }
    }
  }
}
