// Rule 5. Why a value that can't be shared is never given to a second entity.

import ../matching/decision { Decision, decisions }
import ../matching/grouping { Group }
import ../matching/identifier { Identifier }
import ../matching/linking { Linker }
import ../matching/plan { Plan }
import ../matching/record { Name }
import ../promises { Entity, Input }
import ./decisions_match_groups {
  Case, group_holds_what_its_members_do, ids_name_the_group, is_about, is_linker_of, is_plan_of,
}
import ./no_mismatch_or_loss { entity_is_updated_once, is_written_by }

pub proof fn no_value_is_given_twice(plan: Plan, linker: Linker, input: Input) {
  require linker.pool.placements.cite_holders_in(linker.pool)
  require is_plan_of(plan, linker, input), linker.has_settled(input.policy.kinds.size)
  require input.is_divided_by(plan), input.is_accounted_for(plan)
  require input.stored.all_distinct(entity => entity.id)

  claim input.store_has_no_new_duplicate(plan)

  additions_are_exclusive(plan, linker, input)
  spec store = input.store_after(plan)
  prove every at, entity in store {
    every other_at, other in store {
      every value in entity.identifiers {
        if entity.is_written
            and input.policy.links_by(value)
            and not input.any_holds([], entity.stored, value)
            and other.identifiers.has(value) {
          at == other_at
        }
      }
    }
  } by {
    entity_has_an_origin(at, plan, input)
    entity_has_an_origin(other_at, plan, input)  // And so has the other.
    holders_overlap(entity, other, value, plan, input)
    entities_are_apart(at, other_at, plan, input)
  }
}

proof fn holders_overlap(
  entity: Entity,
  other: Entity,
  value: Identifier,
  plan: Plan,
  input: Input,
) {
  require input.is_accounted_for(plan), adds_each_value_once(plan, input)
  require has_an_origin(entity, plan, input), has_an_origin(other, plan, input)
  require entity.is_written, entity.identifiers.has(value), other.identifiers.has(value)
  require input.policy.links_by(value), not input.any_holds([], entity.stored, value)

  claim any name: Name {
    name.is_among(entity.records, entity.stored) and name.is_among(other.records, other.stored)
  }
}

spec fn adds_each_value_once(plan: Plan, input: Input) -> Bool {
  opaque
  every decision in decisions(plan) {
    every value: Identifier {
      if adds(decision, value, input) {
        not is_in_store(value, input) and every other in decisions(plan) {
          if adds(other, value, input) {
            any name: Name { decision.names(name) and other.names(name) }
          }
        }
      }
    }
  }
}

spec fn has_an_origin(entity: Entity, plan: Plan, input: Input) -> Bool {
  opaque
  if entity.is_written {
    any decision in decisions(plan) { is_written_by(entity, decision) }
  } else {
    every value in entity.identifiers {
      if input.policy.is_meaningful(value) { is_in_store(value, input) }
    }
  }
}

spec fn adds(decision: Decision, value: Identifier, input: Input) -> Bool {
  not decision.is_conflict and decision.added.has(value) and input.policy.links_by(value)
}

spec fn is_in_store(value: Identifier, input: Input) -> Bool {
  any name: Name { name.source is :stored and input.holds(name, value) }
}

proof fn additions_are_exclusive(plan: Plan, linker: Linker, input: Input) {
  require linker.pool.placements.cite_holders_in(linker.pool)
  require is_plan_of(plan, linker, input), linker.has_settled(input.policy.kinds.size)

  claim adds_each_value_once(plan, input)

  prove every case: Case {
    every value: Identifier {
      if case.is_right()
          and case.linker.has_settled(case.input.policy.kinds.size)
          and case.linker.pool.placements.cite_holders_in(case.linker.pool)
          and adds(case.decision, value, case.input) {
        is_about(case.decision, case.member, case.linker)
          and is_sole_keeper(case.member, value, case.linker)
          and not is_in_store(value, case.input)
          and any name: Name { case.decision.names(name) }
      }
    }
  } by {
    ids_name_the_group(case)
    adder_is_sole_keeper(case, value)
  }
}

// Whether this member's group offers the value, and is the only such group that isn't denied it.
spec fn is_sole_keeper(member: Int, value: Identifier, linker: Linker) -> Bool {
  linker.group_offers(member, value) and every holder in 0..linker.pool.members.size {
    if linker.pool.offers(holder, value) {
      linker.is_denied(holder, value) != linker.are_together(holder, member)
    }
  }
}

proof fn adder_is_sole_keeper(case: Case, value: Identifier) {
  require case.is_right(), case.linker.has_settled(case.input.policy.kinds.size)
  require adds(case.decision, value, case.input),
    case.linker.pool.placements.cite_holders_in(case.linker.pool)

  claim is_sole_keeper(case.member, value, case.linker), not is_in_store(value, case.input)
  claim any name: Name { case.decision.names(name) }

  group_holds_what_its_members_do(case)
  prove case.group.holds(value) and not case.group.has_stored(value)
  prove every finding in case.group.findings { not finding.denies(value) }
  prove not case.linker.is_denied(case.member, value)
  prove any holder in 0..case.linker.pool.batch_size {
    case.linker.pool.offers(holder, value) and case.linker.are_together(holder, case.member)
  }

  prove case.linker.is_settled(value)
  prove every entity in case.linker.pool.batch_size..case.linker.pool.members.size {
    not case.linker.pool.holds(entity, value)
  }
}

proof fn entity_has_an_origin(at: Int, plan: Plan, input: Input) {
  require input.is_divided_by(plan), 0 <= at < input.store_after(plan).size

  claim has_an_origin(input.store_after(plan)[at], plan, input)

  if at < input.stored.size {
    spec before = input.stored[at]
    entity_is_updated_once(before, plan, input)
    prove every value in before.identifiers {
      if input.policy.is_meaningful(value) {
        input.holds(Name { source: :stored, id: before.id }, value)
      }
    }
  }
}

proof fn entities_are_apart(a: Int, b: Int, plan: Plan, input: Input) {
  spec store = input.store_after(plan)

  require input.is_divided_by(plan), input.stored.all_distinct(entity => entity.id)
  require 0 <= a < store.size, 0 <= b < store.size
  require any name: Name {
    name.is_among(store[a].records, store[a].stored)
      and name.is_among(store[b].records, store[b].stored)
  }

  claim a == b

  entity_has_an_origin(a, plan, input)
  entity_has_an_origin(b, plan, input)
}
