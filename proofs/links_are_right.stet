// Rule 4. Why a decision's links are real, and connect all of its members.

import ../matching/deciding { lists_the_links }
import ../matching/identifier { Identifier }
import ../matching/linking { Linker }
import ../matching/plan { Plan }
import ../matching/pool { Match, Pool }
import ../matching/record { Name }
import ../promises { Input }
import ./decisions_match_groups {
  Case, ids_name_the_group, is_about, is_plan_of, is_pool_of, name_of,
}

pub proof fn links_hold_each_decision_together(plan: Plan, linker: Linker, input: Input) {
  require linker.pool.placements.is_empty()
  require is_plan_of(plan, linker, input)

  claim input.links_are_right(plan)

  prove every case: Case {
    if case.is_right() and case.has_no_placements() { case.input.is_held_together(case.decision) }
  } by {
    links_are_real(case)
    links_connect(case)
  }
}

pub proof fn matches_are_real(pool: Pool, input: Input) {
  require is_pool_of(pool, input), pool.placements.is_empty()

  claim every value: Identifier { pool.is_common(value) == input.is_common(value) }
  claim every evidence: Match {
    if pool.is_match(evidence) { input.is_match(evidence) }
  }

  members_hold_the_same(pool, input)
}

pub proof fn members_hold_the_same(pool: Pool, input: Input) {
  require is_pool_of(pool, input)

  claim every member in 0..pool.members.size {
    every value: Identifier {
      pool.holds(member, value) == input.holds(name_of(member, pool), value)
    }
  }
}

pub proof fn findings_are_true(case: Case) {
  require case.is_right()

  claim every finding in case.group.findings { case.linker.is_true(case.member, finding) }
}

proof fn links_are_real(case: Case) {
  require case.is_right(), case.has_no_placements()

  claim every link in case.decision.links {
    case.input.is_match(link) and case.input.policy.links_by(link.identifier) and every name: Name {
      if case.input.holds(name, link.identifier) { case.decision.names(name) }
    }
  }

  ids_name_the_group(case)
  findings_are_true(case)
  matches_are_real(case.linker.pool, case.input)
}

pub spec fn members_where(count: Size, is_wanted: fn(Size) -> Bool) -> List<Size> {
  claim result.size <= count
  claim every member: Size { result.has(member) == (member < count and is_wanted(member)) }
  claim every member in result { 0 <= member < count }

  if count == 0 { return [] }
  members_where(count - 1, is_wanted) + if is_wanted(count - 1) { [count - 1] } else { [] }
}

proof fn links_connect(case: Case) {
  require case.is_right(), case.has_no_placements()

  spec pool = case.linker.pool
  claim every side: [Name] {
    if every link in case.decision.links { case.input.is_on_one_side(side, link.identifier) } {
      every a: Name {
        every b: Name {
          if case.decision.names(a) and case.decision.names(b) { side.has(a) == side.has(b) }
        }
      }
    }
  } by {
    // Other groups' links don't cross this part, since it has none of their members.
    spec part = members_where(
      pool.members.size,
      member => (any name in side { pool.is_named(member, name) })
        and case.linker.are_together(member, case.member),
    )
    no_link_crosses_the_part(part, side, case)
    ids_name_the_group(case)
    groups_follow_links(case.linker, part)  // So the part is all of the group, or none of it.
    group_is_on_one_side(part, side, case)  // And so the side has all of its names, or none.
  }
}

spec fn is_part_of_group(part: [Size], side: [Name], case: Case) -> Bool {
  every member in 0..case.linker.pool.members.size {
    part.has(member)
      == (side.has(name_of(member, case.linker.pool))
        and case.linker.are_together(member, case.member))
  }
}

proof fn no_link_crosses_the_part(part: [Size], side: [Name], case: Case) {
  require case.is_right(), case.has_no_placements(), is_part_of_group(part, side, case)
  require every link in case.decision.links { case.input.is_on_one_side(side, link.identifier) }

  claim case.linker.no_link_crosses(part)

  spec pool = case.linker.pool
  members_hold_the_same(pool, case.input)
  prove lists_the_links(case.decision.links, case.group)
  prove every (member, finding) in case.linker.findings {
    if finding.ruling is :link { pool.is_on_one_side(part, finding.evidence.identifier) }
  } by {
    // A link's holders are all in its own group.
    prove case.linker.is_true(member, finding)

    // A link of this group is one that its decision lists.
    if case.linker.are_together(member, case.member) {
      prove case.group.findings.has(finding)
      prove case.input.is_on_one_side(side, finding.evidence.identifier)
    }
  }
}

proof fn group_is_on_one_side(part: [Size], side: [Name], case: Case) {
  require is_about(case.decision, case.member, case.linker), is_part_of_group(part, side, case)
  require case.linker.no_group_crosses(part)

  claim every a: Name {
    every b: Name {
      if case.decision.names(a) and case.decision.names(b) { side.has(a) == side.has(b) }
    }
  }
}

proof fn groups_follow_links(linker: Linker, side: [Size]) {
  require side.size <= linker.pool.members.size

  claim if linker.no_link_crosses(side) { linker.no_group_crosses(side) }
}
