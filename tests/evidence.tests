// What a reviewer is shown has to be true of the records. These check that without the model, which
// shares the package's reading of the rules.

import idmatch { Identifier, Kind, Match, Person, Plan }
import ./helpers/answer_model { Review }
import ./helpers/decisions { decisions, rows_in_conflict }
import ./helpers/examples { plan_for }
import ./helpers/notation { identifiers, outline }
import ./helpers/random_answers { reviews_from }
import ./helpers/random_imports { World, worlds_from }

// What's held by everyone whom a value leads to, along matches that are at least as strong.
fn in_reach_of(world: World, value: Identifier) -> Set<Identifier> {
  usable = Set.of(world.matching_values().filter(each => {
    world.rank_of(each) <= world.rank_of(value) and not world.kind_of(each).can_be_shared
  }))

  holdings = (world.batch + world.stored).map(record => world.held_by([record.id]))
  var reached = Set.of([value]), size_before = 0
  while reached.size > size_before {
    size_before = reached.size
    for held in holdings {
      if held.any(each => reached.has(each) and usable.has(each)) { reached.add_all(held) }
    }
  }

  reached
}

// The stronger single values that a value leads to, and that mismatch another which it leads to.
fn mismatches_behind(world: World, value: Identifier) -> List<Identifier> {
  reached = in_reach_of(world, value)
  reached.keys().filter(each => {
    world.kind_of(each).is_single_valued
      and world.rank_of(each) < world.rank_of(value)
      and reached.count(other => other.kind == each.kind) > 1
  })
}

fn is_unfindable(world: World, held: Set<Identifier>) -> Bool {
  held.all(each => {
    world.kind_of(each).can_be_shared or not mismatches_behind(world, each).is_empty()
  })
}

test "every conflict has a reason, and each reason is true" (seed: u64) {
  for world in worlds_from(seed) {
    for conflict in world.plan().conflicts {
      held = world.held_by(conflict.records + conflict.stored)
      expect not conflict.reasons.is_empty()
      for reason in conflict.reasons {
        expect conflict.reasons.count(other => other == reason) == 1
        match reason {
          :several_values(values) => {
            expect values.size > 1 and world.kind_of(values[0]).is_single_valued
            expect values == held.keys().filter(each => each.kind == values[0].kind).sorted()
          }
          :several_stored => expect conflict.stored.size > 1
          :placed_apart => panic("no row was placed")
          :ambiguous(evidence) => {
            expect evidence == world.match_of(evidence.identifier) and held.has(evidence.identifier)
            expect evidence.records.size + evidence.stored.size > 1
            expect not mismatches_behind(world, evidence.identifier).is_empty()
              or is_unfindable(world, held)
          }
        }
      }
    }
  }
}

test "a withheld value is overruled by the entity's own side of a stronger mismatch" (seed: u64) {
  for world in worlds_from(seed) {
    for decision in decisions(world.plan()) {
      ids = decision.ids()
      for each in decision.withheld {
        value = each.disputed.identifier
        expect each.disputed == world.match_of(value)
        expect (each.disputed.records + each.disputed.stored).any(id => not ids.has(id))
        expect world.held_by(ids).has(each.overruled_by)
        expect mismatches_behind(world, value).has(each.overruled_by)
      }
    }
  }
}

// The ids in the decision that names this one. An entity that's in no decision is on its own.
fn decided_with(plan: Plan, id: Text) -> List<Text> {
  decisions(plan).first_where(each => each.ids().has(id))?.ids() else [id]
}

fn values_of(world: World, ids: [Text], kind: Kind) -> List<Identifier> {
  world.held_by(ids).keys().filter(each => each.kind == kind.name)
}

// Whether a holder's whole decision has no stored entity, and no single value of these kinds.
fn could_be_anyone(world: World, plan: Plan, holder: Text, kinds: [Kind]) -> Bool {
  ids = decided_with(plan, holder)
  not world.stored.any(entity => ids.has(entity.id))
    and kinds.all(kind => not kind.is_single_valued or values_of(world, ids, kind).is_empty())
}

// Whether a reviewer would see at once, from a stronger kind, that this holder is none of the
// others, apart from rows that could be anyone.
fn is_plainly_someone_else(world: World, plan: Plan, id: Text, evidence: Match) -> Bool {
  for rank, kind in world.kinds[..world.rank_of(evidence.identifier)] {
    [own] = values_of(world, decided_with(plan, id), kind) else continue
    known = (evidence.records + evidence.stored).filter(holder => {
      not could_be_anyone(world, plan, holder, world.kinds[..rank + 1])
    })

    differs = known.all(holder => {
      not values_of(world, [holder], kind).is_empty()
        and (holder == id or not world.held_by(decided_with(plan, holder)).has(own))
    })

    if kind.is_single_valued and known.size > 1 and differs { return true }
  }

  false
}

test "a match isn't ambiguous for someone who plainly differs from the rest of it" (seed: u64) {
  for world in worlds_from(seed) {
    plan = world.plan()
    for conflict in plan.conflicts {
      ids = conflict.records + conflict.stored
      for reason in conflict.reasons {
        :ambiguous(evidence) = reason else continue
        holders = (evidence.records + evidence.stored).filter(id => ids.has(id))
        expect holders.all(id => not is_plainly_someone_else(world, plan, id, evidence))
          or is_unfindable(world, world.held_by(ids))
      }
    }
  }
}

test "nobody goes ahead without a value while its stored holder could be them" (seed: u64) {
  for world in worlds_from(seed) {
    plan = world.plan()
    for withheld in decisions(plan).flat_map(each => each.withheld) {
      for entity in withheld.disputed.stored {
        theirs = values_of(world, decided_with(plan, entity), world.kind_of(withheld.overruled_by))
        expect not theirs.is_empty() and not theirs.has(withheld.overruled_by)
      }
    }
  }
}

fn differ_above(world: World, value: Identifier, ids: [Text], other_ids: [Text]) -> Bool {
  world.kinds[..world.rank_of(value)].any(kind => {
    [own] = values_of(world, ids, kind) else return false
    theirs = values_of(world, other_ids, kind)
    kind.is_single_valued and not theirs.is_empty() and not theirs.has(own)
  })
}

// Rule 6. A row that gave a value up doesn't count as holding it.
fn expect_only_mismatches_to_part(review: Review, plan: Plan) {
  world = review.after(plan.repairs)
  held_back = rows_in_conflict(plan)
  for value in world.matching_values().filter(each => not world.kind_of(each).can_be_shared) {
    evidence = world.match_of(value)
    people = evidence.stored.map(id => Person.stored(id))
      + evidence.records.filter_map(id => review.person_of(id))
    is_given_up = Set.of(people).size > 1
    going_ahead = evidence.records.filter(
      id => not held_back.has(id) and (not is_given_up or review.person_of(id) is none)
    )
    for row in going_ahead {
      ids = decided_with(plan, row)
      for other in going_ahead + evidence.stored {
        expect ids.has(other) or differ_above(world, value, ids, decided_with(plan, other))
      }
    }
  }
}

test "a row goes ahead apart from its match only if a stronger kind shows they differ" (seed: u64) {
  for world in worlds_from(seed) {
    expect_only_mismatches_to_part(Review { world, answers: [] }, world.plan())
  }
}

test "with answers, only a stronger mismatch parts a match that isn't struck or given up" (
  seed: u64,
) {
  for review in reviews_from(seed) { expect_only_mismatches_to_part(review, review.plan()) }
}

test "links are listed strongest first" (seed: u64) {
  for world in worlds_from(seed) {
    for decision in decisions(world.plan()) {
      expect decision.links.map(link => world.rank_of(link.identifier)).is_sorted()
    }
  }
}

test "each rival is overruled by its own value, of the strongest kind that tells them apart" {
  plan = plan_for([], ["r1 account=2 card=8 mobile=5", "r2 account=1 card=9 mobile=5"])
  expect plan.creations.map(creation => creation.withheld[0].overruled_by)
    == identifiers("account=2 account=1")
}

test "a value that's withheld can still overrule a weaker one" {
  plan = plan_for(["S account=2 card=8", "T card=9 mobile=5"], ["r1 account=1 card=8 mobile=5"])
  expect outline(plan) == "create r1"
  expect plan.creations[0].withheld.map(each => "{each.disputed} by {each.overruled_by}")
    == ["card 8 (r1, S) by account 1", "mobile 5 (r1, T) by card 8"]
}

test "a match stays ambiguous even if a weaker kind then links all of its holders" {
  stored = ["S account=1 email=a mobile=5", "T account=2 email=b"]
  plan = plan_for(stored, ["r1 email=a email=b mobile=5"])
  expect outline(plan) == "conflict r1 S"
  expect plan.conflicts[0].reasons.map(reason => "{reason}")
    == ["email a (r1, S) is ambiguous", "email b (r1, T) is ambiguous"]
}
