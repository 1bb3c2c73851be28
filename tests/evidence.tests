// What a reviewer is shown has to be true of the records. These check that without the model, which
// shares the package's reading of the rules.

import idmatch { Identifier }
import ./contacts { identifiers, outline, plan_for }
import ./worlds { World, worlds_from }

fn rank_of(world: World, identifier: Identifier) -> Int {
  world.kinds.find_where(kind => kind.name == identifier.kind) else panic("every kind is ranked")
}

// What's held by everyone whom a value leads to, along matches that are at least as strong.
fn in_reach_of(world: World, value: Identifier) -> Set<Identifier> {
  usable = Set.of(world.matching_values().filter(each => {
    rank_of(world, each) <= rank_of(world, value) and not world.kind_of(each).can_be_shared
  }))

  holdings = (world.batch + world.stored).map(record => world.held_by([record.id]))
  var reached = Set.of([value]), size_before = 0
  while reached.size > size_before {
    size_before = reached.size
    for held in holdings {
      if held.any(each => reached.has(each) and usable.has(each)) { reached.add_all(held) }
    }
  }

  reached
}

// The stronger single values that a value leads to, and that mismatch another which it leads to.
fn mismatches_behind(world: World, value: Identifier) -> List<Identifier> {
  reached = in_reach_of(world, value)
  reached.keys().filter(each => {
    world.kind_of(each).is_single_valued
      and rank_of(world, each) < rank_of(world, value)
      and reached.count(other => other.kind == each.kind) > 1
  })
}

test "every conflict has a reason, and each reason is true" (seed: u64) {
  for world in worlds_from(seed) {
    for conflict in world.plan().conflicts {
      held = world.held_by(conflict.records + conflict.stored)
      is_unfindable = held.all(each => {
        world.kind_of(each).can_be_shared or not mismatches_behind(world, each).is_empty()
      })

      expect not conflict.reasons.is_empty()
      for reason in conflict.reasons {
        expect conflict.reasons.count(other => other == reason) == 1
        match reason {
          :several_values(values) => {
            expect values.size > 1 and world.kind_of(values[0]).is_single_valued
            expect values == held.keys().filter(each => each.kind == values[0].kind).sorted()
          }
          :several_stored => expect conflict.stored.size > 1
          :ambiguous(evidence) => {
            expect evidence == world.match_of(evidence.identifier) and held.has(evidence.identifier)
            expect evidence.records.size + evidence.stored.size > 1
            expect is_unfindable or not mismatches_behind(world, evidence.identifier).is_empty()
          }
        }
      }
    }
  }
}

test "a withheld value is overruled by the entity's own side of a stronger mismatch" (seed: u64) {
  for world in worlds_from(seed) {
    plan = world.plan()
    decisions = plan.creations.map(creation => (creation.records, creation.withheld))
      + plan.updates.map(update => (update.records + [update.stored], update.withheld))

    for (ids, withheld) in decisions {
      for each in withheld {
        value = each.disputed.identifier
        expect each.disputed == world.match_of(value)
        expect (each.disputed.records + each.disputed.stored).any(id => not ids.has(id))
        expect world.held_by(ids).has(each.overruled_by)
        expect mismatches_behind(world, value).has(each.overruled_by)
      }
    }
  }
}

test "links are listed strongest first" (seed: u64) {
  for world in worlds_from(seed) {
    plan = world.plan()
    lists = plan.creations.map(each => each.links)
      + plan.updates.map(each => each.links)
      + plan.conflicts.map(each => each.links)
    for links in lists {
      expect links.map(link => rank_of(world, link.identifier)).is_sorted()
    }
  }
}

test "each rival is overruled by its own value, of the strongest kind that tells them apart" {
  plan = plan_for([], ["r1 account=2 card=8 mobile=5", "r2 account=1 card=9 mobile=5"])
  expect plan.creations.map(creation => creation.withheld[0].overruled_by)
    == identifiers("account=2 account=1")
}

test "a value that's withheld can still overrule a weaker one" {
  plan = plan_for(["S account=2 card=8", "T card=9 mobile=5"], ["r1 account=1 card=8 mobile=5"])
  expect outline(plan) == "create r1"
  expect plan.creations[0].withheld.map(each => "{each.disputed} by {each.overruled_by}")
    == ["card 8 (r1, S) by account 1", "mobile 5 (r1, T) by card 8"]
}

test "a match stays ambiguous even if a weaker kind then links all of its holders" {
  batch = ["r1 account=1 email=a email=b mobile=5", "r2 account=2 email=b"]
  plan = plan_for(["S email=a mobile=5"], batch)
  expect outline(plan) == "create r2; conflict r1 S"
  expect plan.conflicts[0].reasons.map(reason => "{reason}") == ["email a (r1, S) is ambiguous"]
}
