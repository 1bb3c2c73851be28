// The rules that must always hold, tried on random imports without regard to how a plan is made.

import idmatch { Identifier, Record }
import random
import ./helpers/decisions { decisions }
import ./helpers/random_imports { World, worlds_from }

fn expect_single_values(world: World, identifiers: Set<Identifier>) {
  for kind in world.kinds {
    if kind.is_single_valued {
      expect identifiers.count(each => each.kind == kind.name) <= 1
    }
  }
}

test "nobody ends up with two single values, and no mismatched records are made one" (seed: u64) {
  for world in worlds_from(seed) {
    plan = world.plan()
    for creation in plan.creations {
      expect_single_values(
        world,
        Set.of(creation.identifiers).union(world.held_by(creation.records)),
      )
    }

    for update in plan.updates {
      held = world.held_by(update.records + [update.stored])
      expect_single_values(world, Set.of(update.identifiers).union(held))
    }
  }
}

fn without_placeholders(world: World, records: [Record]) -> List<Record> {
  records.map(record => Record { id: record.id, identifiers: world.held_by([record.id]).keys() })
}

test "deleting the meaningless values changes nothing" (seed: u64) {
  for world in worlds_from(seed) {
    stored = without_placeholders(world, world.stored)
    batch = without_placeholders(world, world.batch)
    expect World { ..world, stored, batch }.plan() == world.plan()
  }
}

test "a shuffled batch is grouped the same way, even if its ids are row numbers" (seed: u64) {
  var rng = random.new(seed)
  for world in worlds_from(seed) {
    var shuffled = copy world, old_ids = Map<Text, Text>()
    rng.shuffle(edit shuffled.stored)
    rng.shuffle(edit shuffled.batch)
    for row, edit record in shuffled.batch {
      rng.shuffle(edit record.identifiers)
      old_ids["{row}"] = replace(edit record.id, "{row}")
    }

    expected = decisions(world.plan()).map(each => (each.verdict.name, each.records, each.stored))
    actual = decisions(shuffled.plan()).map(each => {
      (each.verdict.name, each.records.map(id => old_ids[id]).sorted(), each.stored)
    })

    expect actual.sorted() == expected.sorted()
  }
}

test "every record is decided once, and no entity twice" (seed: u64) {
  for world in worlds_from(seed) {
    all = decisions(world.plan())
    expect all.flat_map(each => each.records).sorted()
      == world.batch.map(record => record.id).sorted()
    entities = all.flat_map(each => each.stored)
    expect Set.of(entities).size == entities.size
  }
}

test "a decision's links are real, and connect everything in it" (seed: u64) {
  for world in worlds_from(seed) {
    for decision in decisions(world.plan()) {
      for link in decision.links {
        expect not world.kind_of(link.identifier).can_be_shared
        expect (link.records + link.stored).all(id => world.held_by([id]).has(link.identifier))
      }

      var reached = Set.of(decision.records[..1])
      for _ in decision.links {
        for link in decision.links {
          holders = link.records + link.stored
          if holders.any(id => reached.has(id)) { reached.extend(holders) }
        }
      }

      expect reached == Set.of(decision.ids())
    }
  }
}

test "an identifier is either stored or reported as withheld" (seed: u64) {
  for world in worlds_from(seed) {
    plan = world.plan()
    for creation in plan.creations {
      withheld = creation.withheld.map(each => each.disputed.identifier)
      expect (creation.identifiers + withheld).sorted()
        == world.held_by(creation.records).keys().sorted()
    }

    for update in plan.updates {
      known = world.held_by([update.stored])
      withheld = update.withheld.map(each => each.disputed.identifier)
      offered = world.held_by(update.records).difference(known)
      expect (update.added + withheld).sorted() == offered.keys().sorted()
      expect update.identifiers == (known.keys() + update.added).sorted()
    }
  }
}

test "a value that can't be shared is never given to a second entity" (seed: u64) {
  for world in worlds_from(seed) {
    stored = world.after(world.plan()).stored
    for entity in stored {
      known = world.held_by([entity.id])
      for identifier in entity.identifiers {
        is_given = world.is_meaningful(identifier) and not known.has(identifier)
        if is_given and not world.kind_of(identifier).can_be_shared {
          expect stored.count(holder => holder.identifiers.has(identifier)) == 1
        }
      }
    }
  }
}
