// What becomes of a batch that's imported again, once its plan has been carried out.

import ./contacts { contact_policy, outline, records }
import ./worlds { World, worlds_from }

fn outlines_of_two_imports(stored: [Str], batch: [Str]) -> (Text, Text) {
  world = World { kinds: contact_policy().kinds, stored: records(stored), batch: records(batch) }
  plan = world.plan()
  (outline(plan), outline(world.after(plan).plan()))
}

test "a second import creates only records that were in conflict or have no identifiers" (
  seed: u64,
) {
  for world in worlds_from(seed) {
    plan = world.plan()
    held_back = plan.conflicts.flat_map(conflict => conflict.records)
    for creation in world.after(plan).plan().creations {
      expect world.held_by(creation.records).is_empty()
        or creation.records.all(id => held_back.has(id))
    }
  }
}

test "a second import never puts a record into a different entity" (seed: u64) {
  for world in worlds_from(seed) {
    plan = world.plan()
    for again in world.after(plan).plan().updates {
      for id in again.records {
        for creation in plan.creations.filter(each => each.records.has(id)) {
          expect again.stored == "new {creation.records[0]}"
        }

        for update in plan.updates.filter(each => each.records.has(id)) {
          expect again.stored == update.stored
        }
      }
    }
  }
}

test "a row that's imported alone and stored then updates that entity, and adds nothing" (
  seed: u64,
) {
  for world in worlds_from(seed) {
    for row in world.batch.filter(record => world.can_find(record.id)) {
      alone = World { ..world, batch: [row] }
      plan = alone.plan()
      if not plan.conflicts.is_empty() { continue }
      entity = if plan.updates is [update] { update.stored } else { "new {row.id}" }
      again = alone.after(plan).plan()
      expect outline(again) == "update {row.id} {entity}" and again.updates[0].added.is_empty()
    }
  }
}

// Once S has account 3 and both of r1's emails, r1 is plainly S, and r4 is plainly someone else.
test "what the first import stored can settle its conflicts" {
  (first, second) = outlines_of_two_imports(
    ["S email=a card=3", "T account=4 email=d"],
    [
      "r1 email=a email=b mobile=5",
      "r2 account=3 email=b email=c card=3",
      "r3 email=c email=d",
      "r4 account=7 mobile=5",
    ],
  )

  expect first == "update r2 S; conflict r1 r4; conflict r3"
  expect second == "create r4; update r1 r2 S; conflict r3"
}

// r1 and r2 pass over r3 only until it's stored, and their card doesn't tell them from each other.
test "what the first import stored can hold up rows that went through" {
  batch = [
    "r1 account=1 card=8 mobile=5",
    "r2 account=2 card=8 mobile=5",
    "r3 email=a card=9 mobile=5",
  ]
  (first, second) = outlines_of_two_imports([], batch)
  expect first == "create r1; create r2; create r3"
  expect second == "update r3 new r3; conflict r1 new r1; conflict r2 new r2"
}

test "a son who also gives his father's mobile is created, and then updated" {
  expect outlines_of_two_imports(["S born=1960 mobile=5"], ["r1 born=1990 mobile=5 mobile=6"])
    == ("create r1", "update r1 new r1")
}
