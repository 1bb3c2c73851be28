// What becomes of a batch that's imported again, once its plan has been carried out.

import idmatch { Answer, Kind, Plan }
import ./helpers/answer_model { Review }
import ./helpers/decisions { entities_by_row, rows_in_conflict }
import ./helpers/examples { contacts, customers }
import ./helpers/notation { details, outline, records }
import ./helpers/random_imports { World, worlds_from }

fn outlines_of_two_imports(stored: [Str], batch: [Str]) -> (Text, Text) {
  world = World { kinds: contacts.kinds, stored: records(stored), batch: records(batch) }
  plan = world.plan()
  (outline(plan), outline(world.after(plan).plan()))
}

// This and the next aren't rules. They can be false if either import has a conflict, as the last
// two examples show of a row that moves, but it takes a case that the random imports haven't drawn.
// So they catch a change that would make it common.
test "in the random imports, a second import creates only rows that were held or have no value" (
  seed: u64,
) {
  for world in worlds_from(seed) {
    plan = world.plan()
    held_back = rows_in_conflict(plan)
    for creation in world.after(plan).plan().creations {
      expect world.held_by(creation.records).is_empty()
        or creation.records.all(id => held_back.has(id))
    }
  }
}

test "in the random imports, a second import puts no row into a different entity" (seed: u64) {
  for world in worlds_from(seed) {
    plan = world.plan()
    first = entities_by_row(plan)
    for again in world.after(plan).plan().updates {
      for row in again.records {
        if first.has(row) { expect again.stored == first[row] }
      }
    }
  }
}

test "a row that's imported alone and stored then updates that entity, and adds nothing" (
  seed: u64,
) {
  for world in worlds_from(seed) {
    for row in world.batch.filter(record => world.can_find(record.id)) {
      alone = World { ..world, batch: [row] }
      plan = alone.plan()
      if not plan.conflicts.is_empty() { continue }
      entity = entities_by_row(plan)[row.id]
      again = alone.after(plan).plan()
      expect outline(again) == "update {row.id} {entity}" and again.updates[0].added.is_empty()
    }
  }
}

// Once S has account 3 and both of r1's emails, r1 is plainly S, and r4 is plainly someone else.
test "what the first import stored can settle its conflicts" {
  (first, second) = outlines_of_two_imports(
    ["S email=a card=3", "T account=4 email=d"],
    [
      "r1 email=a email=b mobile=5",
      "r2 account=3 email=b email=c card=3",
      "r3 email=c email=d",
      "r4 account=7 mobile=5",
    ],
  )

  expect first == "update r2 S; conflict r1 r4; conflict r3"
  expect second == "create r4; update r1 r2 S; conflict r3"
}

// r1 and r2 pass over r3 only until it's stored, and their card doesn't tell them from each other.
test "what the first import stored can hold up rows that went through" {
  batch = [
    "r1 account=1 card=8 mobile=5",
    "r2 account=2 card=8 mobile=5",
    "r3 email=a card=9 mobile=5",
  ]
  (first, second) = outlines_of_two_imports([], batch)
  expect first == "create r1; create r2; create r3"
  expect second == "update r3 new r3; conflict r1 new r1; conflict r2 new r2"
}

test "a son who also gives his father's mobile is created, and then updated" {
  expect outlines_of_two_imports(["S born=1960 mobile=5"], ["r1 born=1990 mobile=5 mobile=6"])
    == ("create r1", "update r1 new r1")
}

// Most random batches have a conflict, so this drops rows until neither import has one.
fn without_conflicts(take world: World) -> World {
  loop {
    plan = world.plan()
    conflicts = if plan.conflicts.is_empty() {
      world.after(plan).plan().conflicts
    } else {
      plan.conflicts
    }

    if conflicts.is_empty() { return world }
    world.batch.retain(row => not conflicts.any(conflict => conflict.records[0] == row.id))
  }
}

test "if neither import has a conflict, the second updates each row's entity and adds nothing" (
  seed: u64,
) {
  for world in worlds_from(seed).map(each => without_conflicts(each)) {
    plan = world.plan()
    again = world.after(plan).plan()
    for row in world.batch.map(each => each.id).filter(id => not world.held_by([id]).is_empty()) {
      expect again.updates.first_where(each => each.records.has(row)) is some(update)
        and update.stored == entities_by_row(plan)[row]
        and update.added.is_empty()
    }
  }
}

// A second import, in which each row is placed with the entity that it went into.
fn placed_again(world: World) -> Plan {
  plan = world.plan()
  answers = entities_by_row(plan).map((row, entity) => Answer.place(row, :stored(entity)))
  Review { world: world.after(plan), answers }.plan()
}

test "a row that's placed with the entity that it went into goes nowhere else" (seed: u64) {
  for world in worlds_from(seed) {
    first = entities_by_row(world.plan())
    again = placed_again(world)
    expect not again.creations.any(creation => creation.records.any(row => first.has(row)))
    for row, entity in entities_by_row(again) {
      if first.has(row) { expect entity == first[row] }
    }
  }
}

test "a second import can move a row if the first had a conflict, unless the row is placed" {
  world = World {
    kinds: customers.kinds,
    stored: records(["S email=a device=d", "T account=2 email=t login=x mobile=5"]),
    batch: records([
      "r1 born=1990 mobile=5 device=d",
      "r2 email=a email=b born=1960 login=x",
      "r3 account=1 email=b email=c device=d",
      "r4 email=c email=t",
    ]),
  }

  expect outline(world.plan()) == "update r1 r3 S; conflict r2 T; conflict r4"
  expect entities_by_row(world.after(world.plan()).plan())["r1"] == "T"
  expect details(placed_again(world)) == [
    "conflict r1 r2 r3 S; places r1; places r3; linked by account 1; linked by email a; "
      + "linked by email b; linked by device d; one entity can't have born 1960 and born 1990",
    "conflict r4; email c (r3, r4, S) is ambiguous; email t (r4, T) is ambiguous",
  ]
}

test "a second import can move a row if only the second has a conflict, unless the row is placed" {
  world = World {
    kinds: [
      Kind { name: "born", is_single_valued: true, can_be_shared: true },
      Kind { name: "card", is_single_valued: true },
      Kind { name: "mobile" },
      Kind { name: "account", is_single_valued: true },
      Kind { name: "fax", is_single_valued: true },
      Kind { name: "login", is_single_valued: true },
      Kind { name: "device" },
      Kind { name: "tag", is_single_valued: true },
    ],
    stored: records([
      "S account=1 mobile=6",
      "T account=2 fax=f device=d",
      "U born=1960 card=8 mobile=5 login=y",
    ]),
    batch: records([
      "r1 born=1990 card=8 mobile=5 mobile=6 fax=f login=x",
      "r2 card=9 mobile=5 fax=g tag=t",
      "r3 born=1990 login=y device=d tag=t",
    ]),
  }

  expect outline(world.plan()) == "create r2; update r1 S; update r3 T"
  expect outline(world.after(world.plan()).plan()) == "update r2 r3 new r2; conflict r1 T"

  placed = placed_again(world)
  expect outline(placed) == "update r1 S; update r2 new r2; update r3 T"
  expect placed.updates.all(update => update.added.is_empty())
}
