// When a stronger kind settles a disputed value, and when it takes a reviewer.

import idmatch { Identifier, Plan, Record, resolve }
import ./helpers/decisions { rows_in_conflict }
import ./helpers/examples { contacts, plan_for }
import ./helpers/notation { details, outline }
import ./helpers/random_imports { World, worlds_from }

test "a row that could be anyone doesn't hold up a match by account" {
  stored = ["S account=1 mobile=5", "T account=2 mobile=5"]
  for doubtful in ["r2 mobile=5", "r2 born=1990 mobile=5"] {
    expect details(plan_for(stored, ["r1 account=1", doubtful]))
      == ["update r1 S; linked by account 1", "conflict r2; mobile 5 (r2, S, T) is ambiguous"]
  }
}

test "a row that could be anyone doesn't hold up thousands of accounts behind one switchboard" {
  stored = List.filled_by(5000, n => Record("S{n}", [("account", "A-{n}"), ("mobile", "5")]))
  var batch = List.filled_by(5000, n => Record("r{n}", [("account", "A-{n}")]))
  batch.push(Record("doubtful", [("born", "1990"), ("mobile", "5")]))
  plan = resolve(contacts, stored, batch)
  expect plan.updates.size == 5000
  expect plan.conflicts.map(conflict => conflict.records) == [["doubtful"]]
}

// Where an account gives the switchboard's number, and what else a row without an account has.
type Listing = in_store | in_batch | in_both
data Stranger { card: u8?, born: u8? }

test "rows with no account never change what becomes of the accounts that share their mobile" (
  listings: List<Listing>,
  strangers: List<Stranger>,
) {
  var stored: List<Text> = ["S account=s mobile=5", "T account=t mobile=5"], batch = List<Text>()
  for n, listing in listings {
    if listing is not :in_batch { stored.push("S{n} account=a{n} mobile=5") }
    batch.push("r{n} account=a{n} {if listing is :in_store { "" } else { "mobile=5" }}")
  }

  alone = plan_for(stored.map(line => line[..]), batch.map(line => line[..]))
  expect alone.conflicts.is_empty()

  for n, stranger in strangers {
    card = stranger.card.map(value => "card={value}") else ""
    born = stranger.born.map(value => "born={value}") else ""
    batch.push("x{n} {card} {born} mobile=5")
  }

  together = plan_for(stored.map(line => line[..]), batch.map(line => line[..]))
  expect details(Plan { ..together, conflicts: [] }) == details(alone)
}

test "rivals that are passed over stay in doubt, even if they differ from each other" {
  batch = [
    "r1 account=1 mobile=5",
    "r2 account=2 mobile=5",
    "r3 born=1990 mobile=5",
    "r4 born=1991 mobile=5",
  ]

  expect details(plan_for([], batch)) == [
    "create r1; adds account 1; account 1 overrules mobile 5",
    "create r2; adds account 2; account 2 overrules mobile 5",
    "conflict r3; mobile 5 (r1, r2, r3, r4) is ambiguous",
    "conflict r4; mobile 5 (r1, r2, r3, r4) is ambiguous",
  ]
}

test "a rival that's passed over goes ahead if its own kind tells it from the rest" {
  batch = ["r1 account=1 card=7 mobile=5", "r2 account=2 card=8 mobile=5", "r3 card=9 mobile=5"]
  expect details(plan_for([], batch)) == [
    "create r1; adds account 1; adds card 7; account 1 overrules mobile 5",
    "create r2; adds account 2; adds card 8; account 2 overrules mobile 5",
    "create r3; adds card 9; card 9 overrules mobile 5",
  ]
}

test "a stored rival is never passed over" {
  plan = plan_for(["S born=1990 mobile=5"], ["r1 account=1 mobile=5", "r2 account=2 mobile=5"])
  expect details(plan) == [
    "conflict r1; mobile 5 (r1, r2, S) is ambiguous",
    "conflict r2; mobile 5 (r1, r2, S) is ambiguous",
  ]
}

test "a row doesn't go ahead by passing over all of its rivals" {
  batch = ["r1 account=1 mobile=5", "r2 card=8 mobile=5", "r3 card=9 mobile=5"]
  expect details(plan_for([], batch)) == [
    "conflict r1; mobile 5 (r1, r2, r3) is ambiguous",
    "conflict r2; mobile 5 (r1, r2, r3) is ambiguous",
    "conflict r3; mobile 5 (r1, r2, r3) is ambiguous",
  ]
}

test "a son is updated by his own mobile, though he also gives his father's" {
  stored = ["S born=1960 mobile=5", "T born=1990 mobile=6"]
  expect details(plan_for(stored, ["r1 born=1990 mobile=5 mobile=6"]))
    == ["update r1 T; linked by mobile 6; born 1990 overrules mobile 5"]
}

test "a match by one email isn't held up because the other is a different account's" {
  expect details(plan_for(["S email=a"], ["r1 account=1 email=a email=b", "r2 account=2 email=b"]))
    == [
      "create r2; adds account 2; account 2 overrules email b",
      "update r1 S; linked by email a; adds account 1; account 1 overrules email b",
    ]
}

test "a match by one email isn't held up because a third row is in doubt over the other" {
  stored = ["S email=a", "T account=2 email=b"]
  expect details(plan_for(stored, ["r1 account=1 email=a email=b", "r2 email=b"])) == [
    "update r1 S; linked by email a; adds account 1; account 1 overrules email b",
    "conflict r2; email b (r1, r2, T) is ambiguous",
  ]
}

// Gives a row a new value of some weaker kind, along with a stored stranger that it mismatches.
fn with_a_strangers_value(take world: World, row: Size, own: Identifier, weaker: Str) -> World {
  value = Identifier(weaker, "the stranger's")
  world.batch[row].identifiers.push(value)
  world.stored.push(Record { id: "stranger", identifiers: [Identifier(own.kind, "other"), value] })
  world
}

test "a row that goes ahead still does if it also gives the value of someone it mismatches" (
  seed: u64,
) {
  for world in worlds_from(seed) {
    plan = world.plan()
    held_back = rows_in_conflict(plan)
    for row, record in world.batch {
      if held_back.has(record.id) or not world.can_find(record.id) { continue }
      own = world.strongest_single_value(record.id) else continue
      for kind in world.kinds[world.rank_of(own) + 1..] {
        if kind.is_single_valued { continue }
        expect outline(with_a_strangers_value(world, row, own, kind.name).plan()) == outline(plan)
      }
    }
  }
}

fn World.strongest_single_value(self, id: Text) -> Identifier? {
  singles = @held_by([id]).keys().filter(each => @kind_of(each).is_single_valued)
  copy singles.min_by(each => @rank_of(each))
}

test "a chain still goes on by a value from a holder that it isn't overruled for" {
  stored = ["S account=1 email=a email=b", "T account=2 email=a"]
  expect details(plan_for(stored, ["r1 email=a email=b"]))
    == ["conflict r1; email a (r1, S, T) is ambiguous; email b (r1, S) is ambiguous"]
}

test "a chain still goes on from a group by its other values" {
  stored = ["S email=a", "T account=2 email=b", "U email=c email=d", "V account=3 email=d"]
  plan = plan_for(stored, ["r1 account=1 email=a email=b email=c", "r2 email=d"])
  expect details(plan) == [
    "conflict r1; email a (r1, S) is ambiguous; email c (r1, U) is ambiguous",
    "conflict r2; email d (r2, U, V) is ambiguous",
  ]
}

test "once a value is overruled, the rest may still link two stored entities or single values" {
  batch = ["r1 account=1 email=a email=b email=c", "r2 account=2 email=b"]
  expect details(plan_for(["S email=a", "T email=c"], batch)).last()
    == "conflict r1 S T; linked by email a; linked by email c; more than one stored entity matches"
  expect details(plan_for(["S email=a card=8 card=9"], batch)).last()
    == "conflict r1 S; linked by email a; one entity can't have card 8 and card 9"
}

test "a match that's no longer in dispute takes part in the weaker kinds' matches" {
  batch = ["r1 account=1 email=a email=b mobile=5", "r2 account=2 email=b"]
  expect outline(plan_for(["S email=a mobile=5"], batch)) == "create r2; update r1 S"

  longer = [
    "r1 email=a email=b mobile=5",
    "r2 account=3 email=b email=c card=3",
    "r3 account=4 email=c",
    "r4 account=7 mobile=5",
  ]

  expect outline(plan_for(["S email=a card=3"], longer)) == "create r3; create r4; update r1 r2 S"
}
