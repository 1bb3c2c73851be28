import idmatch { InvalidRecord, Kind, Policy, Record, resolve }
import ./helpers/examples { plan_for }
import ./helpers/notation { identifiers, outline }

test "an empty batch changes nothing" {
  expect outline(plan_for([], [])) == ""
  expect outline(plan_for(["S account=1"], [])) == ""
}

test "a record that matches nothing is created" {
  plan = plan_for(["S account=1"], ["r1 email=a account=2", "r2"])
  expect outline(plan) == "create r1; create r2"
  expect plan.creations[0].identifiers == identifiers("account=2 email=a")
  expect plan.creations[0].links.is_empty()
}

test "a record that matches a stored entity adds to it" {
  plan = plan_for(["S account=1 email=a"], ["r1 account=1 email=b"])
  expect outline(plan) == "update r1 S"
  update = plan.updates[0]
  expect update.added == identifiers("email=b")
  expect update.identifiers == identifiers("account=1 email=a email=b")
  expect update.links.map(link => "{link}") == ["account 1 (r1, S)"]
}

test "a chain through the batch makes one entity" {
  plan = plan_for([], ["r1 email=a", "r2 mobile=5", "r3 email=b mobile=5", "r4 email=a email=b"])
  expect outline(plan) == "create r1 r2 r3 r4"
  expect plan.creations[0].identifiers == identifiers("email=a email=b mobile=5")
}

test "a chain reaches a stored entity, and its links are listed strongest first" {
  plan = plan_for(["S account=1"], ["r1 mobile=5", "r2 mobile=5 email=a", "r3 email=a account=1"])
  expect outline(plan) == "update r1 r2 r3 S"
  expect plan.updates[0].links.map(link => "{link}")
    == ["account 1 (r3, S)", "email a (r2, r3)", "mobile 5 (r1, r2)"]
}

test "a chain passes through a stored entity" {
  expect outline(plan_for(["S email=a mobile=5"], ["r1 email=a", "r2 mobile=5"]))
    == "update r1 r2 S"
}

test "stored entities are never merged" {
  plan = plan_for(["S account=1", "T email=a"], ["r1 account=1 email=a"])
  expect outline(plan) == "conflict r1 S T"
  expect plan.conflicts[0].reasons == [:several_stored]
  expect "{plan.conflicts[0].reasons[0]}" == "more than one stored entity matches"
  expect plan.conflicts[0].links.map(link => "{link}") == ["account 1 (r1, S)", "email a (r1, T)"]
}

test "duplicates in the store don't hold up a record that matches only one of them" {
  expect outline(plan_for(["S account=1 email=a", "T email=a"], ["r1 account=1"])) == "update r1 S"
}

test "a strong match doesn't replace a weaker single value" {
  plan = plan_for(["S account=1 card=8"], ["r1 account=1 card=9"])
  expect outline(plan) == "conflict r1 S"
  expect plan.conflicts[0].reasons == [:several_values(identifiers("card=8 card=9"))]
  expect "{plan.conflicts[0].reasons[0]}" == "one entity can't have card 8 and card 9"
}

test "two records can't each give an entity its single value" {
  plan = plan_for(["S account=1 email=a"], ["r1 account=1 card=8", "r2 email=a card=9"])
  expect outline(plan) == "conflict r1 r2 S"
}

test "a record or an entity that already has two single values is a conflict" {
  expect outline(plan_for([], ["r1 account=1 account=2"])) == "conflict r1"
  expect outline(plan_for(["S account=1 account=2"], ["r1 account=1"])) == "conflict r1 S"
  expect outline(plan_for([], ["r1 account=1 account=1"])) == "create r1"
}

test "a meaningless value links nothing, and isn't stored" {
  plan = plan_for(["S account=0 email=none"], ["r1 account=0 mobile=", "r2 email=none mobile="])
  expect outline(plan) == "create r1; create r2"
  expect plan.creations.all(creation => creation.identifiers.is_empty())
}

test "a meaningless value is no mismatch, and a real one replaces it" {
  plan = plan_for(["S account=0 email=a"], ["r1 account=1 email=a"])
  expect outline(plan) == "update r1 S"
  expect plan.updates[0].identifiers == identifiers("account=1 email=a")
}

test "an id that's in both lists is no match" {
  expect outline(plan_for(["1 email=a"], ["1 email=b"])) == "create 1"
}

test "invalid records are refused, from either list" {
  expect plan_for(["S", "S"], []) fails InvalidRecord {
    source: :stored,
    id: "S",
    flaw: :repeated_id,
  }

  expect plan_for([], ["r1 fax=5"]) fails InvalidRecord {
    source: :batch,
    id: "r1",
    flaw: :unknown_kind("fax"),
  }
}

test "a policy may have a kind for each of a thousand other systems" {
  count = 1000
  policy = Policy(List.filled_by(count, n => Kind { name: "system {n}", is_single_valued: true }))
  entities = List.filled_by(10_000, n => Record("{n}", [("system {n % count}", "{n}")]))
  expect resolve(policy, entities, entities).updates.size == entities.size
}
