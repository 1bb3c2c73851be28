import idmatch { Identifier, Kind, Policy, resolve }
import ./helpers/examples { plan_for }
import ./helpers/notation { details, identifiers, outline, records }

test "a weak match doesn't overrule a strong mismatch" {
  plan = plan_for(["S account=1 email=a"], ["r1 account=2 email=a"])
  expect outline(plan) == "create r1"
  creation = plan.creations[0]
  expect creation.identifiers == identifiers("account=2")
  expect creation.withheld.map(each => "{each.disputed}") == ["email a (r1, S)"]
  expect creation.withheld[0].overruled_by == Identifier("account", "2")
}

test "many weak matches don't overrule a strong mismatch" {
  plan = plan_for(
    ["S account=1 email=a email=b card=8 mobile=5"],
    ["r1 account=2 email=a email=b card=8 mobile=5"],
  )
  expect outline(plan) == "create r1" and plan.creations[0].withheld.size == 4
}

test "the ranking decides between a creation and a conflict" {
  account = Kind { name: "account", is_single_valued: true }
  email = Kind { name: "email" }
  stored = records(["S account=1 email=a"])
  batch = records(["r1 account=2 email=a"])
  expect outline(resolve(Policy([account, email]), stored, batch)) == "create r1"
  expect outline(resolve(Policy([email, account]), stored, batch)) == "conflict r1 S"
}

test "the strongest identifier wins when each points at a different entity" {
  stored = ["S account=1", "T account=2 email=a", "U account=3 email=b", "V account=4 mobile=5"]
  plan = plan_for(stored, ["r1 account=1 email=a email=b email=c mobile=5"])
  expect outline(plan) == "update r1 S"
  expect plan.updates[0].added == identifiers("email=c")
  expect plan.updates[0].withheld.map(each => each.disputed.identifier)
    == identifiers("email=a email=b mobile=5")
}

test "an entity keeps a disputed value that it already has" {
  plan = plan_for(["S account=1 email=a"], ["r1 account=1 email=a", "r2 account=2 email=a"])
  expect outline(plan) == "create r2; update r1 S"
  expect plan.updates[0].identifiers == identifiers("account=1 email=a")
  expect plan.updates[0].withheld.is_empty()
}

test "neither of two new entities gets a value that they dispute" {
  plan = plan_for([], ["r1 account=1 email=a", "r2 account=2 email=a"])
  expect plan.creations.map(creation => creation.identifiers)
    == [identifiers("account=1"), identifiers("account=2")]
}

test "a record that matches two different entities equally is the only conflict" {
  plan = plan_for(
    ["S account=1 email=a"],
    ["r1 account=1", "r2 email=a email=b", "r3 account=2 email=b"],
  )
  expect outline(plan) == "create r3; update r1 S; conflict r2"
  expect plan.creations[0].identifiers == identifiers("account=2 email=b")
  expect plan.conflicts[0].reasons.map(reason => "{reason}")
    == ["email a (r2, S) is ambiguous", "email b (r2, r3) is ambiguous"]
}

test "a long chain doesn't get around a mismatch between its ends" {
  batch = ["r1 email=a email=b", "r2 email=b email=c", "r3 email=c email=d"]
  plan = plan_for(["S account=1 email=a", "T account=2 email=d"], batch)
  expect outline(plan) == "conflict r1; conflict r2; conflict r3"
}

test "the stronger of two matches wins, if their entities are known to differ" {
  plan = plan_for(["S account=1 email=a", "T account=2 mobile=5"], ["r1 email=a mobile=5"])
  expect outline(plan) == "update r1 S" and plan.updates[0].added.is_empty()
}

test "a dispute over one value doesn't spoil an entity's others" {
  plan = plan_for(["S account=1 email=a email=b"], ["r1 account=2 email=a", "r2 email=b"])
  expect outline(plan) == "create r1; update r2 S"
}

test "nothing is created while it could be a stored entity" {
  plan = plan_for(["S email=a"], ["r1 account=1 email=a", "r2 account=2 email=a"])
  expect outline(plan) == "conflict r1; conflict r2"
}

test "a weak match doesn't settle what a stronger one left in doubt" {
  stored = ["S account=1 email=a", "T account=2 email=b", "U account=3 mobile=5"]
  expect outline(plan_for(stored, ["r1 email=a email=b mobile=5"])) == "conflict r1 U"
}

test "a doubt that two linked records share is given once" {
  plan = plan_for(
    ["S account=1 email=a", "T account=2 email=a"],
    ["r1 email=a mobile=5", "r2 email=a mobile=5"],
  )
  expect outline(plan) == "conflict r1 r2" and plan.conflicts[0].reasons.size == 1
}

test "a second single value is a conflict even if it's someone else's" {
  plan = plan_for(["S account=1 card=8", "T account=2 card=9"], ["r1 account=1 card=9"])
  expect outline(plan) == "conflict r1 S"
}

test "a row with two accounts doesn't hold up those whose account is neither of them" {
  batch = ["r1 account=1", "r2 account=2 email=a", "r3 account=3 account=4 email=a"]
  plan = plan_for(["S account=1 email=a"], batch)
  expect outline(plan) == "create r2; update r1 S; conflict r3"
  expect plan.creations[0].withheld.map(each => each.overruled_by) == identifiers("account=2")
}

test "duplicates in the store don't hold up a record that mismatches them both" {
  stored = ["S account=1 email=a", "T account=1 email=a"]
  expect outline(plan_for(stored, ["r1 account=2 email=a"])) == "create r1"
}

test "a record stays in doubt if its stronger value is one of an entity's two" {
  batch = ["r1 email=a born=1960 mobile=5", "r2 email=b born=1990 mobile=5"]
  expect outline(plan_for(["S born=1960 born=1961 mobile=5"], batch)) == "create r2; conflict r1"
}

test "a record is in doubt if it takes a different kind to tell it from each rival" {
  stored = ["S account=1 mobile=5", "T card=8 mobile=5"]
  expect details(plan_for(stored, ["r1 account=2 card=9 mobile=5"]))
    == ["conflict r1; mobile 5 (r1, S, T) is ambiguous"]
}

test "a record that's in conflict still tells its entity from others" {
  batch = ["r1 account=1 email=a card=8 card=9", "r2 account=2 mobile=5"]
  expect outline(plan_for(["S email=a mobile=5"], batch)) == "create r2; conflict r1 S"
}
