import ./helpers/examples { plan_for }
import ./helpers/notation { identifiers, outline }

test "people who share a phone stay apart, and each is given it" {
  plan = plan_for(["S email=a home=5"], ["r1 email=b home=5", "r2 email=c home=5"])
  expect outline(plan) == "create r1; create r2"
  expect plan.creations[0].identifiers == identifiers("email=b home=5")
  expect plan.creations[0].withheld.is_empty() and plan.creations[0].links.is_empty()
}

test "a shareable value that points elsewhere doesn't hold up an update" {
  plan = plan_for(["S email=a", "T email=b home=5"], ["r1 email=a home=5"])
  expect outline(plan) == "update r1 S" and plan.updates[0].added == identifiers("home=5")
}

test "a record with only shareable values is a conflict if anyone else has one" {
  plan = plan_for(["S email=a home=5"], ["r1 home=5", "r2 home=6"])
  expect outline(plan) == "create r2; conflict r1"
  expect plan.conflicts[0].reasons.map(reason => "{reason}") == ["home 5 (r1, S) is ambiguous"]
  expect outline(plan_for([], ["r1 home=5", "r2 home=5"])) == "conflict r1; conflict r2"
}

test "a shareable kind can still be single-valued" {
  expect outline(plan_for(["S email=a born=1990"], ["r1 email=b born=1990"])) == "create r1"
  expect outline(plan_for(["S email=a born=1990"], ["r1 email=a born=1991"])) == "conflict r1 S"
}

test "a shareable kind's mismatch overrules a weaker match" {
  plan = plan_for(["S born=1960 mobile=5"], ["r1 email=a born=1990 mobile=5"])
  expect outline(plan) == "create r1"
  expect "{plan.creations[0].withheld[0].overruled_by}" == "born 1990"
}

test "nothing is created if the only identifier that could find it again is withheld" {
  plan = plan_for(["S born=1960 mobile=5"], ["r1 born=1990 mobile=5"])
  expect outline(plan) == "conflict r1"
  expect plan.conflicts[0].reasons.map(reason => "{reason}") == ["mobile 5 (r1, S) is ambiguous"]
}
