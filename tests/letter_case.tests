import idmatch { InvalidRecord, Kind, Plan, Policy, identifiers_to_look_up }
import ./helpers/examples { outcome, plan_for }
import ./helpers/notation { details, identifiers, place, records, strike }

const any_case = Policy([
  Kind { name: "account", is_single_valued: true, ignores_case: true },
  Kind { name: "email", meaningless: ["N/A", "none"], ignores_case: true },
  Kind { name: "token" },
  Kind { name: "postcode", can_be_shared: true, ignores_case: true },
])

fn resolved(stored: [Str], batch: [Str]) -> Plan { plan_for(stored, batch, any_case) }

const ann: List<Str> = ["S email=Ann@X.com"]
const anns_rows: List<Str> = ["r1 email=ANN@x.com", "r2 email=ann@x.com email=Work@X.com"]

test "values are looked up in lower case, once each" {
  expect identifiers_to_look_up(any_case, records(anns_rows))
    == identifiers("email=ann@x.com email=work@x.com")
  expect identifiers_to_look_up(any_case, records(["r1 token=Q email=Z email=b email=NONE"]))
    == identifiers("email=b email=z token=Q")
}

test "two spellings match, and respelling a value doesn't add it" {
  plan = resolved(ann, anns_rows)
  expect details(plan) == ["update r1 r2 S; linked by email ann@x.com; adds email work@x.com"]
  expect plan.updates[0].identifiers == identifiers("email=ann@x.com email=work@x.com")
}

test "a kind that doesn't ignore case is compared exactly, and spelled as it's given" {
  expect details(plan_for(ann, anns_rows))
    == ["create r1; adds email ANN@x.com", "create r2; adds email Work@X.com; adds email ann@x.com"]
}

test "two spellings of a single value aren't a mismatch" {
  plan = resolved(["S account=AB1 account=ab1"], ["r1 account=Ab1"])
  expect details(plan) == ["update r1 S; linked by account ab1"] and plan.repairs.is_empty()
  expect plan.updates[0].identifiers == identifiers("account=ab1")
}

test "a stronger mismatch overrules a match between two spellings" {
  expect details(resolved(["S account=AB1 email=a"], ["r1 account=AB2 email=A"]))
    == ["create r1; adds account ab2; account ab2 overrules email a"]
}

test "values are sorted in lower case, and only the letters A to Z change" {
  batch = ["r1 token=Q email=Z email=b", "r2 token=q", "r3 email=ÉA", "r4 email=éa"]
  expect details(resolved([], batch)) == [
    "create r1; adds email b; adds email z; adds token Q",
    "create r2; adds token q",
    "create r3; adds email Éa",
    "create r4; adds email éa",
  ]
}

test "a shareable kind can ignore case, and ids never do" {
  expect details(resolved(["S postcode=N1", "s postcode=n1"], ["r1 postcode=N1"]))
    == ["conflict r1; postcode n1 (r1, S, s) is ambiguous"]
}

test "a kind's name is compared exactly" {
  expect resolved([], ["r1 Email=a"]) fails InvalidRecord { flaw: :unknown_kind("Email"), .. }
}

test "a meaningless value links nothing, however it's declared or spelled" {
  value = each("N/A", "n/a", "none", "None")
  plan = resolved(["S email={value}"], ["r1 email={value}", "r2 email={value}"])
  expect details(plan) == ["create r1", "create r2"]
}

test "a strike drops every spelling of its value, and respelling calls for no repair" {
  stored = ["S account=1 email=Old email=OLD", "T email=Keep"]
  expect outcome(
    any_case,
    stored,
    ["r1 email=old"],
    [strike("S", "email=oLd"), strike("T", "email=z")],
  ) == ["repair S to [account 1]; removes email old", "create r1; adds email old"]
}

test "a strike on a row ignores case only if its kind does" {
  answers = [strike("r1", "email=aB"), strike("r1", "token=aB")]
  expect outcome(any_case, [], ["r1 email=Ab token=ab"], answers) == ["create r1; adds token ab"]
}

test "a repair respells what its entities had, and a placed row gives up any spelling" {
  stored = ["S account=AB1", "T account=ab1 email=B", "U email=C"]
  expect outcome(any_case, stored, ["r1 email=c"], [:merge("T", "S"), place("r1", "S")]) == [
    "repair S to [account ab1, email b]; absorbs T",
    "update r1 S; places r1; gives up email c (r1, U)",
  ]
}

test "a refusal gives its values in lower case" {
  stored = [
    each("S account=AB1", "S account=ab1 account=aB1"),
    "T account=AB2 email=B",
    "U email=C",
  ]
  expect outcome(any_case, stored, ["r1 email=c"], [:merge("T", "S"), place("r1", "S")])
    == [`refused: "S" would be repaired to have account ab1 and account ab2`]
}

test "the ids, labels and kinds in answers are compared exactly" {
  expect outcome(any_case, ["S email=a"], [], [strike("s", "email=a")])
    == [`refused: an answer names the stored record "s", which wasn't passed`]
  expect outcome(any_case, ["S email=a"], [], [strike("S", "Email=a")]) == [
    `refused: Email a is of an unranked kind, and is struck from the stored record "S", `
      + "which doesn't have it",
  ]
  expect outcome(any_case, [], ["r1", "r2"], [:place("r1", :new("x")), :place("r2", :new("X"))])
    == ["create r1; places r1", "create r2; places r2"]
}
