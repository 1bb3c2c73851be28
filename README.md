# idmatch

A Stet package that decides whether each incoming record creates, updates or conflicts with a stored
one, when it carries several exact identifiers of differing strength. You give it a policy, your
stored entities and a batch. It returns a plan, with the identifiers behind each decision, and you
do the storing.

Add it to your project with `stet add PATH/TO/THIS/FOLDER local/idmatch`, and then:

```stet
import local/idmatch { Kind, Policy, Record, resolve }

fn main() {
  // The strongest kind comes first.
  policy = Policy([
    Kind { name: "account", is_single_valued: true, meaningless: ["0000"] },
    Kind { name: "email" },
    Kind { name: "phone", can_be_shared: true },
  ])

  stored = [Record("ann", [("account", "1001"), ("phone", "555-0101")])]
  batch = [
    Record("row 1", [("email", "ann@example.com")]),
    Record("row 2", [("account", "1001"), ("email", "ann@example.com")]),
    Record("row 3", [("account", "0000"), ("email", "di@example.com"), ("phone", "555-0101")]),
    Record("row 4", [("account", "1002"), ("account", "1003")]),
  ]

  plan = resolve(policy, stored, batch)
  for creation in plan.creations { Console.print("create {creation.identifiers}") }
  for update in plan.updates { Console.print("set {update.stored} to {update.identifiers}") }
  for conflict in plan.conflicts {
    Console.print("review {conflict.records.join(", ")}: {conflict.reasons}")
  }
}
```
```text
create [email di@example.com, phone 555-0101]
set ann to [account 1001, email ann@example.com, phone 555-0101]
review row 4: [one entity can't have account 1002 and account 1003]
```
[demo/main.stet](demo/main.stet) is a longer example, which prints the evidence too.

## Using it
- **Values are compared exactly.** Lower-case your emails and format your phone numbers first, in
  the lists of meaningless values too.
- **Ids only name records,** and are never matched. `resolve` fails with `InvalidRecord` if a list
  repeats an id, or has a value of a kind that you didn't rank.
- **You needn't load the whole store.** The entities that hold any of
  `identifiers_to_look_up(policy, batch)` give the same plan. Load all of their identifiers.
- **A plan is for the store as you passed it,** so load, resolve and save in one transaction.
- **A row that's imported alone can be imported again.** If it has a meaningful value that can't be
  shared, and you stored its creation or update, it then updates that entity and adds nothing.
- **A second import of a larger batch can have different conflicts.** A record that was held may be
  created or updated, and one that went through may be held. So resolve a conflict's records again
  before you store them by hand.

| A plan has | With |
|-|-|
| `creations` | The batch's `records`, the `identifiers` to store, the `links` that joined the records, and what's `withheld` |
| `updates` | The same, with the `stored` entity's id, and which of its identifiers are `added` |
| `conflicts` | The `records`, the `stored` entities and `links` that they're tied to, and the `reasons`. Store nothing for these |

A link is a `Match`: an identifier, with the ids of the records and stored entities that hold it.
Its text names the first five of each, and counts the rest.

## How it decides
Meaningless and blank values are dropped. Then the kinds are matched one at a time, strongest first.
Records with a value in common are grouped, along chains of any length. A kind that can be shared
links nothing. Two values of a single-valued kind are a *mismatch*.

| When | The result |
|-|-|
| A group has no stored entity, or one | A creation, or an update |
| Groups match, but mismatch on a stronger kind | They stay apart, with no conflict. The weak value is *overruled*, and `withheld` from each that doesn't already have it stored |
| A group that stays apart like that has other matches | They're followed. The mismatch behind the overruled value doesn't count against them |
| A group has a mismatch, on a kind no stronger than its link | A conflict: `several_values` |
| A group has two stored entities | A conflict: `several_stored` |
| A record leads, with equal strength, to groups that mismatch | A conflict for that record: `ambiguous`. Those groups go ahead |
| Groups that mismatch also match a stored entity that could be either | A conflict for each: `ambiguous` |
| Groups that mismatch also match a record with no stored entity, and no single value as strong | Those groups go ahead. The record is `ambiguous`, unless a kind of its own tells it from them |
| Groups dispute a weak value, and no one stronger kind tells a group from its rivals | A conflict for that group: `ambiguous` |
| A new entity would have only shareable identifiers, and matches someone | A conflict: `ambiguous` |

[NOTES.md](NOTES.md) has the finer points. Time and memory grow about in step with the input. A
million contacts against a million stored ones, with four identifiers each, took about 5 seconds
and 3 GB, input included. Each kind in the policy takes a few passes over all of the input.

## What's proved
`resolve` refuses its input if a list repeats an id or has a meaningful value of an unranked kind,
and never otherwise. The rest holds for every call that returns a plan. A value is *contested* if
those whom it leads to, along matches at least as strong, mismatch on a stronger kind.

**Of the store, once the creations and updates are carried out:**
- No entity that's created or updated has two values of a single-valued kind. One that had two
  already is left as it was.
- The records that go into an entity never mismatch each other, or what it had. So no match, weak or
  strong, overrules a mismatch.
- An entity that gains a value which can't be shared is then its only holder.
- No entity loses a meaningful identifier. Each new one that its records bring is either stored or
  reported as `withheld`, nothing else is stored, and `added` has just what it gains.

**Of the decisions:**
- Each batch record is in exactly one decision, and each stored entity is in at most one.
- A decision's `links` connect all of its records and entities. Each is a meaningful value that
  can't be shared, and lists just those who hold it, who are all in that decision.
- Chains are followed. Everyone who holds a meaningful value of the batch is in one decision, unless
  that value can be shared or is contested.
- A record that goes ahead is with every stored holder of its values that can't be shared, and every
  other record that has one and goes ahead, unless their two groups mismatch on a stronger kind. That
  mismatch may be in a value that's withheld, or that a record in conflict lends to its entity.
- Each conflict has a reason, and each reason is true. `several_values` lists the two or more values
  that it has of a single-valued kind, and `several_stored` has two or more entities. `ambiguous`
  cites a real match of its own, and either that value is contested, or each of the conflict's values
  is shareable or contested.
- A withheld value is contested, and `overruled_by` is that decision's side of the stronger mismatch.
- A clean import has no conflicts, withholds nothing and never joins two people. It's clean if
  nobody mismatches themselves or is stored twice, people have only shareable values in common, and
  each batch record has a value that can't be shared.

**Of two calls:**
- Adding or removing meaningless values, in the batch or the store, leaves the plan the same.
- Shuffling the batch, with each record keeping its id, leaves the plan the same.
- Shuffling it and giving it new ids, such as row numbers, leaves each record with the same records
  and stored entities.

`identifiers_to_look_up` is proved to list just the batch's meaningful identifiers. The claims are in
[idmatch.stet](idmatch.stet) and [proved.stet](proved.stet), and most of their terms are in
[promises.stet](promises.stet). The proofs stop at the plan: you do the loading and the storing.

## What's only tested
Whole plans are compared with a slow, plain model, which shares the package's reading of the spec.
That's done on random imports of up to 60 records and 30 stored entities, with blank and meaningless
values. Most of the rules above are tried on them too. These rest on those tests and on examples:
- What becomes of a contested value. The rules above always allow it to be ambiguous, so it's only
  tested that a settled row goes ahead. The groups are proved to follow
  [matching/round.stet](matching/round.stet), but that restates the design. Which groups a value is
  overruled for is proved, but not that the plan then withholds it from just those, and sends the
  rest to review.
- A conflict lists all of its reasons, and `overruled_by` is of the strongest kind that would do.
- A record that has only shareable values, and matches someone, is a conflict and isn't created.
- After renumbering, a group is still a creation, an update or a conflict, as it was. The order of
  the store, and of a record's identifiers, doesn't change that or the groups.
- Lists are in the promised order, and have no repeats.
- A row that's imported alone and stored, and has a meaningful value that can't be shared, then
  updates that entity and adds nothing.
- If a batch is imported again, a record that went into an entity isn't put into a different one,
  or created again unless it has no meaningful identifiers.
- Loading only the entities that were looked up gives the same plan.

That a call ends, with no panic, is only tested, on up to 50,000 records. Indexes that the compiler
couldn't prove are checked at run time.
