# idmatch

A Stet package that decides whether each incoming record creates, updates or conflicts with a stored
one, when it carries several exact identifiers of differing strength. You give it a policy, your
stored entities and a batch. It returns a plan, with the identifiers behind each decision, and you
do the storing.

Add it to your project with `stet add PATH/TO/THIS/FOLDER local/idmatch`, and then:

```stet
import local/idmatch { Kind, Policy, Record, resolve }

fn main() {
  // The strongest kind comes first.
  policy = Policy([
    Kind { name: "account", is_single_valued: true, meaningless: ["0000"] },
    Kind { name: "email" },
    Kind { name: "phone", can_be_shared: true },
  ])

  stored = [Record("ann", [("account", "1001"), ("phone", "555-0101")])]
  batch = [
    Record("row 1", [("email", "ann@example.com")]),
    Record("row 2", [("account", "1001"), ("email", "ann@example.com")]),
    Record("row 3", [("account", "0000"), ("email", "di@example.com"), ("phone", "555-0101")]),
    Record("row 4", [("account", "1002"), ("account", "1003")]),
  ]

  plan = resolve(policy, stored, batch)
  for creation in plan.creations { Console.print("create {creation.identifiers}") }
  for update in plan.updates { Console.print("set {update.stored} to {update.identifiers}") }
  for conflict in plan.conflicts {
    Console.print("review {conflict.records.join(", ")}: {conflict.reasons}")
  }
}
```
```text
create [email di@example.com, phone 555-0101]
set ann to [account 1001, email ann@example.com, phone 555-0101]
review row 4: [one entity can't have account 1002 and account 1003]
```
[demo/main.stet](demo/main.stet) is a longer example, which prints the evidence too.

## Using it
- **Values are compared exactly.** Lower-case your emails and format your phone numbers first, in
  the lists of meaningless values too.
- **Ids only name records,** and are never matched. `resolve` fails with `InvalidRecord` if a list
  repeats an id, or has a value of a kind that you didn't rank.
- **You needn't load the whole store.** The entities that hold any of
  `identifiers_to_look_up(policy, batch)` give the same plan. Load all of their identifiers.
- **A plan is for the store as you passed it,** so load, resolve and save in one transaction.

| A plan has | With |
|-|-|
| `creations` | The batch's `records`, the `identifiers` to store, the `links` that joined the records, and what's `withheld` |
| `updates` | The same, with the `stored` entity's id, and which of its identifiers are `added` |
| `conflicts` | The `records`, the `stored` entities and `links` that they're tied to, and the `reasons`. Store nothing for these |

A link is a `Match`: an identifier, with the ids of the records and stored entities that hold it.

## How it decides
Meaningless and blank values are dropped. Then the kinds are matched one at a time, strongest first.
Records with a value in common are grouped, along chains of any length, unless that kind can be
shared. Two values of a single-valued kind are a *mismatch*.

| When | The result |
|-|-|
| A group has no stored entity, or one | A creation, or an update |
| Groups match, but mismatch on a stronger kind | They stay apart. The weak value is `withheld` from each that doesn't already have it stored |
| A group has a mismatch, on a kind no stronger than its link | A conflict: `several_values` |
| A group has two stored entities | A conflict: `several_stored` |
| A record leads, with equal strength, to groups that mismatch | A conflict for that record: `ambiguous`. Those groups go ahead |
| Groups that mismatch also match a stored entity that could be either | A conflict for each: `ambiguous` |
| A new entity would have only shareable identifiers, and matches someone | A conflict: `ambiguous` |

[NOTES.md](NOTES.md) has the finer points. Time and memory grow about in step with the input. A
million contacts against a million stored ones, with four identifiers each, took about 5 seconds
and 3 GB, input included.

## What's proved
For every call of `resolve` that returns a plan:
- The `identifiers` of a creation or an update never have two values of a single-valued kind.
- The records of a creation or an update never mismatch each other, or the entity that they update.
  So no match, weak or strong, overrules a mismatch.
- Adding or removing meaningless values, in the batch or the store, leaves the plan the same.
- Shuffling the batch, with each record keeping its id, leaves the plan the same.
- Each batch record is in exactly one decision.

## What's only tested
The proofs don't say that matches are found, or that a conflict is called for. Those are tested by
examples, and against a slow, plain model on random imports. These are also tested on random imports:
- The grouping is the same if the records are renumbered as they're shuffled.
- No stored entity is updated twice, or is both updated and among a conflict's `stored`.
- A decision's links are real, and connect all of its records.
- In a creation or an update, each meaningful identifier is either stored or reported as withheld,
  and `added` has just the new ones.
- A value that can't be shared is never given to a second entity.
- Importing a batch again creates nothing, apart from records with no meaningful identifiers.
- Loading only the entities that were looked up gives the same plan.

That valid input gets a plan, with no refusal or panic, is only tested. Indexes that the compiler
couldn't prove are checked at run time.
