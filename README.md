# idmatch

This Stet package is for importing records, such as contacts, that carry several exact identifiers
of differing strength. An imported row may have an account number, two email addresses and a phone
number, each pointing at someone different. The package decides whether the row creates a new
entity, updates a stored one, or is a conflict that someone has to review.

You give it a *policy* that ranks the kinds of identifier, your *stored entities*, and a *batch* of
incoming rows. It returns a *plan*, which shows the identifiers behind each decision. You do the
loading and the storing.

## Running an import
Make a project with `stet new myimport tool empty`, and in its folder add the package with
`stet add PATH/TO/THIS/FOLDER local/idmatch`. Save this as src/main.stet, and run it with
`stet run`.

```stet
import local/idmatch { Kind, Policy, Record, resolve }

fn main() {
  // The strongest kind comes first.
  policy = Policy([
    Kind { name: "account", is_single_valued: true, meaningless: ["0000"] },
    Kind { name: "email", ignores_case: true },
    Kind { name: "phone", can_be_shared: true },
  ])

  stored = [Record("ann", [("account", "1001"), ("phone", "555-0101")])]
  batch = [
    Record("row 1", [("email", "Ann@Example.com")]),
    Record("row 2", [("account", "1001"), ("email", "ann@example.com")]),
    Record("row 3", [("account", "0000"), ("email", "di@example.com"), ("phone", "555-0101")]),
    Record("row 4", [("account", "1002"), ("account", "1003")]),
  ]

  plan = resolve(policy, stored, batch)
  for creation in plan.creations { Console.print("create {creation.identifiers}") }
  for update in plan.updates { Console.print("set {update.stored} to {update.identifiers}") }
  for conflict in plan.conflicts {
    Console.print("review {conflict.records.join(", ")}: {conflict.reasons}")
  }
}
```
```text
create [email di@example.com, phone 555-0101]
set ann to [account 1001, email ann@example.com, phone 555-0101]
review row 4: [one entity can't have account 1002 and account 1003]
```

Row 2 matches Ann by her account, and row 1 matches row 2 by its email, so both update Ann. Row 3
has only a placeholder for an account, and Ann's phone can be shared, so it's someone new. Row 4 has
two accounts, which no one person can have. [demo/main.stet](demo/main.stet) is a longer example,
which prints the evidence too.

| A plan has | What each one holds | What you do |
|-|-|-|
| `creations` | It has the batch's `records`, the `identifiers` to store, the `links` that joined the records, and any values that are `withheld` because someone else has them too. | Store a new entity. |
| `updates` | It has the same, with the `stored` entity's id, and which of its identifiers are `added`. | Replace the entity's identifiers. |
| `conflicts` | It has the `records`, the `stored` entities and `links` that they're tied to, and the `reasons`. | Store nothing, and [ask a reviewer](#answering-a-conflict). |
| `repairs` | It has the `stored` entity's id, the `identifiers` to store, the meaningful ones that were `removed`, and the ids of the entities that it `absorbed`. Only a reviewer's answers call for a repair. | Replace the entity's identifiers, and delete the absorbed entities. |

A link is a `Match`, which is an identifier with the ids of the records and stored entities that
hold it. Its text names the first five of each, and counts the rest.

With a real store, take these steps in one transaction, since a plan is only right for the store as
you passed it.
1. Load the entities that hold any of `identifiers_to_look_up(policy, batch)`, each with all of its
   identifiers. They give the same plan as the whole store would.
2. Call `resolve`. It fails with `InvalidRecord` if a list repeats an id, or has a meaningful value
   of a kind that you didn't rank. An id only names a record, and is never matched.
3. Store the creations and the updates.

## Writing a policy
List the kinds from the strongest to the weakest. Each has a `name`, and may have these settings.

| Setting | What it means |
|-|-|
| `is_single_valued` | An entity has at most one value of this kind, so two values are a *mismatch*. |
| `can_be_shared` | Different entities may have the same value, so it links nobody. If the kind is single-valued too, as a birth date is, it can still show a mismatch. |
| `meaningless` | These values are placeholders, such as "n/a". They're treated as if they weren't there. |
| `ignores_case` | Values that differ only in the case of the letters A to Z are one value. |

Apart from that, values are compared exactly. So format your phone numbers first, in the lists of
meaningless values too.

### Placeholders and blanks
A value is meaningless if it equals one that its kind declares, once blank characters are taken off
both ends of each. So "n/a" covers "n/a ". Every other value is compared and reported with its
blanks, so "a" isn't "a ".

A value with nothing but these characters in it is *blank*, as an empty one is. It's meaningless for
every kind, without being declared.

| Blank characters | Their codes |
|-|-|
| Tabs and line breaks | U+0009 to U+000D, U+0085, U+2028, U+2029 |
| Spaces | U+0020, U+00A0, U+1680, U+2000 to U+200A, U+202F, U+205F, U+3000 |
| Zero-width characters | U+200B to U+200D, U+2060, U+FEFF |
| The soft hyphen | U+00AD |
| Text direction marks | U+061C, U+200E, U+200F, U+202A to U+202E, U+2066 to U+2069 |

### Ignoring letter case
If a kind ignores case, its values are read in lower case, in rows, stored entities and strikes, and
in its list of meaningless values. So two spellings match, and are never a mismatch.

- **Only the letters A to Z change.** É and é stay different, and ÉA is read as Éa.
- **You must search your store without regard to case** for such a kind, since
  `identifiers_to_look_up` gives its values in lower case. An exact search for ann@example.com would
  miss a stored Ann@Example.com, and Ann would be created twice. If your database lower-cases É too,
  have it lower-case both sides of the comparison.
- **Plans and refusals give these values in lower case,** once each, and sort them that way. So an
  update or a repair respells what its entity had. That isn't listed as `added` or `removed`, and
  calls for no repair by itself.
- **Ids, labels and the names of kinds** are always compared exactly.

## Answering a conflict
Resolve the batch again with `resolve_with_answers`, and pass a list of what your reviewer decided.

```stet
import local/idmatch { Answer, Identifier, Kind, Policy, Record, resolve, resolve_with_answers }

fn main() {
  policy = Policy([
    Kind { name: "account", is_single_valued: true },
    Kind { name: "email" },
    Kind { name: "born", is_single_valued: true, can_be_shared: true },
  ])

  stored = [
    Record("ann", [("account", "1001"), ("born", "1990")]),
    Record("annie", [("email", "ann@example.com"), ("born", "1909")]),
  ]
  batch = [
    Record("row 1", [("account", "1001"), ("email", "ann@example.com")]),
    Record("row 2", [("born", "1990")]),
  ]

  for conflict in resolve(policy, stored, batch).conflicts {
    Console.print("review {conflict.records.join(", ")}: {conflict.reasons}")
  }

  // Annie is Ann, with a mistyped birth date. Row 2 is someone else.
  answers: List<Answer> = [
    :merge(duplicate: "annie", into: "ann"),
    :strike(:stored, "annie", Identifier("born", "1909")),
    :place("row 2", :new("Ann's twin")),
  ]

  plan = resolve_with_answers(policy, stored, batch, answers)
  for repair in plan.repairs {
    Console.print("delete {repair.absorbed}, and set {repair.stored} to {repair.identifiers}")
  }

  for creation in plan.creations { Console.print("create {creation.identifiers}") }
  for update in plan.updates { Console.print("set {update.stored} to {update.identifiers}") }
  Console.print("{plan.conflicts.size} conflicts are left")
}
```
```text
review row 1: [one entity can't have born 1909 and born 1990, more than one stored entity matches]
review row 2: [born 1990 (row 2, ann) is ambiguous]
delete ["annie"], and set ann to [account 1001, born 1990, email ann@example.com]
create [born 1990]
set ann to [account 1001, born 1990, email ann@example.com]
0 conflicts are left
```

| An answer | What it means |
|-|-|
| `:strike(source, id, value)` | This value is wrong for this `:batch` row or `:stored` entity. It's dropped from that holder alone, before anything else. If it's blank or meaningless, nothing happens. The same goes if it's absent, unless it's refused as below. |
| `:merge(duplicate, into)` | These stored entities count as one, with the survivor's id and the values of both. The last entity of a chain of merges survives. |
| `:place(row, person)` | This row belongs to this *person*: `:stored(id)`, or its survivor, or else `:new(label)`. The label isn't stored. A person and their rows begin as one group, even with no value in common. |

- **Carry out the repairs first,** whatever becomes of the rows, which are decided against the
  repaired store. There's one for each surviving entity that lost a value or absorbed another.
- **Load the entities that the answers name,** as well as those that you look up.
- **Answers are for one call,** and aren't remembered. A repeated one counts once.
- **The call fails with `InvalidAnswer`** if the answers name a row or entity that you didn't pass,
  place one row with two people, merge an entity into itself, into two others or round a circle, or
  leave a repaired entity with two values of a single-valued kind.
- **It also fails if a strike wouldn't work,** and the refusal names its row or entity and its
  value. It's `strike_undone` if the entity's survivor would still have the value, so strike it from
  each of the merged entities that has it. It's `unknown_kind` if you didn't rank the value's kind,
  and the row or entity doesn't have that value.
- **A row can add a value that's struck only from its entity.** To keep it out, strike it from both.

Every decision lists its `placed` rows. Matching goes on as below, so other rows can join a person's
group, or bring it into conflict. Placing a row changes three things.
- A placed row *gives up* a value that can't be shared if another person has it, stored or in a
  placed row. That value links the row to nobody and isn't added to its entity, but still counts in
  a mismatch. If no stored entity has it, it links nobody at all, and each unplaced row with it is
  `ambiguous`. A creation or update lists it in `given_up`, with all who hold it, unless its entity
  has it already.
- A new person counts as a stored entity when a value is disputed. A group that joins a new person
  to any other person is a conflict, with the reason `placed_apart`.
- A group with a placed row is never `ambiguous` for having only shareable values. A new person
  whose rows give up every value is still created, though no later import can find them by a value.

## How it decides
Meaningless and blank values are dropped. Then the kinds are matched one at a time, strongest first.
Records with a value in common are put in one *group*, along chains of any length. Each group that
has a row becomes one decision.

| When | The result |
|-|-|
| A group has no stored entity, or one. | It's a creation, or an update. |
| Groups match, but mismatch on a stronger kind. | They stay apart, with no conflict. The weak value is *overruled*, and is `withheld` from each that doesn't already have it stored. |
| A group that stays apart like that has other matches. | They're followed. The mismatch behind the overruled value doesn't count against them. |
| A group has a mismatch, on a kind no stronger than its link. | It's a conflict, for `several_values`. |
| A group has two stored entities. | It's a conflict, for `several_stored`. |
| A record leads, with equal strength, to groups that mismatch. | That record is an `ambiguous` conflict, and those groups go ahead. |
| Groups that mismatch also match a stored entity that could be either. | Each is an `ambiguous` conflict. |
| Groups that mismatch also match a record with no stored entity, and no single value as strong. | Those groups go ahead. The record is `ambiguous`, unless a kind of its own tells it from them. |
| Groups dispute a weak value, and no one stronger kind tells a group from its rivals. | That group is an `ambiguous` conflict. |
| A new entity would have only shareable identifiers, and matches someone. | It's an `ambiguous` conflict. |

A row that's in a conflict is *held*, and nothing is stored for it. Its values still count as those
of the entity that it's linked to while the rest of the batch is decided, so we say that they're
*lent* to that entity. A value shows a mismatch even if it's lent, withheld or given up.
[NOTES.md](NOTES.md) has the finer points.

### Importing a batch again
If you store a plan and import the same batch again, and neither import has a conflict or any
answers, each row with a meaningful identifier updates the entity that it went into, and adds
nothing. A row that's imported alone and stored does so too, if it has a meaningful value that can't
be shared.

## Limits
These follow from the rules, but could surprise you.
- **A held row's lent value can cause a duplicate.** Say that a held row lends account 1 to Ann, who
  has none. A row with account 2 and Ann's mobile then mismatches her, and is created with no
  review. Without the held row, it would have updated Ann.
- **The next import can undo an answer,** since answers aren't remembered. Say that a row has Ann's
  email, and is placed with a new person, who is created without that email. Imported again with no
  answer, the row updates Ann.
- **Repeating a placement with a new person, once that's stored, creates them again.** The row gives
  up its values to the entity that it made the first time. Place it with that stored entity instead.
- **A value that's withheld from everyone is forgotten.** If two new accounts give one email,
  neither is stored with it. A later row with just that email is created as a third person, though
  in their batch it would have been `ambiguous`.
- **A row that's sent twice can be held where one copy goes through.** A son's row that gives his
  birth date, his mobile and his father's updates the son. With an identical row beside it, each is
  `ambiguous`.
- **A blank row makes an empty entity at each import.** So does any row with no meaningful
  identifier. Skip a creation whose `identifiers` are empty if you don't want one.
- **If either import of a batch has a conflict, the second can move a row.** Even a row that's in no
  conflict itself may go into another entity, or be created again. To prevent that,
  [place](#answering-a-conflict) each row with the stored entity that it went into. It then updates
  that entity or is in a conflict.
- **A second import can have different conflicts,** even if the first had none. A record that was
  held may be created or updated, and one that went through may be held. So resolve a conflict's
  records again before you store them by hand.

Time and memory usually grow about in step with the input. A million contacts against a million
stored ones, with four identifiers each, took about 5 seconds and 3 GB, input included. A strike on
each of those entities about doubled the time. Three things are slow.
- **Comparing plans with `==` is slow if their decisions cite one large match.** With 200,000
  accounts that gave one email, making two plans took under 2 seconds, and comparing them took 2
  minutes.
- **A policy with hundreds of kinds is slow,** since each kind takes a few passes over all of the
  input. With 400 kinds, a million rows against as many entities took over 2 minutes.
- **A store is slow if many entities each have many single values and the same many weaker ones.**
  With 1,000 entities that each had 1,000 accounts and the same 1,000 emails, and 1,000 rows with
  those emails, a call took 50 seconds.

## What's proved
Stet proves these for every input.

`resolve` refuses its input if a list repeats an id or has a meaningful value of an unranked kind,
and never otherwise. The next three lists hold whenever it returns a plan. "The store" is the
entities that you passed. That a second import agrees with the first isn't proved.

Two values count as one only if they're the same, or their kind ignores case and they differ just in
the case of A to Z. Such a kind's values are read in lower case, so respelling one doesn't lose or
gain it, and every spelling of a meaningless one is meaningless. Other values are read as given.

A value is meaningless just if it's blank, or is one that its kind declares once the blanks are off
both ends of each. Putting blanks around a value never changes whether it's meaningless.

Some rules leave out a *contested* value, such as an email that two different accounts give. Start
from the value's holders, and follow the batch's matches of its kind or a stronger one, leaving out
kinds that can be shared. It's contested if those you reach have a mismatch on a stronger kind, even
within one record. The choice to link by such a value, withhold it or make a conflict is mostly
[only tested](#whats-only-tested).

**These hold of the store, once the creations and updates are carried out.**
- No entity that's created or updated has two values of a single-valued kind. One that had two
  already is left as it was.
- The records that go into an entity never mismatch each other, or what it had. So no match, weak or
  strong, overrules a mismatch.
- An entity that gains a value which can't be shared is then its only holder.
- No entity loses a meaningful identifier, though an update drops its meaningless ones.
- Each new identifier that an entity's records bring is either stored or reported as `withheld`.
  Nothing else is added, and `added` has just what it gains.

**These hold of the decisions.**
- Each batch record is in exactly one decision, and each stored entity is in at most one.
- A decision's `links` connect all of its records and entities. Each is a meaningful value that
  can't be shared, and lists just those who hold it, who are all in that decision.
- Chains are followed. A batch record is in the same decision as everyone who has one of its
  meaningful values, unless that value can be shared or is contested.
- A record is only created or updated apart from someone who has one of its values if that value is
  meaningless or can be shared, the other is a row in conflict, or their two groups mismatch on a
  stronger kind. That mismatch may be in a value that's withheld, or lent by a row in conflict.
- Each conflict has a reason, and each reason is true. `several_values` lists its two or more values
  of a single-valued kind, and `several_stored` means that it has two or more entities. `ambiguous`
  cites a real match on one of its values. That value is contested, or else the conflict has only
  values that are contested or can be shared.
- A withheld value is contested, and `overruled_by` is that decision's side of the stronger
  mismatch.
- A clean import has no conflicts, withholds nothing and never joins two people. It's clean if
  nobody mismatches themselves or is stored twice, people have only shareable values in common, and
  each batch record has a value that can't be shared.

**These hold of two calls.**
- Adding or removing meaningless values, in the batch or the store, leaves the plan the same.
- Changing the case of A to Z in values whose kind ignores it, in the batch or the store, leaves the
  plan the same.
- Shuffling the batch, with each record keeping its id, leaves the plan the same.
- Shuffling it and giving it new ids, such as row numbers, leaves each record with the same records
  and stored entities.

**These hold of `resolve_with_answers`,** whenever it returns a plan. If you give any answers, only
this list is proved, and it's only tested that good answers are accepted.
- Each entity that's merged, or loses a value, is in exactly one repair, which is its survivor's. A
  repair has just the meaningful values that its entities had and that weren't struck, `removed` has
  the rest, and it removes or absorbs something.
- No repair has a value that you struck from its entity, or from one that it absorbs.
- Each meaningful value that you struck is of a ranked kind, or else the row or entity that you
  named had it.
- No repair, creation or update has two values of a single-valued kind. The rows that go into an
  entity never mismatch each other or the repaired entity, even in a value that's given up.
- Once the plan is carried out, each meaningful stored value that you didn't strike is with its
  entity, or that entity's survivor.
- An entity that gains a value which can't be shared, other than from a duplicate that it absorbs,
  is then its only holder.
- Each new value that a creation's or update's rows bring, unless it's struck, is stored or is
  reported as withheld or given up. Nothing else is added.
- Each row is in exactly one decision, whose `placed` lists just the rows in it that you placed. No
  entity is in two decisions, and an absorbed one is in none.
- A placed row is in a conflict or goes to the person you named. A new person's creation has all the
  rows that you placed with them, and none that you placed with anyone else.
- If every row is placed, each conflict has a mismatch among its own rows and entities.
- Shuffling the answers, or the batch with each row keeping its id, leaves the plan the same. So
  does adding or removing the records' meaningless values, or changing the case of A to Z in values
  whose kind ignores it, in rows, stored entities or strikes.

With no answers, it refuses just the input that `resolve` does, and a plan that it returns is the
same as `resolve`'s, which has no repairs and nothing placed or given up.

`identifiers_to_look_up` is proved to list just the batch's meaningful identifiers, in lower case
where their kind ignores case.

The proofs stop at the plan, so they don't cover your loading and storing.

## What's only tested
Whole plans are compared with a slow, plain model, which shares the package's reading of the spec.
That's done on random imports of up to 60 records and 30 stored entities, with blank and meaningless
values, and both with random answers and without. Most of the rules above are tried on them too.
The same imports are also compared with the model in mixed case, with some kinds ignoring it, and
with blanks around their values. The points below rest on those tests and on examples.
- Of those who have a contested value, a row that a stronger identifier has settled goes ahead, and
  the rest go to review. The rules above would allow a conflict for all of them. The groups
  are proved to follow [matching/round.stet](matching/round.stet), but that restates the design.
- A conflict lists all of its reasons, and `overruled_by` is of the strongest kind that would do.
- A record that has only shareable values, and matches someone, is a conflict and isn't created.
- After renumbering, a group is still a creation, an update or a conflict, as it was. The order of
  the store, and of a record's identifiers, doesn't change that or the groups.
- Lists are in the promised order, and have no repeats.
- A row that's imported alone and stored, and has a meaningful value that can't be shared, then
  updates that entity and adds nothing.
- If you store a plan and import the same batch again, with no answers and no conflict either time,
  each row with a meaningful identifier updates the entity that it went into, and adds nothing.
- Loading only the entities that were looked up, or that an answer names, gives the same plan.
- Just the answers that are described above are refused, for the reasons given and in the order that
  NOTES.md lists. A repeated answer counts once.
- Ignoring case gives just the plan or refusal that you'd get by lower-casing those values yourself.
- Just the values that are described above are given up, and each lists all of its holders.
- With answers, the unplaced rows go where they should, the right values are withheld, and a
  decision's links and reasons are true.

That a call ends, with no panic, is only tested, on up to 50,000 records. Indexes that the compiler
couldn't prove are checked at run time.

## Working on the package
| Where | What's there |
|-|-|
| [idmatch.stet](idmatch.stet) | It has the three calls and their claims. |
| [reviewing.stet](reviewing.stet) | It checks a reviewer's answers, and applies them. |
| [matching/](matching) | It has the steps of a call, from reading a value to deciding a group. |
| [proved.stet](proved.stet) | It has the laws that compare two calls. |
| [promises.stet](promises.stet) | It maps each rule to its claim, its terms in [promises/](promises) and its proof in [proofs/](proofs). |
| [tests/](tests) | It has the examples and the random tests. Their generators and slow models are in [tests/helpers/](tests/helpers). |

Check a change with `stet prove --thorough` and `stet test --thorough --scripts`.

The first `stet release` of a program that imports the package proves the package's claims again,
which takes a minute or two. [slow/release.sh](slow/release.sh) tests that by releasing each example
above from a new project, so run it after you change the package. Such a release doesn't get the
package's saved proofs, so [test/short_proofs.sh](test/short_proofs.sh) fails if one is committed.
