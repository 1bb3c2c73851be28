# Reviews

## 2027-01-08, of e498c1a
One bug, which is rare. Nothing that I tried breaks SPEC.md or the twelve rules in NOTES.md.

### What I tried
All of it was from a separate project that had the package installed.
- Six million small, crowded random imports, with 2 to 6 kinds, many with answers. I checked rule 7,
  rule 8 for unplaced rows, second imports, loading only what's looked up, renumbering, real links,
  no repeated evidence, and that strikes and merges give the plan you'd get by making them by hand.
  None failed or panicked. The bug below was built by hand, and these never hit it.
- Odd input: Unicode blanks, É and the Kelvin sign, the characters beside A to Z, an empty id, an id
  in both lists, no kinds, the same row twice, and merges of repeated ids or round a circle.
- Eighteen shapes at a million records, such as one row with a million emails, one phone for
  everyone, and stars, trees and circles of merges. Each took 1 to 21 s.

In the cases below, the kinds are, strongest first: account (single-valued), email, born
(single-valued, can be shared), login, mobile and device. S and T are stored, and r1 to r5 are rows.

### Bug 1: a second import puts a row into a different entity, or creates it again
**Input.** Resolve this with no answers, store the update, and resolve the same batch again.

    S   email=a device=d
    T   account=2 email=t login=x mobile=5

    r1  born=1990 mobile=5 device=d
    r2  email=a email=b born=1960 login=x
    r3  account=1 email=b email=c device=d
    r4  email=c email=t

The first plan has r1 and r3 update S, adding account 1, born 1990, email b and email c. r2 and r4
are conflicts.

**The right answer.** The second time, r1 updates S or is in a conflict. README.md says: "If a batch
is imported again, a record that went into an entity isn't put into a different one, or created
again unless it has no meaningful identifiers."

**What it did.** The second time, r1 updates T, and adds born 1990 to it. So one row's birth date is
written to both account 1 and account 2, and r1 is in no conflict either time.

**The other form.** Store only S, and send T's values as a fifth row, r5. The first plan again has r1
and r3 update S. The second creates a new entity from r1 and r5, with account 2, born 1990, email t
and mobile 5.

### For the owner to decide
I saw each of these. I don't count them as bugs, since they follow the written rules or nothing is
promised, but each could hurt a user. You've already ruled on 1 and 2.
1. **A held row can cause a duplicate.** `S email=a mobile=5`; `r1 account=1 email=a born=1960
   born=1961`, `r2 account=2 mobile=5`. r1 is a conflict, but lends S its account, so r2 is created
   with no review. Without r1, r2 updates S.
2. **An answer is undone by the next import (rule 11).** `S email=a`; `r1 email=a born=1990`, placed
   with a new person, is created with just born 1990. Imported again with no answer, it gives that
   birth date to S, whom the reviewer said it wasn't.
3. **A withheld value is forgotten.** `r1 account=1 email=a` and `r2 account=2 email=a` are both
   created without the email. A later `r3 email=a` is then created as a third person, with no
   conflict, though in their batch it would have been `ambiguous`.
4. **A strike can do nothing, and the plan doesn't say so.** `S account=1 email=a`, `T email=a`. Merge
   T into S and strike email a from S, and S still has it, so a row with that email updates S. A
   strike whose kind is misspelled, as "Email", is ignored too, though a record with it is refused.
5. **A row that's sent twice is held, where one copy goes through.** `S born=1960 mobile=5`,
   `T born=1990 mobile=6`; `r1 born=1990 mobile=5 mobile=6` updates T. Add an identical r2, and each
   is `ambiguous` by both mobiles.
6. **An invisible value can join strangers.** Unicode spaces are blank, but a text direction mark
   (U+200E) isn't. Two rows whose email is only that mark became one entity.
7. **Comparing two plans with `==` takes quadratic time** if many decisions cite one match. With
   200,000 accounts that give one email, two calls took 1.4 s, and comparing their plans took 124 s.
   At 50,000 it took 7 s. A caller might do that to check a previewed plan before saving it.
8. **Hundreds of kinds are slow.** With 400 single-valued kinds, a million rows of one identifier
   each, against as many entities, took 139 s. With five kinds, a million contacts took 12 s.

## 2027-01-08, of d76c88b
Two bugs, and the first stops a program that uses the package from shipping. The code is the same as
in the review above, so bug 1 is still open, and the numbers here go on from that review's.

### What I tried
- The package as a dependency, under `stet run`, `stet build`, `stet test`, `stet prove deps` and
  `stet release`. I also called it in an isolated task and on four threads, with a constant policy.
  Only the release failed.
- 865,000 small random imports with 2 to 9 kinds, most with answers. I checked rule 8 for placed rows
  too, and that no evidence is repeated. No decision changed when I renamed the rows, entities and
  labels, added unused kinds, reranked a kind that can be shared and isn't single-valued, or sent an
  unrelated import alongside. None failed or panicked. Bug 3 was built by hand, and these never hit it.
- Twelve more large shapes, of 0.3 to 3 million identifiers, such as grids, skewed values, ids of 300
  bytes, and huge merged or placed groups. Each took 6 s at most, apart from case 13 below.

### Bug 2: a program that uses the package can't be released
**Input.** Follow README.md in a new project, with its first example as src/main.stet.

    stet new user tool empty
    cd user
    stet add PATH/TO/THIS/FOLDER local/idmatch
    stet release

**The right answer.** It writes out/main. SPEC.md asks for "a package that other programs import",
and a release is how a Stet program ships. `stet build` skips a release's checks.

**What it did.** After nearly three minutes it exits with 1 and builds nothing, saying "release:
FAILED: 3 claims aren't proved". They're all the package's: matching/cutting_lemmas.stet:21 and :75,
and proofs/connecting.stet:79. README.md's second example, which calls `resolve_with_answers`, fails
on those and on reviewing.stet:32 and proofs/heeding.stet:166.

The first example fails the same way with an empty STET_CACHE, on a second try, with `--no-tests`,
after `stet prove deps`, and with the package marked `trusted`. Such a project does release if it
doesn't import the package. The prover says that it found no proof, and not that a claim is false.
`stet prove --thorough` and `stet release` pass in the package's own folder, and `stet prove deps`
passes in the caller's. The gate doesn't see this, since test/install.sh only uses `stet run`.

### Bug 3: a second import can move a row even if the first had no conflicts
README.md warns of bug 1 only for a "batch that had conflicts", so a user would trust this one.

**Input.** The kinds are, strongest first: born, card, mobile, account, fax, login, device and tag.
All but mobile and device are single-valued, and only born can be shared. Resolve this with no
answers, store the plan, and resolve the same batch again.

    S   account=1 mobile=6
    T   account=2 fax=f device=d
    U   born=1960 card=8 mobile=5 login=y

    r1  born=1990 card=8 mobile=5 mobile=6 fax=f login=x
    r2  card=9 mobile=5 fax=g tag=t
    r3  born=1990 login=y device=d tag=t

The first plan has no conflicts. r1 updates S, r2 is created, and r3 updates T, adding born 1990.

**The right answer.** The second time, r3 updates T or is in a conflict, by the sentence of README.md
that bug 1 quotes.

**What it did.** The second time, r3 updates the entity that r2 made, and adds born 1990 and tag t to
it. The first plan had told those two apart by their faxes, and withheld tag t from both. r3 is in
no conflict either time. r1 is a conflict the second time.

### For the owner to decide
I saw each of these, and don't count them as bugs.

9. **Sending the same answers again duplicates a new person.** `r1 email=a born=1990`, placed with a
   new person, is created. Store that and repeat the call, as a retry would, or a reviewer who adds
   to yesterday's answers. r1 gives up email a to its own entity, and is created again with just born
   1990. Rule 11 asks for that, but README.md's sentence on second imports doesn't except answers.
   Repeating a merge that's been carried out is refused instead.
10. **The batch can put back a value that's struck from an entity.** `S account=1 email=a`;
    `r1 account=1 email=a`. Strike email a from S. The repair removes it, and the same plan's update
    adds it again, so the store ends as it began. It has to be struck from the row too.
11. **A placeholder with a stray space joins strangers.** With "n/a" declared meaningless, two rows
    with different mobiles and the email "n/a " became one entity. README.md says that values are
    compared exactly, but its only advice is to format phone numbers.
12. **Each blank row makes an empty entity, at every import.** A row with only blank or meaningless
    values is a creation with no identifiers, and README.md's example treats it like any other.
13. **One shape grows faster than its input.** Take n stored entities that each have n accounts, and n
    rows with an account each, where all have the same n emails. It took 4 s at n = 500, and 50 s at
    n = 1,000, which is four times the input. A real store is unlikely to be that dirty.
