# Reviews

## 2027-01-08, of e498c1a
One bug, which is rare. Nothing that I tried breaks SPEC.md or the twelve rules in NOTES.md.

### What I tried
All of it was from a separate project that had the package installed.
- Six million small, crowded random imports, with 2 to 6 kinds, many with answers. I checked rule 7,
  rule 8 for unplaced rows, second imports, loading only what's looked up, renumbering, real links,
  no repeated evidence, and that strikes and merges give the plan you'd get by making them by hand.
  None failed or panicked. The bug below was built by hand, and these never hit it.
- Odd input: Unicode blanks, É and the Kelvin sign, the characters beside A to Z, an empty id, an id
  in both lists, no kinds, the same row twice, and merges of repeated ids or round a circle.
- Eighteen shapes at a million records, such as one row with a million emails, one phone for
  everyone, and stars, trees and circles of merges. Each took 1 to 21 s.

In the cases below, the kinds are, strongest first: account (single-valued), email, born
(single-valued, can be shared), login, mobile and device. S and T are stored, and r1 to r5 are rows.

### Bug 1: a second import puts a row into a different entity, or creates it again
**Input.** Resolve this with no answers, store the update, and resolve the same batch again.

    S   email=a device=d
    T   account=2 email=t login=x mobile=5

    r1  born=1990 mobile=5 device=d
    r2  email=a email=b born=1960 login=x
    r3  account=1 email=b email=c device=d
    r4  email=c email=t

The first plan has r1 and r3 update S, adding account 1, born 1990, email b and email c. r2 and r4
are conflicts.

**The right answer.** The second time, r1 updates S or is in a conflict. README.md says: "If a batch
is imported again, a record that went into an entity isn't put into a different one, or created
again unless it has no meaningful identifiers."

**What it did.** The second time, r1 updates T, and adds born 1990 to it. So one row's birth date is
written to both account 1 and account 2, and r1 is in no conflict either time.

**The other form.** Store only S, and send T's values as a fifth row, r5. The first plan again has r1
and r3 update S. The second creates a new entity from r1 and r5, with account 2, born 1990, email t
and mobile 5.

### For the owner to decide
I saw each of these. I don't count them as bugs, since they follow the written rules or nothing is
promised, but each could hurt a user. You've already ruled on 1 and 2.
1. **A held row can cause a duplicate.** `S email=a mobile=5`; `r1 account=1 email=a born=1960
   born=1961`, `r2 account=2 mobile=5`. r1 is a conflict, but lends S its account, so r2 is created
   with no review. Without r1, r2 updates S.
2. **An answer is undone by the next import (rule 11).** `S email=a`; `r1 email=a born=1990`, placed
   with a new person, is created with just born 1990. Imported again with no answer, it gives that
   birth date to S, whom the reviewer said it wasn't.
3. **A withheld value is forgotten.** `r1 account=1 email=a` and `r2 account=2 email=a` are both
   created without the email. A later `r3 email=a` is then created as a third person, with no
   conflict, though in their batch it would have been `ambiguous`.
4. **A strike can do nothing, and the plan doesn't say so.** `S account=1 email=a`, `T email=a`. Merge
   T into S and strike email a from S, and S still has it, so a row with that email updates S. A
   strike whose kind is misspelled, as "Email", is ignored too, though a record with it is refused.
5. **A row that's sent twice is held, where one copy goes through.** `S born=1960 mobile=5`,
   `T born=1990 mobile=6`; `r1 born=1990 mobile=5 mobile=6` updates T. Add an identical r2, and each
   is `ambiguous` by both mobiles.
6. **An invisible value can join strangers.** Unicode spaces are blank, but a text direction mark
   (U+200E) isn't. Two rows whose email is only that mark became one entity.
7. **Comparing two plans with `==` takes quadratic time** if many decisions cite one match. With
   200,000 accounts that give one email, two calls took 1.4 s, and comparing their plans took 124 s.
   At 50,000 it took 7 s. A caller might do that to check a previewed plan before saving it.
8. **Hundreds of kinds are slow.** With 400 single-valued kinds, a million rows of one identifier
   each, against as many entities, took 139 s. With five kinds, a million contacts took 12 s.
