// Laws that compare two calls of `resolve`. This file is only here for its proofs.

import ./idmatch { Policy, Record, resolve }
import ./matching/record { canonical }

pub proof fn order_is_ignored(
  policy: Policy,
  stored: [Record],
  batch: [Record],
  shuffled: [Record],
) {
  require is_permutation(shuffled, batch)

  claim if resolve(policy, stored, batch) returns plan {
    identical(resolve(policy, stored, shuffled), plan)
  }

  permutation_map(shuffled, batch, record => record.cleaned(policy))
  sorting_forgets_order(
    shuffled.map(record => record.cleaned(policy)),
    batch.map(record => record.cleaned(policy)),
  )
  prove identical(canonical(policy, shuffled), canonical(policy, batch))
}

proof fn sorting_forgets_order(a: [Record], b: [Record]) {
  require is_permutation(a, b)
  claim a.sorted() == b.sorted()

  spec x = a.sorted()
  spec y = b.sorted()
  prove is_permutation(x, y)
  prove x.sorted((p, q) => p < q)
  prove every i in 1..y.size { not y[i] < y[i - 1] }
  prove every i in 1..y.size { y[i - 1] < y[i] or identical(y[i - 1], y[i]) } by {
    records_never_tie(y[i - 1], y[i])
  }

  permutation_sorted(x, y, (p, q) => p < q)
}

proof fn records_never_tie(a: Record, b: Record) { claim a < b or b < a or identical(a, b) }

// Adding or removing meaningless values, in the store or the batch, changes nothing in the plan.
pub proof fn meaningless_values_are_ignored(
  policy: Policy,
  stored: [Record],
  batch: [Record],
  other_stored: [Record],
  other_batch: [Record],
) {
  require mean_the_same(policy, stored, other_stored), mean_the_same(policy, batch, other_batch)

  claim if resolve(policy, stored, batch) returns plan {
    identical(resolve(policy, other_stored, other_batch), plan)
  }

  have_one_canonical_form(policy, stored, other_stored)
  have_one_canonical_form(policy, batch, other_batch)
}

spec fn mean_the_same(policy: Policy, a: [Record], b: [Record]) -> Bool {
  a.size == b.size and every i in 0..a.size {
    a[i].id == b[i].id
      and a[i].identifiers.filter(each => policy.is_meaningful(each))
        == b[i].identifiers.filter(each => policy.is_meaningful(each))
  }
}

proof fn have_one_canonical_form(policy: Policy, a: [Record], b: [Record]) {
  require mean_the_same(policy, a, b)

  claim canonical(policy, a) == canonical(policy, b)

  prove every i in 0..a.size { a[i].cleaned(policy) == b[i].cleaned(policy) }
  prove a.map(record => record.cleaned(policy)) == b.map(record => record.cleaned(policy))
}
