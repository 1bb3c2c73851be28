// Laws that compare two calls of `resolve`. This file is only here for its proofs.

import ./idmatch { Policy, Record, resolve }
import ./matching/record { canonical }

pub proof fn order_is_ignored(
  policy: Policy,
  stored: [Record],
  batch: [Record],
  shuffled: [Record],
) {
  require is_permutation(shuffled, batch)

  claim if resolve(policy, stored, batch) returns plan {
    identical(resolve(policy, stored, shuffled), plan)
  }

  permutation_map(shuffled, batch, record => record.cleaned(policy))
  sorting_forgets_order(
    shuffled.map(record => record.cleaned(policy)),
    batch.map(record => record.cleaned(policy)),
  )
  prove identical(canonical(policy, shuffled), canonical(policy, batch))
}

proof fn sorting_forgets_order(a: [Record], b: [Record]) {
  require is_permutation(a, b)
  claim a.sorted() == b.sorted()

  spec x = a.sorted()
  spec y = b.sorted()
  prove is_permutation(x, y)
  prove x.sorted((p, q) => p < q)
  prove every i in 1..y.size { not y[i] < y[i - 1] }
  prove every i in 1..y.size { y[i - 1] < y[i] or identical(y[i - 1], y[i]) } by {
    records_never_tie(y[i - 1], y[i])
  }

  permutation_sorted(x, y, (p, q) => p < q)
}

proof fn records_never_tie(a: Record, b: Record) { claim a < b or b < a or identical(a, b) }
