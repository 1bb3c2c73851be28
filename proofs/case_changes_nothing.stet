// Rule 10. Why the laws in proved.stet hold of the records as the caller spelled them.

import ../matching/answer { Answer, canonical_answers }
import ../matching/identifier { Identifier }
import ../matching/policy { Policy, reading_keeps_the_meaning }
import ../matching/record { Record, as_read }
import ../promises { are_one_value, are_respelled, is_respelled, names_in, strikes_are_respelled }

pub proof fn reading_keeps_the_names(policy: Policy, batch: [Record], stored: [Record]) {
  claim names_in(as_read(policy, batch), as_read(policy, stored)) == names_in(batch, stored)
}

pub proof fn cleaning_can_come_first(policy: Policy, values: [Identifier]) {
  claim values.map(each => policy.as_read(each)).filter(each => policy.is_meaningful(each))
    == values.filter(each => policy.is_meaningful(each)).map(each => policy.as_read(each))

  reading_keeps_the_meaning(policy)
  if values.size > 0 { cleaning_can_come_first(policy, values[..values.size - 1]) }
}

pub proof fn spellings_are_read_alike(policy: Policy, a: Identifier, b: Identifier) {
  claim (policy.as_read(a) == policy.as_read(b)) == are_one_value(policy, a, b)
}

pub proof fn records_are_read_alike(policy: Policy, a: [Record], b: [Record]) {
  require are_respelled(policy, a, b)

  claim a.map(each => each.cleaned(policy)) == b.map(each => each.cleaned(policy))

  prove every i in 0..a.size { a[i].cleaned(policy) == b[i].cleaned(policy) } by {
    record_is_read_alike(policy, a[i], b[i])
  }
}

proof fn record_is_read_alike(policy: Policy, a: Record, b: Record) {
  require is_respelled(policy, a, b)

  claim a.as_read(policy) == b.as_read(policy)
}

pub proof fn answers_are_read_alike(policy: Policy, a: [Answer], b: [Answer]) {
  require strikes_are_respelled(policy, a, b)

  claim canonical_answers(policy, a) == canonical_answers(policy, b)

  prove every i in 0..a.size { a[i].as_read(policy) == b[i].as_read(policy) }
}
