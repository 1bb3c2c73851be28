// Why the laws in proved.stet hold of the records as the caller spelled them.

import ../matching/identifier { Identifier }
import ../matching/policy { Policy, reading_keeps_the_meaning }
import ../matching/record { Record, as_read }
import ../promises { names_in }

pub proof fn reading_keeps_the_names(policy: Policy, batch: [Record], stored: [Record]) {
  claim names_in(as_read(policy, batch), as_read(policy, stored)) == names_in(batch, stored)
}

pub proof fn cleaning_can_come_first(policy: Policy, values: [Identifier]) {
  claim values.map(each => policy.reading_of(each)).filter(each => policy.is_meaningful(each))
    == values.filter(each => policy.is_meaningful(each)).map(each => policy.reading_of(each))

  reading_keeps_the_meaning(policy)
  if values.size > 0 { cleaning_can_come_first(policy, values[..values.size - 1]) }
}

pub proof fn cleaning_goes_by_the_reading(policy: Policy, a: Record, b: Record) {
  require a.id == b.id
  require a.as_read(policy).identifiers.filter(each => policy.is_meaningful(each))
    == b.as_read(policy).identifiers.filter(each => policy.is_meaningful(each))

  claim a.cleaned(policy) == b.cleaned(policy)
}
