// Laws that compare two calls of `resolve` or `resolve_with_answers`, or suppose something of the
// input. This file is only here for its proofs.

import ./idmatch { Answer, Identifier, Kind, Policy, Record, resolve, resolve_with_answers }
import ./matching/answer { canonical_answers, have_one_order }
import ./matching/record { Name, as_read, canonical }
import ./promises {
  Input, are_blank, are_grouped_alike, are_one_value, are_respelled, differ_only_in_ids,
  goes_through, has_no_capitals, is_placeholder, kind_ignores_case, strikes_are_respelled,
}
import ./proofs/blanks_mean_nothing
import ./proofs/case_changes_nothing
import ./proofs/clean_imports_go_through { clean_plan_has_no_objection }
import ./proofs/ids_change_no_group { plans_are_grouped_alike }
import ./reviewing { apply_answers }

pub proof fn order_is_ignored(
  policy: Policy,
  stored: [Record],
  batch: [Record],
  shuffled: [Record],
) {
  require is_permutation(shuffled, batch)

  claim if resolve(policy, stored, batch) returns plan {
    identical(resolve(policy, stored, shuffled), plan)
  }

  have_one_canonical_form(policy, batch, shuffled)
}

// A caller whose ids are row numbers renames the records by shuffling them. The same records are
// still grouped together, and with the same stored entities.
pub proof fn ids_are_ignored(
  policy: Policy,
  stored: [Record],
  batch: [Record],
  renamed: [Record],
  shuffled: [Record],
) {
  require differ_only_in_ids(batch, renamed), is_permutation(shuffled, renamed)

  claim if resolve(policy, stored, batch) returns plan {
    if resolve(policy, stored, shuffled) returns other {
      are_grouped_alike(stored, batch, plan, renamed, other)
    }
  }

  if resolve(policy, stored, batch) returns plan {
    if resolve(policy, stored, shuffled) returns other {
      case_changes_nothing.reading_keeps_the_names(policy, batch, stored)
      case_changes_nothing.reading_keeps_the_names(policy, renamed, stored)
      plans_are_grouped_alike(
        Input.as_read(policy, stored, batch),
        plan,
        as_read(policy, renamed),
        as_read(policy, shuffled),
        other,
      )
    }
  }
}

// Adding or removing meaningless values, in the store or the batch, changes nothing in the plan.
pub proof fn meaningless_values_are_ignored(
  policy: Policy,
  stored: [Record],
  batch: [Record],
  other_stored: [Record],
  other_batch: [Record],
) {
  require mean_the_same(policy, stored, other_stored), mean_the_same(policy, batch, other_batch)

  claim if resolve(policy, stored, batch) returns plan {
    identical(resolve(policy, other_stored, other_batch), plan)
  }

  are_cleaned_alike(policy, stored, other_stored)
  are_cleaned_alike(policy, batch, other_batch)  // And so is the batch.
  have_one_canonical_form(policy, stored, other_stored)
  have_one_canonical_form(policy, batch, other_batch)
}

// Good data never needs a review, loses a value, or has two people mixed up.
pub proof fn clean_import_goes_through(
  policy: Policy,
  stored: [Record],
  batch: [Record],
  people: [List<Name>],
) {
  require Input.as_read(policy, stored, batch).describes(people)

  claim if resolve(policy, stored, batch) returns plan { goes_through(plan, people) }

  if resolve(policy, stored, batch) returns plan {
    clean_plan_has_no_objection(plan, Input.as_read(policy, stored, batch), people)
  }
}

// Whatever is answered, the plan doesn't depend on the order of the batch or of the answers.
pub proof fn order_is_ignored_with_answers(
  policy: Policy,
  stored: [Record],
  batch: [Record],
  answers: [Answer],
  shuffled: [Record],
  shuffled_answers: [Answer],
) {
  require is_permutation(shuffled, batch), is_permutation(shuffled_answers, answers)

  claim if resolve_with_answers(policy, stored, batch, answers) returns plan {
    identical(resolve_with_answers(policy, stored, shuffled, shuffled_answers), plan)
  }

  have_one_canonical_form(policy, batch, shuffled)
  have_one_order(policy, answers, shuffled_answers)
  answers_are_applied_alike(policy, stored, batch, answers, stored, shuffled, shuffled_answers)
}

pub proof fn meaningless_values_are_ignored_with_answers(
  policy: Policy,
  stored: [Record],
  batch: [Record],
  answers: [Answer],
  other_stored: [Record],
  other_batch: [Record],
) {
  require mean_the_same(policy, stored, other_stored), mean_the_same(policy, batch, other_batch)

  claim if resolve_with_answers(policy, stored, batch, answers) returns plan {
    identical(resolve_with_answers(policy, other_stored, other_batch, answers), plan)
  }

  are_cleaned_alike(policy, stored, other_stored)
  are_cleaned_alike(policy, batch, other_batch)  // And so is the batch.
  have_one_canonical_form(policy, stored, other_stored)
  have_one_canonical_form(policy, batch, other_batch)
  answers_are_applied_alike(policy, stored, batch, answers, other_stored, other_batch, answers)
}

// So with no answers, all that's claimed of `resolve` holds.
pub proof fn no_answers_change_nothing(policy: Policy, stored: [Record], batch: [Record]) {
  claim if resolve(policy, stored, batch) returns plan {
    if resolve_with_answers(policy, stored, batch, []) returns same { identical(same, plan) }
  }
}

// Rule 10. Changing the case of values whose kind ignores it changes nothing in the plan.
pub proof fn case_is_ignored(
  policy: Policy,
  stored: [Record],
  batch: [Record],
  other_stored: [Record],
  other_batch: [Record],
) {
  require are_respelled(policy, stored, other_stored), are_respelled(policy, batch, other_batch)

  claim if resolve(policy, stored, batch) returns plan {
    identical(resolve(policy, other_stored, other_batch), plan)
  }

  case_changes_nothing.records_are_read_alike(policy, stored, other_stored)
  case_changes_nothing.records_are_read_alike(policy, batch, other_batch)  // And so is the batch.
  have_one_canonical_form(policy, stored, other_stored)
  have_one_canonical_form(policy, batch, other_batch)
}

pub proof fn case_is_ignored_with_answers(
  policy: Policy,
  stored: [Record],
  batch: [Record],
  answers: [Answer],
  other_stored: [Record],
  other_batch: [Record],
  other_answers: [Answer],
) {
  require are_respelled(policy, stored, other_stored), are_respelled(policy, batch, other_batch)
  require strikes_are_respelled(policy, answers, other_answers)

  claim if resolve_with_answers(policy, stored, batch, answers) returns plan {
    identical(resolve_with_answers(policy, other_stored, other_batch, other_answers), plan)
  }

  case_changes_nothing.records_are_read_alike(policy, stored, other_stored)
  case_changes_nothing.records_are_read_alike(policy, batch, other_batch)  // And so is the batch.
  case_changes_nothing.answers_are_read_alike(policy, answers, other_answers)
  have_one_canonical_form(policy, stored, other_stored)
  have_one_canonical_form(policy, batch, other_batch)
  answers_are_applied_alike(
    policy, stored, batch, answers, other_stored, other_batch, other_answers,
  )
}

// The other claims are about values as they're read. Reading never makes one of two different
// values, and leaves a value alone unless its kind ignores case.
pub proof fn reading_changes_only_case(policy: Policy, a: Identifier, b: Identifier) {
  claim (policy.as_read(a) == policy.as_read(b)) == are_one_value(policy, a, b)
  claim are_one_value(policy, a, policy.as_read(a))
  claim if kind_ignores_case(policy, a) { has_no_capitals(policy.as_read(a).value) }
}

// Rule 2 holds however a meaningless value is declared, and however a record spells it.
pub proof fn each_spelling_is_meaningless(
  policy: Policy,
  kind: Kind,
  declared: Text,
  value: Identifier,
) {
  require policy.kinds.has(kind), kind.meaningless.has(declared)
  require are_one_value(policy, Identifier { kind: kind.name, value: declared }, value)

  claim not policy.is_meaningful(value)

  case_changes_nothing.spellings_are_read_alike(
    policy,
    Identifier { kind: kind.name, value: declared },
    value,
  )
}

// The other claims leave it to the policy to say which values are meaningful. This is what it says.
pub proof fn just_blanks_and_placeholders_are_meaningless(policy: Policy, value: Identifier) {
  claim policy.is_meaningful(value)
    == not (are_blank(utf8_chars(value.value)) or is_placeholder(policy, value))

  blanks_mean_nothing.only_blanks_leave_nothing(utf8_chars(value.value))
  blanks_mean_nothing.placeholders_are_declared(policy, value)
  blanks_mean_nothing.trimming_can_come_first(value.value)
}

// Rule 2 holds whatever blank characters surround a meaningless value.
pub proof fn blanks_give_no_meaning(
  policy: Policy,
  value: Identifier,
  padded: Identifier,
  before: [Int],
  after: [Int],
) {
  require are_blank(before), are_blank(after), padded.kind == value.kind
  require utf8_chars(padded.value) == before + utf8_chars(value.value) + after

  claim policy.is_meaningful(padded) == policy.is_meaningful(value)

  blanks_mean_nothing.padding_comes_off(before, utf8_chars(value.value), after)
  blanks_mean_nothing.trimming_can_come_first(value.value)
  blanks_mean_nothing.trimming_can_come_first(padded.value)  // And so it can with the padding.
}

spec fn mean_the_same(policy: Policy, a: [Record], b: [Record]) -> Bool {
  a.size == b.size and every i in 0..a.size {
    a[i].id == b[i].id
      and a[i].identifiers.filter(each => policy.is_meaningful(each))
        == b[i].identifiers.filter(each => policy.is_meaningful(each))
  }
}

proof fn are_cleaned_alike(policy: Policy, a: [Record], b: [Record]) {
  require mean_the_same(policy, a, b)

  claim a.map(each => each.cleaned(policy)) == b.map(each => each.cleaned(policy))

  prove every i in 0..a.size { a[i].cleaned(policy) == b[i].cleaned(policy) } by {
    case_changes_nothing.cleaning_can_come_first(policy, a[i].identifiers)
  }
}

// Records whose ids differ have only one order.
proof fn have_one_canonical_form(policy: Policy, a: [Record], b: [Record]) {
  require is_permutation(a.map(each => each.cleaned(policy)), b.map(each => each.cleaned(policy)))

  claim if canonical(policy, a).all_distinct(record => record.id) {
    canonical(policy, a) == canonical(policy, b)
  }
}

proof fn answers_are_applied_alike(
  policy: Policy,
  stored: [Record],
  batch: [Record],
  answers: [Answer],
  other_stored: [Record],
  other_batch: [Record],
  other_answers: [Answer],
) {
  claim if apply_answers(policy, stored, batch, answers) returns reviewed {
    if canonical(policy, stored) == canonical(policy, other_stored)
        and canonical(policy, batch) == canonical(policy, other_batch)
        and canonical_answers(policy, answers) == canonical_answers(policy, other_answers) {
      identical(apply_answers(policy, other_stored, other_batch, other_answers), reviewed)
    }
  }
}
