// What strikes leave of a record, and the checks that refuse one which would fail without a word.

import ./answer { Answer, Answers, InvalidAnswer }
import ./identifier { Identifier }
import ./merging { Survivors }
import ./plan { Repair }
import ./policy { Policy }
import ./record { Record, Source, has_value }

pub fn is_struck(value: Identifier, id: Text, source: Source, answers: Answers) -> Bool {
  answers.all.has(:strike(source, id, value))
}

pub fn values_left(record: Record, source: Source, answers: Answers) -> List<Identifier> {
  claim are_left(result, record, source, answers)

  record.identifiers.filter(value => not is_struck(value, record.id, source, answers))
}

// The store needs no such pass, since an entity loses its struck values by its repair.
pub fn struck_rows(take rows: List<Record>, answers: Answers) -> List<Record> {
  claim are_struck_rows(result, old rows, answers)
  claim if answers.is_empty() { result == old rows }

  for edit row in rows {
    if answers.ids_named(:batch).has(row.id) { row.identifiers = values_left(row, :batch, answers) }
  }

  rows
}

// A survivor has the values of all its duplicates, so a value has to be struck from each that has
// it.
pub fn check_for_undone_strikes(answers: Answers, survivors: Survivors, repairs: [Repair])
    fails InvalidAnswer {
  claim succeeds == lack_struck_values(repairs, answers, survivors)
  claim if answers.is_empty() { succeeds }

  // The entity that each value is struck from, by its survivor and that value.
  var struck_from = Map<(Text, read Identifier), Str>()
  for answer in answers.all {
    invariant every (survivor, value), entity in struck_from {
      answers.all.has(:strike(:stored, entity, value)) and survivors.survivor(entity) == survivor
    }

    invariant every done in answers.all {
      if done is :strike(:stored, entity, value) and not _rest.has(done) {
        struck_from.has((survivors.survivor(entity), value))
      }
    }

    if answer is :strike(:stored, entity, value) {
      struck_from[(survivors.of(entity), value)] = entity
    }
  }

  for repair in repairs {
    for value in repair.identifiers {
      if struck_from.get((repair.stored, value)) is some(entity) {
        fail :strike_undone(entity, value)
      }
    }
  }
}

// A value of an unknown kind can only be struck from a record that has it. Any other such strike
// was probably meant for a kind that's ranked. The records are canonical, and still have their
// struck values.
pub fn check_for_unknown_kinds(policy: Policy, answers: Answers, records: [Record], source: Source)
    fails InvalidAnswer {
  claim succeeds == hold_strikes_of_unknown_kinds(records, source, answers, policy)
  claim if answers.is_empty() { succeeds }

  var absent = strikes_of_unknown_kinds(policy, answers, source)
  if absent.is_empty() { return }

  spec struck = absent
  for at, record in records {
    for position, value in record.identifiers {
      invariant every id: Text {
        every each: Identifier {
          absent.has((id, each))
            == (struck.has((id, each))
              and not has_value(records[..at], id, each)
              and not (id == record.id and record.identifiers[..position].has(each)))
        }
      }

      _ = absent.swap_remove((record.id, value))
    }
  }

  if absent.keys().min() is some((id, value)) { fail :unknown_kind(source, id, value) }
}

fn strikes_of_unknown_kinds(
  policy: Policy,
  answers: Answers,
  source: Source,
) -> Set<(Text, Identifier)> {
  claim every id: Text {
    every value: Identifier {
      result.has((id, value))
        == (answers.all.has(:strike(source, id, value)) and has_unknown_kind(value, policy))
    }
  }

  var strikes = Set<(Text, Identifier)>()
  for answer in answers.all {
    invariant every id: Text {
      every value: Identifier {
        strike = Answer.strike(source, id, value)
        strikes.has((id, value))
          == (answers.all.has(strike) and not _rest.has(strike) and has_unknown_kind(value, policy))
      }
    }

    if answer is :strike(list, id, value) and list == source and has_unknown_kind(value, policy) {
      strikes.add((id, value))
    }
  }

  strikes
}

fn has_unknown_kind(value: Identifier, policy: Policy) -> Bool {
  not policy.has_kind(value.kind) and policy.is_meaningful(value)
}

pub spec fn is_left(value: Identifier, record: Record, source: Source, answers: Answers) -> Bool {
  record.identifiers.has(value) and not answers.all.has(:strike(source, record.id, value))
}

spec fn are_left(values: [Identifier], record: Record, source: Source, answers: Answers) -> Bool {
  (values.all_distinct(each => each) or not record.identifiers.all_distinct(each => each))
    and every value: Identifier { values.has(value) == is_left(value, record, source, answers) }
}

pub spec fn are_struck_rows(struck: [Record], rows: [Record], answers: Answers) -> Bool {
  struck.size == rows.size and every at, row in rows {
    struck[at].id == row.id and are_left(struck[at].identifiers, row, :batch, answers)
  }
}

pub spec fn lack_struck_values(repairs: [Repair], answers: Answers, survivors: Survivors) -> Bool {
  opaque
  every answer in answers.all {
    if answer is :strike(:stored, entity, value) {
      not any repair in repairs {
        repair.stored == survivors.survivor(entity) and repair.identifiers.has(value)
      }
    }
  }
}

// Whether each meaningful value of an unknown kind is held by the record that it's struck from.
pub spec fn hold_strikes_of_unknown_kinds(
  records: [Record],
  source: Source,
  answers: Answers,
  policy: Policy,
) -> Bool {
  opaque
  every id: Text {
    every value: Identifier {
      if answers.all.has(:strike(source, id, value)) and has_unknown_kind(value, policy) {
        has_value(records, id, value)
      }
    }
  }
}
