// Refuses the strikes that would otherwise fail without a word.

import ./answer { Answer, Answers, InvalidAnswer }
import ./identifier { Identifier }
import ./merging { Survivors }
import ./plan { Repair }
import ./policy { Policy }
import ./record { Record, Source, has_value }

// A survivor has the values of all its duplicates, so a value has to be struck from each that has
// it.
pub fn check_struck_values(answers: Answers, survivors: Survivors, repairs: [Repair])
    fails InvalidAnswer {
  claim succeeds == lack_struck_values(repairs, answers, survivors)
  claim if answers.is_empty() { succeeds }

  // The entity that each value is struck from, by its survivor and that value.
  var struck_from = Map<(Text, read Identifier), Str>()
  for answer in answers.all {
    invariant every (survivor, value), entity in struck_from {
      answers.all.has(:strike(:stored, entity, value)) and survivors.survivor(entity) == survivor
    }

    invariant every done in answers.all {
      if done is :strike(:stored, entity, value) and not _rest.has(done) {
        struck_from.has((survivors.survivor(entity), value))
      }
    }

    if answer is :strike(:stored, entity, value) {
      struck_from[(survivors.of(entity), value)] = entity
    }
  }

  for repair in repairs {
    for value in repair.identifiers {
      if struck_from.get((repair.stored, value)) is some(entity) {
        fail :strike_undone(entity, value)
      }
    }
  }
}

// A kind that isn't ranked may be misspelled, unless the record has that very value. This returns
// the refusal for one such strike. The records are canonical, and still have their struck values.
pub fn misspelled_strike(
  policy: Policy,
  answers: Answers,
  records: [Record],
  source: Source,
) -> InvalidAnswer? {
  claim (result is none) == hold_unranked_strikes(records, source, answers, policy)
  claim if answers.is_empty() { result is none }

  var absent = unranked_strikes(policy, answers, source)
  if absent.is_empty() { return none }

  spec struck = absent
  for at, record in records {
    for position, value in record.identifiers {
      invariant every id: Text {
        every each: Identifier {
          absent.has((id, each))
            == (struck.has((id, each))
              and not has_value(records[..at], id, each)
              and not (id == record.id and record.identifiers[..position].has(each)))
        }
      }

      _ = absent.swap_remove((record.id, value))
    }
  }

  (id, value) = try absent.keys().min()
  :unknown_kind(source, id, value)
}

fn unranked_strikes(policy: Policy, answers: Answers, source: Source) -> Set<(Text, Identifier)> {
  claim every id: Text {
    every value: Identifier {
      result.has((id, value))
        == (answers.all.has(:strike(source, id, value)) and is_unranked(value, policy))
    }
  }

  var strikes = Set<(Text, Identifier)>()
  for answer in answers.all {
    invariant every id: Text {
      every value: Identifier {
        strike = Answer.strike(source, id, value)
        strikes.has((id, value))
          == (answers.all.has(strike) and not _rest.has(strike) and is_unranked(value, policy))
      }
    }

    if answer is :strike(list, id, value) and list == source and is_unranked(value, policy) {
      strikes.add((id, value))
    }
  }

  strikes
}

fn is_unranked(value: Identifier, policy: Policy) -> Bool {
  not policy.has_kind(value.kind) and policy.is_meaningful(value)
}

pub spec fn lack_struck_values(repairs: [Repair], answers: Answers, survivors: Survivors) -> Bool {
  opaque
  every answer in answers.all {
    if answer is :strike(:stored, entity, value) {
      not any repair in repairs {
        repair.stored == survivors.survivor(entity) and repair.identifiers.has(value)
      }
    }
  }
}

// Whether each meaningful value of an unranked kind is held by the record that it's struck from.
pub spec fn hold_unranked_strikes(
  records: [Record],
  source: Source,
  answers: Answers,
  policy: Policy,
) -> Bool {
  opaque
  every id: Text {
    every value: Identifier {
      if answers.all.has(:strike(source, id, value)) and is_unranked(value, policy) {
        has_value(records, id, value)
      }
    }
  }
}
