// A call's records and answers, as every other promise speaks of them.

part of promises

pub spec data Input { policy: Policy, stored: List<Record>, batch: List<Record> }

// What's claimed of a plan is about this input, where two spellings of a value are one if its kind
// ignores case.
pub spec fn Input.as_read(policy: Policy, stored: [Record], batch: [Record]) -> Input {
  Input { policy, stored: as_read(policy, stored), batch: as_read(policy, batch) }
}

pub spec fn Input.has(self, name: Name) -> Bool {
  any record in if name.source is :batch { @batch } else { @stored } { record.id == name.id }
}

// Nobody counts as holding a meaningless value.
pub spec fn Input.holds(self, name: Name, value: Identifier) -> Bool {
  @policy.is_meaningful(value)
    and any record in if name.source is :batch { @batch } else { @stored } {
      record.id == name.id and record.identifiers.has(value)
    }
}

pub spec fn Input.any_holds(self, records: [Text], stored: [Text], value: Identifier) -> Bool {
  any name: Name { name.is_among(records, stored) and @holds(name, value) }
}

pub spec fn Input.have_no_mismatch(self, records: [Text], stored: [Text]) -> Bool {
  every a: Identifier {
    every b: Identifier {
      if @any_holds(records, stored, a) and @any_holds(records, stored, b) {
        not @policy.is_mismatch(a, b)
      }
    }
  }
}

// Whether a batch record has this value in common with another record, or with a stored entity.
pub spec fn Input.is_common(self, value: Identifier) -> Bool {
  any record: Name {
    record.source is :batch
      and @holds(record, value)
      and any other: Name { other != record and @holds(other, value) }
  }
}

pub spec fn Input.is_match(self, evidence: Match) -> Bool {
  @is_common(evidence.identifier) and every name: Name {
    name.is_among(evidence.records, evidence.stored) == @holds(name, evidence.identifier)
  }
}

// Whether `side` has all of a value's holders, or none of them.
pub spec fn Input.is_on_one_side(self, side: [Name], value: Identifier) -> Bool {
  every a: Name {
    every b: Name {
      if @holds(a, value) and @holds(b, value) { side.has(a) == side.has(b) }
    }
  }
}

pub spec fn Input.mismatch_on(self, side: [Name], value: Identifier) -> Bool {
  (any name in side { @holds(name, value) }) and any other: Identifier {
    @policy.is_mismatch(value, other) and any name in side { @holds(name, other) }
  }
}

pub spec data Review { input: Input, answers: List<Answer> }

pub spec fn Review.as_read(
  policy: Policy,
  stored: [Record],
  batch: [Record],
  answers: [Answer],
) -> Review {
  Review {
    input: Input.as_read(policy, stored, batch),
    answers: answers.map(each => each.as_read(policy)),
  }
}
