// Records as the caller gives them, and the canonical form that they're matched in.

import ./identifier { Identifier, distinct }
import ./policy { Policy, reading_keeps_the_meaning }

// An incoming record or a stored entity. The id only names it, and is never matched.
pub data Record { id: Text, identifiers: List<Identifier> }

// Makes a record from (kind, value) pairs.
pub fn Record.new(id: Str, identifiers: [(Str, Str)]) -> Record {
  Record { id, identifiers: identifiers.map(((kind, value)) => Identifier(kind, value)) }
}

pub type Source = stored | batch

// A batch record and a stored entity may have the same id, so a proof says which list it means.
pub spec data Name { source: Source, id: Text }

pub spec fn Name.is_among(self, records: [Text], stored: [Text]) -> Bool {
  if @source is :batch { records.has(@id) } else { stored.has(@id) }
}

pub type Flaw = repeated_id | unknown_kind(Text)
pub data InvalidRecord { source: Source, id: Text, flaw: Flaw }

pub InvalidRecord is Shown {
  fn text(self) -> Text {
    match @flaw {
      :repeated_id => "two {@source.name} records have the id \"{@id}\""
      :unknown_kind(name) => "{@source.name} record \"{@id}\" has the unranked kind \"{name}\""
    }
  }
}

// Drops what mustn't affect a plan: the order of the records, the order of their identifiers,
// repeated identifiers, meaningless ones, and letter case where a kind ignores it.
pub fn canonical(policy: Policy, records: [Record]) -> List<Record> {
  claim is_permutation(result, records.map(record => record.cleaned(policy)))
  claim every id: Text {
    result.count(record => record.id == id) == records.count(record => record.id == id)
  }

  claim is_canonical(policy, result)
  claim are_cleaned(policy, result, as_read(policy, records))
  claim result.all_distinct(record => record.id) == records.all_distinct(record => record.id)
  claim are_valid(policy, result) == are_valid(policy, records)

  proof reading_keeps_validity(policy, records)
  var cleaned = records.map(record => record.cleaned(policy))
  cleaned.sort_by(record => record.id)

  // Validity carries over in two stages: reading, and then cleaning.
  proof cleaning_keeps_validity(policy, cleaned, as_read(policy, records))
  cleaned
}

// The last step of reading a record's values. reading.stet has the others.
pub fn Record.cleaned(self, policy: Policy) -> Record {
  claim result.id == @id, result.identifiers.all_distinct(each => each)
  claim every each: Identifier {
    result.identifiers.has(each)
      == (@as_read(policy).identifiers.has(each) and policy.is_meaningful(each))
  }

  claim result.identifiers
    == distinct(@as_read(policy).identifiers.filter(each => policy.is_meaningful(each)))

  var identifiers = List<Identifier>()
  identifiers.reserve(@identifiers.size)
  proof reading_keeps_the_meaning(policy)
  for at, identifier in @identifiers {
    invariant identifiers
      == @as_read(policy).identifiers[..at].filter(each => policy.is_meaningful(each))

    if policy.is_meaningful(identifier) { identifiers.push(policy.respelled(identifier)) }
  }

  Record { id: @id, identifiers: distinct(identifiers) }
}

// The records with each value in lower case if its kind ignores case, and nothing else changed.
pub spec fn as_read(policy: Policy, records: [Record]) -> List<Record> {
  records.map(record => record.as_read(policy))
}

pub spec fn Record.as_read(self, policy: Policy) -> Record {
  Record { id: @id, identifiers: @identifiers.map(each => policy.as_read(each)) }
}

proof fn reading_keeps_validity(policy: Policy, records: [Record]) {
  claim are_valid(policy, as_read(policy, records)) == are_valid(policy, records)
}

proof fn cleaning_keeps_validity(policy: Policy, records: [Record], originals: [Record]) {
  require are_cleaned(policy, records, originals)
  require records.all_distinct(record => record.id) == originals.all_distinct(record => record.id)

  claim are_valid(policy, records) == are_valid(policy, originals)
}

// Whether these are the originals in some order, each with just its meaningful identifiers.
pub spec fn are_cleaned(policy: Policy, records: [Record], originals: [Record]) -> Bool {
  (every original in originals {
    any record in records { is_cleaned(policy, record, original) }
  })
    and every record in records {
      any original in originals { is_cleaned(policy, record, original) }
    }
}

spec fn is_cleaned(policy: Policy, record: Record, original: Record) -> Bool {
  record.id == original.id and every each: Identifier {
    record.identifiers.has(each) == (original.identifiers.has(each) and policy.is_meaningful(each))
  }
}

pub spec fn is_canonical(policy: Policy, records: [Record]) -> Bool {
  records.sorted((a, b) => a.id < b.id) and every record in records {
    record.identifiers.all_distinct(each => each)
      and every each in record.identifiers { policy.is_meaningful(each) }
  }
}

pub spec fn has_id(records: [Record], id: Text) -> Bool {
  any record in records { record.id == id }
}

pub spec fn has_value(records: [Record], id: Text, value: Identifier) -> Bool {
  any record in records { record.id == id and record.identifiers.has(value) }
}

pub spec fn repeat_nothing(records: [Record]) -> Bool {
  records.all_distinct(record => record.id)
    and every record in records { record.identifiers.all_distinct(each => each) }
}

// Whether no id is repeated, and each meaningful value is of a kind that's ranked.
pub spec fn are_valid(policy: Policy, records: [Record]) -> Bool {
  records.all_distinct(record => record.id) and every record in records {
    every each in record.identifiers {
      if policy.is_meaningful(each) {
        any kind in policy.kinds { kind.name == each.kind }
      }
    }
  }
}

// Checks canonical records. A repeated id would leave a plan unclear about which record it means,
// and a misspelled kind could hide a mismatch.
pub fn validate(policy: Policy, records: [Record], source: Source) fails InvalidRecord {
  claim if is_canonical(policy, records) { succeeds == are_valid(policy, records) }

  validate_except(policy, records, source, (_, _) => false)
}

// This lets off the values that `is_let_off` picks, by their record's id.
pub fn validate_except(
  policy: Policy,
  records: [Record],
  source: Source,
  is_let_off: pure fn(Text, Identifier) -> Bool,
) fails InvalidRecord {
  claim if is_canonical(policy, records) {
    succeeds
      == (records.all_distinct(record => record.id) and every record in records {
        every each in record.identifiers {
          policy.has_kind(each.kind) or is_let_off(record.id, each)
        }
      })
  }

  for at, record in records {
    if at > 0 and records[at - 1].id == record.id {
      fail InvalidRecord { source, id: record.id, flaw: :repeated_id }
    }

    for identifier in record.identifiers {
      if not policy.has_kind(identifier.kind) and not is_let_off(record.id, identifier) {
        fail InvalidRecord { source, id: record.id, flaw: :unknown_kind(identifier.kind) }
      }
    }
  }
}

pub proof fn distinct_ids_occur_once(records: [Record]) {
  require records.all_distinct(record => record.id)

  claim every id: Text { records.count(record => record.id == id) <= 1 }
}
