// The batch and the stored entities in one list, and the identifiers that they have in common.

import ./identifier { Identifier }
import ./record { Record }

// An identifier, and the ids of all the batch records and stored entities that hold it.
pub data Match { identifier: Identifier, records: List<Text>, stored: List<Text> }

pub Match is Shown {
  fn text(self) -> Text { "{@identifier} ({(@records + @stored).join(", ")})" }
}

// A match, with the positions of its holders in the pool. Thousands of decisions can cite one match
// with thousands of holders, so they share it.
pub data Overlap { evidence: Frozen<Match>, holders: List<Size> }

// The batch's records come first.
pub type Pool { pub readonly members: List<Record>, batch_size: Size }
  where batch_size <= members.size

pub fn Pool.new(take stored: List<Record>, take batch: List<Record>) -> Pool {
  claim result.batch() == old batch and result.stored() == old stored

  batch_size = batch.size
  batch.append(stored)
  Pool { members: batch, batch_size }
}

pub fn Pool.batch(self) -> [Record] { @members[..@batch_size] }
pub fn Pool.stored(self) -> [Record] { @members[@batch_size..] }
pub fn Pool.is_stored(self, member: Size) -> Bool { member >= @batch_size }

// Finds the values of one kind that a batch record has in common with any other member. A value
// that only stored entities hold is left out, so that a caller can load just those that the batch
// mentions, and get the same plan.
pub fn Pool.overlaps(self, kind: Str) -> List<Overlap> {
  var holders_by_value = Map<Text, List<Size>>()
  for member, record in @members {
    for identifier in record.identifiers {
      if identifier.kind != kind { continue }
      if not @is_stored(member) {
        holders_by_value.get_or_insert(identifier.value, []).push(member)
      } else if edit holders_by_value.get(identifier.value) is some(holders) {
        holders.push(member)
      }
    }
  }

  holders_by_value.filter_map((value, holders) => {
    if holders.size > 1 { @overlap(Identifier(kind, value), holders) } else { none }
  })
}

fn Pool.overlap(self, take identifier: Identifier, holders: [Size]) -> Overlap {
  var records = List<Text>(), stored = List<Text>()
  for member in holders {
    edit ids = if @is_stored(member) { stored } else { records }
    ids.push(@members[member].id)
  }

  Overlap { evidence: Frozen.of(Match { identifier, records, stored }), holders }
}
