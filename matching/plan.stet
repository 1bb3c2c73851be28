// The answer that a caller gets.

import ./identifier { Identifier }
import ./pool { Match }

// Each batch record is in exactly one decision. The ids in a decision are sorted, and each list of
// decisions is sorted by them. The values of a kind that ignores case are in lower case.
pub data Plan {
  // Carry these out first, whatever becomes of the rows. They're sorted by id.
  repairs: List<Repair> = [],
  creations: List<Creation> = [],
  updates: List<Update> = [],
  conflicts: List<Conflict> = [],
}

// A stored entity that survives the answers, and lost a value or absorbed another entity.
pub data Repair {
  stored: Text,

  // What to store in place of the entity's identifiers.
  identifiers: List<Identifier>,

  // The meaningful values that it or its duplicates had, and it now lacks.
  removed: List<Identifier>,

  // The ids of its duplicates, which are to be deleted.
  absorbed: List<Text>,
}

// Batch records that make one new entity.
pub data Creation {
  records: List<Text>,

  // Those of the records that an answer placed.
  placed: List<Text> = [],

  // What to store for the entity.
  identifiers: List<Identifier>,

  // The matches that put these records together, strongest first.
  links: List<Frozen<Match>>,
  withheld: List<Withheld>,

  // The values that a placed row gave up, because another person has them, and that the entity
  // doesn't already have. They're sorted, and each lists all who hold it.
  given_up: List<Frozen<Match>> = [],
}

// Batch records that belong to one stored entity.
pub data Update {
  records: List<Text>,
  placed: List<Text> = [],
  stored: Text,

  // What to store in place of the entity's identifiers: its meaningful ones, and those in `added`.
  identifiers: List<Identifier>,
  added: List<Identifier>,
  links: List<Frozen<Match>>,
  withheld: List<Withheld>,
  given_up: List<Frozen<Match>> = [],
}

// An identifier that the records carry but the entity isn't given, because a different entity has
// it too. `overruled_by` is the stronger identifier on this side, which shows that they're
// different. It may be withheld itself.
pub data Withheld { disputed: Frozen<Match>, overruled_by: Identifier }

// Batch records that someone has to look at. Nothing should be stored for them.
pub data Conflict {
  records: List<Text>,
  placed: List<Text> = [],

  // The stored entities that `links` lead to, or that a record is placed with.
  stored: List<Text>,
  reasons: List<Reason>,
  links: List<Frozen<Match>>,
}

pub type Reason =
  // The entity would hold all of these, which are of one single-valued kind.
  | several_values(List<Identifier>)
  // The links lead to more than one stored entity.
  | several_stored
  // This match leads to others, and no one stronger kind shows that they're all different. Or else
  // the entity would have no identifier by which a later import could find it. Or the value is one
  // that placed rows gave up, and no stored entity has.
  | ambiguous(Frozen<Match>)
  // The links join a new person to another person, new or stored.
  | placed_apart

pub Reason is Shown {
  fn text(self) -> Text {
    match self {
      :several_values(values) =>
        "one entity can't have {values.map(each => "{each}").join(" and ")}"
      :several_stored => "more than one stored entity matches"
      :ambiguous(evidence) => "{evidence} is ambiguous"
      :placed_apart => "a new person matches another person"
    }
  }
}

pub spec fn Repair.takes_in(self, id: Text) -> Bool { id == @stored or @absorbed.has(id) }

// How many times the plan names the batch record with this id.
pub spec fn Plan.times_decided(self, id: Text) -> Int {
  @creations.sum(creation => creation.records.count_of(id))
    + @updates.sum(update => update.records.count_of(id))
    + @conflicts.sum(conflict => conflict.records.count_of(id))
}
