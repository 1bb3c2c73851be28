// What a reviewer decided, and why it may be refused.

import ./identifier { Identifier }
import ./policy { Policy }
import ./record { Record, Source, has_id }

// A label only tells new people apart within one call. It isn't stored, or compared with any id.
pub type Person = stored(id: Text) | new(label: Text)

pub Person is Shown {
  fn text(self) -> Text {
    match self {
      :stored(id) => "the stored entity \"{id}\""
      :new(label) => "the new person \"{label}\""
    }
  }
}

pub type Answer =
  // This value is wrong for this batch record or stored entity, and is dropped from it alone.
  | strike(source: Source, id: Text, value: Identifier)
  // These stored entities count as one, with the second's id. A chain's last entity survives.
  | merge(duplicate: Text, into: Text)
  // This batch record belongs to this person, or to their survivor if they're merged.
  | place(row: Text, person: Person)

pub type InvalidAnswer =
  | unknown_id(source: Source, id: Text)
  | placed_twice(row: Text, first: Person, second: Person)
  | merged_into_itself(entity: Text)
  | merged_twice(entity: Text, first: Text, second: Text)
  // Each of these is merged into the next, and the last into the first.
  | merged_in_a_circle(entities: List<Text>)
  // Its repair would leave this entity with all of these, which are of one single-valued kind.
  | several_values(entity: Text, values: List<Identifier>)
  // This value is struck from this entity, but its survivor would have it from another.
  | strike_undone(entity: Text, value: Identifier)
  // This value is of a kind that isn't ranked, and is struck from a record that doesn't have it.
  | unknown_kind(source: Source, id: Text, value: Identifier)

pub InvalidAnswer is Shown {
  fn text(self) -> Text {
    match self {
      :unknown_id(source, id) =>
        "an answer names the {source.name} record \"{id}\", which wasn't passed"
      :placed_twice(row, first, second) => "\"{row}\" is placed with both {first} and {second}"
      :merged_into_itself(entity) => "\"{entity}\" is merged into itself"
      :merged_twice(entity, first, second) =>
        "\"{entity}\" is merged into both \"{first}\" and \"{second}\""
      :merged_in_a_circle(entities) =>
        "{entities.map(entity => "\"{entity}\"").join(" and ")} are merged round a circle"
      :several_values(entity, values) =>
        "\"{entity}\" would be repaired to have {values.map(each => "{each}").join(" and ")}"
      :strike_undone(entity, value) =>
        "{value} is struck from \"{entity}\", but not from an entity that it's merged with"
      :unknown_kind(source, id, value) =>
        "{value} is of an unranked kind, and is struck from the {source.name} record \"{id}\", "
          + "which doesn't have it"
    }
  }
}

// A call's answers, once each, with the ids of the rows and entities that they name.
pub type Answers { pub readonly all: Set<Answer>, rows: Set<Text>, entities: Set<Text> }
  claim every answer in @all { answer.names_only(@rows, @entities) }

pub fn Answers.new(answers: [Answer]) -> Answers {
  claim every answer: Answer { result.all.has(answer) == answers.has(answer) }
  claim if answers.is_empty() { result.is_empty() }

  all = Set.of(answers)
  var rows = Set<Text>(), entities = Set<Text>()
  for answer in all {
    match answer {
      :strike(:batch, row, _) => rows.add(row)
      :strike(:stored, entity, _) => entities.add(entity)
      :merge(duplicate, into) => entities.extend([duplicate, into])
      :place(row, person) => {
        rows.add(row)
        if person is :stored(entity) { entities.add(entity) }
      }
    }
  }

  Answers { all, rows, entities }
}

// Respells the struck values as the records' are. It also sorts the answers, so that their order
// can't decide which of two mistakes is reported.
pub fn canonical_answers(policy: Policy, answers: [Answer]) -> List<Answer> {
  claim result.size == answers.size
  claim every answer: Answer {
    result.has(answer) == answers.map(each => each.as_read(policy)).has(answer)
  }

  var respelled = answers.map(answer => answer.respelled(policy))
  respelled.sort_by(answer => answer.sort_key())
  respelled
}

fn Answer.respelled(self, policy: Policy) -> Answer {
  claim result == @as_read(policy)

  :strike(source, id, value) = self else return self
  :strike(source, id, policy.respelled(value))
}

pub spec fn Answer.as_read(self, policy: Policy) -> Answer {
  if self is :strike(source, id, value) { :strike(source, id, policy.as_read(value)) } else { self }
}

pub proof fn have_one_order(policy: Policy, answers: [Answer], shuffled: [Answer]) {
  require is_permutation(shuffled, answers)

  claim canonical_answers(policy, answers) == canonical_answers(policy, shuffled)
}

// Different answers have different keys.
fn Answer.sort_key(self) -> (Int, Str, Str, Str) {
  match self {
    :strike(:stored, entity, struck) => (0, entity, struck.kind, struck.value)
    :strike(:batch, row, struck) => (1, row, struck.kind, struck.value)
    :merge(duplicate, into) => (2, duplicate, into, "")
    :place(row, :stored(entity)) => (3, row, entity, "")
    :place(row, :new(label)) => (4, row, label, "")
  }
}

pub fn Answers.ids_named(self, source: Source) -> read Set<Text> {
  if source is :batch { @rows } else { @entities }
}

pub fn Answers.check_ids(self, records: [Record], source: Source) fails InvalidAnswer {
  claim succeeds == @name_only(records, source)

  var unknown = copy @ids_named(source)
  for at, record in records {
    invariant every id: Text {
      unknown.has(id) == (@ids_named(source).has(id) and not has_id(records[..at], id))
    }

    _ = unknown.swap_remove(record.id)
  }

  if unknown.keys().min() is some(id) { fail :unknown_id(source, id) }
}

pub spec fn Answers.is_empty(self) -> Bool {
  @all.is_empty() and @rows.is_empty() and @entities.is_empty()
}

pub spec fn Answers.name_only(self, records: [Record], source: Source) -> Bool {
  every id: Text {
    if @ids_named(source).has(id) { has_id(records, id) }
  }
}

spec fn Answer.names_only(self, rows: Set<Text>, entities: Set<Text>) -> Bool {
  match self {
    :strike(:batch, row, _) | :place(row, :new(_)) => rows.has(row)
    :strike(:stored, entity, _) => entities.has(entity)
    :merge(duplicate, into) => entities.has(duplicate) and entities.has(into)
    :place(row, :stored(entity)) => rows.has(row) and entities.has(entity)
  }
}
