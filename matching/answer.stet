// What a reviewer decided, and why it may be refused.

import ./identifier { Identifier }
import ./record { Record, Source }

// A label only tells new people apart within one call. It isn't stored, or compared with any id.
pub type Person = stored(id: Text) | new(label: Text)

pub Person is Shown {
  fn text(self) -> Text {
    match self {
      :stored(id) => "the stored entity \"{id}\""
      :new(label) => "the new person \"{label}\""
    }
  }
}

pub type Answer =
  // This value is wrong for this batch record or stored entity, and is dropped from it alone.
  | strike(source: Source, id: Text, value: Identifier)
  // These stored entities count as one, with the second's id. A chain's last entity survives.
  | merge(duplicate: Text, into: Text)
  // This batch record belongs to this person, or to their survivor if they're merged.
  | place(row: Text, person: Person)

pub type InvalidAnswer =
  | unknown_id(source: Source, id: Text)
  | placed_twice(row: Text, first: Person, second: Person)
  | merged_into_itself(entity: Text)
  | merged_twice(entity: Text, first: Text, second: Text)
  // Each of these is merged into the next, and the last into the first.
  | merged_in_a_circle(entities: List<Text>)
  // Its repair would leave this entity with all of these, which are of one single-valued kind.
  | several_values(entity: Text, values: List<Identifier>)

pub InvalidAnswer is Shown {
  fn text(self) -> Text {
    match self {
      :unknown_id(source, id) =>
        "an answer names the {source.name} record \"{id}\", which wasn't passed"
      :placed_twice(row, first, second) => "\"{row}\" is placed with both {first} and {second}"
      :merged_into_itself(entity) => "\"{entity}\" is merged into itself"
      :merged_twice(entity, first, second) =>
        "\"{entity}\" is merged into both \"{first}\" and \"{second}\""
      :merged_in_a_circle(entities) =>
        "{entities.map(entity => "\"{entity}\"").join(" and ")} are merged round a circle"
      :several_values(entity, values) =>
        "\"{entity}\" would be repaired to have {values.map(each => "{each}").join(" and ")}"
    }
  }
}

// A call's answers, once each, with the ids of the rows and entities that they name.
pub type Answers { pub readonly all: Set<Answer>, rows: Set<Text>, entities: Set<Text> }

// The answers are sorted so that their order can't decide which of two mistakes is reported.
pub fn Answers.new(answers: [Answer]) -> Answers {
  all = Set.of(answers.sorted_by(answer => answer.sort_key()))
  var rows = Set<Text>(), entities = Set<Text>()
  for answer in all {
    match answer {
      :strike(:batch, row, _) => rows.add(row)
      :strike(:stored, entity, _) => entities.add(entity)
      :merge(duplicate, into) => entities.extend([duplicate, into])
      :place(row, person) => {
        rows.add(row)
        if person is :stored(entity) { entities.add(entity) }
      }
    }
  }

  Answers { all, rows, entities }
}

// Different answers have different keys.
fn Answer.sort_key(self) -> (Int, Str, Str, Str) {
  match self {
    :strike(:stored, entity, struck) => (0, entity, struck.kind, struck.value)
    :strike(:batch, row, struck) => (1, row, struck.kind, struck.value)
    :merge(duplicate, into) => (2, duplicate, into, "")
    :place(row, :stored(entity)) => (3, row, entity, "")
    :place(row, :new(label)) => (4, row, label, "")
  }
}

pub fn Answers.ids_named(self, source: Source) -> read Set<Text> {
  if source is :batch { @rows } else { @entities }
}

pub fn Answers.check_ids(self, records: [Record], source: Source) fails InvalidAnswer {
  var unknown = copy @ids_named(source)
  for record in records { _ = unknown.swap_remove(record.id) }

  if unknown.keys().min() is some(id) { fail :unknown_id(source, id) }
}

pub fn Answers.struck(self, take records: List<Record>, source: Source) -> List<Record> {
  for edit record in records {
    if @ids_named(source).has(record.id) { record.identifiers = @values_left(record, source) }
  }

  records
}

pub fn Answers.values_left(self, record: Record, source: Source) -> List<Identifier> {
  record.identifiers.filter(value => not @all.has(:strike(source, record.id, value)))
}
