// Random imports. The small ones have few values of each kind, so that records often collide. In a
// large one that would make a single conflict of everything, so its records describe people.

import idmatch { Identifier, Kind, Match, Plan, Policy, Record, resolve }
import random { Rng }
import ./blanks { trimmed_by_hand }

const small_worlds_per_seed = 20
const blank_values: List<Text> = ["", " ", "\t\r\n"]

pub data World { kinds: List<Kind>, stored: List<Record>, batch: List<Record> }

pub fn worlds_from(seed: u64) -> List<World> {
  var rng = random.new(seed)
  var worlds = List.filled_by(small_worlds_per_seed, _ => small_world(edit rng))
  worlds.push(large_world(edit rng))
  worlds
}

fn random_kinds(edit rng: Rng, count: Size) -> List<Kind> {
  var names: List<Text> = ["a", "b", "c", "d", "e", "f"]
  rng.shuffle(edit names)
  names[..count].map(name => Kind {
    name,
    is_single_valued: rng.below(2) == 0,
    can_be_shared: rng.below(5) == 0,
    meaningless: if rng.below(2) == 0 { ["0"] } else { [] },
  })
}

// The store is as dirty as the batch, with duplicates, placeholders and second single values.
fn small_world(edit rng: Rng) -> World {
  kinds = random_kinds(edit rng, 2 + rng.below(3))
  value_count = 3 + rng.below(10)
  stored =
    List.filled_by(rng.below(5), at => { random_record(edit rng, "S{at}", kinds, 0, value_count) })

  batch =
    List.filled_by(rng.below(8), at => { random_record(edit rng, "r{at}", kinds, 0, value_count) })

  World { kinds, stored, batch }
}

pub fn large_world(edit rng: Rng) -> World {
  kinds = random_kinds(edit rng, 3 + rng.below(4))
  people = 20 + rng.below(40)
  stored = List.filled_by(5 + rng.below(26), at => person(edit rng, "S{at}", kinds, people))
  batch = List.filled_by(8 + rng.below(53), at => person(edit rng, "r{at}", kinds, people))
  World { kinds, stored, batch }
}

// A person's values are their number. Some records also have the next people's, which makes chains.
fn person(edit rng: Rng, id: Str, kinds: [Kind], people: Int) -> Record {
  number = rng.below(people)
  value_count = if rng.below(3) == 0 { 3 } else { 1 }
  random_record(edit rng, id, kinds, number, value_count)
}

fn random_record(edit rng: Rng, id: Str, kinds: [Kind], lowest: Int, value_count: Int) -> Record {
  var identifiers = List<Identifier>()
  for kind in kinds {
    most = if kind.is_single_valued and rng.below(10) > 0 { 1 } else { 2 }
    for _ in 0..most {
      if rng.below(5) < 3 {
        identifiers.push(Identifier(kind.name, "{lowest + rng.below(value_count)}"))
      }
    }

    if rng.below(6) == 0 {
      identifiers.push(Identifier(kind.name, blank_values[rng.below(blank_values.size)]))
    }
  }

  Record { id, identifiers }
}

pub fn World.plan(self) -> Plan { resolve(Policy(@kinds), @stored, @batch) }

pub fn World.kind_of(self, identifier: Identifier) -> Kind {
  @kinds.first_where(kind => kind.name == identifier.kind) else panic("every kind is ranked")
}

pub fn World.rank_of(self, identifier: Identifier) -> Int {
  @kinds.find_where(kind => kind.name == identifier.kind) else panic("every kind is ranked")
}

pub fn World.is_meaningful(self, identifier: Identifier) -> Bool {
  chars = trimmed_by_hand(identifier.value)
  not chars.is_empty() and not @kinds.any(kind => {
    kind.name == identifier.kind and kind.meaningless.any(each => trimmed_by_hand(each) == chars)
  })
}

// The meaningful identifiers of the batch records and stored entities with these ids.
pub fn World.held_by(self, ids: [Text]) -> Set<Identifier> {
  holders = (@batch + @stored).filter(record => ids.has(record.id))
  Set.of(holders.flat_map(record => record.identifiers).filter(each => @is_meaningful(each)))
}

pub fn World.has_mismatch(self, values: [Identifier]) -> Bool {
  values.any(a => @kind_of(a).is_single_valued and values.any(b => b.kind == a.kind and b != a))
}

// Whether a record has a meaningful value that can't be shared.
pub fn World.can_find(self, id: Text) -> Bool {
  @held_by([id]).any(each => not @kind_of(each).can_be_shared)
}

// The meaningful identifiers that a batch record has in common with another record or an entity.
pub fn World.matching_values(self) -> List<Identifier> {
  everyone = @batch + @stored
  in_batch = @held_by(@batch.map(record => record.id))
  in_batch.keys().filter(value => everyone.count(record => record.identifiers.has(value)) > 1)
}

pub fn World.match_of(self, identifier: Identifier) -> Frozen<Match> {
  records = ids_holding(@batch, identifier)
  Frozen.of(Match { identifier, records, stored: ids_holding(@stored, identifier) })
}

fn ids_holding(records: [Record], identifier: Identifier) -> List<Text> {
  records.filter(record => record.identifiers.has(identifier)).map(record => record.id).sorted()
}

// The world once a plan has been carried out. A new entity is named after its first record.
pub fn World.after(self, plan: Plan) -> World {
  var stored = copy @stored
  for update in plan.updates {
    for edit entity in stored {
      if entity.id == update.stored { entity.identifiers = update.identifiers }
    }
  }

  for creation in plan.creations {
    stored.push(Record { id: "new {creation.records[0]}", identifiers: creation.identifiers })
  }

  World { ..self, stored }
}
