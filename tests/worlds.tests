// Small random imports. There are few values of each kind, so that records often collide.

import idmatch { Identifier, Kind, Plan, Policy, Record, resolve }
import random { Rng }

const worlds_per_seed = 20

pub data World { kinds: List<Kind>, stored: List<Record>, batch: List<Record> }

pub fn worlds_from(seed: u64) -> List<World> {
  var rng = random.new(seed)
  List.filled_by(worlds_per_seed, _ => random_world(edit rng))
}

// The store is as dirty as the batch, with duplicates, placeholders and second single values.
fn random_world(edit rng: Rng) -> World {
  var names: List<Text> = ["a", "b", "c", "d"]
  rng.shuffle(edit names)
  kinds = names[..2 + rng.below(3)].map(name => Kind {
    name,
    is_single_valued: rng.below(2) == 0,
    can_be_shared: rng.below(5) == 0,
    meaningless: if rng.below(2) == 0 { ["0"] } else { [] },
  })

  value_count = 3 + rng.below(10)
  stored = List.filled_by(rng.below(5), at => random_record(edit rng, "S{at}", kinds, value_count))
  batch = List.filled_by(rng.below(8), at => random_record(edit rng, "r{at}", kinds, value_count))
  World { kinds, stored, batch }
}

fn random_record(edit rng: Rng, id: Str, kinds: [Kind], value_count: Int) -> Record {
  var identifiers = List<Identifier>()
  for kind in kinds {
    most = if kind.is_single_valued and rng.below(10) > 0 { 1 } else { 2 }
    for _ in 0..most {
      if rng.below(5) < 3 {
        identifiers.push(Identifier(kind.name, "{rng.below(value_count)}"))
      }
    }
  }

  Record { id, identifiers }
}

pub fn World.plan(self) -> Plan { resolve(Policy(@kinds), @stored, @batch) }

pub fn World.kind_of(self, identifier: Identifier) -> Kind {
  @kinds.first_where(kind => kind.name == identifier.kind) else panic("every kind is ranked")
}

pub fn World.is_meaningful(self, identifier: Identifier) -> Bool {
  not @kind_of(identifier).meaningless.has(identifier.value)
}

// The meaningful identifiers of the batch records and stored entities with these ids.
pub fn World.held_by(self, ids: [Text]) -> Set<Identifier> {
  holders = (@batch + @stored).filter(record => ids.has(record.id))
  Set.of(holders.flat_map(record => record.identifiers).filter(each => @is_meaningful(each)))
}

// The world once a plan has been carried out. A new entity is named after its first record.
pub fn World.after(self, plan: Plan) -> World {
  var stored = copy @stored
  for update in plan.updates {
    for edit entity in stored {
      if entity.id == update.stored { entity.identifiers = update.identifiers }
    }
  }

  for creation in plan.creations {
    stored.push(Record { id: "new {creation.records[0]}", identifiers: creation.identifiers })
  }

  World { ..self, stored }
}
