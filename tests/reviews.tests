// Random answers for the random imports, and a slow, plain version of what answers mean.

import idmatch {
  Answer, Identifier, InvalidAnswer, Person, Plan, Policy, Record, Repair, Source,
  resolve_with_answers,
}
import random { Rng }
import ./worlds { World, worlds_from }

pub data Review { world: World, answers: List<Answer> }

// None of these should be refused.
pub fn reviews_from(seed: u64) -> List<Review> {
  var rng = random.new(~seed)
  worlds_from(seed).map(world => {
    var review = Review { world, answers: [] }
    for _ in 0..rng.below(min(2 * world.batch.size + 4, 30)) {
      review.answers.push(random_answer(edit rng, world))
      if review.is_refused() { _ = review.answers.pop() }
    }

    review
  })
}

pub fn random_answer(edit rng: Rng, world: World) -> Answer {
  row = any_record(edit rng, world.batch)
  entity = any_record(edit rng, world.stored)
  matches = world.stored.filter(each => each.identifiers.any(value => row.identifiers.has(value)))
  match rng.below(8) {
    0 => :strike(:batch, row.id, any_value(edit rng, row))
    1 => :strike(:stored, entity.id, any_value(edit rng, entity))
    2 | 3 => :merge(entity.id, any_record(edit rng, world.stored).id)
    4 => :place(row.id, :stored(entity.id))
    5 => :place(row.id, :stored(any_record(edit rng, matches).id))
    else => :place(row.id, :new("{rng.below(world.batch.size / 2 + 1)}"))
  }
}

// These are sometimes absent.
fn any_record(edit rng: Rng, records: [Record]) -> Record {
  records.get(rng.below(records.size + 1)) else Record("nobody", [])
}

fn any_value(edit rng: Rng, record: Record) -> Identifier {
  record.identifiers.get(rng.below(record.identifiers.size + 1)) else Identifier("a", "1")
}

pub fn Review.plan(self) -> Plan {
  resolve_with_answers(Policy(@world.kinds), @world.stored, @world.batch, @answers)
}

pub fn refusal(review: Review) -> InvalidAnswer? {
  _ = review.plan() catch InvalidAnswer(flaw) { return flaw }
  none
}

pub fn ids_in(answer: Answer) -> List<Text> {
  match answer {
    :strike(_, id, _) | :place(id, :new(_)) => [id]
    :merge(first, second) | :place(first, :stored(second)) => [first, second]
  }
}

pub fn Review.is_refused(self) -> Bool { @has_other_mistakes() or not @failed_strikes().is_empty() }

// The refusal for each strike that would fail.
pub fn Review.failed_strikes(self) -> List<InvalidAnswer> {
  var flaws = List<InvalidAnswer>()
  for answer in @answers {
    :strike(source, id, value) = answer else continue
    if not @world.is_meaningful(value) { continue }
    if source is :stored and @survivor_has(id, value) { flaws.push(:strike_undone(id, value)) }

    is_ranked = @world.kinds.any(kind => kind.name == value.kind)
    if not is_ranked and not @world.held_by([id]).has(value) {
      flaws.push(:unknown_kind(source, id, value))
    }
  }

  flaws
}

fn Review.survivor_has(self, id: Text, value: Identifier) -> Bool {
  @world.stored.any(entity => {
    @survivor_of(entity.id) == @survivor_of(id) and @unstruck(entity, :stored).has(value)
  })
}

pub fn Review.has_other_mistakes(self) -> Bool {
  passed = (@world.batch + @world.stored).map(record => record.id)
  if @answers.flat_map(ids_in).any(id => not passed.has(id)) { return true }

  for answer in @answers {
    if answer is :place(row, person) and @person_of(row) != @surviving(person) { return true }
    if answer is :merge(duplicate, into) {
      if @merged_into(duplicate) != into { return true }
      if @merged_into(@survivor_of(duplicate)) is not none { return true }
    }
  }

  @repairs().any(repair => @world.has_mismatch(repair.identifiers))
}

fn Review.merged_into(self, id: Text) -> Text? {
  for answer in @answers {
    if answer is :merge(duplicate, into) and duplicate == id { return into }
  }

  none
}

// On a circle, this stops at an entity that's still merged into another.
pub fn Review.survivor_of(self, id: Text) -> Text {
  var last = id
  for _ in @answers { last = @merged_into(last) else break }

  last
}

fn Review.surviving(self, person: Person) -> Person {
  if person is :stored(id) { :stored(@survivor_of(id)) } else { person }
}

pub fn Review.person_of(self, id: Text) -> Person? {
  for answer in @answers {
    if answer is :place(row, person) and row == id { return @surviving(person) }
  }

  none
}

pub fn Review.unstruck(self, record: Record, source: Source) -> List<Identifier> {
  record.identifiers.filter(value => {
    @world.is_meaningful(value) and not @answers.has(:strike(source, record.id, value))
  })
}

pub fn Review.repairs(self) -> List<Repair> {
  var repairs = List<Repair>()
  for stored, merged in @world.stored.group_by(entity => @survivor_of(entity.id)) {
    had = Set.of(merged.flat_map(entity => entity.identifiers))
    has = Set.of(merged.flat_map(entity => @unstruck(entity, :stored)))
    removed = had.difference(has).keys().filter(value => @world.is_meaningful(value)).sorted()
    absorbed = merged.map(entity => entity.id).filter(id => id != stored).sorted()
    if removed.size > 0 or merged.size > 1 {
      repairs.push(Repair { stored, identifiers: has.keys().sorted(), removed, absorbed })
    }
  }

  repairs.sorted_by(repair => repair.stored)
}

// The rows without their struck values, and the store once these repairs are carried out.
pub fn Review.after(self, repairs: [Repair]) -> World {
  var world = copy @world
  for edit row in world.batch { row.identifiers = @unstruck(row, :batch) }
  for repair in repairs {
    world.stored.retain(entity => entity.id != repair.stored and not repair.absorbed.has(entity.id))
    world.stored.push(Record { id: repair.stored, identifiers: repair.identifiers })
  }

  world
}

test "the random answers have every kind of outcome" {
  plans = List.filled_by(20, seed => reviews_from(u64(seed))).join([]).map(review => review.plan())
  repairs = plans.flat_map(plan => plan.repairs)
  creations = plans.flat_map(plan => plan.creations)
  updates = plans.flat_map(plan => plan.updates)
  expect repairs.any(each => each.absorbed.size > 1 and each.removed.size > 0)
  expect creations.any(each => each.given_up.size > 0 and each.records != each.placed)
  expect updates.any(each => each.given_up.size > 0 and each.records != each.placed)
  expect plans.any(plan => plan.conflicts.any(each => each.reasons.has(:placed_apart)))
}
