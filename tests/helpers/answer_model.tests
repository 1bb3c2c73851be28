// A slow, plain version of what answers mean, which uses none of the package's logic.

import idmatch {
  Answer, Identifier, InvalidAnswer, Person, Plan, Policy, Record, Repair, Source,
  resolve_with_answers,
}
import ./random_imports { World }

pub data Review { world: World, answers: List<Answer> }

pub fn Review.plan(self) -> Plan {
  resolve_with_answers(Policy(@world.kinds), @world.stored, @world.batch, @answers)
}

pub fn refusal(review: Review) -> InvalidAnswer? {
  _ = review.plan() catch InvalidAnswer(flaw) { return flaw }
  none
}

pub fn ids_in(answer: Answer) -> List<Text> {
  match answer {
    :strike(_, id, _) | :place(id, :new(_)) => [id]
    :merge(first, second) | :place(first, :stored(second)) => [first, second]
  }
}

pub fn Review.is_refused(self) -> Bool { @has_other_mistakes() or not @failed_strikes().is_empty() }

// The refusal for each strike that would fail.
pub fn Review.failed_strikes(self) -> List<InvalidAnswer> {
  var flaws = List<InvalidAnswer>()
  for answer in @answers {
    :strike(source, id, value) = answer else continue
    if not @world.is_meaningful(value) { continue }
    if source is :stored and @survivor_has(id, value) { flaws.push(:strike_undone(id, value)) }

    is_ranked = @world.kinds.any(kind => kind.name == value.kind)
    if not is_ranked and not @world.held_by([id]).has(value) {
      flaws.push(:unknown_kind(source, id, value))
    }
  }

  flaws
}

fn Review.survivor_has(self, id: Text, value: Identifier) -> Bool {
  @world.stored.any(entity => {
    @survivor_of(entity.id) == @survivor_of(id) and @unstruck(entity, :stored).has(value)
  })
}

pub fn Review.has_other_mistakes(self) -> Bool {
  passed = (@world.batch + @world.stored).map(record => record.id)
  if @answers.flat_map(ids_in).any(id => not passed.has(id)) { return true }

  for answer in @answers {
    if answer is :place(row, person) and @person_of(row) != @surviving(person) { return true }
    if answer is :merge(duplicate, into) {
      if @merged_into(duplicate) != into { return true }
      if @merged_into(@survivor_of(duplicate)) is not none { return true }
    }
  }

  @repairs().any(repair => @world.has_mismatch(repair.identifiers))
}

fn Review.merged_into(self, id: Text) -> Text? {
  for answer in @answers {
    if answer is :merge(duplicate, into) and duplicate == id { return into }
  }

  none
}

// On a circle, this stops at an entity that's still merged into another.
pub fn Review.survivor_of(self, id: Text) -> Text {
  var last = id
  for _ in @answers { last = @merged_into(last) else break }

  last
}

fn Review.surviving(self, person: Person) -> Person {
  if person is :stored(id) { :stored(@survivor_of(id)) } else { person }
}

pub fn Review.person_of(self, id: Text) -> Person? {
  for answer in @answers {
    if answer is :place(row, person) and row == id { return @surviving(person) }
  }

  none
}

pub fn Review.unstruck(self, record: Record, source: Source) -> List<Identifier> {
  record.identifiers.filter(value => {
    @world.is_meaningful(value) and not @answers.has(:strike(source, record.id, value))
  })
}

pub fn Review.repairs(self) -> List<Repair> {
  var repairs = List<Repair>()
  for stored, merged in @world.stored.group_by(entity => @survivor_of(entity.id)) {
    had = Set.of(merged.flat_map(entity => entity.identifiers))
    has = Set.of(merged.flat_map(entity => @unstruck(entity, :stored)))
    removed = had.difference(has).keys().filter(value => @world.is_meaningful(value)).sorted()
    absorbed = merged.map(entity => entity.id).filter(id => id != stored).sorted()
    if removed.size > 0 or merged.size > 1 {
      repairs.push(Repair { stored, identifiers: has.keys().sorted(), removed, absorbed })
    }
  }

  repairs.sorted_by(repair => repair.stored)
}

// The rows without their struck values, and the store once these repairs are carried out.
pub fn Review.after(self, repairs: [Repair]) -> World {
  var world = copy @world
  for edit row in world.batch { row.identifiers = @unstruck(row, :batch) }
  for repair in repairs {
    world.stored.retain(entity => entity.id != repair.stored and not repair.absorbed.has(entity.id))
    world.stored.push(Record { id: repair.stored, identifiers: repair.identifiers })
  }

  world
}
