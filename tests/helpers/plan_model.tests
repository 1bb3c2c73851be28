// A slow, plain version of the matching rules, which uses none of the package's logic.

import idmatch {
  Conflict, Creation, Identifier, Kind, Match, Person, Plan, Reason, Update, Withheld,
}
import ./answer_model { Review }
import ./random_imports { World }

// The ids of some batch records and stored entities, their meaningful identifiers, and what was
// ruled about those that others hold too. `offered` has the values that may link it to others.
data Group {
  ids: List<Text> = [],
  people: Set<Person> = Set(),
  held: Set<Identifier> = Set(),
  offered: Set<Identifier> = Set(),
  given_up: Set<Identifier> = Set(),
  links: Set<Identifier> = Set(),
  in_doubt: Set<Identifier> = Set(),
  overruled_by: Map<Identifier, Identifier> = Map(),
}

// A chain comes to a group by any value that it offers, and leaves by `ways_on`.
data Step { group: Group, ways_on: Set<Identifier> }

// `offers` is the world without the values that link their rows to nobody.
data Model { review: Review, world: World, offers: World, groups: List<Group> }

pub fn expected_plan(review: Review) -> Plan {
  world = review.after(review.repairs())
  var model = Model { review, world, offers: world, groups: [] }
  for entity in world.stored {
    held = world.held_by([entity.id])
    model.add(Group {
      ids: [entity.id],
      people: Set.of([Person.stored(entity.id)]),
      held,
      offered: held,
    })
  }

  for at, row in world.batch {
    group = model.group_of_row(row.id)
    model.offers.batch[at].identifiers = group.offered.keys()
    model.add(group)
  }

  for rank, kind in world.kinds {
    stronger = world.kinds[..rank].filter(each => each.is_single_valued)
    if not kind.can_be_shared { model = model.after_matching(kind, stronger) }
  }

  var plan = Plan { repairs: review.repairs() }
  for group in model.groups.sorted_by(group => group.records()) {
    if not group.records().is_empty() { model.decide(group, edit plan) }
  }

  plan
}

fn Model.add(edit self, group: Group) {
  with_its_person = @groups.filter(other => other.people.has_any(group.people))
  @groups.retain(other => not other.people.has_any(group.people))
  @groups.push(joined(with_its_person + [group]))
}

fn Model.group_of_row(self, row: Text) -> Group {
  var group = Group { ids: [row], held: @world.held_by([row]) }
  if @review.person_of(row) is some(person) { group.people.add(person) }
  for value in @world.held_by([row]) {
    holders = @world.match_of(value)
    if @gives_up(row, holders) {
      group.given_up.add(value)
    } else if holders.stored.is_empty()
        and holders.records.any(other => @gives_up(other, holders)) {
      group.in_doubt.add(value)
    } else {
      group.offered.add(value)
    }
  }

  group
}

fn Model.gives_up(self, row: Text, holders: Match) -> Bool {
  person = @review.person_of(row) else return false
  people = holders.stored.map(id => Person.stored(id))
    + holders.records.filter_map(id => @review.person_of(id))
  not @world.kind_of(holders.identifier).can_be_shared and people.any(other => other != person)
}

// Each value is judged by itself, against the groups as they were before this kind.
fn Model.after_matching(self, kind: Kind, stronger: [Kind]) -> Model {
  var next = copy self, linked = List<Identifier>()
  values = Set.of(@offers.matching_values().filter(value => value.kind == kind.name))
  steps = @groups.map(group => Step { group, ways_on: @ways_on(group, values, stronger) })
  loose = steps.filter(step => not step.group.is_anchored(stronger))
  for value in values {
    holders = @holders(Set.of([value]))
    chain = joined(@holders(reach(value, steps)))
    ends = @holders(reach(value, loose)).count(group => group.is_anchored(stronger))
    if holders.size == 1 or ends <= 1 or not chain.has_two_values(stronger) {
      linked.push(value)
      continue
    }

    for at, group in @groups {
      if not holders.has(group) { continue }
      rivals = @rivals(group, value, stronger)
      if group.is_anchored(stronger) and rivals.is_empty() { continue }
      if group.overruling(rivals, stronger) is some(own) {
        next.groups[at].overruled_by[value] = own
      } else {
        next.groups[at].in_doubt.add(value)
      }
    }
  }

  for value in linked { next.join(value) }
  next
}

fn Model.decide(self, group: Group, edit plan: Plan) {
  records = group.records()
  stored = group.ids.filter(is_stored).sorted()
  placed = records.filter(row => @review.person_of(row) is not none)
  links = group.links.map(value => @offers.match_of(value))
  reasons = @reasons(group)
  if not reasons.is_empty() {
    plan.conflicts.push(Conflict { records, placed, stored, reasons, links })
    return
  }

  known = @world.held_by(stored)
  given_up = group.given_up.difference(known).keys().sorted().map(value => @world.match_of(value))
  var added = List<Identifier>(), withheld = List<Withheld>()
  for value in group.held.difference(known).keys().sorted() {
    if group.overruled_by.get(value) is some(overruled_by) {
      withheld.push(Withheld { disputed: @offers.match_of(value), overruled_by })
    } else if not group.given_up.has(value) {
      added.push(value)
    }
  }

  if stored is [entity] {
    identifiers = (known.keys() + added).sorted()
    plan.updates.push(Update {
      records,
      placed,
      stored: entity,
      identifiers,
      added,
      links,
      withheld,
      given_up,
    })
  } else {
    plan.creations.push(Creation { records, placed, identifiers: added, links, withheld, given_up })
  }
}

fn Model.reasons(self, group: Group) -> List<Reason> {
  var reasons = List<Reason>()
  for kind in @world.kinds {
    values = group.values_of(kind).sorted()
    if kind.is_single_valued and values.size > 1 { reasons.push(:several_values(values)) }
  }

  if group.ids.count(is_stored) > 1 { reasons.push(:several_stored) }
  if group.people.size > 1 and group.people.any(each => each is :new(_)) {
    reasons.push(:placed_apart)
  }

  has_its_own = group.held.any(each => {
    not @world.kind_of(each).can_be_shared and not group.overruled_by.has(each)
  })

  could_be_anyone = not has_its_own and group.records().all(row => @review.person_of(row) is none)
  for value in group.held {
    if group.in_doubt.has(value) or (could_be_anyone and @holders(Set.of([value])).size > 1) {
      world = if group.offered.has(value) { @offers } else { @world }
      reasons.push(:ambiguous(world.match_of(value)))
    }
  }

  reasons
}

fn is_stored(id: Str) -> Bool { id.starts_with("S") }

fn Model.holders(self, values: Set<Identifier>) -> List<Group> {
  @groups.filter(group => group.offered.has_any(values))
}

fn Model.rivals(self, group: Group, value: Identifier, stronger: [Kind]) -> List<Group> {
  @holders(Set.of([value])).filter(other => other.ids != group.ids and other.is_anchored(stronger))
}

fn Model.ways_on(self, group: Group, values: Set<Identifier>, stronger: [Kind]) -> Set<Identifier> {
  group.offered.intersection(values).filter(value => {
    group.overruling(@rivals(group, value, stronger), stronger) is none
  })
}

fn Model.join(edit self, value: Identifier) {
  var all = joined(@holders(Set.of([value])))
  all.links.add(value)
  @groups.retain(group => not group.offered.has(value))
  @groups.push(all)
}

fn joined(groups: [Group]) -> Group {
  var all = Group {}
  for group in groups {
    all.ids.extend(group.ids)
    all.people.add_all(group.people)
    all.held.add_all(group.held)
    all.offered.add_all(group.offered)
    all.given_up.add_all(group.given_up)
    all.links.add_all(group.links)
    all.in_doubt.add_all(group.in_doubt)
    for value, stronger in group.overruled_by { all.overruled_by[value] = stronger }
  }

  all
}

// The values that can be reached from one of them, by passing through the given groups.
fn reach(start: Identifier, through: [Step]) -> Set<Identifier> {
  var reached = Set.of([start]), size_before = 0
  while reached.size > size_before {
    size_before = reached.size
    for step in through {
      if step.group.offered.has_any(reached) { reached.add_all(step.ways_on) }
    }
  }

  reached
}

fn Group.records(self) -> List<Text> { @ids.filter(id => not is_stored(id)).sorted() }

fn Group.is_anchored(self, stronger: [Kind]) -> Bool {
  @people.size > 0 or stronger.any(kind => not @values_of(kind).is_empty())
}

fn Group.values_of(self, kind: Kind) -> List<Identifier> {
  @held.keys().filter(each => each.kind == kind.name)
}

fn Group.has_two_values(self, kinds: [Kind]) -> Bool {
  kinds.any(kind => @values_of(kind).size > 1)
}

// The group's value of the strongest kind that lets it go ahead of these rivals.
fn Group.overruling(self, rivals: [Group], stronger: [Kind]) -> Identifier? {
  for rank, kind in stronger {
    [own] = @values_of(kind) else continue
    having_it = rivals.filter(rival => not rival.values_of(kind).is_empty())
    differing = having_it.count(rival => not rival.held.has(own))
    passed_over = rivals.count(rival => not rival.is_anchored(stronger[..rank + 1]))
    if not having_it.is_empty() and differing + passed_over == rivals.size { return own }
  }

  none
}
