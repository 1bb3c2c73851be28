// A slow, plain version of the matching rules, which uses none of the package's logic.

import idmatch { Identifier, Kind }
import ./contacts { outline }
import ./worlds { World, worlds_from }

// The ids of some batch records and stored entities, and their meaningful identifiers.
data Group { ids: List<Text> = [], held: Set<Identifier> = Set() }

data Model {
  world: World,
  groups: List<Group>,
  in_doubt: Set<Text> = Set(),
  overruled: Set<Identifier> = Set(),
}

test "plans agree with the plain version" (seed: u64) {
  for world in worlds_from(seed) { expect outline(world.plan()) == expected_outline(world) }
}

fn expected_outline(world: World) -> Text {
  var model = Model { world, groups: [] }
  for record in world.batch + world.stored {
    model.groups.push(Group { ids: [record.id], held: world.held_by([record.id]) })
  }

  for rank, kind in world.kinds {
    stronger = world.kinds[..rank].filter(each => each.is_single_valued)
    if not kind.can_be_shared { model = model.after_matching(kind, stronger) }
  }

  verdicts = model.groups.filter_map(group => model.verdict(group)).sorted()
  order = ["create", "update", "conflict"]
  order.flat_map(word => verdicts.filter(verdict => verdict.starts_with(word))).join("; ")
}

// Each value is judged by itself, against the groups as they were before this kind.
fn Model.after_matching(self, kind: Kind, stronger: [Kind]) -> Model {
  var next = copy self
  var values = @world.held_by(@world.batch.map(record => record.id))
  values.retain(value => value.kind == kind.name)
  loose = @groups.filter(group => not group.is_anchored(stronger))
  for value in values {
    holders = @holders(Set.of([value]))
    if holders.size == 1 { continue }

    chain = joined(@holders(reach(value, values, @groups)))
    ends = @holders(reach(value, values, loose)).count(group => group.is_anchored(stronger))
    if ends <= 1 or not chain.has_two_values(stronger) {
      next.join(value)
      continue
    }

    rivals = holders.filter(group => group.is_anchored(stronger))
    are_different = stronger.any(each => all_differ_by(rivals, each))
    if rivals.size > 1 and are_different { next.overruled.add(value) }
    for group in holders {
      if loose.has(group) or (rivals.size > 1 and not are_different) {
        next.in_doubt.extend(group.ids)
      }
    }
  }

  next
}

fn Model.verdict(self, group: Group) -> Text? {
  records = group.ids.filter(id => not is_stored(id)).sorted()
  stored = group.ids.filter(is_stored).sorted()
  if records.is_empty() { return none }

  has_its_own =
    group.held.any(each => not @world.kind_of(each).can_be_shared and not @overruled.has(each))
  is_conflict = stored.size > 1
    or group.has_two_values(@world.kinds.filter(kind => kind.is_single_valued))
    or group.ids.any(id => @in_doubt.has(id))
    or (not has_its_own and @holders(group.held).size > 1)

  word = if is_conflict { "conflict" } else if stored.is_empty() { "create" } else { "update" }
  "{word} {(records + stored).join(" ")}"
}

fn is_stored(id: Str) -> Bool { id.starts_with("S") }

fn Model.holders(self, values: Set<Identifier>) -> List<Group> {
  @groups.filter(group => group.held.has_any(values))
}

fn Model.join(edit self, value: Identifier) {
  holders = @holders(Set.of([value]))
  @groups.retain(group => not group.held.has(value))
  @groups.push(joined(holders))
}

fn joined(groups: [Group]) -> Group {
  var all = Group {}
  for group in groups {
    all.ids.extend(group.ids)
    all.held.add_all(group.held)
  }

  all
}

// The values that can be reached from one of them, by passing through the given groups.
fn reach(start: Identifier, values: Set<Identifier>, through: [Group]) -> Set<Identifier> {
  var reached = Set.of([start]), size_before = 0
  while reached.size > size_before {
    size_before = reached.size
    for group in through {
      if group.held.has_any(reached) { reached.add_all(group.held.intersection(values)) }
    }
  }

  reached
}

fn Group.is_anchored(self, stronger: [Kind]) -> Bool {
  @ids.any(is_stored) or stronger.any(kind => not @values_of(kind).is_empty())
}

fn Group.values_of(self, kind: Kind) -> List<Identifier> {
  @held.keys().filter(each => each.kind == kind.name)
}

fn Group.has_two_values(self, kinds: [Kind]) -> Bool {
  kinds.any(kind => @values_of(kind).size > 1)
}

fn all_differ_by(groups: [Group], kind: Kind) -> Bool {
  values = groups.map(group => group.values_of(kind))
  values.all(each => each.size == 1 and values.count(other => other == each) == 1)
}
