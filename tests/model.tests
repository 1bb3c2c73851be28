// A slow, plain version of the matching rules, which uses none of the package's logic.

import idmatch { Identifier, Kind }
import ./contacts { outline }
import ./worlds { World, worlds_from }

// The ids of some batch records and stored entities.
type Group = List<Text>

data Model {
  world: World,
  groups: List<Group>,
  in_doubt: Set<Text> = Set(),
  overruled: Set<Identifier> = Set(),
}

test "plans agree with the plain version" (seed: u64) {
  for world in worlds_from(seed) { expect outline(world.plan()) == expected_outline(world) }
}

fn expected_outline(world: World) -> Text {
  var model = Model { world, groups: [] }
  for record in world.batch + world.stored { model.groups.push([record.id]) }
  for rank, kind in world.kinds {
    stronger = world.kinds[..rank].filter(each => each.is_single_valued)
    if not kind.can_be_shared { model = model.after_matching(kind, stronger) }
  }

  verdicts = model.groups.filter_map(group => model.verdict(group)).sorted()
  order = ["create", "update", "conflict"]
  order.flat_map(word => verdicts.filter(verdict => verdict.starts_with(word))).join("; ")
}

// Each value is judged by itself, against the groups as they were before this kind.
fn Model.after_matching(self, kind: Kind, stronger: [Kind]) -> Model {
  var next = copy self
  in_batch = @world.held_by(@world.batch.map(record => record.id))
  values = in_batch.keys().filter(value => value.kind == kind.name)
  anchored = @groups.filter(group => {
    group.any(is_stored) or stronger.any(each => not @values_of(group, each).is_empty())
  })

  loose = @groups.filter(group => not anchored.has(group))
  for value in values {
    holders = @holders([value])
    rivals = holders.filter(group => anchored.has(group))
    chain = @holders(@reach(value, values, @groups)).flat_map(group => group)
    ends = @holders(@reach(value, values, loose)).count(group => anchored.has(group))
    if holders.size == 1 or ends <= 1 or not @has_two_values(chain, stronger) {
      next.join(holders.flat_map(group => group))
      continue
    }

    are_different = stronger.any(each => @all_differ_by(rivals, each))
    if rivals.size > 1 and are_different { next.overruled.add(value) }
    for group in holders {
      if loose.has(group) or (rivals.size > 1 and not are_different) { next.in_doubt.extend(group) }
    }
  }

  next
}

fn Model.verdict(self, group: Group) -> Text? {
  records = group.filter(id => not is_stored(id)).sorted()
  stored = group.filter(is_stored).sorted()
  if records.is_empty() { return none }

  held = @world.held_by(group)
  has_its_own =
    held.any(each => not @world.kind_of(each).can_be_shared and not @overruled.has(each))
  is_conflict = stored.size > 1
    or @has_two_values(group, @world.kinds.filter(kind => kind.is_single_valued))
    or group.any(id => @in_doubt.has(id))
    or (not has_its_own and @holders(held.keys()).size > 1)

  word = if is_conflict { "conflict" } else if stored.is_empty() { "create" } else { "update" }
  "{word} {(records + stored).join(" ")}"
}

fn is_stored(id: Str) -> Bool { id.starts_with("S") }

fn Model.holders(self, values: [Identifier]) -> List<Group> {
  @groups.filter(group => @world.held_by(group).any(each => values.has(each)))
}

// The values that can be reached from one of them, by passing through the given groups.
fn Model.reach(
  self,
  start: Identifier,
  values: [Identifier],
  through: [Group],
) -> List<Identifier> {
  var reached = Set.of([start])
  for _ in through {
    for group in through {
      held = @world.held_by(group).intersection(Set.of(values))
      if held.any(each => reached.has(each)) { reached.add_all(held) }
    }
  }

  reached.keys()
}

fn Model.values_of(self, group: Group, kind: Kind) -> List<Identifier> {
  @world.held_by(group).keys().filter(each => each.kind == kind.name)
}

fn Model.has_two_values(self, group: Group, kinds: [Kind]) -> Bool {
  kinds.any(kind => @values_of(group, kind).size > 1)
}

fn Model.all_differ_by(self, groups: [Group], kind: Kind) -> Bool {
  values = groups.map(group => @values_of(group, kind))
  values.all(each => each.size == 1 and values.count(other => other == each) == 1)
}

fn Model.join(edit self, ids: [Text]) {
  joined = @groups.filter(group => group.any(id => ids.has(id))).flat_map(group => group)
  @groups.retain(group => not joined.has(group[0]))
  @groups.push(joined)
}
