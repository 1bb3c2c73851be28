import idmatch { Policy, identifiers_to_look_up }
import ./helpers/examples { contacts }
import ./helpers/notation { identifiers, records }
import ./helpers/random_imports { World, worlds_from }

test "each meaningful identifier is looked up once" {
  batch = records(["r1 home=5 email=a account=0", "r2 email=a mobile="])
  expect identifiers_to_look_up(contacts, batch) == identifiers("email=a home=5")
}

test "the entities that a lookup finds give the same plan as the whole store" (seed: u64) {
  for world in worlds_from(seed) {
    wanted = identifiers_to_look_up(Policy(world.kinds), world.batch)
    found = world.stored.filter(entity => entity.identifiers.any(each => wanted.has(each)))
    expect World { ..world, stored: found }.plan() == world.plan()
  }
}
