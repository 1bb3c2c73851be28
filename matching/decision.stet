// One shape for creations, updates and conflicts, so that a claim can cover all three.

import ./identifier { Identifier }
import ./plan { Conflict, Creation, Plan, Reason, Update, Withheld }
import ./pool { Match }
import ./record { Name }

pub spec data Decision {
  is_conflict: Bool = false,
  records: List<Text>,
  placed: List<Text>,
  stored: List<Text> = [],
  links: List<Frozen<Match>>,
  identifiers: List<Identifier> = [],
  added: List<Identifier> = [],
  withheld: List<Withheld> = [],
  given_up: List<Frozen<Match>> = [],
  reasons: List<Reason> = [],
}

pub spec fn decisions(plan: Plan) -> List<Decision> {
  plan.creations.map(each => Decision.of_creation(each))
    + plan.updates.map(each => Decision.of_update(each))
    + plan.conflicts.map(each => Decision.of_conflict(each))
}

pub spec fn Decision.of_creation(creation: Creation) -> Decision {
  Creation { records, placed, identifiers, links, withheld, given_up } = creation
  Decision { records, placed, links, identifiers, added: identifiers, withheld, given_up }
}

pub spec fn Decision.of_update(update: Update) -> Decision {
  Update { records, placed, stored, identifiers, added, links, withheld, given_up } = update
  Decision { records, placed, stored: [stored], links, identifiers, added, withheld, given_up }
}

pub spec fn Decision.of_conflict(conflict: Conflict) -> Decision {
  Conflict { records, placed, stored, reasons, links } = conflict
  Decision { is_conflict: true, records, placed, stored, links, reasons }
}

pub spec fn Decision.names(self, name: Name) -> Bool { name.is_among(@records, @stored) }
