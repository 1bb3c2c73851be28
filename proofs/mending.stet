// Why the repairs are those that the answers call for.

import ../matching/answer { Answer, Answers }
import ../matching/identifier { Identifier }
import ../matching/merging { Survivors }
import ../matching/plan { Repair }
import ../matching/record { Record, are_cleaned, has_id, has_value }
import ../matching/repairing { are_repairs_of, is_repair_of }
import ../review_promises { Review, entity_named }

// The caller's answers and store, and the forms that they're worked on in.
pub spec data Reading {
  review: Review,
  given: Answers,
  survivors: Survivors,
  originals: List<Record>,
}

pub spec fn Reading.is_right(self) -> Bool {
  (every answer: Answer { @given.all.has(answer) == @review.answers.has(answer) })
    and @survivors.are_right(@given)
    and are_cleaned(@review.input.policy, @originals, @review.input.stored)
    and @given.name_only(@originals, :stored)
}

pub proof fn survivors_are_real(reading: Reading) {
  require reading.is_right()

  claim every id: Text {
    reading.review.survives_as(id, reading.survivors.survivor(id))
  }
}

proof fn originals_are_the_store(reading: Reading) {
  require reading.is_right()

  spec input = reading.review.input
  claim every id: Text { has_id(reading.originals, id) == input.has(entity_named(id)) }
  claim every id: Text {
    every value: Identifier {
      has_value(reading.originals, id, value) == input.holds(entity_named(id), value)
    }
  }
}

pub proof fn repairs_are_called_for(repairs: [Repair], reading: Reading) {
  require reading.is_right()
  require are_repairs_of(repairs, reading.originals, reading.given, reading.survivors)
  require every repair in repairs { reading.review.input.policy.allows(repair.identifiers) }

  claim reading.review.calls_for(repairs)

  survivors_are_real(reading)
  originals_are_the_store(reading)
  prove every repair in repairs { reading.review.is_right(repair) } by {
    repair_is_right(repair, reading)
  }
}

proof fn repair_is_right(repair: Repair, reading: Reading) {
  require reading.is_right(),
    is_repair_of(repair, reading.originals, reading.given, reading.survivors)
  require reading.review.input.policy.allows(repair.identifiers)
  require repair.removed.size + repair.absorbed.size > 0

  claim reading.review.is_right(repair)

  survivors_are_real(reading)
  originals_are_the_store(reading)
  prove every id: Text {
    repair.takes_in(id)
      == (has_id(reading.originals, id) and reading.survivors.survivor(id) == repair.stored)
  }
}
