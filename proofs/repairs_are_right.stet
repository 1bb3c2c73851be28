// Rule 9. Why the repairs are those that the answers call for, and why the pool has the repaired
// store.

import ../matching/answer { Answer, Answers }
import ../matching/identifier { Identifier }
import ../matching/merging { Survivors }
import ../matching/plan { Plan, Repair }
import ../matching/pool { Pool }
import ../matching/record { Name, Record, Source, are_cleaned, has_id, has_value }
import ../matching/repairing { are_repaired, are_repairs_of, is_repair_of }
import ../matching/striking { are_struck_rows, hold_strikes_of_unknown_kinds, lack_struck_values }
import ../promises { Input, Review, entity_named }
import ./decisions_match_groups { is_pool_of }

// The caller's answers and store, and the forms that they're worked on in.
pub spec data ReviewForms {
  review: Review,
  answers: Answers,
  survivors: Survivors,
  entities: List<Record>,
}

pub spec fn ReviewForms.is_right(self) -> Bool {
  (every answer: Answer { @answers.all.has(answer) == @review.answers.has(answer) })
    and @survivors.are_right(@answers)
    and are_cleaned(@review.input.policy, @entities, @review.input.stored)
    and @answers.name_only(@entities, :stored)
}

pub proof fn survivors_are_real(forms: ReviewForms) {
  require forms.is_right()

  claim every id: Text { forms.review.survives_as(id, forms.survivors.survivor(id)) }
}

proof fn entities_are_the_store(forms: ReviewForms) {
  require forms.is_right()

  spec input = forms.review.input
  claim every id: Text { has_id(forms.entities, id) == input.has(entity_named(id)) }
  claim every id: Text {
    every value: Identifier {
      has_value(forms.entities, id, value) == input.holds(entity_named(id), value)
    }
  }
}

pub proof fn repairs_are_called_for(repairs: [Repair], forms: ReviewForms) {
  require forms.is_right()
  require are_repairs_of(repairs, forms.entities, forms.answers, forms.survivors)
  require every repair in repairs { forms.review.input.policy.allows(repair.identifiers) }

  claim forms.review.calls_for(repairs)

  survivors_are_real(forms)
  entities_are_the_store(forms)
  prove every repair in repairs { forms.review.is_right(repair) } by {
    repair_is_right(repair, forms)
  }
}

proof fn repair_is_right(repair: Repair, forms: ReviewForms) {
  require forms.is_right(), is_repair_of(repair, forms.entities, forms.answers, forms.survivors)
  require forms.review.input.policy.allows(repair.identifiers)
  require repair.removed.size + repair.absorbed.size > 0

  claim forms.review.is_right(repair)

  survivors_are_real(forms)
  entities_are_the_store(forms)
  prove every id: Text {
    repair.takes_in(id)
      == (has_id(forms.entities, id) and forms.survivors.survivor(id) == repair.stored)
  }
}

pub proof fn strikes_are_not_undone(repairs: [Repair], forms: ReviewForms) {
  require forms.is_right(), lack_struck_values(repairs, forms.answers, forms.survivors)
  require are_repairs_of(repairs, forms.entities, forms.answers, forms.survivors)

  claim forms.review.no_strike_is_undone(repairs)
}

pub proof fn struck_kinds_are_known(rows: [Record], forms: ReviewForms) {
  spec input = forms.review.input

  require forms.is_right(), are_cleaned(input.policy, rows, input.batch)
  require hold_strikes_of_unknown_kinds(forms.entities, :stored, forms.answers, input.policy)
  require hold_strikes_of_unknown_kinds(rows, :batch, forms.answers, input.policy)

  claim forms.review.no_strike_has_unknown_kind()
}

// Whether these records have just the ids and meaningful values of one of the input's lists.
pub spec fn stand_for(records: [Record], source: Source, input: Input) -> Bool {
  every id: Text {
    has_id(records, id) == input.has(Name { source, id }) and every value: Identifier {
      has_value(records, id, value) == input.holds(Name { source, id }, value)
    }
  }
}

pub proof fn lists_make_the_pool(pool: Pool, input: Input) {
  require stand_for(pool.stored(), :stored, input), stand_for(pool.batch(), :batch, input)

  claim is_pool_of(pool, input)
}

pub proof fn rows_are_struck(
  struck: [Record],
  rows: [Record],
  repairs: [Repair],
  forms: ReviewForms,
) {
  spec input = forms.review.input

  require forms.is_right(), are_cleaned(input.policy, rows, input.batch)
  require are_struck_rows(struck, rows, forms.answers)

  claim stand_for(struck, :batch, forms.review.after(repairs))
  claim every row in input.batch { has_id(struck, row.id) }

  prove stand_for(rows, :batch, input)
  striking_keeps_the_rest(struck, rows, forms.answers)
  batch_after_strikes(forms.review, repairs)
}

proof fn striking_keeps_the_rest(struck: [Record], rows: [Record], answers: Answers) {
  require are_struck_rows(struck, rows, answers)

  claim every id: Text {
    has_id(struck, id) == has_id(rows, id) and every value: Identifier {
      has_value(struck, id, value)
        == (has_value(rows, id, value) and not answers.all.has(:strike(:batch, id, value)))
    }
  }
}

proof fn batch_after_strikes(review: Review, repairs: [Repair]) {
  spec after = review.after(repairs)
  claim every id: Text {
    row = Name { source: :batch, id }
    after.has(row) == review.input.has(row)
      and every value: Identifier { after.holds(row, value) == review.keeps(row, value) }
  }
}

proof fn store_after_repairs(review: Review, repairs: [Repair]) {
  spec after = review.after(repairs)
  claim every id: Text {
    after.has(entity_named(id))
      == ((any repair in repairs { repair.stored == id })
        or (review.input.has(entity_named(id))
          and not any repair in repairs { repair.takes_in(id) }))
  }

  claim every id: Text {
    every value: Identifier {
      after.holds(entity_named(id), value)
        == ((review.input.policy.is_meaningful(value)
            and any repair in repairs { repair.stored == id and repair.identifiers.has(value) })
          or (review.input.holds(entity_named(id), value)
            and not any repair in repairs { repair.takes_in(id) }))
    }
  }

  entities_after_repairs(review, repairs)
}

proof fn entities_after_repairs(review: Review, repairs: [Repair]) {
  spec after = review.after(repairs)
  claim every repair in repairs {
    after.stored.has(Record { id: repair.stored, identifiers: repair.identifiers })
  }

  claim every entity: Record {
    after.stored.has(entity)
      == ((any repair in repairs {
        repair.stored == entity.id and repair.identifiers == entity.identifiers
      })
        or (review.input.stored.has(entity)
          and not any repair in repairs { repair.takes_in(entity.id) }))
  }

  unfold review.after(repairs)
}

pub proof fn store_is_repaired(repaired: [Record], repairs: [Repair], forms: ReviewForms) {
  require forms.is_right(), forms.review.calls_for(repairs)
  require are_repaired(repaired, forms.entities, repairs)

  claim stand_for(repaired, :stored, forms.review.after(repairs))

  entities_are_the_store(forms)
  store_after_repairs(forms.review, repairs)
}

pub proof fn repairs_repeat_no_id(repairs: [Repair], review: Review) {
  require repairs.all_distinct(repair => repair.stored)
  require review.input.stored.all_distinct(entity => entity.id)

  claim review.after(repairs).stored.all_distinct(entity => entity.id)

  unfold review.after(repairs)
}

pub proof fn only_struck_values_are_lost(plan: Plan, review: Review) {
  spec after = review.after(plan.repairs)

  require review.calls_for(plan.repairs), after.store_loses_nothing(plan)

  claim review.loses_only_struck_values(plan)

  prove every id: Text {
    every value: Identifier {
      if review.keeps(entity_named(id), value) {
        any survivor: Text {
          review.survives_as(id, survivor) and after.holds(entity_named(survivor), value)
        }
      }
    }
  } by {
    store_after_repairs(review, plan.repairs)
  }

  prove every at, before in after.stored { after.store_after(plan)[at].stored.has(before.id) }
}
