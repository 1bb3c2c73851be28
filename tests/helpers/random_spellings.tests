// The random imports and answers in mixed case or with stray blanks, and a plain version of what
// ignoring case means.

import idmatch { Identifier }
import random { Rng }
import ./answer_model { Review }
import ./blanks { blank_chars }
import ./random_answers { reviews_from }

const capitals = "ABCDEFGHIJKLMNOPQRSTUVWXYZ"
const small_letters = "abcdefghijklmnopqrstuvwxyz"

// Some of these should be refused, since two spellings of a kind that's compared exactly mismatch.
pub fn mixed_case_reviews_from(seed: u64) -> List<Review> {
  var rng = random.new(seed), reviews = reviews_from(seed)
  for edit review in reviews {
    for edit kind in review.world.kinds { kind.ignores_case = rng.below(3) > 0 }
    rewrite(edit review, each => in_random_case(edit rng, with_letters(each.value)))
  }

  reviews
}

// Any value may have blanks around it, whether it's declared, held or struck.
pub fn padded_reviews_from(seed: u64) -> List<Review> {
  var rng = random.new(~seed), reviews = mixed_case_reviews_from(seed)
  for edit review in reviews {
    // One import has few blanks to draw on, so that its padded values often match.
    blanks = List.filled_by(2, _ => blank_chars[rng.below(blank_chars.size)])
    ends: List<Text> = ["", "", "", "", "{blanks[0]}", Text.from_chars(blanks)]
    rewrite(
      edit review,
      each => "{ends[rng.below(ends.size)]}{each.value}{ends[rng.below(ends.size)]}",
    )
  }

  reviews
}

// "_" sorts between the capitals and the small letters.
fn with_letters(number: Str) -> Text {
  number
    .replace("0", "na")
    .replace("1", "z")
    .replace("2", "a")
    .replace("3", "_b")
    .replace("4", "éa")
    .replace("5", "Éa")
}

pub fn in_random_case(edit rng: Rng, value: Str) -> Text {
  Text.from_chars(value.char_list().map(char => {
    if rng.below(2) == 0 {
      translated(char, capitals, small_letters)
    } else {
      translated(char, small_letters, capitals)
    }
  }))
}

fn translated(char: Char, before: Str, after: Str) -> Char {
  if before.char_list().find(char) is some(at) { after.char_list()[at] } else { char }
}

pub fn ignores_case_of(review: Review, identifier: Identifier) -> Bool {
  review.world.kinds.any(kind => kind.name == identifier.kind and kind.ignores_case)
}

pub fn read_by_hand(review: Review, identifier: Identifier) -> Text {
  if not ignores_case_of(review, identifier) { return identifier.value }
  Text.from_chars(
    identifier.value.char_list().map(char => translated(char, capitals, small_letters))
  )
}

// What a caller would pass who lower-cased the values themselves, and had them compared exactly.
pub fn lowered_by_hand(review: Review) -> Review {
  var lowered = copy review
  rewrite(edit lowered, each => read_by_hand(review, each))
  for edit kind in lowered.world.kinds { kind.ignores_case = false }
  lowered
}

// Replaces each value in the policy, the store, the batch and the strikes.
pub fn rewrite(edit review: Review, spelling: fn(Identifier) -> Text) {
  for edit kind in review.world.kinds {
    kind.meaningless = kind.meaningless.map(value => spelling(Identifier(kind.name, value)))
  }

  for edit entity in review.world.stored {
    for edit each in entity.identifiers { each.value = spelling(each) }
  }

  for edit row in review.world.batch {
    for edit each in row.identifiers { each.value = spelling(each) }
  }

  for edit answer in review.answers {
    if edit answer is :strike(_, _, struck) { struck.value = spelling(struck) }
  }
}
