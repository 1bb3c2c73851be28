// A value and the name of its kind, such as "email". Both are compared byte for byte.
pub data Identifier { kind: Text, value: Text }

Identifier is Ordered

pub Identifier is Shown {
  fn text(self) -> Text { "{@kind} {@value}" }
}

pub fn Identifier.new(kind: Str, value: Str) -> Identifier { Identifier { kind, value } }

// Sorts identifiers by kind and then by value, and drops the repeats.
pub fn distinct(take identifiers: List<Identifier>) -> List<Identifier> {
  claim result.all_distinct(each => each)
  claim every each: Identifier { result.has(each) == (old identifiers).has(each) }

  identifiers.sort()
  identifiers.dedup()
  identifiers
}

pub fn without(take identifiers: List<Identifier>, unwanted: [Identifier]) -> List<Identifier> {
  claim every each: Identifier {
    result.has(each) == ((old identifiers).has(each) and not unwanted.has(each))
  }

  unwanted_set = Set.of(unwanted)
  identifiers.retain(identifier => not unwanted_set.has(identifier))
  identifiers
}
