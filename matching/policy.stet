// What the user says about each kind of identifier.

import ./blanks { trimmed, without_blank_ends }
import ./identifier { Identifier }

pub data Kind {
  name: Text,

  // An entity has at most one value of this kind, so two values are a mismatch.
  is_single_valued: Bool = false,

  // Different entities may hold the same value, as a household does its phone, so it links nothing.
  can_be_shared: Bool = false,

  // Placeholders such as "n/a", which are treated as if they weren't there. Blank characters
  // at the ends of one, or of a value that's compared with it, make no difference.
  meaningless: List<Text> = [],

  // This kind's values, meaningless ones included, are read with the letters A to Z in lower case.
  ignores_case: Bool = false,
}

pub data RepeatedKind { name: Text }

pub RepeatedKind is Shown {
  fn text(self) -> Text { "the kind \"{@name}\" is ranked twice" }
}

pub type Policy {
  pub readonly kinds: List<Kind>,
  meaningless: Set<Identifier>,
  ignoring_case: Set<Text>,
}
  claim @kinds.all_distinct(kind => kind.name)
  claim every identifier: Identifier {
    @meaningless.has(identifier) == declares(@kinds, identifier.kind, utf8_chars(identifier.value))
  }
  claim every name: Text { @ignoring_case.has(name) == ignores_case(@kinds, name) }

spec fn ignores_case(kinds: [Kind], name: Text) -> Bool {
  opaque
  any kind in kinds { kind.name == name and kind.ignores_case }
}

pub spec fn Kind.bare_chars(self, value: Text) -> [Int] {
  opaque
  without_blank_ends(utf8_chars(if @ignores_case { value.lower_ascii() } else { value }))
}

pub spec fn declares(kinds: [Kind], name: Text, chars: [Int]) -> Bool {
  opaque
  any kind in kinds {
    kind.name == name and any value in kind.meaningless { kind.bare_chars(value) == chars }
  }
}

// Ranks the kinds in the order that they're given, strongest first.
pub fn Policy.new(take kinds: List<Kind>) -> Policy fails RepeatedKind {
  claim succeeds == (old kinds).all_distinct(kind => kind.name)
  claim if succeeds { result.kinds == old kinds }

  for rank, kind in kinds {
    if kinds[..rank].any(stronger => stronger.name == kind.name) {
      fail RepeatedKind { name: kind.name }
    }
  }

  var meaningless = Set<Identifier>()
  for rank, kind in kinds {
    for at, value in kind.meaningless {
      invariant every each: Identifier {
        meaningless.has(each)
          == (declares(kinds[..rank], each.kind, utf8_chars(each.value))
            or (each.kind == kind.name and any done in kind.meaningless[..at] {
              kind.bare_chars(done) == utf8_chars(each.value)
            }))
      }

      spelling = if kind.ignores_case { value.lower_ascii() } else { value }
      bare = trimmed(spelling)
      prove every text: Text {
        (text == bare) == (utf8_chars(text) == kind.bare_chars(value))
      } by {
        utf8_back(text, bare)
      }

      meaningless.add(Identifier(kind.name, bare))
    }
  }

  ignoring_case = Set.of(kinds.filter(kind => kind.ignores_case).map(kind => kind.name))
  Policy { kinds, meaningless, ignoring_case }
}

pub fn Policy.has_kind(self, name: Str) -> Bool { @kinds.any(kind => kind.name == name) }

pub fn Policy.is_single_valued(self, name: Str) -> Bool {
  @kinds.any(kind => kind.name == name and kind.is_single_valued)
}

pub fn Policy.can_be_shared(self, name: Str) -> Bool {
  @kinds.any(kind => kind.name == name and kind.can_be_shared)
}

// The one spelling in which an identifier is compared and reported.
pub fn Policy.respelled(self, take identifier: Identifier) -> Identifier {
  claim result == @reading_of(old identifier)

  if @ignoring_case.has(identifier.kind) { identifier.value = identifier.value.lower_ascii() }
  identifier
}

pub spec fn Policy.reading_of(self, identifier: Identifier) -> Identifier {
  opaque
  if ignores_case(@kinds, identifier.kind) {
    Identifier { ..identifier, value: identifier.value.lower_ascii() }
  } else {
    identifier
  }
}

pub fn Policy.is_meaningful(self, identifier: Identifier) -> Bool {
  claim result == not @is_meaningless(@reading_of(identifier))

  // Respelling makes a copy, which a kind that's compared exactly shouldn't pay for.
  if not @ignoring_case.has(identifier.kind) { return not @drops(identifier) }
  not @drops(@respelled(identifier))
}

// A blank value needs no declaration, or every empty cell of an import would link to the others.
fn Policy.drops(self, respelled: Identifier) -> Bool {
  claim result == @is_meaningless(respelled)

  bare = trimmed(respelled.value)
  if bare.is_empty() { return true }

  // Most values have nothing to trim, and so need no copy.
  if bare == respelled.value { return @meaningless.has(respelled) }
  @meaningless.has(Identifier(respelled.kind, bare))
}

spec fn Policy.is_meaningless(self, reading: Identifier) -> Bool {
  opaque
  chars = without_blank_ends(utf8_chars(reading.value))
  chars.is_empty() or declares(@kinds, reading.kind, chars)
}

// Whether one entity may hold all of these, because no single-valued kind has two values among
// them.
pub spec fn Policy.allows(self, identifiers: [Identifier]) -> Bool {
  every a in identifiers {
    every b in identifiers { not @is_mismatch(a, b) }
  }
}

pub spec fn Policy.is_mismatch(self, a: Identifier, b: Identifier) -> Bool {
  a.kind == b.kind
    and a.value != b.value
    and any kind in @kinds { kind.name == a.kind and kind.is_single_valued }
}

pub spec fn Policy.links_by(self, identifier: Identifier) -> Bool {
  any kind in @kinds { kind.name == identifier.kind and not kind.can_be_shared }
}

// The strongest kind has rank 0.
pub spec fn Policy.rank_of(self, identifier: Identifier) -> Int {
  @kinds.find_where(kind => kind.name == identifier.kind) else @kinds.size
}

pub proof fn reading_keeps_the_meaning(policy: Policy) {
  claim every each: Identifier {
    policy.is_meaningful(policy.reading_of(each)) == policy.is_meaningful(each)
  }

  prove every text: Text { text.lower_ascii().lower_ascii() == text.lower_ascii() }
}
