// What the user says about each kind of identifier.

import ./identifier { Identifier }

pub data Kind {
  name: Text,

  // An entity has at most one value of this kind, so two values are a mismatch.
  is_single_valued: Bool = false,

  // Different entities may hold the same value, as a household does its phone, so it links nothing.
  can_be_shared: Bool = false,

  // Placeholders such as "n/a", which are treated as if they weren't there.
  meaningless: List<Text> = [],

  // This kind's values, meaningless ones included, are read with the letters A to Z in lower case.
  ignores_case: Bool = false,
}

pub data RepeatedKind { name: Text }

pub RepeatedKind is Shown {
  fn text(self) -> Text { "the kind \"{@name}\" is ranked twice" }
}

pub type Policy {
  pub readonly kinds: List<Kind>,
  meaningless: Set<Identifier>,
  ignoring_case: Set<Text>,
}
  claim @kinds.all_distinct(kind => kind.name)
  claim every identifier: Identifier {
    @meaningless.has(identifier) == declares(@kinds, identifier)
  }
  claim every name: Text { @ignoring_case.has(name) == ignores_case(@kinds, name) }

spec fn ignores_case(kinds: [Kind], name: Text) -> Bool {
  opaque
  any kind in kinds { kind.name == name and kind.ignores_case }
}

spec fn Kind.reading_of(self, value: Text) -> Text {
  if @ignores_case { value.lower_ascii() } else { value }
}

spec fn declares(kinds: [Kind], identifier: Identifier) -> Bool {
  opaque
  any kind in kinds {
    kind.name == identifier.kind
      and any value in kind.meaningless { kind.reading_of(value) == identifier.value }
  }
}

// Ranks the kinds in the order that they're given, strongest first.
pub fn Policy.new(take kinds: List<Kind>) -> Policy fails RepeatedKind {
  claim succeeds == (old kinds).all_distinct(kind => kind.name)
  claim if succeeds { result.kinds == old kinds }

  for rank, kind in kinds {
    if kinds[..rank].any(stronger => stronger.name == kind.name) {
      fail RepeatedKind { name: kind.name }
    }
  }

  var meaningless = Set<Identifier>()
  for rank, kind in kinds {
    for at, value in kind.meaningless {
      invariant every each: Identifier {
        meaningless.has(each)
          == (declares(kinds[..rank], each)
            or (each.kind == kind.name
              and any done in kind.meaningless[..at] { kind.reading_of(done) == each.value }))
      }

      spelling = if kind.ignores_case { value.lower_ascii() } else { value }
      meaningless.add(Identifier(kind.name, spelling))
    }
  }

  ignoring_case = Set.of(kinds.filter(kind => kind.ignores_case).map(kind => kind.name))
  Policy { kinds, meaningless, ignoring_case }
}

pub fn Policy.has_kind(self, name: Str) -> Bool { @kinds.any(kind => kind.name == name) }

pub fn Policy.is_single_valued(self, name: Str) -> Bool {
  @kinds.any(kind => kind.name == name and kind.is_single_valued)
}

pub fn Policy.can_be_shared(self, name: Str) -> Bool {
  @kinds.any(kind => kind.name == name and kind.can_be_shared)
}

// The one spelling in which an identifier is compared and reported.
pub fn Policy.respelled(self, take identifier: Identifier) -> Identifier {
  claim result == @reading_of(old identifier)

  if @ignoring_case.has(identifier.kind) { identifier.value = identifier.value.lower_ascii() }
  identifier
}

pub spec fn Policy.reading_of(self, identifier: Identifier) -> Identifier {
  opaque
  if ignores_case(@kinds, identifier.kind) {
    Identifier { ..identifier, value: identifier.value.lower_ascii() }
  } else {
    identifier
  }
}

// A blank value needs no declaration, or every empty cell of an import would link to the others.
pub fn Policy.is_meaningful(self, identifier: Identifier) -> Bool {
  claim result == not (identifier.value.is_blank() or declares(@kinds, @reading_of(identifier)))

  if identifier.value.is_blank() { return false }

  // Respelling makes a copy, which a kind that's compared exactly shouldn't pay for.
  if not @ignoring_case.has(identifier.kind) { return not @meaningless.has(identifier) }
  not @meaningless.has(@respelled(identifier))
}

// Whether one entity may hold all of these, because no single-valued kind has two values among
// them.
pub spec fn Policy.allows(self, identifiers: [Identifier]) -> Bool {
  every a in identifiers {
    every b in identifiers { not @is_mismatch(a, b) }
  }
}

pub spec fn Policy.is_mismatch(self, a: Identifier, b: Identifier) -> Bool {
  a.kind == b.kind
    and a.value != b.value
    and any kind in @kinds { kind.name == a.kind and kind.is_single_valued }
}

pub spec fn Policy.links_by(self, identifier: Identifier) -> Bool {
  any kind in @kinds { kind.name == identifier.kind and not kind.can_be_shared }
}

// The strongest kind has rank 0.
pub spec fn Policy.rank_of(self, identifier: Identifier) -> Int {
  @kinds.find_where(kind => kind.name == identifier.kind) else @kinds.size
}

pub proof fn reading_keeps_the_meaning(policy: Policy) {
  claim every each: Identifier {
    policy.is_meaningful(policy.reading_of(each)) == policy.is_meaningful(each)
  }

  prove every text: Text {
    lower = text.lower_ascii()
    lower.lower_ascii() == lower and lower.is_blank() == text.is_blank()
  }
}
