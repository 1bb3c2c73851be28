// What the user says about each kind of identifier.

part reading

import ./blanks { has_blank_end, trimmed, without_blank_ends }
import ./identifier { Identifier }

pub data Kind {
  name: Text,

  // An entity has at most one value of this kind, so two values are a mismatch.
  is_single_valued: Bool = false,

  // Different entities may hold the same value, as a household does its phone, so it links nothing.
  can_be_shared: Bool = false,

  // Placeholders such as "n/a", which are treated as if they weren't there. Blank characters
  // at the ends of one, or of a value that's compared with it, make no difference.
  meaningless: List<Text> = [],

  // This kind's values, meaningless ones included, are read with the letters A to Z in lower case.
  ignores_case: Bool = false,
}

pub data RepeatedKind { name: Text }

pub RepeatedKind is Shown {
  fn text(self) -> Text { "the kind \"{@name}\" is ranked twice" }
}

pub type Policy {
  pub readonly kinds: List<Kind>,

  // The bare form of each declared value, and the names of the kinds that ignore case.
  meaningless: Set<Identifier>,
  ignoring_case: Set<Text>,
}
  claim @kinds.all_distinct(kind => kind.name)
  claim every identifier: Identifier {
    @meaningless.has(identifier) == declares(@kinds, identifier.kind, utf8_chars(identifier.value))
  }
  claim every name: Text { @ignoring_case.has(name) == ignores_case(@kinds, name) }

// Ranks the kinds in the order that they're given, strongest first.
pub fn Policy.new(take kinds: List<Kind>) -> Policy fails RepeatedKind {
  claim succeeds == (old kinds).all_distinct(kind => kind.name)
  claim if succeeds { result.kinds == old kinds }

  for rank, kind in kinds {
    if kinds[..rank].any(stronger => stronger.name == kind.name) {
      fail RepeatedKind { name: kind.name }
    }
  }

  ignoring_case = Set.of(kinds.filter(kind => kind.ignores_case).map(kind => kind.name))
  meaningless = bare_placeholders(kinds)
  Policy { kinds, meaningless, ignoring_case }
}

pub fn Policy.has_kind(self, name: Str) -> Bool { @kinds.any(kind => kind.name == name) }

pub fn Policy.is_single_valued(self, name: Str) -> Bool {
  @kinds.any(kind => kind.name == name and kind.is_single_valued)
}

pub fn Policy.can_be_shared(self, name: Str) -> Bool {
  @kinds.any(kind => kind.name == name and kind.can_be_shared)
}

// Whether one entity may hold all of these, because no single-valued kind has two values among
// them.
pub spec fn Policy.allows(self, identifiers: [Identifier]) -> Bool {
  every a in identifiers {
    every b in identifiers { not @is_mismatch(a, b) }
  }
}

pub spec fn Policy.is_mismatch(self, a: Identifier, b: Identifier) -> Bool {
  a.kind == b.kind
    and a.value != b.value
    and any kind in @kinds { kind.name == a.kind and kind.is_single_valued }
}

pub spec fn Policy.links_by(self, identifier: Identifier) -> Bool {
  any kind in @kinds { kind.name == identifier.kind and not kind.can_be_shared }
}

// The strongest kind has rank 0.
pub spec fn Policy.rank_of(self, identifier: Identifier) -> Int {
  @kinds.find_where(kind => kind.name == identifier.kind) else @kinds.size
}
