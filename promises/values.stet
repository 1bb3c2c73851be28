// Which values are meaningless, and which are two spellings of one. These go by a value's
// characters, and not by how it's trimmed or lower-cased.

part of promises

pub spec fn are_blank(chars: [Int]) -> Bool {
  every char in chars { is_blank(char) }
}

pub spec fn without_capitals(chars: [Int]) -> [Int] {
  chars.map(char => if 'A' <= char <= 'Z' { char - 'A' + 'a' } else { char })
}

pub spec fn is_placeholder(policy: Policy, value: Identifier) -> Bool {
  any kind in policy.kinds {
    kind.name == value.kind
      and any declared in kind.meaningless { are_alike(kind, declared, value.value) }
  }
}

// Whether these are one value of this kind, once the blanks are off both ends of each.
pub spec fn are_alike(kind: Kind, a: Text, b: Text) -> Bool {
  opaque
  first = without_blank_ends(utf8_chars(a))
  second = without_blank_ends(utf8_chars(b))
  if kind.ignores_case {
    without_capitals(first) == without_capitals(second)
  } else {
    first == second
  }
}

pub spec fn kind_ignores_case(policy: Policy, value: Identifier) -> Bool {
  any kind in policy.kinds { kind.name == value.kind and kind.ignores_case }
}

// Whether these are the same, but for the case of the letters A to Z if their kind ignores that.
pub spec fn are_one_value(policy: Policy, a: Identifier, b: Identifier) -> Bool {
  a == b
    or (a.kind == b.kind and kind_ignores_case(policy, a) and differ_only_in_case(a.value, b.value))
}

pub spec fn differ_only_in_case(a: Text, b: Text) -> Bool {
  a.size == b.size and every i in 0..a.size {
    a[i] == b[i] or is_capital_of(a[i], b[i]) or is_capital_of(b[i], a[i])
  }
}

spec fn is_capital_of(capital: Int, small: Int) -> Bool {
  'A' <= capital <= 'Z' and capital - 'A' == small - 'a'
}

pub spec fn has_no_capitals(text: Text) -> Bool {
  every i in 0..text.size { not ('A' <= text[i] <= 'Z') }
}

pub spec fn are_respelled(policy: Policy, a: [Record], b: [Record]) -> Bool {
  a.size == b.size and every i in 0..a.size { is_respelled(policy, a[i], b[i]) }
}

pub spec fn is_respelled(policy: Policy, a: Record, b: Record) -> Bool {
  a.id == b.id
    and a.identifiers.size == b.identifiers.size
    and every at, value in a.identifiers { are_one_value(policy, value, b.identifiers[at]) }
}

pub spec fn strikes_are_respelled(policy: Policy, a: [Answer], b: [Answer]) -> Bool {
  a.size == b.size and every i in 0..a.size {
    if a[i] is :strike(source, id, value) and b[i] is :strike(other_source, other_id, other) {
      source == other_source and id == other_id and are_one_value(policy, value, other)
    } else {
      a[i] == b[i]
    }
  }
}
