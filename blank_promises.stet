// The terms for what's claimed of blank and meaningless values. They go by a value's code points,
// and not by how it's trimmed or lower-cased.

import ./matching/blanks { is_blank, without_blank_ends }
import ./matching/identifier { Identifier }
import ./matching/policy { Kind, Policy }

pub spec fn are_blank(chars: [Int]) -> Bool {
  every char in chars { is_blank(char) }
}

pub spec fn without_capitals(chars: [Int]) -> [Int] {
  chars.map(char => if 'A' <= char <= 'Z' { char - 'A' + 'a' } else { char })
}

pub spec fn is_placeholder(policy: Policy, value: Identifier) -> Bool {
  any kind in policy.kinds {
    kind.name == value.kind
      and any declared in kind.meaningless { are_alike(kind, declared, value.value) }
  }
}

// Whether these are one value of this kind, once the blanks are off both ends of each.
pub spec fn are_alike(kind: Kind, a: Text, b: Text) -> Bool {
  opaque
  first = without_blank_ends(utf8_chars(a))
  second = without_blank_ends(utf8_chars(b))
  if kind.ignores_case {
    without_capitals(first) == without_capitals(second)
  } else {
    first == second
  }
}
