// The terms for what's claimed of blank and meaningless values. They go by a value's code points,
// and not by how it's trimmed or lower-cased.

import ./matching/identifier { Identifier }
import ./matching/policy { Policy }

pub spec fn is_blank(char: Int) -> Bool { is_blank_char(char) }

pub spec fn are_blank(chars: [Int]) -> Bool {
  every char in chars { is_blank(char) }
}

pub spec fn without_blank_ends(chars: [Int]) -> [Int] {
  if chars.is_empty() { return chars }
  if is_blank(chars[0]) { return without_blank_ends(chars[1..]) }
  if is_blank(chars[chars.size - 1]) { return without_blank_ends(chars[..chars.size - 1]) }
  chars
}

pub spec fn without_capitals(chars: [Int]) -> [Int] {
  chars.map(char => if 'A' <= char <= 'Z' { char - 'A' + 'a' } else { char })
}

// Whether a value is one that its kind declares, once the blanks are off both ends of each.
pub spec fn is_placeholder(policy: Policy, value: Identifier) -> Bool {
  given = without_blank_ends(utf8_chars(value.value))
  any kind in policy.kinds {
    kind.name == value.kind and any text in kind.meaningless {
      declared = without_blank_ends(utf8_chars(text))
      if kind.ignores_case {
        without_capitals(given) == without_capitals(declared)
      } else {
        given == declared
      }
    }
  }
}
