// Rule 2. Why lower-casing a value and then trimming it finds just the blank values and the
// placeholders.

import ../matching/blanks { is_blank, without_blank_ends }
import ../matching/identifier { Identifier }
import ../matching/policy { Kind, Policy, bare_chars, declares }
import ../promises { are_alike, are_blank, is_placeholder, without_capitals }

pub proof fn placeholders_are_declared(policy: Policy, value: Identifier) {
  spec chars = without_blank_ends(utf8_chars(policy.as_read(value).value))

  claim is_placeholder(policy, value) == declares(policy.kinds, value.kind, chars)

  prove every kind in policy.kinds {
    if kind.name == value.kind { bare_chars(value.value, kind.ignores_case) == chars }
  }

  prove every kind in policy.kinds {
    every declared in kind.meaningless {
      are_alike(kind, declared, value.value)
        == (bare_chars(declared, kind.ignores_case) == bare_chars(value.value, kind.ignores_case))
    }
  } by {
    alike_values_have_one_form(kind, declared, value.value)
  }
}

proof fn alike_values_have_one_form(kind: Kind, a: Text, b: Text) {
  claim are_alike(kind, a, b)
    == (bare_chars(a, kind.ignores_case) == bare_chars(b, kind.ignores_case))

  trimming_can_come_first(a)
  trimming_can_come_first(b)
}

pub proof fn padding_comes_off(before: [Int], chars: [Int], after: [Int]) {
  require are_blank(before), are_blank(after)
  decreases before.size + chars.size + after.size

  claim without_blank_ends(before + chars + after) == without_blank_ends(chars)

  if before.size > 0 {
    padding_comes_off(before[1..], chars, after)
  } else if chars.size > 0 and is_blank(chars[0]) {
    padding_comes_off([], chars[1..], after)
  } else if after.size > 0 {
    padding_comes_off([], chars, if chars.size == 0 { after[1..] } else { after[..after.size - 1] })
  }
}

pub proof fn only_blanks_leave_nothing(chars: [Int]) {
  claim without_blank_ends(chars).is_empty() == are_blank(chars)
}

pub proof fn trimming_can_come_first(text: Text) {
  claim without_blank_ends(utf8_chars(text.lower_ascii()))
    == without_capitals(without_blank_ends(utf8_chars(text)))

  lowering_goes_by_chars(text.bytes, text.lower_ascii().bytes)
  capitals_are_not_blank(utf8_chars(text))
}

proof fn lowering_goes_by_chars(bytes: [u8], lower: [u8]) {
  require lower.size == bytes.size, every at, byte in bytes { lower[at] == byte.lower_ascii() }

  claim utf8_chars(lower) == without_capitals(utf8_chars(bytes))

  if bytes.size > 0 and utf8_whole(bytes, 0) {
    lowering_goes_by_chars(bytes[utf8_width(bytes[0])..], lower[utf8_width(bytes[0])..])
  }
}

proof fn capitals_are_not_blank(chars: [Int]) {
  claim without_blank_ends(without_capitals(chars)) == without_capitals(without_blank_ends(chars))

  if chars.size > 0 {
    capitals_are_not_blank(if is_blank(chars[0]) { chars[1..] } else { chars[..chars.size - 1] })
  }
}
