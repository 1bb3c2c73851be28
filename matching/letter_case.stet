// What lower case means in the claims.

pub spec fn lowered(text: Text) -> Text {
  opaque
  text.lower_ascii()
}

pub proof fn lowering_changes_only_case(text: Text) {
  claim lowered(lowered(text)) == lowered(text)
  claim lowered(text).is_blank() == text.is_blank()

  prove every at in 0..text.size {
    if text.is_blank() or lowered(text).is_blank() { text[at] == lowered(text)[at] }
  } by {
    a_letter_is_not_blank(text, at)
    a_letter_is_not_blank(lowered(text), at)
  }

  prove if text.is_blank() or lowered(text).is_blank() { text == lowered(text) }
}

proof fn a_letter_is_not_blank(text: Text, at: Int) {
  require 0 <= at < text.size

  claim if text[at].is_letter() { not text.is_blank() }

  if text[at].is_letter() {
    utf8_chars_cut(text, at)
    prove utf8_chars(text.bytes[at..])[0] == text[at]
    prove utf8_chars(text).has(text[at])
  }
}
